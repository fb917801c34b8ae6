// Finds the tags in HTML or JSX, wherever they are in a text, to tell an attribute from a variable.
// If it takes something else for a tag, that only makes more things count as links.

// It runs from its `<` to its `>`, or to the text's size if it isn't closed.
pub data Tag { start: Int, end: Int }

const name_bytes =
  ascii_set_where(c => c is 'a'..='z' | 'A'..='Z' | '0'..='9' | '-' | '_' | '.' | ':')

const blanks = ascii_set(" \t\r\n")
const marks = ascii_set("=\{\}>")

// A `>` doesn't close a tag if it's in a quoted value, or in braces.
fn tag_end(text: [u8], from: Int) -> Int {
  var at = from, braces = 0
  while text[at..].find_in(marks) is some(offset) {
    mark = text[at + offset]
    if mark == '>' and braces == 0 { return at + offset }
    at = text.skip(at + offset + 1, blanks)
    match mark {
      '{' => braces += 1
      '}' if braces > 0 => braces -= 1
      '=' if text.get(at) is some(quote) and quote is '"' | '\'' =>
        at += (text[at + 1..].find(quote) else break) + 2
      else => {}
    }
  }

  text.size
}

// Returns the tags that may have attributes, in order. One that's inside another is a part of it.
pub fn tags_in(text: [u8]) -> List<Tag> {
  var tags = List<Tag>(), at = 0
  while text[at..].find('<') is some(offset) {
    start = at + offset
    at = text.skip(start + 1, name_bytes)
    if at < text.size and text[start + 1].is_letter() and blanks.has(text[at]) {
      at = tag_end(text, at)
      tags.push(Tag { start, end: at })
    }
  }

  tags
}

pub fn is_in_tag(tags: [Tag], at: Int) -> Bool {
  tags.get(tags.partition_point(tag => tag.end < at)) is some(next) and next.start < at
}

// Whether the text ends in a tag that starts before this position.
pub fn leaves_open(text: [u8], before: Int) -> Bool {
  tags_in(text).last() is some(tag) and tag.start < before and tag.end == text.size
}

expect tags_in(`<p><a b="c>" d={e => f}>g<h i`)
  == [Tag { start: 3, end: 23 }, Tag { start: 25, end: 29 }]

expect tags_in(each("i<n; j > 0", "a < b > c", "List<Text> d", "</a >", "<")).is_empty()
