// Finds the paths that a text file names. It knows no language's grammar, so it finds too much
// and leaves it to the disk to say which are real.
import system
import ./markup { Tag }
import ./spellings { bare_at, max_path_bytes, quoted_at, quotes }

const page_extensions: List<Text> = [
  "html", "htm", "css", "scss", "svg", "md", "js", "mjs", "cjs", "jsx", "ts", "tsx", "vue",
  "svelte",
]

// Whether a source file is of a kind that has links. A manifest or an ignore file isn't, since it
// names generated folders just to say that they're generated.
pub fn is_page(path: Str) -> Bool {
  path.cut_last('.').1 is some(extension) and page_extensions.has(extension.lower_ascii())
}

// Whether its links start from its address in a browser, and not from where it really is.
pub fn is_for_browser(path: Str) -> Bool {
  path.cut_last('.').1 is some(extension) and extension.lower_ascii() is "html" | "htm" | "css"
}

pub fn is_markdown(path: Str) -> Bool { path.ends_with_no_case_ascii(".md") }

// The attributes whose values hold links.
type Attribute = src | srcset | href | poster | data | content

// What else comes just before a link.
table Opener  | text: Str {
  style       | "url("
  markdown    | "]("
  from_module | "from"
  module      | "import"
  node_module | "require"
}

const blanks = ascii_set(" \t\r\n")
const line_ends = ascii_set("\r\n")
const value_ends = ascii_set(" \t\r\n>")
const word_ends = ascii_set(" \t\r\n\"'`()[]\{\}<>=,;:|&*?#\\")
const argument_ends = ascii_set(" \t\r\n\"'`()<>=;|&")
const sentence_ends = ascii_set(".!")
const command_marks = ascii_set("@-+!")
const number_bytes = ascii_set("0123456789.")
const delay_ends = ascii_set(";,")
const refresh_delay = ascii_set(" \t\r\n0123456789.;,")

// What follows a sign or an opener: all the rest of the text, and the part of that before the next
// link of the same form. A link with no quotes ends there, or each could run on through the others.
data Sequel { rest: [u8], own: [u8] }

// Each of the rests runs to the end of the text, and they're in order.
fn sequels(rests: List<[u8]>) -> List<Sequel> {
  var found = List<Sequel>()
  for at, rest in rests {
    found.push(Sequel { rest, own: rest[..rest.size - (rests.get(at + 1)?.size else 0)] })
  }

  found
}

// Returns each reading of an attribute's value. A bare one may have a lone `)`.
fn values_at(sequel: Sequel) -> List<[u8]> {
  quoted = quoted_at(sequel.rest)
  if not quoted.is_empty() { return quoted }
  head = sequel.own.trim_start().first_items(max_path_bytes)
  [bare_at(head), head[..head.find_in_or_end(value_ends)]] + braced_at(sequel.rest)
}

// Skips a script's blanks and comments, as before the path in `import(/* lazy */ "./a")`.
fn after_comments(text: [u8]) -> [u8] {
  head = text.first_items(max_path_bytes)
  var at = head.skip(0, blanks)
  while head[at..].starts_with("/*") or head[at..].starts_with("//") {
    rest = head[at + 2..]
    length = if head[at + 1] == '*' {
      (rest.find_bytes("*/") else break) + 2
    } else {
      rest.find_in(line_ends) else break
    }

    at = head.skip(at + 2 + length, blanks)
  }

  text[at..]
}

// Returns the path in a call's `("./a")`.
fn argument_at(text: [u8]) -> List<[u8]> {
  quoted_at(after_comments(after_comments(text).strip_prefix("(") else return []))
}

// Returns the link in Markdown's <a b.html>.
fn angled_link_at(text: [u8]) -> [u8]? {
  rest = (try text.trim_start().strip_prefix("<")).first_items(max_path_bytes)
  rest[..try rest.find('>')]
}

// Returns the link in JSX's {"a.png"}.
fn braced_at(text: [u8]) -> List<[u8]> {
  quoted_at(text.trim_start().strip_prefix("\{") else return [])
}

fn Opener.links_at(self, sequel: Sequel) -> List<[u8]> {
  (rest, own) = (sequel.rest, sequel.own)
  match self {
    :style => if quoted_at(rest).is_empty() { [bare_at(own)] } else { quoted_at(rest) }
    :markdown => quoted_at(rest) + [angled_link_at(own) else bare_at(own)]
    :from_module => quoted_at(after_comments(rest))
    :module => quoted_at(after_comments(rest)) + argument_at(rest)
    :node_module => argument_at(rest)
  }
}

fn after_sign(text: [u8]) -> [u8]? { text.trim_start().strip_prefix("=") }

fn add_link(edit found: Set<Text>, link: [u8]) { found.extend(spellings.readings(link)) }

// Returns what follows the sign, if the name at `start` is an attribute's. Outside a tag, `data`
// and `src = ` are likelier to be variables. `src=` and `img.src = "…"` count anywhere.
fn Attribute.value_at(self, text: [u8], start: Int, tags: [Tag]) -> [u8]? {
  (before, after) = (text[..start], text[start + @name.size..])
  value = try after_sign(after)
  in_tag = markup.is_in_tag(tags, start)
  counts = match self {
    :src | :srcset | :href | :poster => {
      is_property = before.ends_with(".") and not quoted_at(value).is_empty()
      in_tag or is_property or after.starts_with("=")
    }
    :data => in_tag and before.last() is some(last) and (blanks.has(last) or quotes.has(last))
    :content => in_tag
  }

  if counts { value } else { none }
}

// Returns the address in "0; url=a.html", or in "0; a.html".
fn refresh_address(content: [u8]) -> [u8]? {
  rest = content[content.skip(0, refresh_delay)..]
  if rest.starts_with_no_case_ascii("url") and after_sign(rest[3..]) is some(address) {
    return quoted_at(address).first() else address
  }

  end = try content.find_in(delay_ends)
  delay = content[..end].trim()
  if delay.is_empty() or not delay.all(byte => number_bytes.has(byte)) { return none }
  content[end + 1..]
}

fn Attribute.add_links(self, edit found: Set<Text>, value: [u8]) {
  match self {
    :src | :href | :poster | :data => add_link(edit found, value)
    :content => if refresh_address(value) is some(address) { add_link(edit found, address) }
    :srcset => {
      // A comma or a space may end an address, or be a part of it.
      add_link(edit found, value)
      for word in value.words() { add_link(edit found, word.trim_chars(",")) }
      for entry in value.split(',') { add_link(edit found, entry.words().first() else continue) }
    }
  }
}

// Returns what a page loads or refers to, as in src="a.js", url(a.png) and import "./a".
pub fn links_in(text: [u8]) -> Set<Text> {
  var found = Set<Text>()
  lower_case = text.lower_ascii()
  tags = markup.tags_in(text)
  for attribute in Attribute.all {
    starts = lower_case.find_all_bytes(attribute.name)
    for sequel in sequels(starts.filter_map(start => attribute.value_at(text, start, tags))) {
      for link in values_at(sequel) { attribute.add_links(edit found, link) }
    }
  }

  for opener in Opener.all {
    starts = lower_case.find_all_bytes(opener.text)
    for sequel in sequels(starts.map(start => text[start + opener.text.size..])) {
      for link in opener.links_at(sequel) { add_link(edit found, link) }
    }
  }

  found
}

// Returns the links in Markdown's `[label]: a.html`, which only counts at the start of a line.
pub fn definitions_in(text: [u8]) -> Set<Text> {
  var found = Set<Text>()
  lines = text.lines()
  add_definitions(edit found, lines)

  // A carriage return alone ends a line too. The first reading finds a label that runs on past one.
  if lines.any(line => line.has('\r')) {
    add_definitions(edit found, lines.flat_map(line => line.split('\r').list()))
  }

  found
}

fn add_definitions(edit found: Set<Text>, lines: List<[u8]>) {
  for at, line in lines {
    opened = line.trim_start().strip_prefix("[") else continue
    (label, some(after)) = opened.cut_bytes("]:") else continue
    if label.has('[') { continue }
    rest = if after.trim().is_empty() { lines.get(at + 1) else continue } else { after }
    add_link(edit found, angled_link_at(rest) else rest.words().first() else continue)
  }
}

// Returns all that could be a path in a script, such as `dist` in `npx serve dist`: each word, each
// of a shell's arguments and each quoted text. A backslash may end a word, stand for a slash or
// escape what follows it.
pub fn words_in(text: [u8]) -> Set<Text> {
  var found = Set<Text>()
  add_words(edit found, text)
  if text.has('\\') { add_words(edit found, text.replace("\\", "/")) }
  found
}

fn add_words(edit found: Set<Text>, text: [u8]) {
  var at = text.skip(0, word_ends)
  while at < text.size {
    end = at + text[at..].find_in_or_end(word_ends)
    add_word(edit found, text[at..end])
    at = text.skip(end, word_ends)
  }

  at = text.skip(0, argument_ends)
  while at < text.size {
    end = spellings.find_unescaped(text, at, argument_ends)
    add_phrase(edit found, text[at..end])
    at = text.skip(end, argument_ends)
  }

  // There's no telling which quotes open a text and which close one.
  for position, byte in text {
    if not quotes.has(byte) { continue }
    start = if text[..position].ends_with("\\") { position - 1 } else { position }
    for quoted in quoted_at(text[start..]) { add_phrase(edit found, quoted) }
  }
}

// Adds a text whole, unless it's a single word and so has been added already.
fn add_phrase(edit found: Set<Text>, phrase: [u8]) {
  if phrase.find_in(word_ends) is none { return }
  add_word(edit found, phrase)
  if phrase.has('\\') { add_word(edit found, spellings.unescaped(phrase)) }
}

// A command may have marks before it, as in make's @./run. But a name may start with them too.
fn add_word(edit found: Set<Text>, word: [u8]) {
  add_path(edit found, word)
  start = word.skip(0, command_marks)
  if start > 0 { add_path(edit found, word[start..]) }
}

fn add_path(edit found: Set<Text>, word: [u8]) {
  // In $HERE/dist, "$(dirname "$0")/dist" and %~dp0dist, the start most likely stands for the
  // script's folder, or one above it.
  path = if word.starts_with("$") or word.starts_with(")/") {
    word.cut('/').1 else return
  } else {
    word.strip_prefix("%~dp0") else word
  }

  if path.is_empty() or path.size > max_path_bytes { return }
  found.add(system.decode_file_name(path))

  // The path may end a sentence. But the dots of `..` are its own.
  bare = path.trim_end_chars(sentence_ends)
  if 0 < bare.size < path.size and not bare.ends_with("/") {
    found.add(system.decode_file_name(bare))
  }
}

test "links are found in pages, styles and scripts" {
  page = `<SCRIPT SRC="a b.js?v=1"></script><a href=c#top><i style="url( 'd%20e.png' )">`
  expect links_in(page) == Set.of(["a b.js?v=1", "a b.js", "c#top", "c", "d%20e.png", "d e.png"])
  expect links_in(`![x](f/g.png "title") and from dist`) == Set.of(["f/g.png"])
  expect links_in(`import h from './h'; import "./i"; require("../j"); import('./k')`)
    == Set.of(["./h", "./i", "../j", "./k"])
}

test "odd spellings of a link are found" {
  expect links_in(`<img srcset="a,b/c.png 1x, d.png">`).has("a,b/c.png")
  expect links_in(`<img srcset="my app/c.png">`).has("my app/c.png")
  expect links_in("<img srcset='data:,{"x".repeat(9000)} 1x, a.png 2x'>").has("a.png")
  expect links_in(`<a href=" a\b ">`) == Set.of([` a\b `, "a/b"])
  expect links_in(`<meta content="0;url=my app/">`) == Set.of(["my app/"])
  expect definitions_in("[a]: b(1)/c\n[d](e) [f]: g\n[h]:") == Set.of(["b(1)/c"])
  expect definitions_in("[our\rsite]: a\r[b]: c") == Set.of(["a", "c"])
}

test "words are found in a shell script" {
  expect words_in(`cd "my app" && $HERE/out/run --data=x.csv`)
    == Set.of(["cd", "my", "app", "my app", "out/run", "--data", "data", "x.csv"])
}

test "any text at all can be searched" (before: List<u8>, after: List<u8>) {
  openers = Opener.all.map(opener => Text(opener.text)) + Attribute.all.map(each => "{each.name}=")
  for opener in openers + ["\n[a]:", "import(/*", "src='\\", "src=\\'", "content=0;"] {
    for tag in ["", "<a "] {
      text = concat([before, tag, opener, after])
      expect not links_in(text).has("") and not words_in(text).has("")
      expect not definitions_in(text).has("")
    }
  }
}

fn bytes_in(paths: Set<Text>) -> Int { paths.keys().sum(path => path.size) }

test "a page of links that never end doesn't fill the memory" {
  page = List.filled_by(2000, n => "src={n}").join("")
  expect bytes_in(links_in(page)) <= 2 * page.size
}

type Filler = List<u8> where it.size <= 4

test "what's found in a text is in proportion to it" (filler: Filler) {
  set_time_limit(120s)
  openers = Opener.all.map(opener => Text(opener.text)) + Attribute.all.map(each => "{each.name}=")
  for opener in openers + ["\n[a]:"] {
    for mark in ["", "<", "'", "\\'", "/*", "\{"] {
      var text = copy "<a ".bytes
      for n in 0..300 { text.append(concat([opener, mark, filler, "{n}"])) }
      text.push('>')
      expect bytes_in(links_in(text)) <= 16 * text.size
      expect bytes_in(definitions_in(text)) <= 16 * text.size
      expect bytes_in(words_in(text)) <= 16 * text.size
    }
  }
}
