// Finds the paths that a text file names. It knows no language's grammar, so it finds too much
// and leaves it to the disk to say which are real.
import system

// Linux takes no longer path.
pub const max_path_bytes = 4096

const page_extensions: List<Text> = [
  "html", "htm", "css", "scss", "svg", "md", "js", "mjs", "cjs", "jsx", "ts", "tsx", "vue",
  "svelte",
]

// Whether a source file is of a kind that has links. A manifest or an ignore file isn't, since it
// names generated folders just to say that they're generated.
pub fn is_page(path: Str) -> Bool {
  path.cut_last('.').1 is some(extension) and page_extensions.has(extension.lower_ascii())
}

// What comes just before a link.
table Opener  | text: Str  | needs_quotes: Bool {
  source      | "src="     | false
  source_set  | "srcset="  | false
  reference   | "href="    | false
  poster      | "poster="  | false
  style       | "url("     | false
  markdown    | "]("       | false
  from_module | "from"     | true
  module      | "import"   | true
  lazy_module | "import("  | true
  node_module | "require(" | true
}

const blanks = ascii_set(" \t\r\n")
const quotes = ascii_set("\"'`")
const link_ends = ascii_set(" \t\r\n)>")
const word_ends = ascii_set(" \t\r\n\"'`()[]\{\}<>=,;:|&*?#\\")
const address_ends = ascii_set("?#")

// Returns the link that the text starts with.
fn link_at(text: [u8], needs_quotes: Bool) -> [u8]? {
  rest = text[text.skip(0, blanks)..].first_items(max_path_bytes)
  first = try rest.first()
  if quotes.has(first) { return rest[1..][..try rest[1..].find(first)] }
  if needs_quotes { return none }
  rest[..rest.find_in(link_ends) else rest.size]
}

// Returns what a page loads or refers to, as in src="a.js", url(a.png) and import "./a".
pub fn links_in(text: [u8]) -> Set<Text> {
  var found = Set<Text>()
  lower_case = text.lower_ascii()
  for opener in Opener.all {
    var at = 0
    while lower_case[at..].find_bytes(opener.text) is some(offset) {
      at += offset + opener.text.size
      address = link_at(text[at..], opener.needs_quotes) else continue
      path = address[..address.find_in(address_ends) else address.size]
      if path.is_empty() { continue }
      found.add(system.decode_file_name(path.percent_decode() else copy path))
    }
  }

  found
}

// Returns all that could be a path in a script, such as `dist` in `npx serve dist`: each word, and
// each quoted text that has a space in it.
pub fn words_in(text: [u8]) -> Set<Text> {
  var found = Set<Text>(), at = text.skip(0, word_ends)
  while at < text.size {
    size = text[at..].find_in(word_ends) else text.size - at
    add_word(edit found, text[at..at + size])
    if at > 0 and link_at(text[at - 1..], needs_quotes: true) is some(quoted) and quoted.has(' ') {
      add_word(edit found, quoted)
    }

    at = text.skip(at + size, word_ends)
  }

  found
}

fn add_word(edit found: Set<Text>, word: [u8]) {
  // In $HERE/dist, the variable most likely stands for a folder above the script.
  path = if word.starts_with("$") { word.cut('/').1 else return } else { word }
  if 0 < path.size <= max_path_bytes { found.add(system.decode_file_name(path)) }
}

test "links are found in pages, styles and scripts" {
  page = `<SCRIPT SRC="a b.js?v=1"></script><a href=c#top><i style="url( 'd%20e.png' )">`
  expect links_in(page) == Set.of(["a b.js", "c", "d e.png"])
  expect links_in(`![x](f/g.png "title") and from dist`) == Set.of(["f/g.png"])
  expect links_in(`import h from './h'; import "./i"; require("../j"); import('./k')`)
    == Set.of(["./h", "./i", "../j", "./k"])
}

test "words are found in a shell script" {
  expect words_in(`cd "my app" && $HERE/out/run --data=x.csv`)
    == Set.of(["cd", "my", "app", "my app", "out/run", "--data", "x.csv"])
}

test "any text at all can be searched" (before: List<u8>, opener: Opener, after: List<u8>) {
  text = concat([before, opener.text, after])
  expect not links_in(text).has("") and not words_in(text).has("")
}
