// Works out where a path ends in a text, and what it may mean. Languages differ in their quotes and
// escapes, and a page may hold any of them, so this gives each reading that one of them would.
import html
import system

// Linux takes no longer path.
pub const max_path_bytes = 4096

pub const quotes = ascii_set("\"'`")
const bare_marks = ascii_set(" \t\r\n>()")
const address_ends = ascii_set("?#")

// A backslash before anything else is a slash, or a code such as \n.
const escapable =
  ascii_set_where(c => c is ' '..='~' and c is not 'a'..='z' | 'A'..='Z' | '0'..='9')

fn is_escape(text: [u8], at: Int) -> Bool {
  text[at] == '\\' and text.get(at + 1) is some(next) and escapable.has(next)
}

// Returns where the next of the marks is that isn't escaped, or else the text's size.
pub fn find_unescaped(text: [u8], from: Int, marks: AsciiSet) -> Int {
  var at = from
  while at < text.size and not marks.has(text[at]) {
    at += if is_escape(text, at) { 2 } else { 1 }
  }

  at
}

pub fn unescaped(text: [u8]) -> List<u8> {
  var plain = List<u8>(), at = 0
  while at < text.size {
    if is_escape(text, at) { at += 1 }
    plain.push(text[at])
    at += 1
  }

  plain
}

// Returns what's in the quotes that the text starts with, or nothing if it has none. They may be
// escaped, as they are for a tag in a script's string. It may be a long list, as in a srcset.
pub fn quoted_at(text: [u8]) -> List<[u8]> {
  start = text.trim_start()
  opened = start.strip_prefix("\\") else start
  quote = opened.first() else return []
  if not quotes.has(quote) { return [] }
  rest = opened[1..]
  value = rest[..rest.find(quote) else return []]
  if not value.ends_with("\\") or start.starts_with("\\") { return [value] }

  // In a script, 'Ann\'s' goes on past that quote.
  head = rest.first_items(max_path_bytes)
  [value, head[..find_unescaped(head, 0, quotes)]]
}

// Returns the link that the text starts with, if that has no quotes. It may have pairs of
// parentheses.
pub fn bare_at(text: [u8]) -> [u8] {
  head = text.trim_start().first_items(max_path_bytes)
  var at = find_unescaped(head, 0, bare_marks), depth = 0
  while head.get(at) is some(mark) and (mark == '(' or (mark == ')' and depth > 0)) {
    depth += if mark == '(' { 1 } else { -1 }
    at = find_unescaped(head, at + 1, bare_marks)
  }

  head[..at]
}

// A browser or a bundler takes a/../b for b, whatever a is.
fn without_detours(path: Str) -> Text {
  var names = List<Str>()
  for name in path.split('/') {
    if name == ".." and names.last() is some(last) and last is not "" | "." | ".." {
      _ = names.pop()
    } else {
      names.push(name)
    }
  }

  names.join("/")
}

// Either kind counts, since the text may be from Windows.
pub fn starts_with_slash(text: Str) -> Bool { text.starts_with("/") or text.starts_with("\\") }

// Whether it may start from the top of a disk. //a.example/b is on the web, but file:///b isn't.
pub fn is_whole(path: Str) -> Bool {
  path.starts_with("/") and (path.starts_with("///") or not path.starts_with("//"))
}

fn as_a_browser_reads(address: [u8]) -> List<u8> {
  path = address[..address.find_in_or_end(address_ends)].trim()
  (path.strip_prefix("file:") else path).replace("\\", "/").percent_decode_lenient()
}

// Returns the paths that a link may mean. A module's path is meant just as it's written.
pub fn readings(link: [u8]) -> List<Text> {
  written = link.first_items(max_path_bytes)
  var addresses: List<List<u8>> = [copy written]
  if written.has('&') {
    addresses.push_unique(
      system.raw_name_bytes(html.unescape_attribute(system.decode_file_name(written)))
    )
  }

  if written.has('\\') {
    addresses.append(addresses.map(address => unescaped(address)))
  }

  var paths = List<Text>()
  for address in addresses {
    paths.push_unique(system.decode_file_name(address))
    paths.push_unique(system.decode_file_name(as_a_browser_reads(address)))
  }

  paths.append(paths.filter(path => path.contains("/..")).map(path => without_detours(path)))
  paths.filter(path => not path.is_empty())
}

expect bare_at(` a(b)\)c) d`) == `a(b)\)c`.bytes
expect without_detours("../a/b/../../../c") == "../../c" and without_detours("/a/../b") == "/b"
expect readings("a%20b?c") == ["a%20b?c", "a b"]
