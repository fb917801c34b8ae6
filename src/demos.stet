// A team lists its demo in DEMO.txt, with a path on each line that's relative to the list.
import system { FileKind }
import ./encodings
import ./places { name_of }
import ./spellings

pub fn is_list(path: Str, kind: FileKind) -> Bool {
  kind is :file | :link and name_of(path).equals_no_case_ascii("demo.txt")
}

// Returns the lines that should be paths. A list may also have comments and web addresses.
pub fn listed_paths(contents: [u8]) -> List<Text> {
  var paths = List<Text>()
  for raw_line in encodings.lines_of(contents) {
    line = raw_line.trim()
    if line.is_empty() or line.starts_with("#") { continue }
    if line.starts_with("http://") or line.starts_with("https://") { continue }
    paths.push(line)
  }

  paths
}

// A path that a line may mean. A likely one keeps what it goes through, even if it leads nowhere.
pub data Reading { path: Text, is_likely: Bool = true }

// Returns a line's readings, likeliest first. A team that writes /web usually means its own top,
// and not the machine's.
pub fn readings(line: Str) -> List<Reading> {
  claim result.first() is some(first) and first.is_likely and first.path == "./" + line

  (own, whole) = (Reading { path: "./{line}" }, Reading { path: line })
  if not line.has('\\') { return [own, whole] }

  slashed = line.replace("\\", "/")
  var found: List<Reading> = [own, Reading { path: "./{slashed}" }, whole]
  if spellings.starts_with_slash(line) { found.push(Reading { path: slashed, is_likely: false }) }
  found
}

test "a list from Windows is read" {
  contents = concat([[0xef, 0xbb, 0xbf], "a b\r\n\r\n# video\r\nhttps://x.example/v\r\n  c/d \r\n"])
  expect listed_paths(contents) == ["a b", "c/d"]
}
