// A team lists its demo in DEMO.txt, with a path on each line that's relative to the list.
import system { FileKind }
import ./encodings
import ./places { name_of }

pub fn is_list(path: Str, kind: FileKind) -> Bool {
  kind is :file | :link and name_of(path).equals_no_case_ascii("demo.txt")
}

// Returns the lines that should be paths. A list may also have comments and web addresses.
pub fn listed_paths(contents: [u8]) -> List<Text> {
  var paths = List<Text>()
  for raw_line in encodings.lines_of(contents) {
    line = raw_line.trim()
    if line.is_empty() or line.starts_with("#") { continue }
    if line.starts_with("http://") or line.starts_with("https://") { continue }
    paths.push(line)
  }

  paths
}

// Returns the paths that a line may mean, likeliest first. A team that writes /web usually means
// its own top, and not the machine's.
pub fn readings(line: Str) -> List<Text> { ["./{line}", "./{line.replace("\\", "/")}", Text(line)] }

test "a list from Windows is read" {
  contents = concat([[0xef, 0xbb, 0xbf], "a b\r\n\r\n# video\r\nhttps://x.example/v\r\n  c/d \r\n"])
  expect listed_paths(contents) == ["a b", "c/d"]
}
