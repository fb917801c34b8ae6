// Paths below the heap, as text. They have no empty, `.` or `..` name, and "" is the top.

pub fn join(folder: Str, rest: Str) -> Text {
  if folder.is_empty() { rest } else { "{folder}/{rest}" }
}

pub fn parent_of(path: Str) -> Str {
  (parent, some(_)) = path.cut_last('/') else return ""
  parent
}

pub fn name_of(path: Str) -> Str {
  (_, some(name)) = path.cut_last('/') else return path
  name
}

// Returns the rest of a path that's inside the folder, or none for any other.
pub fn below(folder: Str, path: Str) -> Str? {
  if folder.is_empty() { return path }
  (try path.strip_prefix(folder)).strip_prefix("/")
}

expect join("", "a") == "a" and join("a", "b/c") == "a/b/c"
expect parent_of("a/b/c") == "a/b" and parent_of("a") == ""
expect name_of("a/b/c") == "c" and name_of("a") == "a"
expect below("a", "a/b/c") == "b/c" and below("", "a") == "a"
expect below("a", each("a", "ab/c", "b/a/c")) is none
