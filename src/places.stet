// Paths below the heap, as text. They have no empty, `.` or `..` name, and "" is the top.

pub fn join(folder: Str, rest: Str) -> Text {
  if folder.is_empty() { rest } else { "{folder}/{rest}" }
}

// Any name in a folder's listing is one.
pub spec fn is_name(text: Str) -> Bool { text != "" and not text.has('/') }

// The path is inside the folder, at any depth.
pub spec fn is_above(folder: Str, path: Str) -> Bool {
  folder.size < path.size
    and path[..folder.size] == folder
    and (folder.is_empty() or path[folder.size] == '/')
}

pub fn parent_of(path: Str) -> Str {
  claim if not path.is_empty() { is_above(result, path) }
  claim every at in result.size + 1..path.size { path[at] != '/' }

  (parent, some(_)) = path.cut_last('/') else return ""
  parent
}

pub fn name_of(path: Str) -> Str {
  claim not result.has('/')
  claim result == path or path == parent_of(path) + "/" + result

  (_, some(name)) = path.cut_last('/') else return path
  name
}

// Returns the team's folder that a folder is in. The top of the heap is its own.
pub fn team_of(folder: Str) -> Str {
  claim not result.has('/') and (result == folder or folder.starts_with(result + "/"))

  folder.cut('/').0
}

// Returns the rest of a path that's inside the folder, or none for any other.
pub fn below(folder: Str, path: Str) -> Str? {
  claim (result is not none) == (folder.is_empty() or is_above(folder, path))
  claim if result is some(rest) {
    path == if folder.is_empty() { rest.bytes } else { folder + "/" + rest }
  }

  if folder.is_empty() { return path }
  (try path.strip_prefix(folder)).strip_prefix("/")
}

pub fn is_within(folder: Str, path: Str) -> Bool {
  path == folder or below(folder, path) is not none
}

// Returns where one name of a relative path leads, or none if that's above the top.
pub fn step(folder: Str, name: Str) -> Text? {
  match name {
    "" | "." => Text(folder)
    ".." => if folder.is_empty() { none } else { Text(parent_of(folder)) }
    else => join(folder, name)
  }
}

// Returns where a relative path leads from the folder, by its spelling alone. It's none for a whole
// path, and for one that leaves the heap.
pub fn resolve(folder: Str, way: Str) -> Text? {
  if way.starts_with("/") { return none }
  var at = Text(folder)
  for name in way.split('/') { at = try step(at, name) }
  at
}

// Returns the folder and each one above it, up to the top.
pub fn ancestry(folder: Str) -> List<Str> {
  claim result.first() == folder
  claim every above: Text {
    if is_above(above, folder) { result.has(above) }
  }

  claim every each in result { each == folder or is_above(each, folder) }

  var at = folder, found: List<Str> = [folder]
  while not at.is_empty() {
    invariant at == folder or is_above(at, folder)
    invariant every above: Text {
      if is_above(above, folder) { found.has(above) or above.size < at.size }
    }

    at = parent_of(at)
    found.push(at)
  }

  found
}

expect ancestry("a/b") == ["a/b", "a", ""]
expect join("", "a") == "a" and join("a", "b/c") == "a/b/c"
expect parent_of("a/b/c") == "a/b" and parent_of("a") == ""
expect resolve("a/b", "./../c//d") == "a/c/d" and resolve("a", each("/b", "../../a")) is none
expect name_of("a/b/c") == "c" and name_of("a") == "a"
expect team_of("a/b/c") == "a" and team_of("a") == "a" and team_of("") == ""
expect below("a", "a/b/c") == "b/c" and below("", "a") == "a"
expect below("a", each("a", "ab/c", "b/a/c")) is none
