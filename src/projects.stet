// A generated folder and its project, as a check of its records sees them. Nothing else can be read
// through it, and only what the survey found to be a regular file is opened.
import io
import sha256 { Sha256 }
import ./places { below, join, parent_of, team_of }
import ./survey { Generated, Item, Survey, Unreadable, item_at }

pub type Project {
  heap: read io.Folder,
  survey: read Survey,
  pub readonly folder: Text,          // the generated one, relative to the heap
  pub readonly contents: List<Item>,  // all that's in it, sorted by path
}

pub fn Project.of(heap: io.Folder, survey: Survey, generated: Generated) -> Project {
  claim result.folder == generated.folder.path
  claim is_permutation(result.contents, generated.contents)

  contents = generated.contents.sorted_by(item => item.path[..])
  Project { heap, survey, folder: generated.folder.path, contents }
}

// Returns what has this name in the project, unless it's a generated folder.
pub fn Project.source(self, name: Str) -> read Item? {
  item_at(@survey.sources, join(parent_of(@folder), name))
}

// The survey has neither the top of the heap nor the team's folder among its sources.
fn Project.is_own_folder(self, path: Str) -> Bool {
  path.is_empty() or path == team_of(@folder) or item_at(@survey.sources, path)?.kind == :folder
}

// Returns the team's own item that a path leads to from the project, through no link.
pub fn Project.follow(self, way: Str) -> read Item? {
  claim if result is some(item) { @survey.sources.has(item) }

  if way.starts_with("/") { return none }
  var at = Text(parent_of(@folder))
  for name in way.split('/') {
    if not @is_own_folder(at) { return none }
    at = try places.step(at, name)
  }

  item_at(@survey.sources, at)
}

// Returns a path from the project as one from the generated folder, if it ends in there.
pub fn Project.inside(self, way: Str) -> Text? {
  Text(try below(@folder, try places.resolve(parent_of(@folder), way)))
}

fn Project.read(self, path: Str) -> List<u8> {
  @heap.read(path) catch e { fail Unreadable { path, reason: e.reason } }
}

// Returns none unless the project has a regular file with this name.
pub fn Project.read_source(self, name: Str) -> List<u8>? {
  if @source(name)?.kind != :file { return none }
  @read(join(parent_of(@folder), name))
}

// Returns none unless the generated folder has a regular file at this path.
pub fn Project.read_generated(self, path: Str) -> List<u8>? {
  if item_at(@contents, path)?.kind != :file { return none }
  @read(join(@folder, path))
}

// Returns the SHA-256 of a regular file in the generated folder, which is read a piece at a time.
pub fn Project.digest(self, file: Str) -> [u8; 32] {
  path = join(@folder, file)
  var hash = Sha256.new()
  @heap.open(path).read_with(piece => hash.add(piece)) catch e {
    fail Unreadable { path, reason: e.reason }
  }

  hash.digest()
}
