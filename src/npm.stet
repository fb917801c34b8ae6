// Checks a node_modules folder against the project's lock, and against npm's own list of what it
// installed.
import json
import system { FileKind }
import ./doubts { Doubt }
import ./projects { Project }
import ./survey { Item }

const manifest = "package.json"
const hidden_lock = ".package-lock.json"

// What a lock says of one package. Its version is JSON, since nothing makes it a string.
data Entry { version: Text?, is_link: Bool, resolved: Text? }

// Its keys are like node_modules/@a/b.
type Lock = Map<Text, Entry>

// npm takes the last of a repeated key, which a merge often leaves.
fn parse_object(source: [u8]) -> json.Doc? {
  options = json.Options { allow_duplicates: true, keep_deeper_raw: true }
  document = json.parse_with(source, options) catch _ { return none }
  if document.root().as_object() is none { return none }
  document
}

fn Entry.of(node: json.Node) -> Entry? {
  if node.as_object() is none { return none }
  version = node.at("version")
  Entry {
    version: if version.has_value() { version.json() } else { none },
    is_link: node.at("link").as_bool() == true,
    resolved: node.at("resolved").as_text(),
  }
}

fn parse_lock(source: [u8]) -> Lock? {
  document = try parse_object(source)
  var lock = Map<Text, Entry>()
  for member in try document.at("packages").as_object() {
    if Entry.of(member.value) is some(entry) {
      lock[member.name] = entry
    } else {
      _ = lock.swap_remove(member.name)
    }
  }

  lock
}

fn lock_name(project: Project) -> Str {
  shrinkwrap = "npm-shrinkwrap.json"
  if project.source(shrinkwrap) is none { "package-lock.json" } else { shrinkwrap }
}

fn read_hidden_lock(project: Project) -> Lock? {
  parse_lock(try project.read_generated(hidden_lock))
}

fn read_lock(project: Project) -> Lock? { parse_lock(try project.read_source(lock_name(project))) }

fn read_manifest(project: Project) -> json.Doc? { parse_object(try project.read_source(manifest)) }

// A package is anything without a leading dot in node_modules or in a scope's folder there, and
// likewise in a package's own node_modules.
fn is_package(path: Str, kind: FileKind) -> Bool {
  // Whatever is moved in at the top counts, unless it's hidden or is a scope's folder.
  claim if not path.has('/') {
    result == not (path.starts_with(".") or (path.starts_with("@") and kind is :folder))
  }

  var rest = path
  loop {
    if rest.starts_with("@") { rest = rest.cut('/').1 else return kind is not :folder }
    if rest.starts_with(".") { return false }
    inside = rest.cut('/').1 else return true
    rest = inside.strip_prefix("node_modules/") else return false
  }
}

fn key_of(package: Item) -> Text { "node_modules/{package.path}" }

fn is_listed(package: Item, lock: Lock, hidden: Lock) -> Bool {
  key = key_of(package)
  (some(wanted), some(installed)) = (lock.get(key), hidden.get(key)) else return false
  wanted.version == installed.version and wanted.is_link == (package.kind is :link)
}

// Returns the path of the file that a package was installed from, unless that's still there.
fn lost_tarball(project: Project, package: Item, lock: Lock) -> Text? {
  way = try (try lock.get(key_of(package))?.resolved).strip_prefix("file:")
  if project.follow(way) is some(item) and item.kind is :file and item.size > 0 { return none }
  project.inside(way) else Text(way)
}

spec fn has_its_tarball(project: Project, entry: Entry) -> Bool {
  resolved = entry.resolved else return true
  way = resolved.strip_prefix("file:") else return true
  project.follow(way) is some(item) and item.kind is :file and item.size > 0
}

spec fn is_accounted_for(project: Project, package: Item, lock: Lock, hidden: Lock) -> Bool {
  lock.get(key_of(package)) is some(wanted)
    and hidden.get(key_of(package)) is some(installed)
    and wanted.version == installed.version
    and wanted.is_link == (package.kind is :link)
    and has_its_tarball(project, wanted)
}

// Returns the first rule that the folder breaks.
pub fn check(project: Project) -> Doubt? {
  // It passes if the three files were understood and account for every package, and only then.
  claim if succeeds {
    (result is none)
      == (read_manifest returned some(_) and any read_lock returned some(lock) {
        any read_hidden_lock returned some(hidden) {
          every item in project.contents {
            if is_package(item.path, item.kind) { is_accounted_for(project, item, lock, hidden) }
          }
        }
      })
  }

  // These three are read in the byte order of their names.
  hidden = read_hidden_lock(project) else return :bad_record(hidden_lock)
  lock = read_lock(project) else return :bad_record(lock_name(project))
  if read_manifest(project) is none { return :bad_record(manifest) }

  packages = project.contents.filter(item => is_package(item.path, item.kind))
  if packages.first_where(package => not is_listed(package, lock, hidden)) is some(package) {
    return :unlisted(package.path, lock_name(project))
  }

  :missing(try packages.filter_map(package => lost_tarball(project, package, lock)).min())
}
