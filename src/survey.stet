// Walks a team's folder, and sorts what's there into sources and folders with a generated name.
import file_details
import file_trees
import io
import system { FileKind }
import unix { Metadata }
import xxh { Xxh64 }
import ./demos
import ./leftovers
import ./places { below, is_within, join, name_of }
import ./recipes { Cookbook }

// A file, a folder or a link. `modified` is in seconds since 1970.
pub data Item {
  path: Text,
  kind: FileKind,
  size: Int,
  modified: Int,
  mode: Int,
  device: Int,
  inode: Int,
  links: Int,
  disk_bytes: Int,
}

fn Item.of(path: Str, metadata: Metadata) -> Item {
  Item {
    path,
    kind: metadata.kind,
    size: metadata.size,
    modified: metadata.modified.seconds,
    mode: metadata.mode,
    device: metadata.device,
    inode: metadata.inode,
    links: metadata.links,
    disk_bytes: metadata.blocks * 512,
  }
}

// A folder whose name a recipe knows. The paths of its contents are relative to it.
// `team_device` is the disk that the team's own folder is on.
pub data Generated { folder: Item, team_device: Int, contents: List<Item> = [] }

pub data Unreadable { path: Text, reason: system.FsError }

// Its paths are relative to the heap. Nothing inside a generated folder is a source, or another
// generated folder, so a downloaded package is never taken for one of the team's projects.
pub data Survey {
  sources: List<Item> = [],  // sorted by path
  generated: List<Generated> = [],
  unreadable: List<Unreadable> = [],
  hash: Xxh64 = Xxh64.new(),
}

pub fn Survey.of(heap: io.Folder, team: Str, cookbook: Cookbook) -> Survey {
  claim is_sorted_by_path(result.sources)
  claim every generated in result.generated { is_within(team, generated.folder.path) }

  var survey = Survey {}
  survey.walk(heap, team, cookbook) catch e {
    survey.unreadable.push(Unreadable { path: team, reason: e.reason })
  }

  survey.sources.sort_by(item => item.path[..])
  survey
}

fn Survey.walk(edit self, heap: io.Folder, team: Str, cookbook: Cookbook) {
  folder = heap.subfolder(team)
  team_device = file_details.metadata_of(folder).device
  file_trees.walk_in(folder, entry => {
    if entry.event is :leaving(_) { return :enter }
    path = join(team, system.decode_file_name(entry.relative_path))
    metadata = examine(entry) catch e {
      @unreadable.push(Unreadable { path, reason: e.reason })
      return :skip
    }

    @add(path, metadata, team_device, cookbook)
    :enter
  })
}

fn examine(entry: file_trees.WalkEntry) -> Metadata {
  if entry.event is :failed(reason) { fail file_trees.error_at(entry, reason) }
  file_trees.metadata_of(entry) else fail file_trees.error_at(entry, :missing)
}

fn has_generated_name(path: Str, cookbook: Cookbook) -> Bool {
  cookbook.knows(name_of(path)) or leftovers.has_prefix(name_of(path))
}

// Two surveys of a team have the same fingerprint if nothing was added, removed, written or given
// another mode between them. It leaves out link counts, which change when another team's folders
// go.
pub fn Survey.fingerprint(self) -> u64 { @hash.digest() }

// A walk finds all that's in a folder right after the folder itself.
fn Survey.add(edit self, path: Str, metadata: Metadata, team_device: Int, cookbook: Cookbook) {
  @hash.add("{path}\0{metadata.kind} {metadata.mode} {metadata.size} {metadata.modified}\0")
  if edit @generated.last() is some(latest) and below(latest.folder.path, path) is some(inner) {
    latest.contents.push(Item.of(inner, metadata))
  } else if metadata.kind is :folder and has_generated_name(path, cookbook) {
    @generated.push(Generated { folder: Item.of(path, metadata), team_device })
  } else {
    @sources.push(Item.of(path, metadata))
  }
}

// The item is the source, with a path that's relative to the folder.
spec fn is_seen_from(folder: Str, source: Item, item: Item) -> Bool {
  source.path == folder + "/" + item.path and source == Item { ..item, path: source.path }
}

pub spec fn is_sorted_by_path(items: [Item]) -> Bool {
  every j in 0..items.size {
    every i in 0..j { items[i].path <= items[j].path }
  }
}

// The items have to be sorted by path.
pub fn item_at(items: [Item], path: Str) -> read Item? {
  claim if result is some(item) { item.path == path and items.has(item) }

  item = try items.get(items.partition_point(each => each.path < path))
  if item.path == path { item } else { none }
}

// Returns the sources below a folder, with paths that are relative to it.
pub fn Survey.sources_in(self, folder: Str) -> List<Item> {
  // No other project's file can stand in for one of this one's.
  claim every item in result {
    any source in @sources { is_seen_from(folder, source, item) }
  }

  // None is missed.
  claim if is_sorted_by_path(@sources) {
    every source in @sources {
      if source.path.starts_with(folder + "/") {
        any item in result { is_seen_from(folder, source, item) }
      }
    }
  }

  prefix = "{folder}/"
  var found = List<Item>()
  for item in @sources[@sources.partition_point(each => each.path < prefix)..] {
    found.push(Item { ..item, path: item.path.strip_prefix(prefix) else break })
  }

  found
}

// The claims about lost times use these two, which stay apart from the code that they check.
pub spec fn spec_file_times_in(items: [Item]) -> [Int] {
  items
    .filter(item => item.kind is :file and not demos.is_list(item.path, item.kind))
    .map(file => file.modified)
}

pub spec fn Survey.spec_file_times(self) -> [Int] {
  spec_file_times_in(@sources)
    + @generated.flat_map(generated => spec_file_times_in(generated.contents))
}

// Returns the modification time of each regular file. Demo lists are left out, since an organizer
// may have written one after the heap was copied.
pub fn file_times_in(items: [Item]) -> List<Int> {
  claim result == spec_file_times_in(items)

  files = items.filter(item => item.kind is :file and not demos.is_list(item.path, item.kind))
  files.map(file => file.modified)
}

// Returns those times for the whole team.
pub fn Survey.file_times(self) -> List<Int> {
  claim result == @spec_file_times()

  var times = file_times_in(@sources)
  for generated in @generated { times.append(file_times_in(generated.contents)) }
  times
}

pub fn Survey.demo_lists(self) -> List<Text> {
  claim every item in @sources {
    if demos.is_list(item.path, item.kind) { result.has(item.path) }
  }

  claim every generated in @generated {
    every item in generated.contents {
      if demos.is_list(item.path, item.kind) { result.has(join(generated.folder.path, item.path)) }
    }
  }

  var lists = demo_lists_in("", @sources)
  for generated in @generated {
    lists.append(demo_lists_in(generated.folder.path, generated.contents))
  }

  lists
}

fn demo_lists_in(folder: Str, items: [Item]) -> List<Text> {
  items.filter(item => demos.is_list(item.path, item.kind)).map(item => join(folder, item.path))
}
