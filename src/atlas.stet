// Follows paths through the heap, and notes all that each one depends on. It goes as the kernel
// would, except that a name may be typed another way, and that it never looks at anything outside
// the heap. tails.stet guesses what a path means if it ends out there.
part tails

import file_details
import io
import system { FileKind }
import unicode { name_key }
import ./places { below, is_within, join, name_of, parent_of }

const max_links_in_a_path = 40  // as in Linux

// This only bounds the memory. A listing that's dropped is read again if it's needed.
const max_cached_listings = 10_000

// Its path is relative to the heap, and has no link on the way.
pub data Spot { path: Text, kind: FileKind }

// A symbolic link to a folder, and that folder.
pub data Crossing { link: Text, target: Text }

pub data Trail {
  passed: List<Text> = [],  // all that the path went through, from its first name to its last
  end: Spot? = none,  // none if it leads to nothing in the heap
  link_folders: List<Text> = [],  // the folder of each link on the way
  crossings: List<Crossing> = [],  // the links on the way that lead to folders
  file_links: List<Text> = [],  // those that lead to the file at its end
  is_second_guess: Bool = false,  // a tail was tried first that led a link back to itself
  is_partial: Bool = false,  // its end only stands for some of the path's own names
}

// All of the path leads to something in the heap, and not just a tail of it.
pub fn Trail.is_complete(self) -> Bool { @end is not none and not @is_partial }

// Returns the links that a path on this trail is still inside. The trail may have started in one.
pub fn Trail.crossings_around(self, path: Str, earlier: Crossing?) -> List<Crossing> {
  var all = copy @crossings
  if earlier is some(crossing) { all.push(crossing) }
  all.filter(crossing => is_within(crossing.target, path))
}

// A path couldn't be followed through this folder. `passed` is all that it went through until then.
pub data Blocked { folder: Text, error: io.Error, passed: List<Text> = [] }

// The names in a folder. `by_key` finds one that's typed another way.
pub type Listing {
  kinds: Map<Text, FileKind>,
  by_key: Map<Text, Text>,
  pub readonly stems: Set<Text>,
}

// What's left of a name without its extensions. A dot at the start doesn't begin one.
pub fn stem_of(name: Str) -> Text {
  rest = name.strip_prefix(".") else return name_key(name.cut('.').0)
  ".{name_key(rest.cut('.').0)}"
}

// The stem of a path such as ./ or .., which every listing has.
pub const no_stem: Text = ""

pub type Atlas {
  pub readonly heap: read io.Folder,
  top: Text,  // the heap's real path, without its first slash
  listings: Map<Text, Listing> = Map(),
  name_keys: Set<Text>,  // of each name that it was told of, or has seen in a listing
}

pub fn Atlas.new(heap: io.Folder, real_path: Str) -> Atlas {
  name_keys = Set.of(real_path.split('/').map(name => name_key(name)) + ["", ".", ".."])
  Atlas { heap, top: real_path.trim_prefix("/"), name_keys }
}

// Tells it of a name in the heap, before it has listed that name's folder.
pub fn Atlas.learn(edit self, name: Str) { @name_keys.put(name_key(name)) }

pub fn Atlas.names_known(self) -> Int { @name_keys.size }

// Whether anything has this name, or has it with one of the extensions.
pub fn Atlas.knows(self, name: Str, extensions: [Text] = []) -> Bool {
  @name_keys.has(name_key(name))
    or extensions.any(extension => @name_keys.has(name_key("{name}{extension}")))
}

fn Atlas.load(edit self, folder: Str) {
  // However large the folders are, links can go to and fro among thousands without a second read.
  claim if (old @listings).has(folder) { io.Folder.list never called }
  claim if (old @listings).size < 10_000 {
    every known, _ in old @listings { @listings.has(known) }
  }

  if @listings.has(folder) { return }
  if @listings.size >= max_cached_listings { @listings = Map() }
  entries = @heap.list(folder)
  by_key = Map.of(entries, entry => (name_key(entry.name), entry.name))
  for key, _ in by_key { @name_keys.add(key) }
  @listings[folder] = Listing {
    kinds: Map.of(entries, entry => (entry.name, entry.stat.kind)),
    by_key,
    stems: Set.of(entries.map(entry => stem_of(entry.name)) + [no_stem]),
  }
}

pub fn Atlas.listing(edit self, folder: Str) -> edit Listing fails io.Error {
  @load(folder)
  @listings.get(folder) else panic("it was just added")
}

pub fn Atlas.children(edit self, folder: Str) -> List<Spot> {
  @listing(folder).kinds.map((name, kind) => Spot { path: join(folder, name), kind })
}

// A name in the wrong case, or with its accents typed another way, works on most teams' laptops. So
// it works here if no other matches.
fn Atlas.child(edit self, folder: Str, name: Str) -> Spot? {
  listing = @listing(folder) catch error { fail Blocked { folder, error } }
  if listing.kinds.get(name) is some(kind) { return Spot { path: join(folder, name), kind } }
  spelled = try listing.by_key.get(name_key(name))
  Spot { path: join(folder, spelled), kind: try listing.kinds.get(spelled) }
}

// Returns none for an absolute path that's outside the heap.
fn Atlas.inside(self, absolute: Str) -> Str? {
  if absolute == @top { "" } else { below(@top, absolute) }
}

// A path that's being followed. `at` is absolute, without its first slash, and the next name is the
// last of `names`. `links` has each link whose target it has yet to reach, and `jumps` counts all
// the links and tails that it has taken.
data Cursor { at: Text, names: List<Text> = [], links: List<OpenLink> = [], jumps: Int = 0 }

// A link, and how many names come after it in the path.
data OpenLink { path: Text, names_after: Int }

// Returns the links whose targets end here, in this folder of the heap.
fn Cursor.arrive(edit self, folder: Str) -> List<Crossing> {
  left = @names.size
  done = @links.filter(link => link.names_after == left)
  @links.retain(link => link.names_after != left)
  done.map(link => Crossing { link: link.path, target: folder })
}

fn Cursor.head_for(edit self, target: Str) {
  if target.starts_with("/") { @at = "" }
  for name in reverse target.split('/').list() {
    if name is not "" | "." { @names.push(name) }
  }
}

fn Cursor.jump_to(edit self, target: Str) {
  @head_for(target)
  @jumps += 1
}

// Follows `target` as if it were in a link in the folder `from`.
pub fn Atlas.follow(edit self, from: Str, target: Str) -> Trail {
  claim if succeeds and result.end is some(end) and end.kind is not :folder {
    result.passed.has(end.path)
  }

  var trail = Trail {}
  @extend(edit trail, from, target) catch blocked {
    fail Blocked { ..blocked, passed: trail.passed }
  }

  trail
}

// Whether following `target` would give a complete trail. The claims about a plan say that all that
// `follow` passes through is kept, so this is for a path that mustn't keep anything unless it's
// there.
pub fn Atlas.reaches(edit self, from: Str, target: Str) -> Bool {
  var trail = Trail {}
  @extend(edit trail, from, target)
  trail.is_complete()
}

fn Atlas.extend(edit self, edit trail: Trail, from: Str, target: Str) {
  var cursor = Cursor { at: if from.is_empty() { @top } else { join(@top, from) } }
  cursor.head_for(target)
  if @walk(edit cursor, edit trail) is :outside { @guess_end(edit cursor, edit trail, from) }
}

// Why a walk stopped. A path is settled once it has led to something in the heap, or to nothing.
type Stop = settled | outside | came_back

// Goes through the cursor's names. It stops if it comes back to one of the `watched` links before
// it has reached that link's target.
fn Atlas.walk(edit self, edit cursor: Cursor, edit trail: Trail, watched: [OpenLink] = []) -> Stop {
  while cursor.jumps <= max_links_in_a_path {
    if not cursor.links.is_empty() and @inside(copy cursor.at) is some(folder) {
      trail.crossings.append(cursor.arrive(folder))
    }

    name = cursor.names.pop() else {
      trail.end = Spot { path: @inside(cursor.at) else return :outside, kind: :folder }
      return :settled
    }

    if name == ".." {
      cursor.at = Text(parent_of(cursor.at))
      continue
    }

    folder = Text(@inside(cursor.at) else {
      cursor.at = join(cursor.at, name)
      continue
    })

    spot = @child(folder, name) else return :settled
    trail.passed.push(spot.path)
    match spot.kind {
      :folder => cursor.at = join(@top, spot.path)
      :link => {
        if watched.any(link => link.path == spot.path and cursor.links.has(link)) {
          return :came_back
        }

        text = file_details.link_target_in(@heap, spot.path) catch error {
          fail Blocked { folder, error }
        }

        cursor.links.push(OpenLink { path: spot.path, names_after: cursor.names.size })
        cursor.jump_to(system.decode_file_name(text))
        trail.link_folders.push(folder)
      }
      else => {
        if cursor.names.is_empty() {
          trail.end = spot
          trail.file_links = cursor.links.map(link => link.path)
        }

        return :settled
      }
    }
  }

  :settled
}
