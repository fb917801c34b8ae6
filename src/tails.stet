// A path that ends outside the heap may be one from the team's laptop, or reach the heap by another
// name. So it's taken to mean a tail of it, which is its last few names.
part of atlas

// Whether these names lead from the folder to something, or to a link that may.
fn Atlas.leads_somewhere(edit self, folder: Str, names: Str) -> Bool {
  var at = Spot { path: folder, kind: :folder }
  for name in names.split('/') {
    if at.kind is not :folder { return at.kind is :link }
    at = @child(copy at.path, name) else return false
  }

  true
}

// Where the last names of a path were found in the heap, and how many they are.
data Tail { place: Text, names: Int }

// Returns the longest tail of a path that's in a folder above the link, from the nearest such
// folder.
fn Atlas.find_tail(edit self, outside: Str, link_folder: Str, except: [Text]) -> Tail? {
  var tail = outside
  loop {
    for folder in places.ancestry(link_folder) {
      if @leads_somewhere(folder, tail) and not except.has(join(folder, tail)) {
        return Tail { place: join(folder, tail), names: tail.split('/').count() }
      }
    }

    tail = try tail.cut('/').1
  }
}

// A path's own names are those that it was given with, as against those in its links' targets. If
// it left the heap by itself, its first names are lost. If a link took it out, only that link's
// target is, unless the tail is too short to have all the names that came after the link.
fn Cursor.loses_own_names(self, tail: Tail?) -> Bool {
  link = @links.first() else return true
  tail is some(found) and link.names_after > found.names
}

// Finds an end for a path that has stopped outside the heap. A tail may lead outside again.
fn Atlas.guess_end(edit self, edit cursor: Cursor, edit trail: Trail, from: Str) {
  var wrong_tails = List<Text>()
  loop {
    // A folder above the heap holds all of it, so it needs no tail.
    is_above_heap = below(cursor.at, @top) is not none
    link_folder = trail.link_folders.last() else from
    found = if is_above_heap { none } else { @find_tail(cursor.at, link_folder, wrong_tails) }
    if cursor.loses_own_names(found) { trail.is_partial = true }
    if is_above_heap { trail.end = Spot { path: "", kind: :folder } }

    tail = found else return
    match @try_tail(edit cursor, edit trail, tail) {
      :settled => return
      :outside => {}
      :came_back => {
        wrong_tails.push(tail.place)
        trail.is_second_guess = true
      }
    }
  }
}

// Walks on from a tail. A link never stands for itself, so if that comes back to a link whose
// target the tail stands for, the guess is taken back. What it passed through and its jumps still
// count.
fn Atlas.try_tail(edit self, edit cursor: Cursor, edit trail: Trail, tail: Tail) -> Stop {
  (start, link_folders, crossings) = (copy cursor, copy trail.link_folders, copy trail.crossings)
  cursor.jump_to("/{@top}/{tail.place}")
  stop = @walk(edit cursor, edit trail, start.links.filter(link => link.names_after < tail.names))
  if stop is :came_back {
    cursor = Cursor { ..start, jumps: cursor.jumps }
    trail.link_folders = link_folders
    trail.crossings = crossings
  }

  stop
}
