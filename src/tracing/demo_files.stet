// Follows the paths that a demo's file names, from each folder that they may start from.
part of tracing

// The folders that a file's paths may start from, in the order that they were found.
type Roots { team: Text, found: Set<Root> = Set() }

fn Roots.of(part: DemoPart) -> Roots {
  var roots = Roots { team: team_of(part.folder) }
  if part.crossing is some(crossing) {
    roots.found.put(Root { folder: part.folder, crossing })
    if part.is_for_browser { roots.found.put(Root.back_up(crossing, part.folder)) }
  } else {
    for folder in possible_roots(part.folder) { roots.found.put(Root { folder }) }
  }

  roots
}

// The file's paths may also start from a folder that it names, as in `cd web && serve dist`.
fn Roots.add(edit self, trail: Trail, earlier: Crossing?) {
  end = trail.end else return
  if end.kind is not :folder or not is_within(@team, end.path) { return }
  @found.put(Root { folder: end.path })
  for crossing in trail.crossings_around(end.path, earlier) {
    @found.put(Root { folder: end.path, crossing })
  }
}

// Follows a path that a demo's file names, and returns whether it surely ends at a file. A folder
// that's only mentioned isn't taken whole, or href=".." would make a demo of everything.
fn Tracer.add_mention(edit self, list: Str, root: Root, path: Str, edit roots: Roots) -> Bool {
  claim Atlas.follow(from: root.folder, target: path) called
  claim every Atlas.follow returned trail {
    if trail.end?.kind == :file { @has_end_in_demo(trail) }
  }

  claim @has_held_if_unread()

  // If it's blocked, the heap is on hold already.
  trail = @follow(root.folder, path, :demo(list)) catch _ { return false }
  roots.add(trail, root.crossing)
  if trail.end?.kind != :file { return false }
  @add_to_demo(trail, root.crossing)

  // A second guess may have found an unrelated file. If ./serve is a link from a laptop, an import
  // of ./serve may still mean the serve.js beside it, so the caller has to try the other endings
  // too.
  not trail.is_second_guess
}

// Follows a file's paths from one folder.
fn Tracer.add_mentions(
  edit self,
  list: Str,
  root: Root,
  edit links: PathIndex,
  edit words: PathIndex,
  edit roots: Roots,
) {
  claim if succeeds { @has_held_if_unread() }

  for link in links.plausible(root, edit @atlas) {
    // Without this invariant, the proof takes a long search.
    invariant @carries_demo_on_from(old self)

    for ending in implied_endings {
      // A link that's a file as it's written needs no ending.
      is_file = @add_mention(list, root, "./{link}{ending}", edit roots)
      if is_file and ending.is_empty() { break }
    }
  }

  for word in words.plausible(root, edit @atlas) {
    invariant @carries_demo_on_from(old self)

    _ = @add_mention(list, root, "./{word}", edit roots)
  }
}

// Follows a file's paths that may start from the top of a disk.
fn Tracer.add_whole_paths(edit self, list: Str, folder: Str, found: Mentions, edit roots: Roots) {
  claim @has_held_if_unread()

  for path in found.whole_paths() {
    invariant @carries_demo_on_from(old self)

    _ = @add_mention(list, Root { folder }, path, edit roots)
  }
}

// Follows a file's paths from each folder that they may start from.
fn Tracer.add_paths(edit self, list: Str, file: DemoPart, found: Mentions) {
  claim @has_held_if_unread()

  var links = PathIndex.of(found.links), words = PathIndex.of(found.words)
  is_linked = file.crossing is not none or file.folder != parent_of(file.spot.path)
  var roots = Roots.of(file), next = 0
  @add_whole_paths(list, file.folder, found, edit roots)
  while next < roots.found.size {
    invariant @carries_demo_on_from(old self)

    root = copy roots.found.key_at(next)
    next += 1
    if root.crossing is some(crossing) and @demo_has_all_inside(crossing) { continue }

    // Among links that form a circle, a file comes to the same roots by way of each link.
    if is_linked and not @linked_roots.put((file.spot.path, roots.team, root)) { continue }

    @add_mentions(list, root, edit links, edit words, edit roots) catch e {
      @hold_heap(root.folder, e)
    }
  }
}

// A demo has to run, so any word in it that's a real path counts as a link.
fn Tracer.visit_demo_file(edit self, list: Str, file: DemoPart) {
  claim if succeeds { @has_held_if_unread() }

  // A source map names all that went into a bundle, and none of that is needed to run it.
  path = file.spot.path
  if path.ends_with(".map") { return }

  loop {
    invariant @carries_demo_on_from(old self)

    names_known = @atlas.names_known()
    @add_paths(list, file, read_mentions(@atlas, path, path, in_demo: true))
    if @atlas.names_known() == names_known { return }
    @linked_roots.clear()
  }
}
