// Goes through the parts of a demo: all that's in its folders, and the targets of its links.
part of tracing

// Something in a demo, and the folder that it appears to be in, which for a link's target may be
// the link's. What's inside a link to a folder is a part once more for that `crossing`, which its
// paths may go back up if it's for a browser. A part has one at most, so a circle of links ends.
data Part { spot: Spot, folder: Text, crossing: Crossing? = none, is_for_browser: Bool = false }

// It's part of a demo, whether or not it has been looked at yet.
spec fn Tracer.will_show(self, part: Part) -> Bool { @to_show.has(part) or @shown.has(part) }

// If the trail leads to something, that's part of a demo.
spec fn Tracer.will_show_end(self, trail: Trail) -> Bool {
  if trail.end is some(end) {
    @will_show(Part { spot: end, folder: parent_of(end.path) })
  } else {
    true
  }
}

// Something couldn't be read: a folder, a symbolic link, a demo list or another file.
spec fn has_read_failed() -> Bool {
  Atlas.follow failed _
    or Atlas.children failed _
    or PathIndex.plausible failed _
    or Atlas.reaches failed _
    or io.Folder.read failed _
    or read_mentions failed _
}

spec fn Tracer.has_held_if_unread(self) -> Bool { not has_read_failed() or @findings.hold_up("") }

// If all that's inside the link is part of a demo, no file has to hand it on to those that it
// names.
fn Tracer.shows_all_inside(self, crossing: Crossing) -> Bool {
  target = Spot { path: crossing.target, kind: :folder }
  @shown.has(Part { spot: target, folder: parent_of(target.path), crossing })
}

// Adds a part that's inside a link to a folder.
fn Tracer.add_crossed(
  edit self,
  spot: Spot,
  folder: Str,
  crossing: Crossing,
  is_for_browser: Bool,
) {
  if spot.kind is :file and not is_for_browser and @shows_all_inside(crossing) { return }
  @to_show.push(Part { spot, folder, crossing, is_for_browser })
}

fn Tracer.add_crossed_children(edit self, folder: Str, crossing: Crossing) {
  for child in @atlas.children(folder) {
    is_for_browser = child.kind is :file and mentions.is_for_browser(child.path)
    @add_crossed(child, folder, crossing, is_for_browser)
  }
}

// Makes what a path leads to a part of the current demo. The path may have started inside a link.
fn Tracer.add_to_demo(edit self, trail: Trail, earlier: Crossing? = none) {
  claim @will_show_end(trail)

  end = trail.end else return
  @to_show.push(Part { spot: end, folder: parent_of(end.path) })
  if end.kind is :file {
    for folder in trail.link_folders { @to_show.push(Part { spot: end, folder }) }
  }

  paths = trail.file_links + [end.path]
  is_for_browser = end.kind is :file and paths.any(path => mentions.is_for_browser(path))
  for path in paths {
    for crossing in trail.crossings_around(path, earlier) {
      @add_crossed(end, parent_of(path), crossing, is_for_browser)
    }
  }
}

fn Tracer.show(edit self, list: Str, part: Part) {
  claim @shown.has(part)
  claim every other in @shown { (old @shown).has(other) or other == part }

  // All that's in a folder of a demo is part of it, and so is the target of a link.
  spec is_new = not (old @shown).has(part)
  claim if succeeds and is_new and part.spot.kind is :folder and part.crossing is none {
    any Atlas.children(_, folder) returned children {
      folder == part.spot.path
        and every child in children { @will_show(Part { spot: child, folder }) }
    }
  }

  claim if succeeds and is_new and part.spot.kind is :link {
    any Atlas.follow(_, from, name) returned trail {
      from == parent_of(part.spot.path)
        and name == name_of(part.spot.path)
        and @will_show_end(trail)
    }
  }

  claim if succeeds and is_new and part.spot.kind is :file {
    Tracer.show_text(file: part) returned _
  }

  claim if succeeds { @has_held_if_unread() }

  spot = part.spot
  if @shown.has(part) { return }
  @keep(spot.path, :demo(list))
  @shown.add(part)
  match spot.kind {
    :folder if part.crossing is some(crossing) => @add_crossed_children(spot.path, crossing)
    :folder => for child in @atlas.children(spot.path) {
      @to_show.push(Part { spot: child, folder: spot.path })
    }
    :link =>
      @add_to_demo(@follow(parent_of(spot.path), name_of(spot.path), :demo(list)), part.crossing)
    :file => @show_text(list, part)
    else => {}
  }
}

fn Tracer.show_all(edit self, list: Str) {
  claim @to_show.is_empty()
  claim @has_held_if_unread()
  claim if Tracer.show failed _ { @findings.hold_up("") }

  while @to_show.pop() is some(part) {
    invariant @has_kept_up(old self) and @has_saved_trails()
    invariant @has_held_if_unread()
    invariant if Tracer.show failed _ { @findings.hold_up("") }

    @show(list, part) catch e { @hold_heap(part.spot.path, e) }
  }
}
