// Goes through the parts of a demo: all that's in its folders, and the targets of its links.
part of tracing

// Something in a demo, and the folder that it appears to be in, which for a link's target may be
// the link's. What's inside a link to a folder is a part once more for that `crossing`, which its
// paths may go back up if it's for a browser. A part has one at most, so a circle of links ends.
data DemoPart { spot: Spot, folder: Text, crossing: Crossing? = none, is_for_browser: Bool = false }

// It's part of a demo, whether or not it has been visited yet.
spec fn Tracer.has_in_demo(self, part: DemoPart) -> Bool {
  @demo_queue.has(part) or @demo_parts.has(part)
}

// If the trail leads to something, that's part of a demo.
spec fn Tracer.has_end_in_demo(self, trail: Trail) -> Bool {
  if trail.end is some(end) {
    @has_in_demo(DemoPart { spot: end, folder: parent_of(end.path) })
  } else {
    true
  }
}

// Something couldn't be read: a folder, a symbolic link, a demo list or another file.
spec fn has_read_failed() -> Bool {
  Atlas.follow failed _
    or Atlas.children failed _
    or PathIndex.plausible failed _
    or Atlas.reaches failed _
    or io.Folder.read failed _
    or read_mentions failed _
}

spec fn Tracer.has_held_if_unread(self) -> Bool { not has_read_failed() or @findings.hold_up("") }

// What each loop keeps true as it follows a demo.
spec fn Tracer.carries_demo_on_from(self, before: Tracer) -> Bool {
  @carries_on_from(before) and @has_kept_trails() and @has_held_if_unread()
}

// If all that's inside the link is part of a demo, no file has to hand it on to those that it
// names.
fn Tracer.demo_has_all_inside(self, crossing: Crossing) -> Bool {
  target = Spot { path: crossing.target, kind: :folder }
  @demo_parts.has(DemoPart { spot: target, folder: parent_of(target.path), crossing })
}

// Adds a part that's inside a link to a folder.
fn Tracer.add_crossed(
  edit self,
  spot: Spot,
  folder: Str,
  crossing: Crossing,
  is_for_browser: Bool,
) {
  if spot.kind is :file and not is_for_browser and @demo_has_all_inside(crossing) { return }
  @demo_queue.push(DemoPart { spot, folder, crossing, is_for_browser })
}

fn Tracer.add_crossed_children(edit self, folder: Str, crossing: Crossing) {
  for child in @atlas.children(folder) {
    is_for_browser = child.kind is :file and mentions.is_for_browser(child.path)
    @add_crossed(child, folder, crossing, is_for_browser)
  }
}

// Makes what a path leads to a part of the current demo. The path may have started inside a link.
fn Tracer.add_to_demo(edit self, trail: Trail, earlier: Crossing? = none) {
  claim @has_end_in_demo(trail)

  end = trail.end else return
  @demo_queue.push(DemoPart { spot: end, folder: parent_of(end.path) })
  if end.kind is :file {
    for folder in trail.link_folders { @demo_queue.push(DemoPart { spot: end, folder }) }
  }

  paths = trail.file_links + [end.path]
  is_for_browser = end.kind is :file and paths.any(path => mentions.is_for_browser(path))
  for path in paths {
    for crossing in trail.crossings_around(path, earlier) {
      @add_crossed(end, parent_of(path), crossing, is_for_browser)
    }
  }
}

fn Tracer.visit_demo_part(edit self, list: Str, part: DemoPart) {
  claim @demo_parts.has(part)
  claim every other in @demo_parts { (old @demo_parts).has(other) or other == part }

  // All that's in a folder of a demo is part of it, and so is the target of a link.
  spec is_new = not (old @demo_parts).has(part)
  claim if succeeds and is_new and part.spot.kind is :folder and part.crossing is none {
    any Atlas.children(_, folder) returned children {
      folder == part.spot.path
        and every child in children { @has_in_demo(DemoPart { spot: child, folder }) }
    }
  }

  claim if succeeds and is_new and part.spot.kind is :link {
    any Atlas.follow(_, from, name) returned trail {
      from == parent_of(part.spot.path)
        and name == name_of(part.spot.path)
        and @has_end_in_demo(trail)
    }
  }

  claim if succeeds and is_new and part.spot.kind is :file {
    Tracer.visit_demo_file(file: part) returned _
  }

  claim if succeeds { @has_held_if_unread() }

  spot = part.spot
  if @demo_parts.has(part) { return }
  @add_reason(spot.path, :demo(list))
  @demo_parts.add(part)
  match spot.kind {
    :folder if part.crossing is some(crossing) => @add_crossed_children(spot.path, crossing)
    :folder => for child in @atlas.children(spot.path) {
      @demo_queue.push(DemoPart { spot: child, folder: spot.path })
    }
    :link =>
      @add_to_demo(@follow(parent_of(spot.path), name_of(spot.path), :demo(list)), part.crossing)
    :file => @visit_demo_file(list, part)
    else => {}
  }
}

fn Tracer.visit_demo(edit self, list: Str) {
  claim @demo_queue.is_empty()
  claim @has_held_if_unread()
  claim if Tracer.visit_demo_part failed _ { @findings.hold_up("") }

  while @demo_queue.pop() is some(part) {
    invariant @carries_demo_on_from(old self)
    invariant if Tracer.visit_demo_part failed _ { @findings.hold_up("") }

    @visit_demo_part(list, part) catch e { @hold_heap(part.spot.path, e) }
  }
}
