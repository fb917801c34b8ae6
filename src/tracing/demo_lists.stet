// Reads a demo list, and makes what each line leads to a part of its demo.
part of tracing

// Whether all of a path leads somewhere. Unlike `follow`, it keeps nothing on the way.
fn Tracer.reaches(edit self, from: Str, path: Str) -> Bool {
  claim Atlas.follow never called
  claim @has_held_if_unread() and (succeeds or @findings.hold_up(""))

  @atlas.reaches(from, path) catch blocked {
    @hold_heap(blocked.folder, blocked.error)
    fail blocked.error
  }
}

spec fn Tracer.has_all_ends_in_demo(self) -> Bool {
  every Atlas.follow returned trail { @has_end_in_demo(trail) }
}

// Returns whether the line is there. If it starts with a slash, it may start from a folder above
// the list. A tail of it then keeps what that leads to, but isn't enough: nobody can tell a slip
// from a laptop's path.
fn Tracer.add_line(edit self, list: Str, line: Str) -> Bool {
  claim Atlas.follow(from: parent_of(list), target: "./" + line) called
  claim every Atlas.follow returned trail { @has_end_in_demo(trail) }
  claim if succeeds {
    result
      == any Atlas.follow returned trail {
        trail.end is not none
          and not (trail.is_partial and (line.starts_with("/") or line.starts_with("\\")))
      }
  }

  claim @has_held_if_unread() and (succeeds or @findings.hold_up(""))

  folder = parent_of(list)
  has_slash = spellings.starts_with_slash(line)
  roots: List<Str> = if has_slash { possible_roots(folder) } else { [folder] }
  readings = demos.readings(line)
  for roots_done, root in roots {
    for done, reading in readings {
      invariant @carries_demo_on_from(old self) and @has_all_ends_in_demo()
      invariant roots_done + done == 0 or Atlas.follow(from: folder, target: "./" + line) called

      // An unlikely way is no part of the demo unless all of it is there.
      is_likely = root == folder and reading.is_likely
      if not is_likely and not @reaches(root, reading.path) { continue }

      trail = @follow(root, reading.path, :demo(list))
      @add_to_demo(trail)
      if trail.is_complete() or (trail.end is not none and not has_slash) { return true }
    }
  }

  false
}

// Returns the first line that isn't there.
fn Tracer.read_list(edit self, list: Str) -> Text? {
  claim if succeeds {
    any demos.listed_paths returned lines {
      every line in lines { Tracer.add_line(list: list, line: line) called }
    }
  }

  // The lines come from the file that the list is, or is a link to.
  claim if succeeds {
    any Atlas.follow(_, from, target) returned trail {
      from == "" and target == list and any io.Folder.read(_, path, _) returned contents {
        trail.end is some(end)
          and end.kind is :file
          and end.path == path
          and demos.listed_paths(contents) called
      }
    }
  }

  claim if succeeds { (result is not none) == Tracer.add_line returned false }
  claim if Tracer.add_line failed _ { @findings.hold_team_with(list) }
  claim @has_held_if_unread()
  claim identical(@demo_parts, old @demo_parts)

  file = @follow("", list, :demo(list)).end else fail @atlas.heap.error(list, :missing)
  if file.kind is :folder { fail @atlas.heap.error(list, :is_folder) }
  if file.kind is not :file { fail @atlas.heap.error(list, :not_file) }
  contents = @atlas.heap.read(file.path) catch e {
    @hold_heap(list, e)
    fail e
  }

  var broken: Text? = none
  lines = demos.listed_paths(contents)
  for at, line in lines {
    invariant @carries_demo_on_from(old self)
    invariant every done in lines[..at] { Tracer.add_line(list: list, line: done) called }
    invariant (broken is not none) == Tracer.add_line returned false
    invariant if Tracer.add_line failed _ { @findings.hold_team_with(list) }

    // If it's blocked, the heap is on hold already.
    is_there = @add_line(list, line) catch _ { continue }
    if not is_there and broken is none { broken = line }
  }

  broken
}

// If a list can't be made out, any of the team's folders may be the one that it meant. But a
// demo.txt in a downloaded package is likely to be something else, so it holds nobody up.
fn Tracer.trace_demo(edit self, list: Str) {
  claim Tracer.read_list(list: list) called and @demo_queue.is_empty()

  // A demo may lead into any team's folders, so nothing goes unless all of it could be read.
  claim @has_held_if_unread()

  // A team is on hold if its list can't be read, or if a line of its own list isn't there.
  claim if Tracer.read_list failed _ { @findings.hold_team_with(list) }
  claim if Tracer.add_line returned false
      and not any folder in @candidates { is_within(folder, parent_of(list)) } {
    @findings.hold_team_with(list)
  }

  is_teams_own = not places.ancestry(parent_of(list)).any(folder => @candidates.has(folder))
  list_spot = Spot { path: list, kind: :file }
  {
    if @read_list(list) is some(line) and is_teams_own {
      @hold(list_spot, :broken_demo(list, line))
    }
  } catch e {
    @hold_unreadable(list_spot, e)
  }

  @visit_demo(list)
}
