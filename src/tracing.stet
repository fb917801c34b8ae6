// Finds the folders that have to stay for a demo, or because something that stays leads into them.
// A folder that's saved in this way has links of its own, so it's searched in turn.
import ./atlas { Atlas, Spot, Trail }
import ./demos
import ./doubts { Doubt, Hold }
import ./places { is_within, name_of, parent_of }

// `reasons` has the first that was found for each folder. Each hold comes with the folder that it
// covers, which is a team's or else the whole heap.
pub data Findings { reasons: Map<Text, Doubt> = Map(), holds: List<(Text, Hold)> = [] }

type Tracer {
  atlas: Atlas,
  candidates: Set<Text>,
  removable: Set<Text>,  // the candidates that would go, if nothing led into them
  saved: Set<Text> = Set(),
  to_search: List<Spot> = [],
  to_show: List<Spot> = [],  // the parts of the current demo that haven't been looked at
  shown: Set<Text> = Set(),
  findings: Findings = Findings {},
}

fn Tracer.save(edit self, candidate: Str) {
  if @removable.has(candidate) and not @saved.has(candidate) {
    @saved.add(candidate)
    @to_search.push(Spot { path: candidate, kind: :folder })
  }
}

fn Tracer.keep(edit self, path: Str, take reason: Doubt) {
  if not @candidates.has(path) or @findings.reasons.has(path) { return }
  @findings.reasons[path] = reason
  @save(path)
}

// Keeps everything of the team that has this file or folder.
fn Tracer.hold(edit self, spot: Spot, take hold: Hold) {
  scope = (if spot.kind is :folder { spot.path[..] } else { parent_of(spot.path) }).cut('/').0
  @findings.holds.push((scope, hold))
  for candidate in @removable.filter(path => is_within(scope, path)) { @save(candidate) }
}

fn Tracer.keep_linked(edit self, source: Str, passed: [Text]) {
  for path in passed {
    if not is_within(path, source) { @keep(path, :linked(source)) }
  }
}

fn Tracer.search(edit self, spot: Spot) {
  match spot.kind {
    :folder => for child in reverse @atlas.children(spot.path) {
      if not @removable.has(child.path) { @to_search.push(child) }
    }
    :link => @keep_linked(spot.path, @atlas.follow(parent_of(spot.path), name_of(spot.path)).passed)
    else => {}
  }
}

// Keeps all that a path goes through for a demo, and makes what it leads to a part of that demo.
fn Tracer.add_to_demo(edit self, list: Str, trail: Trail) {
  for path in trail.passed { @keep(path, :demo(list)) }
  if trail.end is some(end) { @to_show.push(end) }
}

fn Tracer.show(edit self, list: Str, spot: Spot) {
  if @shown.has(spot.path) { return }
  @shown.add(spot.path)
  @keep(spot.path, :demo(list))
  match spot.kind {
    :folder => @to_show.append(@atlas.children(spot.path))
    :link => @add_to_demo(list, @atlas.follow(parent_of(spot.path), name_of(spot.path)))
    else => {}
  }
}

// Returns the first line that leads to nothing.
fn Tracer.read_list(edit self, list: Str) -> Text? {
  own_trail = @atlas.follow("", list)
  for path in own_trail.passed { @keep(path, :demo(list)) }
  file = own_trail.end else fail @atlas.heap.error(list, :missing)

  var broken: Text? = none
  for line in demos.listed_paths(@atlas.heap.read(file.path)) {
    var trail = @atlas.follow(parent_of(list), line)
    if trail.end is none {
      trail = @atlas.follow(parent_of(list), line.replace("\\", "/"))
    }

    if trail.end is none and broken is none { broken = line }
    @add_to_demo(list, trail)
  }

  broken
}

// If a list can't be made out, any of the team's folders may be the one that it meant. But a
// demo.txt in a downloaded package is likely to be something else, so it holds nobody up.
fn Tracer.trace_demo(edit self, list: Str) {
  is_teams_own = not places.ancestry(parent_of(list)).any(folder => @candidates.has(folder))
  list_spot = Spot { path: list, kind: :file }
  {
    if @read_list(list) is some(line) and is_teams_own {
      @hold(list_spot, :broken_demo(list, line))
    }
  } catch e {
    @hold(list_spot, :unreadable(list, e.reason))
  }

  while @to_show.pop() is some(spot) {
    @show(list, spot) catch e { @hold(list_spot, :unreadable(spot.path, e.reason)) }
  }
}

pub fn find_needed(
  take atlas: Atlas,
  take candidates: Set<Text>,
  take removable: Set<Text>,
  demo_lists: [Text],
) -> Findings {
  var tracer = Tracer { atlas, candidates, removable }
  for list in demo_lists { tracer.trace_demo(list) }

  tracer.to_search.push(Spot { path: "", kind: :folder })
  while tracer.to_search.pop() is some(spot) {
    tracer.search(spot) catch e { tracer.hold(spot, :unreadable(spot.path, e.reason)) }
  }

  tracer.findings
}
