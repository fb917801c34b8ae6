// Finds the folders that have to stay because something that stays leads into them. A folder that's
// saved in this way has links of its own, so it's searched in turn.
import ./atlas { Atlas, Spot }
import ./doubts { Doubt, Hold }
import ./places { is_within, name_of, parent_of }

// `reasons` has the first that was found for each folder. Each hold comes with the folder that it
// covers, which is a team's or else the whole heap.
pub data Findings { reasons: Map<Text, Doubt> = Map(), holds: List<(Text, Hold)> = [] }

type Tracer {
  atlas: Atlas,
  candidates: Set<Text>,
  removable: Set<Text>,  // the candidates that would go, if nothing led into them
  saved: Set<Text> = Set(),
  to_search: List<Spot> = [],
  findings: Findings = Findings {},
}

fn Tracer.save(edit self, candidate: Str) {
  if @removable.has(candidate) and not @saved.has(candidate) {
    @saved.add(candidate)
    @to_search.push(Spot { path: candidate, kind: :folder })
  }
}

fn Tracer.keep(edit self, path: Str, take reason: Doubt) {
  if not @candidates.has(path) or @findings.reasons.has(path) { return }
  @findings.reasons[path] = reason
  @save(path)
}

// Keeps everything of the team that has this file or folder.
fn Tracer.hold(edit self, spot: Spot, take hold: Hold) {
  scope = (if spot.kind is :folder { spot.path[..] } else { parent_of(spot.path) }).cut('/').0
  @findings.holds.push((scope, hold))
  for candidate in @removable.filter(path => is_within(scope, path)) { @save(candidate) }
}

fn Tracer.keep_linked(edit self, source: Str, passed: [Text]) {
  for path in passed {
    if not is_within(path, source) { @keep(path, :linked(source)) }
  }
}

fn Tracer.search(edit self, spot: Spot) {
  match spot.kind {
    :folder => for child in reverse @atlas.children(spot.path) {
      if not @removable.has(child.path) { @to_search.push(child) }
    }
    :link => @keep_linked(spot.path, @atlas.follow(parent_of(spot.path), name_of(spot.path)).passed)
    else => {}
  }
}

pub fn find_needed(
  take atlas: Atlas,
  take candidates: Set<Text>,
  take removable: Set<Text>,
) -> Findings {
  var tracer = Tracer { atlas, candidates, removable }
  tracer.to_search.push(Spot { path: "", kind: :folder })
  while tracer.to_search.pop() is some(spot) {
    tracer.search(spot) catch e { tracer.hold(spot, :unreadable(spot.path, e.reason)) }
  }

  tracer.findings
}
