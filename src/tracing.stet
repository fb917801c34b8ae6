// Finds the folders that have to stay for a demo, or because something that stays leads into them.
// The findings keep a folder by a reason of its own, or by a hold on its team. A folder that's kept
// in either way has links of its own, so it's searched in turn.
part tracing/demo_files, tracing/demo_lists, tracing/demo_parts, tracing/links

import io
import ./atlas { Atlas, Crossing, Spot, Trail }
import ./demos
import ./doubts { Doubt, Hold }
import ./mentions
import ./places { is_above, is_within, name_of, parent_of, team_of }
import ./reading { Mentions, implied_endings, read_mentions }
import ./sieve { PathIndex, Root }
import ./spellings

// `reasons` has the first that was found for each folder. Each hold comes with the folder that it
// covers, which is a team's or else the whole heap.
pub data Findings { reasons: Map<Text, Doubt> = Map(), holds: List<(Text, Hold)> = [] }

pub spec fn Findings.hold_up(self, team: Str) -> Bool {
  any entry in @holds { entry.0 == "" or entry.0 == team }
}

// This folder of the team's has a reason of its own to stay, or the team is on hold.
pub spec fn Findings.keep_by_team(self, team: Str, path: Str) -> Bool {
  @reasons.has(path) or @hold_up(team)
}

// The same for the tracer, which knows no teams: a hold keeps each path inside the folder it
// covers.
pub spec fn Findings.keep_by_path(self, path: Str) -> Bool {
  @reasons.has(path) or any entry in @holds { is_within(entry.0, path) }
}

// There's a hold on the team that has this file or folder, or on the whole heap.
spec fn Findings.hold_team_of(self, spot: Spot) -> Bool {
  folder = if spot.kind is :folder { spot.path[..] } else { parent_of(spot.path) }
  @hold_up(team_of(folder))
}

spec fn Findings.hold_team_with(self, list: Str) -> Bool {
  @hold_team_of(Spot { path: list, kind: :file })
}

type Tracer {
  atlas: Atlas,
  candidates: Set<Text>,
  removable: Set<Text>,     // the candidates that would go, if nothing led into them
  kept: Set<Text> = Set(),  // those of them that the findings keep so far
  to_search: List<Spot> = [],
  demo_queue: List<DemoPart> = [],  // the parts of the current demo that haven't been visited
  demo_parts: Set<DemoPart> = Set(),  // those of any demo that have been
  linked_roots: Set<(Text, Text, Root)> = Set(),  // tried for a linked file, in its team
  findings: Findings = Findings {},
}
  claim every path in @removable { @candidates.has(path) }
  claim every path in @removable { @kept.has(path) == @findings.keep_by_path(path) }
  claim every entry in @findings.holds { not entry.0.has('/') }
  claim every part in @demo_parts {
    not @removable.has(part.spot.path) or @kept.has(part.spot.path)
  }
  claim every method { @carries_on_from(old self) }
  claim every method { @has_kept_trails() }

spec fn Tracer.has_not_lost(self, before: Tracer) -> Bool {
  identical(@candidates, before.candidates)
    and identical(@removable, before.removable)
    and (every path in before.kept { @kept.has(path) })
    and (every entry in before.findings.holds { @findings.holds.has(entry) })
    and (every part in before.demo_parts { @demo_parts.has(part) })
}

// Nothing that was found is forgotten, and each folder that has been kept since is to be searched.
spec fn Tracer.carries_on_from(self, before: Tracer) -> Bool {
  @has_not_lost(before)
    and (every part in before.demo_queue { @has_in_demo(part) })
    and (every spot in before.to_search { @to_search.has(spot) })
    and every path in @kept {
      before.kept.has(path) or @to_search.has(Spot { path, kind: :folder })
    }
}

spec fn Tracer.has_kept_trails(self) -> Bool {
  (every Atlas.follow returned trail { @has_kept(trail.passed) }) and @has_kept_blocked_paths()
}

spec fn Tracer.has_kept_blocked_paths(self) -> Bool {
  every Atlas.follow failed blocked {
    @has_kept(blocked.passed)
      and @findings.hold_team_of(Spot { path: blocked.folder, kind: :folder })
  }
}

spec fn Tracer.has_kept(self, paths: [Text]) -> Bool {
  every path in paths {
    if @removable.has(path) { @kept.has(path) }
  }
}

fn Tracer.would_go(self, path: Str) -> Bool { @removable.has(path) and not @kept.has(path) }

// Does nothing unless the path is a candidate that has no reason yet.
fn Tracer.add_reason(edit self, path: Str, take reason: Doubt) {
  claim not @would_go(path)

  if not @candidates.has(path) or @findings.reasons.has(path) { return }
  @findings.reasons[path] = reason
  if @removable.has(path) { mark_kept(path, edit @kept, edit @to_search) }
}

// It's given the fields and not the tracer, whose claims don't hold until this has been done.
fn mark_kept(candidate: Str, edit kept: Set<Text>, edit to_search: List<Spot>) {
  if kept.add(candidate) { to_search.push(Spot { path: candidate, kind: :folder }) }
}

// Keeps everything of the team that has this file or folder.
fn Tracer.hold(edit self, spot: Spot, take hold: Hold) {
  claim @findings.hold_team_of(spot)

  scope = team_of(if spot.kind is :folder { spot.path[..] } else { parent_of(spot.path) })
  spec before = @findings
  @findings.holds.push((scope, hold))
  prove every path in @removable {
    @findings.keep_by_path(path) == (before.keep_by_path(path) or is_within(scope, path))
  }

  held = @removable.filter(path => is_within(scope, path))
  for candidate in held {
    invariant every path: Text {
      @kept.has(path) == ((old @kept).has(path) or (held.has(path) and not _rest.has(path)))
    }

    mark_kept(candidate, edit @kept, edit @to_search)
  }
}

fn Tracer.hold_unreadable(edit self, spot: Spot, error: io.Error) {
  claim @findings.hold_team_of(spot)

  @hold(spot, :unreadable(spot.path, error.reason))
}

// A part of a demo that can't be read may lead into any team's folders.
fn Tracer.hold_heap(edit self, part: Str, error: io.Error) {
  claim @findings.hold_up("")

  @hold(Spot { path: "", kind: :folder }, :unreadable(part, error.reason))
}

fn Tracer.add_reasons(edit self, passed: [Text], reason: Doubt) {
  claim @has_kept(passed)

  for path in passed {
    // A folder that stays anyway isn't said to be kept by its own links.
    is_own_link = reason is :linked(source) and is_within(path, source)
    if not is_own_link or @would_go(path) { @add_reason(path, reason) }
  }
}

// Follows a path, and keeps all that it goes through. If it's blocked, the way that it came may be
// another team's, and so may the folder that blocked it, so the caller's hold isn't enough.
fn Tracer.follow(edit self, from: Str, target: Str, reason: Doubt) -> Trail {
  claim Atlas.follow(from: from, target: target) called
  claim fails == Atlas.follow failed _
  claim if succeeds { Atlas.follow(from: from, target: target) returned _ }
  claim every Atlas.follow returned trail { succeeds and trail == result }
  claim if fails and reason is :demo(_) { @findings.hold_up("") }

  trail = @atlas.follow(from, target) catch blocked {
    @add_reasons(blocked.passed, reason)
    if reason is :demo(_) {
      @hold_heap(blocked.folder, blocked.error)
    } else {
      @hold_unreadable(Spot { path: blocked.folder, kind: :folder }, blocked.error)
    }

    fail blocked.error
  }

  @add_reasons(trail.passed, reason)
  trail
}

// Returns the folders that a path in a file may be relative to, if it isn't to the file's own. A
// site's root, or where a script is run from, can be any folder above it in the submission.
fn possible_roots(folder: Str) -> List<Str> {
  claim result.first() == folder
  claim every root: Text {
    if root != "" and is_above(root, folder) { result.has(root) }
  }

  places.ancestry(folder).filter(root => not root.is_empty() or folder.is_empty())
}

spec fn Tracer.will_search(self, path: Str) -> Bool {
  folder = Spot { path, kind: :folder }
  @to_search.has(folder) or Tracer.search(spot: folder) called
}

spec fn Findings.has_all_of(self, tracer: Tracer) -> Bool {
  (every entry in tracer.findings.holds { @holds.has(entry) }) and every part in tracer.demo_parts {
    if tracer.removable.has(part.spot.path) { @keep_by_path(part.spot.path) }
  }
}

pub fn find_needed(
  take atlas: Atlas,
  take candidates: Set<Text>,
  take removable: Set<Text>,
  demo_lists: [Text],
) -> Findings {
  proved require every path in removable { candidates.has(path) }

  claim every entry in result.holds { not entry.0.has('/') }

  // No path that was followed goes through a folder that's left to be removed.
  claim every Atlas.follow returned trail {
    every path in trail.passed {
      if removable.has(path) { result.keep_by_path(path) }
    }
  }

  // The same goes for one that was blocked, and the folder that blocked it puts its team on hold.
  claim every Atlas.follow failed blocked {
    result.hold_team_of(Spot { path: blocked.folder, kind: :folder })
      and every path in blocked.passed {
        if removable.has(path) { result.keep_by_path(path) }
      }
  }

  // Every list is traced, and neither a part of its demo nor a hold that it caused is lost.
  claim every list in demo_lists { Tracer.trace_demo(list: list) called }
  claim every Tracer.trace_demo(earlier, _) returned _ { result.has_all_of(earlier) }

  // The search starts at the top of the heap, and a folder that's kept is searched in turn.
  claim Tracer.search(spot: Spot { path: "", kind: :folder }) called
  claim every path in removable {
    if result.keep_by_path(path) { Tracer.search(spot: Spot { path, kind: :folder }) called }
  }

  // Nothing that's to be searched is left out, and a failure puts its team on hold.
  claim after Tracer.search(searcher, _) returned _ {
    every spot in searcher.to_search { Tracer.search(spot: spot) called }
  }

  claim every Tracer.search(_, spot) failed _ { result.hold_team_of(spot) }

  var tracer = Tracer { atlas, candidates, removable }
  for list in demo_lists {
    invariant identical(tracer.removable, old removable)
    invariant every Tracer.trace_demo(earlier, _) returned _ { tracer.has_not_lost(earlier) }

    tracer.trace_demo(list)
  }

  tracer.to_search.push(Spot { path: "", kind: :folder })
  while tracer.to_search.pop() is some(spot) {
    invariant identical(tracer.removable, old removable) and tracer.has_kept_trails()
    invariant tracer.will_search("")
    invariant every Tracer.trace_demo(earlier, _) returned _ { tracer.has_not_lost(earlier) }
    invariant after Tracer.search(earlier, _) returned _ {
      every queued in earlier.to_search {
        tracer.to_search.has(queued) or Tracer.search(spot: queued) called
      }
    }

    invariant every Tracer.search(_, unread) failed _ { tracer.findings.hold_team_of(unread) }
    invariant every path in tracer.kept { tracer.will_search(path) }

    spec before = tracer
    tracer.search(spot) catch e { tracer.hold_unreadable(spot, e) }
    prove tracer.carries_on_from(before)
  }

  tracer.findings
}
