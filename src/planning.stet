// Decides what to remove from the whole heap. It only reads.
import io
import ./atlas { Atlas, Spot }
import ./demos
import ./doubts { Doubt, Hold }
import ./edits { Copied }
import ./evidence { Verdict }
import ./leftovers
import ./places { is_name, is_within, name_of, parent_of }
import ./recipes { Cookbook }
import ./records
import ./selection { Selection }
import ./space { Space }
import ./survey { Generated, Survey, Unreadable, spec_file_times_in, file_times_in }
import ./tracing { Findings }

// What a run goes by. `now` is in seconds since 1970.
pub data Policy {
  cookbook: Cookbook,
  trusts_times: Bool,
  now: Int,
  selection: Selection = Selection {},
}

// A folder with a generated name. Its path is relative to the heap.
pub data Candidate { path: Text, recipes: List<Text>, doubts: List<Doubt>, space: Space }

pub fn Candidate.is_removable(self) -> Bool { @doubts.is_empty() }

pub data Team {
  name: Text,
  candidates: List<Candidate>,
  demo_lists: List<Text>,
  fingerprint: u64,
  holds: List<Hold> = [],
}

// Only its doubts and holds differ.
spec fn Team.is_same_as(self, other: Team) -> Bool {
  @name == other.name
    and @demo_lists == other.demo_lists
    and @fingerprint == other.fingerprint
    and @candidates.size == other.candidates.size
    and every at, candidate in @candidates { candidate.path == other.candidates[at].path }
}

fn Team.hold(edit self, take hold: Hold) {
  claim @candidates.all(candidate => not candidate.is_removable())
  claim @is_same_as(old self)

  // One unreadable folder can cause many failures, and the first is the one to mend.
  is_repeat = hold is :unreadable(_, _) and @holds.any(earlier => earlier is :unreadable(_, _))
  if not is_repeat { @holds.push(hold) }
  for edit candidate in @candidates { candidate.doubts.push_unique(:team_on_hold) }
}

spec fn is_leftover(generated: Generated) -> Bool {
  leftovers.has_prefix(name_of(generated.folder.path))
}

// The evidence says that it can be made again, or else it's a leftover that has its ticket.
spec fn is_clutter(
  generated: Generated,
  found: Survey,
  policy: Policy,
  tickets: Set<Text>,
) -> Bool {
  opaque

  path = generated.folder.path
  if is_leftover(generated) { return tickets.has(name_of(path)) }
  evidence.is_safe(generated, found.sources_in(parent_of(path)), policy.cookbook, policy.now)
}

spec fn seems_copied(generated: Generated, found: Survey) -> Bool {
  edits.seem_copied(
    spec_file_times_in(generated.contents),
    spec_file_times_in(found.sources),
    found.spec_file_times(),
  )
}

// Its recipes would let it go, but its times seem to be a copy's.
spec fn may_hide_edit(
  generated: Generated,
  found: Survey,
  policy: Policy,
  tickets: Set<Text>,
) -> Bool {
  not is_leftover(generated)
    and is_clutter(generated, found, policy, tickets)
    and seems_copied(generated, found)
}

// All of the team could be read, and its times would show an edit in any folder that's at stake.
spec fn can_be_judged(found: Survey, policy: Policy, tickets: Set<Text>) -> Bool {
  found.unreadable.is_empty()
    and (policy.trusts_times
      or not any generated in found.generated { may_hide_edit(generated, found, policy, tickets) })
}

// Any records that it has were checked and broke no rule. For a leftover, an earlier run did that.
spec fn meets_records(generated: Generated, found: Survey, policy: Policy) -> Bool {
  is_leftover(generated)
    or records.check(found: found, generated: generated, cookbook: policy.cookbook) returned none
}

// Its records broke a rule, or some of its team's couldn't be read.
spec fn is_kept_by_records(generated: Generated, found: Survey) -> Bool {
  records.check(found: found, generated: generated) returned some(_)
    or records.check(found: found) failed _
}

// It has a candidate for each generated folder that was found. One is only removable if it's
// clutter, its team is selected and can be judged, and the findings don't keep it. Then its records
// decide.
spec fn Team.follows_from(
  self,
  found: Survey,
  policy: Policy,
  tickets: Set<Text>,
  findings: Findings,
) -> Bool {
  @candidates.size == found.generated.size and every at, candidate in @candidates {
    generated = found.generated[at]
    would_go = is_clutter(generated, found, policy, tickets)
      and policy.selection.has(@name)
      and can_be_judged(found, policy, tickets)
      and not findings.keep_by_team(@name, candidate.path)
    candidate.path == generated.folder.path
      and if candidate.is_removable() {
        would_go and meets_records(generated, found, policy)
      } else {
        not would_go or is_kept_by_records(generated, found)
      }
  }
}

// Weighs a folder by its recipes, or a leftover by its ticket.
fn weigh_folder(
  generated: Generated,
  found: Survey,
  policy: Policy,
  tickets: Set<Text>,
) -> Verdict {
  claim result.doubts.is_empty() == is_clutter(generated, found, policy, tickets)

  path = generated.folder.path
  if leftovers.has_prefix(name_of(path)) { return evidence.weigh_leftover(name_of(path), tickets) }
  evidence.weigh(generated, found.sources_in(parent_of(path)), policy.cookbook, policy.now)
}

// Returns a candidate for each generated folder, in the survey's order.
fn candidates_in(team: Str, found: Survey, policy: Policy, tickets: Set<Text>) -> List<Candidate> {
  claim result.size == found.generated.size
  claim every at, candidate in result {
    generated = found.generated[at]
    candidate.path == generated.folder.path
      and candidate.is_removable()
        == (policy.selection.has(team) and is_clutter(generated, found, policy, tickets))
  }

  // Another team's folders all stay, so the tracer keeps whatever they link into.
  is_selected = policy.selection.has(team)
  var candidates = List<Candidate>()
  for generated in found.generated {
    Verdict { recipes, doubts } = if is_selected {
      weigh_folder(generated, found, policy, tickets)
    } else {
      Verdict { doubts: [:team_not_named] }
    }

    space = Space.of(generated.folder, generated.contents)
    candidates.push(Candidate { path: generated.folder.path, recipes, doubts, space })
  }

  candidates
}

// Whether its times and its records have a say. A leftover's don't, since it was judged while it
// was whole, and erasing it may have left only files dated alike.
fn Candidate.is_at_stake(self) -> Bool {
  @is_removable() and not leftovers.has_prefix(name_of(@path))
}

// Whether a folder that's at stake seems to have a copy's times, in which no edit would show.
fn has_lost_times(candidates: [Candidate], found: Survey) -> Bool {
  proved require candidates.size == found.generated.size

  claim result == any at, generated in found.generated {
    candidates[at].is_at_stake() and seems_copied(generated, found)
  }

  copied = Copied.of(file_times_in(found.sources), found.file_times())
  for at, generated in found.generated {
    if candidates[at].is_at_stake() and copied.covers(file_times_in(generated.contents)) {
      return true
    }
  }

  false
}

// Only its records can have kept it since, and it's only left removable if they passed or couldn't
// be read.
spec fn Candidate.was_checked(
  self,
  before: Candidate,
  generated: Generated,
  found: Survey,
  policy: Policy,
) -> Bool {
  @path == before.path
    and if @is_removable() {
      before.is_removable()
        and (not before.is_at_stake()
          or meets_records(generated, found, policy)
          or records.check failed _)
    } else {
      not before.is_removable() or is_kept_by_records(generated, found)
    }
}

// Gives a doubt to each folder at stake whose records break a rule. Returns the first file that
// couldn't be read.
fn check_records(
  heap: io.Folder,
  edit candidates: List<Candidate>,
  found: Survey,
  policy: Policy,
) -> Unreadable? {
  proved require candidates.size == found.generated.size

  claim (result is not none) == records.check failed _
  claim if result is not none { records.check(found: found) failed _ }
  claim candidates.size == old candidates.size
  claim every at, candidate in candidates {
    candidate.was_checked((old candidates)[at], found.generated[at], found, policy)
  }

  var unread: Unreadable? = none
  for at, generated in found.generated {
    if not candidates[at].is_at_stake() { continue }
    doubt = records.check(heap, found, generated, policy.cookbook) catch file {
      if unread is none { unread = file }
      continue
    }

    if doubt is some(reason) { candidates[at].doubts.push(reason) }
  }

  unread
}

fn weigh_team(
  heap: io.Folder,
  name: Str,
  found: Survey,
  policy: Policy,
  tickets: Set<Text>,
) -> Team {
  claim result.name == name and result.demo_lists == found.demo_lists()
  claim result.fingerprint == found.fingerprint()
  claim every candidate in result.candidates {
    any generated in found.generated { generated.folder.path == candidate.path }
  }

  claim result.follows_from(found, policy, tickets, Findings {})
  claim if not policy.selection.has(name) { result.candidates.all(each => not each.is_removable()) }
  claim if records.check failed _ { result.candidates.all(each => not each.is_removable()) }

  var candidates = candidates_in(name, found, policy, tickets)

  // Times come before records, or keeping one folder could lift the hold on the team's others.
  may_lose_edit = not policy.trusts_times and has_lost_times(candidates, found)
  unread_record = check_records(heap, edit candidates, found, policy)

  var team = Team {
    name,
    candidates,
    demo_lists: found.demo_lists(),
    fingerprint: found.fingerprint(),
  }

  if may_lose_edit { team.hold(:times_reset) }

  // What can't be read may hide a demo list or a link. The report only names the first.
  if found.unreadable.first() is some(item) { team.hold(:unreadable(item.path, item.reason)) }
  if unread_record is some(file) { team.hold(:unreadable(file.path, file.reason)) }

  team
}

spec fn Team.was_surveyed(self, policy: Policy, tickets: Set<Text>, findings: Findings) -> Bool {
  any Survey.of(_, name, _) returned found {
    name == @name
      and @demo_lists == found.demo_lists()
      and @fingerprint == found.fingerprint()
      and @follows_from(found, policy, tickets, findings)
  }
}

// If the atlas only learned these from its own listings, a file would be read many times over.
fn learn_names(found: Survey, edit atlas: Atlas) {
  for item in found.sources { atlas.learn(name_of(item.path)) }
  for generated in found.generated {
    atlas.learn(name_of(generated.folder.path))
    for item in generated.contents { atlas.learn(name_of(item.path)) }
  }
}

spec fn Team.only_loses_selected(self, policy: Policy) -> Bool {
  every candidate in @candidates {
    if candidate.is_removable() { policy.selection.covers(candidate.path) }
  }
}

fn weigh_teams(
  heap: io.Folder,
  top: [io.Entry],
  policy: Policy,
  tickets: Set<Text>,
  edit atlas: Atlas,
) -> List<Team> {
  claim every team in result { team.was_surveyed(policy, tickets, Findings {}) }
  claim every team in result {
    every candidate in team.candidates { is_within(team.name, candidate.path) }
  }

  claim every team in result { team.only_loses_selected(policy) }
  claim every entry in top {
    if entry.stat.kind is :folder {
      any team in result { team.name == entry.name }
    }
  }

  var teams = List<Team>()
  for entry in top {
    if entry.stat.kind is not :folder { continue }
    found = Survey.of(heap, entry.name, policy.cookbook)
    learn_names(found, edit atlas)
    teams.push(weigh_team(heap, entry.name, found, policy, tickets))
  }

  teams
}

spec fn Team.has_taken_in(self, findings: Findings, before: Team) -> Bool {
  @is_same_as(before) and every at, candidate in @candidates {
    candidate.is_removable()
      == (before.candidates[at].is_removable() and not findings.keep_by_team(@name, candidate.path))
  }
}

fn Team.take_in(edit self, findings: Findings) {
  // No doubt is forgotten. A folder is newly kept just if a demo or a link was found to need it, or
  // its team or the whole heap is on hold.
  claim @has_taken_in(findings, old self)

  for edit candidate in @candidates {
    if findings.reasons.get(candidate.path) is some(reason) { candidate.doubts.push(reason) }
  }

  for (scope, hold) in findings.holds {
    if scope.is_empty() or scope == @name { @hold(hold) }
  }
}

pub spec fn Team.would_lose(self, path: Str) -> Bool {
  any candidate in @candidates { candidate.path == path and candidate.is_removable() }
}

fn take_in_all(edit teams: List<Team>, findings: Findings) {
  proved require every entry in findings.holds { not entry.0.has('/') }
  proved require every team in teams {
    every candidate in team.candidates { is_within(team.name, candidate.path) }
  }

  claim teams.size == old teams.size
  claim every at, team in teams { team.has_taken_in(findings, (old teams)[at]) }

  // The teams then lose just the folders that the tracer took to be going.
  claim every team in teams {
    every path: Text {
      if is_name(team.name) and team.would_lose(path) {
        not findings.keep_by_path(path) and any before in old teams { before.would_lose(path) }
      }
    }
  }

  claim every before in old teams {
    every path: Text {
      if before.would_lose(path) {
        findings.keep_by_path(path) or any team in teams { team.would_lose(path) }
      }
    }
  }

  spec weighed = teams
  for at, edit team in teams {
    invariant every i in at..teams.size { identical(teams[i], weighed[i]) }
    invariant every i in 0..at { teams[i].has_taken_in(findings, weighed[i]) }

    team.take_in(findings)
  }

  // Without these steps, the proof takes a long search.
  prove every i in 0..weighed.size {
    every candidate in weighed[i].candidates {
      if findings.keep_by_team(weighed[i].name, candidate.path) {
        findings.keep_by_path(candidate.path)
      }
    }
  }

  prove every i in 0..weighed.size {
    every candidate in weighed[i].candidates {
      if is_name(weighed[i].name) and findings.keep_by_path(candidate.path) {
        findings.keep_by_team(weighed[i].name, candidate.path)
      }
    }
  }

  prove every i in 0..weighed.size {
    every path: Text {
      if weighed[i].would_lose(path) { findings.keep_by_path(path) or teams[i].would_lose(path) }
    }
  }
}

fn removable_paths(teams: [Team]) -> Set<Text> {
  claim every path: Text {
    result.has(path) == any team in teams { team.would_lose(path) }
  }

  var paths = Set<Text>()
  for team in teams {
    for candidate in team.candidates {
      if candidate.is_removable() { paths.add(candidate.path) }
    }
  }

  paths
}

fn demo_lists(top: [io.Entry], teams: [Team]) -> List<Text> {
  claim every entry in top {
    if demos.is_list(entry.name, entry.stat.kind) { result.has(entry.name) }
  }

  claim every team in teams {
    every list in team.demo_lists { result.has(list) }
  }

  at_top = top.filter(entry => demos.is_list(entry.name, entry.stat.kind)).map(entry => entry.name)
  at_top + teams.flat_map(team => team.demo_lists)
}

// Each folder at the top of the heap is a team's submission. The plan has every team, selected or
// not, since any of them may have a demo or a link that leads into another, or a leftover.
pub fn make_plan(heap: io.Folder, real_path: Str, policy: Policy) -> List<Team> {
  claim never uses files except [files.read]

  // Each team's plan follows from a survey of its own folder, and from what the tracer found.
  claim if succeeds {
    any leftovers.tickets_in returned tickets {
      any tracing.find_needed returned findings {
        every team in result { team.was_surveyed(policy, tickets, findings) }
      }
    }
  }

  // No path that a demo or a link was followed along goes through a folder that's to be removed.
  claim if succeeds {
    every Atlas.follow returned trail {
      every team in result {
        every path in trail.passed {
          if is_name(team.name) { not team.would_lose(path) }
        }
      }
    }
  }

  // Nor does the part of a path that came before something that couldn't be read.
  claim if succeeds {
    every Atlas.follow failed blocked {
      every team in result {
        every path in blocked.passed {
          if is_name(team.name) { not team.would_lose(path) }
        }
      }
    }
  }

  // The search for links only leaves out the folders that are to be removed.
  claim if succeeds {
    any tracing.find_needed(_, _, skipped, _) returned _ {
      every path in skipped {
        tracing.Tracer.search(spot: Spot { path, kind: :folder }) called
          or any team in result { team.would_lose(path) }
      }
    }
  }

  // Each team's demo lists are traced.
  claim if succeeds {
    every team in result {
      every list in team.demo_lists { tracing.Tracer.trace_demo(list: list) called }
    }
  }

  // The teams, the tickets and the lists at the top all come from the heap's own listing.
  claim if succeeds {
    any io.Folder.list(_, path) returned top {
      path == "" and leftovers.tickets_in(top) called and every entry in top {
        (entry.stat.kind is not :folder or any team in result { team.name == entry.name })
          and (not demos.is_list(entry.name, entry.stat.kind)
            or tracing.Tracer.trace_demo(list: entry.name) called)
      }
    }
  }

  // There's only a plan if each name is a team's, and it only removes what's in a selected team.
  claim if succeeds {
    any io.Folder.list(_, path) returned top { path == "" and policy.selection.is_among(top) }
  }

  claim if succeeds {
    every team in result { team.only_loses_selected(policy) }
  }

  top = heap.list()
  policy.selection.check(top)
  tickets = leftovers.tickets_in(top)
  var atlas = Atlas.new(heap, real_path)
  var teams = weigh_teams(heap, top, policy, tickets, edit atlas)

  // A link can lead from one team to another, so nothing is settled until all have been weighed.
  candidates = Set.of(teams.flat_map(team => team.candidates.map(candidate => candidate.path)))
  removable = removable_paths(teams)
  spec skippable = removable
  findings = tracing.find_needed(atlas, candidates, removable, demo_lists(top, teams))
  spec weighed = teams
  take_in_all(edit teams, findings)

  // Without these steps, the proof takes a long search.
  prove every at, team in teams { team.name == weighed[at].name }
  prove every team in teams { team.was_surveyed(policy, tickets, findings) }
  prove every team in teams { team.only_loses_selected(policy) }
  prove every path in skippable {
    findings.keep_by_path(path) or any team in teams { team.would_lose(path) }
  }

  // The claim about the heap's listing takes minutes without these two.
  prove leftovers.tickets_in(top) called
  prove every entry in top {
    (entry.stat.kind is not :folder or any team in teams { team.name == entry.name })
      and (not demos.is_list(entry.name, entry.stat.kind)
        or tracing.Tracer.trace_demo(list: entry.name) called)
  }

  teams
}
