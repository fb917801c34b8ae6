// Carries out a team's plan. No other module changes anything on the disk.
import io
import system
import ./leftovers
import ./places { join, name_of, parent_of }
import ./planning { Candidate, Team }
import ./recipes { Cookbook }
import ./survey { Survey }

// Why a folder that was to be removed is still there.
pub type Setback =
  | team_changed
  | not_moved(reason: system.FsError)
  | not_emptied(path: Text, reason: system.FsError)

pub fn Setback.explanation(self) -> Text {
  match self {
    :team_changed => "the team's files changed after they were weighed"
    :not_moved(reason) => "can't remove it: {reason}"
    :not_emptied(path, reason) => "some of it may be left in {path}: {reason}"
  }
}

fn is_unchanged(heap: io.Folder, team: Team, cookbook: Cookbook) -> Bool {
  claim result
    == any Survey.of(_, name, _) returned found {
      name == team.name and found.unreadable.is_empty() and found.fingerprint() == team.fingerprint
    }

  now = Survey.of(heap, team.name, cookbook)
  now.unreadable.is_empty() and now.fingerprint() == team.fingerprint
}

// The folder that was at `path` is now the leftover, or was that one already.
spec fn became_leftover(path: Str, leftover: Str) -> Bool {
  leftovers.has_prefix(name_of(leftover))
    and (leftover == path or io.Folder.rename_new(from: path, to: leftover) returned _)
}

spec fn was_erased(path: Str) -> Bool {
  any io.Folder.remove_tree(_, leftover) returned _ { became_leftover(path, leftover) }
}

// Gives a folder a leftover's name, and returns where it is now. The ticket is durable before the
// rename, and the rename is durable before anything inside the folder goes.
fn make_leftover(heap: io.Folder, candidate: Candidate) -> Text {
  claim before io.Folder.rename_new(_, from, to, durable) {
    from == candidate.path
      and durable
      and io.Folder.create_new(path: name_of(to)) returned _
      and after io.Folder.create_new returned _ { io.Folder.sync(path: "") returned _ }
  }

  claim if succeeds { became_leftover(candidate.path, result) }

  // An earlier run's rename may not be durable yet.
  claim if succeeds and result == candidate.path {
    io.Folder.sync(path: parent_of(result)) returned _
  }

  if leftovers.has_prefix(name_of(candidate.path)) {
    heap.sync(parent_of(candidate.path))
    return candidate.path
  }

  ticket = leftovers.new_name()
  heap.create_new(ticket, replacing: none).close()
  heap.sync()

  leftover = join(parent_of(candidate.path), ticket)
  heap.rename_new(candidate.path, leftover)
  leftover
}

fn erase(heap: io.Folder, leftover: Str) {
  // The ticket outlasts its folder.
  claim before io.Folder.remove_tree(_, path) { path == leftover }
  claim before io.Folder.remove(_, ticket) {
    ticket == name_of(leftover) and io.Folder.remove_tree(path: leftover, durable: true) returned _
  }

  claim if succeeds { io.Folder.remove_tree(path: leftover) returned _ }

  heap.remove_tree(leftover)
  heap.remove(name_of(leftover))
}

// Removes the team's removable folders, and returns the setbacks by path.
pub fn strip_team(heap: io.Folder, team: Team, cookbook: Cookbook) -> Map<Text, Setback> {
  // Only a folder with no doubts is touched, and only once its team has been checked again.
  claim before make_leftover(_, candidate) {
    team.candidates.has(candidate)
      and candidate.doubts.is_empty()
      and last is_unchanged returned true
  }

  claim before erase(_, leftover) { make_leftover returned leftover }
  claim before io.Folder.rename_new(_, from, _) { team.would_lose(from) }
  claim before io.Folder.remove_tree(_, leftover) {
    any candidate in team.candidates {
      candidate.is_removable() and became_leftover(candidate.path, leftover)
    }
  }

  claim before io.Folder.remove(_, ticket) {
    leftovers.has_prefix(ticket)
      and any io.Folder.remove_tree(_, path) returned _ { name_of(path) == ticket }
  }

  claim never uses files except [files.read, make_leftover, erase]

  // A removable folder with no setback has really been erased.
  claim every candidate in team.candidates {
    if candidate.is_removable() and not result.has(candidate.path) { was_erased(candidate.path) }
  }

  removable = team.candidates.filter(candidate => candidate.is_removable())
  if removable.is_empty() { return Map() }

  // On a large heap, the plan may be minutes old.
  if not is_unchanged(heap, team, cookbook) {
    return Map.of(removable, candidate => (candidate.path, Setback.team_changed))
  }

  // Erasing is slow, so all the renames come first, while that check is fresh.
  var setbacks = Map<Text, Setback>(), moves = List<(Text, Text)>()
  for at, candidate in removable {
    invariant every move in moves { team.would_lose(move.0) and became_leftover(move.0, move.1) }
    invariant every move in moves {
      any make_leftover returned place { place == move.1 }
    }

    invariant every done in removable[..at] {
      setbacks.has(done.path) or any move in moves { move.0 == done.path }
    }

    leftover = make_leftover(heap, candidate) catch e {
      setbacks[candidate.path] = :not_moved(e.reason)
      continue
    }

    moves.push((candidate.path, leftover))
  }

  spec unmoved = setbacks
  for at, (path, leftover) in moves {
    invariant every key, _ in unmoved { setbacks.has(key) }
    invariant every move in moves[..at] { setbacks.has(move.0) or was_erased(move.0) }

    erase(heap, leftover) catch e { setbacks[path] = :not_emptied(leftover, e.reason) }
  }

  setbacks
}

pub spec fn is_stale(ticket: Str, teams: [Team]) -> Bool {
  every team in teams {
    every candidate in team.candidates { name_of(candidate.path) != ticket }
  }
}

// Removes the tickets of earlier runs whose folders are gone, or were never renamed.
pub fn drop_stale_tickets(heap: io.Folder, teams: [Team]) {
  claim before io.Folder.remove(_, ticket) {
    leftovers.has_prefix(ticket) and is_stale(ticket, teams) and io.Folder.sync_tree returned _
  }

  // What couldn't be read may hide a leftover, which would stay for good without its ticket.
  if teams.any(team => team.holds.any(hold => hold is :unreadable(_, _))) { return }

  in_use = Set.of(teams.flat_map(team => team.candidates.map(found => Text(name_of(found.path)))))
  stale = heap.list().filter(entry => leftovers.is_ticket(entry) and not in_use.has(entry.name))

  // A run that was killed may not have synced its work, and a power cut mustn't bring a folder back
  // once its ticket has gone.
  if not stale.is_empty() { heap.sync_tree() }
  for ticket in stale { heap.remove(ticket.name, durable: false) }
  heap.sync()
}
