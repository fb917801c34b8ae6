// Carries out a team's plan. No other module changes anything on the disk.
import io
import system
import ./leftovers
import ./places { join, name_of, parent_of }
import ./planning { Candidate, Team }
import ./recipes { Cookbook }
import ./survey { Survey }

// Why a folder that was to be removed is still there.
pub type Setback =
  | team_changed
  | not_moved(reason: system.FsError)
  | not_emptied(path: Text, reason: system.FsError)

pub fn Setback.explanation(self) -> Text {
  match self {
    :team_changed => "the team's files changed after they were weighed"
    :not_moved(reason) => "can't remove it: {reason}"
    :not_emptied(path, reason) => "some of it may be left in {path}: {reason}"
  }
}

fn is_unchanged(heap: io.Folder, team: Team, cookbook: Cookbook) -> Bool {
  now = Survey.of(heap, team.name, cookbook)
  now.unreadable.is_empty() and now.fingerprint() == team.fingerprint
}

// Moves a folder out of the way, and returns where it is now. The ticket is durable before the
// rename, and the rename is durable before anything inside the folder goes.
fn condemn(heap: io.Folder, candidate: Candidate) -> Text {
  if leftovers.has_prefix(name_of(candidate.path)) {
    heap.sync(parent_of(candidate.path))
    return candidate.path
  }

  ticket = leftovers.new_name()
  heap.create_new(ticket, replacing: none).close()
  heap.sync()

  condemned = join(parent_of(candidate.path), ticket)
  heap.rename_new(candidate.path, condemned)
  condemned
}

fn erase(heap: io.Folder, condemned: Str) {
  heap.remove_tree(condemned)
  heap.remove(name_of(condemned))
}

// Removes the team's removable folders, and returns the setbacks by path.
pub fn strip_team(heap: io.Folder, team: Team, cookbook: Cookbook) -> Map<Text, Setback> {
  // Only a folder with no doubts is touched, and only once its team has been checked again.
  claim before condemn(_, candidate) {
    team.candidates.has(candidate)
      and candidate.doubts.is_empty()
      and last is_unchanged returned true
  }

  claim before erase(_, condemned) { condemn returned condemned }
  claim never uses files except [files.read, condemn, erase]

  removable = team.candidates.filter(candidate => candidate.is_removable())
  if removable.is_empty() { return Map() }

  // On a large heap, the plan may be minutes old.
  if not is_unchanged(heap, team, cookbook) {
    return Map.of(removable, candidate => (candidate.path, Setback.team_changed))
  }

  // Erasing is slow, so all the renames come first, while that check is fresh.
  var setbacks = Map<Text, Setback>(), moves = List<(Text, Text)>()
  for candidate in removable {
    condemned = condemn(heap, candidate) catch e {
      setbacks[candidate.path] = :not_moved(e.reason)
      continue
    }

    moves.push((candidate.path, condemned))
  }

  for (path, condemned) in moves {
    erase(heap, condemned) catch e { setbacks[path] = :not_emptied(condemned, e.reason) }
  }

  setbacks
}

// Removes the tickets of earlier runs whose folders are gone, or were never renamed.
pub fn drop_stale_tickets(heap: io.Folder, teams: [Team]) {
  // What couldn't be read may hide a leftover, which would stay for good without its ticket.
  if teams.any(team => team.holds.any(hold => hold is :unreadable(_, _))) { return }

  in_use = Set.of(teams.flat_map(team => team.candidates.map(found => Text(name_of(found.path)))))
  stale = heap.list().filter(entry => leftovers.is_ticket(entry) and not in_use.has(entry.name))

  // A run that was killed may not have synced its work, and a power cut mustn't bring a folder back
  // once its ticket has gone.
  if not stale.is_empty() { heap.sync_tree() }
  for ticket in stale { heap.remove(ticket.name, durable: false) }
  heap.sync()
}
