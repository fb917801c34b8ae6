// Carries out a team's plan. No other module changes anything on the disk.
import io
import system
import ./leftovers
import ./places { join, parent_of }
import ./planning { Candidate, Team }
import ./recipes { Cookbook }
import ./survey { Survey }

// Why a folder that was to be removed is still there.
pub type Setback =
  | team_changed
  | not_moved(reason: system.FsError)
  | not_emptied(path: Text, reason: system.FsError)

pub fn Setback.explanation(self) -> Text {
  match self {
    :team_changed => "the team's files changed after they were weighed"
    :not_moved(reason) => "can't remove it: {reason}"
    :not_emptied(path, reason) => "some of it is left in {path}: {reason}"
  }
}

fn is_unchanged(heap: io.Folder, team: Team, cookbook: Cookbook) -> Bool {
  now = Survey.of(heap, team.name, cookbook)
  now.unreadable.is_empty() and now.fingerprint() == team.fingerprint
}

fn condemned_path(candidate: Candidate) -> Text {
  join(parent_of(candidate.path), leftovers.name_for(candidate.inode))
}

// The rename is durable before anything inside the folder goes.
fn condemn(heap: io.Folder, candidate: Candidate) {
  to = condemned_path(candidate)
  if to != candidate.path { heap.rename_new(candidate.path, to) } else { heap.sync(parent_of(to)) }
}

fn erase(heap: io.Folder, candidate: Candidate) { heap.remove_tree(condemned_path(candidate)) }

// Removes the team's removable folders, and returns the setbacks by path.
pub fn strip_team(heap: io.Folder, team: Team, cookbook: Cookbook) -> Map<Text, Setback> {
  removable = team.candidates.filter(candidate => candidate.is_removable())
  if removable.is_empty() { return Map() }

  // On a large heap, the plan may be minutes old.
  if not is_unchanged(heap, team, cookbook) {
    return Map.of(removable, candidate => (candidate.path, Setback.team_changed))
  }

  // Erasing is slow, so all the renames come first, while that check is fresh.
  var setbacks = Map<Text, Setback>()
  for candidate in removable {
    condemn(heap, candidate) catch e { setbacks[candidate.path] = :not_moved(e.reason) }
  }

  for candidate in removable {
    if setbacks.has(candidate.path) { continue }
    erase(heap, candidate) catch e {
      setbacks[candidate.path] = :not_emptied(condemned_path(candidate), e.reason)
    }
  }

  setbacks
}
