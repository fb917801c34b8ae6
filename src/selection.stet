// The teams that a run is for.
import io

// The names are as they were typed. With none, it has every team.
pub data Selection { names: List<Text> = [] }

pub data NoSuchTeam { name: Text }

// A shell adds a slash when it completes a folder's name.
fn folder_called(name: Str) -> Str { name.trim_end_chars("/") }

pub fn Selection.has(self, team: Str) -> Bool {
  @names.is_empty() or @names.any(name => folder_called(name) == team)
}

// Fails with the first name that isn't a folder's among the entries at the top of the heap.
pub fn Selection.check(self, top: [io.Entry]) {
  for name in @names {
    is_team = top.any(entry => entry.stat.kind is :folder and entry.name == folder_called(name))
    if not is_team { fail NoSuchTeam { name } }
  }
}
