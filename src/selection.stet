// The teams that a run is for.
import io
import ./places { is_within }

// The names are as they were typed. With none, it has every team.
pub data Selection { names: List<Text> = [] }

pub data NoSuchTeam { name: Text }

// A shell adds a slash when it completes a folder's name.
fn folder_called(name: Str) -> Str { name.trim_end_chars("/") }

pub fn Selection.has(self, team: Str) -> Bool {
  claim result == (@names.is_empty() or any name in @names { name.trim_end_chars("/") == team })

  @names.is_empty() or @names.any(name => folder_called(name) == team)
}

// No team was named, or the path is in the folder of one that was.
pub spec fn Selection.covers(self, path: Str) -> Bool {
  @names.is_empty() or any name in @names { is_within(name.trim_end_chars("/"), path) }
}

spec fn is_folder_in(top: [io.Entry], name: Str) -> Bool {
  any entry in top {
    entry.stat.kind is :folder and entry.name == name.trim_end_chars("/")
  }
}

pub spec fn Selection.is_among(self, top: [io.Entry]) -> Bool {
  every name in @names { is_folder_in(top, name) }
}

// Fails with the first name that isn't a folder's among the entries at the top of the heap.
pub fn Selection.check(self, top: [io.Entry]) {
  claim succeeds == @is_among(top)

  for name in @names {
    is_team = top.any(entry => entry.stat.kind is :folder and entry.name == folder_called(name))
    if not is_team { fail NoSuchTeam { name } }
  }
}
