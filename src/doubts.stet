// The reasons to keep a folder.
import system

// The files that these name are relative to the folder, or for `missing`, to its project.
pub type Doubt = no_project | no_stamp | missing(need: Text) | team_on_hold

pub fn Doubt.explanation(self) -> Text {
  match self {
    :no_project => "no recipe's marker file is beside it"
    :no_stamp => "nothing in it shows that a tool made it"
    :missing(need) => "can't be rebuilt without {need}"
    :team_on_hold => "the team is on hold"
  }
}

// A reason to keep all of a team's folders. The files that these name are relative to the heap.
pub type Hold = unreadable(path: Text, reason: system.FsError)

pub fn Hold.explanation(self) -> Text {
  match self {
    :unreadable(path, reason) => "can't read {path}: {reason}"
  }
}
