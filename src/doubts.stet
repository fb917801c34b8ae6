// The reasons to keep a folder.
import system

// The files that these name are relative to the folder, or if they're outside it, to its project.
// A link's source and a demo list are relative to the heap.
pub type Doubt =
  | no_project
  | no_stamp
  | false_leftover
  | missing(need: Text)
  | edited(file: Text)
  | from_the_future(stamp: Text)
  | foreign(file: Text)
  | bad_record(file: Text)
  | unlisted(package: Text, lock: Text)
  | altered(file: Text)
  | not_required(package: Text)
  | no_pip_records
  | repository(path: Text)
  | mount
  | read_only
  | linked(source: Text)
  | demo(list: Text)
  | team_on_hold
  | team_not_named

pub fn Doubt.explanation(self) -> Text {
  match self {
    :no_project => "no recipe's marker file is beside it"
    :no_stamp => "nothing in it shows that a tool made it"
    :false_leftover => "it's named like what an interrupted run leaves, but has no ticket"
    :missing(need) => "can't be rebuilt without {need}"
    :edited(file) => "{file} may have been edited by hand"
    :from_the_future(stamp) => "{stamp} is dated in the future, which could hide an edit"
    :foreign(file) => "{file} isn't something that its tool writes"
    :bad_record(file) => "can't make sense of {file}"
    :unlisted(package, lock) => "{package} isn't as {lock} lists it"
    :altered(file) => "{file} differs from what was installed"
    :not_required(package) => "{package} isn't in requirements.txt"
    :no_pip_records => "no records of pip's were found in it"
    :repository(path) => "{path} may hold history that exists nowhere else"
    :mount => "some of it is on another disk"
    :read_only => "some of it is write-protected"
    :linked(source) => "{source} links into it"
    :demo(list) => "the demo in {list} needs it"
    :team_on_hold => "the team is on hold"
    :team_not_named => "the run is for other teams"
  }
}

// A reason to keep all of a team's folders. The files that these name are relative to the heap.
pub type Hold =
  | unreadable(path: Text, reason: system.FsError)
  | times_reset
  | broken_demo(list: Text, line: Text)

pub fn Hold.explanation(self) -> Text {
  match self {
    :unreadable(path, reason) => "can't read {path}: {reason}"
    :broken_demo(list, line) => "{list} lists {line}, which isn't there"
    :times_reset =>
      "its files seem to have lost their times, so edits wouldn't show (see --trust-times)"
  }
}
