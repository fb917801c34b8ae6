// Words the report. Teams chose the names in it, so none may move the cursor or start a line.
import printf { replace_control_chars }
import unicode
import ./places { below }
import ./planning { Candidate, Team }

fn row(team: Team, candidate: Candidate) -> List<Text> {
  path = below(team.name, candidate.path) else panic("a candidate is in its team's folder")
  if candidate.is_removable() { return ["  remove", path, candidate.recipes.join(", ")] }
  ["  keep", path, candidate.doubts.map(doubt => doubt.explanation()).join("; ")]
}

pub fn describe_team(team: Team) -> Text {
  var text = "{replace_control_chars(team.name)}\n"
  for hold in team.holds {
    text.add("  on hold: {replace_control_chars(hold.explanation())}\n")
  }

  text + unicode.format_table(team.candidates.map(candidate => row(team, candidate)), [])
}
