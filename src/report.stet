// Words the report. Teams chose the names in it, so none may move the cursor or start a line.
import printf { replace_control_chars }
import unicode
import ./places { below }
import ./planning { Candidate, Team }
import ./space { Ledger }

pub type Report { ledger: Ledger, total: Tally = Tally {}, teams: Int = 0 }

data Tally { freed: Int = 0, removed: Int = 0, doubted: Int = 0, doubted_bytes: Int = 0 }

fn Tally.add(edit self, other: Tally) {
  @freed += other.freed
  @removed += other.removed
  @doubted += other.doubted
  @doubted_bytes += other.doubted_bytes
}

fn size(bytes: Int) -> Text { printf.format_size(bytes, :decimal) }

fn folders(count: Int) -> Text { count.with_noun("folder", "folders") }

fn Tally.summary(self) -> Text {
  var text = "would free {size(@freed)} in {folders(@removed)}"
  if @doubted > 0 {
    text.add(", with doubts about {size(@doubted_bytes)} in {folders(@doubted)}")
  }

  text
}

pub fn Report.new() -> Report { Report { ledger: Ledger.new() } }

fn Report.row(edit self, team: Team, candidate: Candidate, edit tally: Tally) -> List<Text> {
  path = below(team.name, candidate.path) else panic("a candidate is in its team's folder")
  if candidate.is_removable() {
    bytes = @ledger.release(candidate.space)
    tally.add(Tally { freed: bytes, removed: 1 })
    return ["  remove", path, size(bytes), candidate.recipes.join(", ")]
  }

  bytes = candidate.space.bytes_alone()
  tally.add(Tally { doubted: 1, doubted_bytes: bytes })
  ["  keep", path, size(bytes), candidate.doubts.map(doubt => doubt.explanation()).join("; ")]
}

// Counts a team, and returns its part of the report.
pub fn Report.add_team(edit self, team: Team) -> Text {
  var tally = Tally {}, rows = List<List<Text>>()
  for candidate in team.candidates { rows.push(@row(team, candidate, edit tally)) }
  @total.add(tally)
  @teams += 1

  var text = "{replace_control_chars(team.name)}: {tally.summary()}\n"
  for hold in team.holds {
    text.add("  on hold: {replace_control_chars(hold.explanation())}\n")
  }

  text + unicode.format_table(rows, [:left, :left, :right]) + "\n"
}

pub fn Report.last_line(self) -> Text {
  "Total for {@teams.with_noun("team", "teams")}: {@total.summary()}\n"
}
