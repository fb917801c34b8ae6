// Words the report. Teams chose the names in it, so none may move the cursor or start a line.
import printf { replace_control_chars }
import unicode
import ./places { below }
import ./planning { Candidate, Team }
import ./removal { Setback }
import ./space { Ledger }

pub table Tense | free: Str    | remove: Str | keep: Str {
  planned       | "would free" | "remove"    | "keep"
  done          | "freed"      | "removed"   | "kept"
}

pub type Report { tense: Tense, ledger: Ledger, total: Tally = Tally {}, teams: Int = 0 }

data Tally {
  freed: Int = 0,
  removed: Int = 0,
  doubted: Int = 0,
  doubted_bytes: Int = 0,
  failed: Int = 0,
}

fn Tally.add(edit self, other: Tally) {
  @freed += other.freed
  @removed += other.removed
  @doubted += other.doubted
  @doubted_bytes += other.doubted_bytes
  @failed += other.failed
}

fn size(bytes: Int) -> Text { printf.format_size(bytes, :decimal) }

fn folders(count: Int) -> Text { count.with_noun("folder", "folders") }

fn Tally.summary(self, tense: Tense) -> Text {
  var text = "{tense.free} {size(@freed)} in {folders(@removed)}"
  if @doubted > 0 {
    text.add(", with doubts about {size(@doubted_bytes)} in {folders(@doubted)}")
  }

  if @failed > 0 { text.add(", and failed to remove {folders(@failed)}") }
  text
}

pub fn Report.new(tense: Tense) -> Report { Report { tense, ledger: Ledger.new() } }

fn Report.row(
  edit self,
  team: Team,
  candidate: Candidate,
  setback: read Setback?,
  edit tally: Tally,
) -> List<Text> {
  path = below(team.name, candidate.path) else panic("a candidate is in its team's folder")
  if setback is some(cause) {
    tally.add(Tally { failed: 1 })
    return ["  failed", path, size(candidate.space.bytes_alone()), cause.explanation()]
  }

  if candidate.is_removable() {
    bytes = @ledger.release(candidate.space)
    tally.add(Tally { freed: bytes, removed: 1 })
    return ["  {@tense.remove}", path, size(bytes), candidate.recipes.join(", ")]
  }

  bytes = candidate.space.bytes_alone()
  tally.add(Tally { doubted: 1, doubted_bytes: bytes })
  [
    "  {@tense.keep}",
    path,
    size(bytes),
    candidate.doubts.map(doubt => doubt.explanation()).join("; "),
  ]
}

// Counts a team, and returns its part of the report.
pub fn Report.add_team(edit self, team: Team, setbacks: Map<Text, Setback>) -> Text {
  var tally = Tally {}, rows = List<List<Text>>()
  for candidate in team.candidates {
    rows.push(@row(team, candidate, setbacks.get(candidate.path), edit tally))
  }

  @total.add(tally)
  @teams += 1

  var text = "{replace_control_chars(team.name)}: {tally.summary(@tense)}\n"
  for hold in team.holds {
    text.add("  on hold: {replace_control_chars(hold.explanation())}\n")
  }

  text + unicode.format_table(rows, [:left, :left, :right]) + "\n"
}

pub fn Report.last_line(self) -> Text {
  "Total for {@teams.with_noun("team", "teams")}: {@total.summary(@tense)}\n"
}

pub fn Report.has_setbacks(self) -> Bool { @total.failed > 0 }
