// These tests run the real main on a simulated machine, with --team.
import server/scenarios { check_concurrent, CommandResult, run_command }
import ./heaps { bare_recipes, judged, link, lose, planned, put, put_bare_site, put_leftover }
import ./main { with_recipes }

// Four teams, whose files are dated alike, as after a copy. Only Ann has a demo.
fn put_teams() {
  for project in ["ann/admin", "ann/web", "anna/web", "bob/web"] { put_bare_site(project) }
  put("ann/DEMO.txt", "web/dist/index.html\n")
  put("c d/notes.txt", "no code yet\n")
  put("scores.txt", "ann 7\n")
}

fn run(command: Str, options: Str) -> CommandResult {
  run_command("{command} heap --recipes recipes.json --trust-times {options}".trim())
}

test "a plan reports just the named team" with scenarios {
  with_recipes(bare_recipes, () => {
    put_teams()
    expect run("plan", "--team ann") == CommandResult {
      stdout: """
        ann: would free 4.6 kB in 1 folder, with doubts about 4.6 kB in 1 folder
          remove  admin/dist  4.6 kB  site
          keep    web/dist    4.6 kB  the demo in ann/DEMO.txt needs it

        Total for 1 team: would free 4.6 kB in 1 folder, with doubts about 4.6 kB in 1 folder

        """,
    }
  })
}

test "a strip clears each named team once, in the usual order, and no other" with scenarios {
  with_recipes(bare_recipes, () => {
    put_teams()
    before = heaps.files()
    expect run("strip", "--team 'c d' --team bob/ --team anna --team bob") == CommandResult {
      stdout: """
        anna: freed 4.6 kB in 1 folder
          removed  web/dist  4.6 kB  site

        bob: freed 4.6 kB in 1 folder
          removed  web/dist  4.6 kB  site

        c d: freed 0 B in 0 folders

        Total for 3 teams: freed 9.2 kB in 2 folders

        """,
    }

    gone = ["anna/web/dist/index.html", "bob/web/dist/index.html"]
    expect heaps.files() == before.filter(path => not gone.has(path))
    expect run("plan", "") == CommandResult {
      stdout: """
        ann: would free 4.6 kB in 1 folder, with doubts about 4.6 kB in 1 folder
          remove  admin/dist  4.6 kB  site
          keep    web/dist    4.6 kB  the demo in ann/DEMO.txt needs it

        anna: would free 0 B in 0 folders

        bob: would free 0 B in 0 folders

        c d: would free 0 B in 0 folders

        Total for 4 teams: would free 4.6 kB in 1 folder, with doubts about 4.6 kB in 1 folder

        """,
    }
  })
}

test "a named team is still held for lost times" with scenarios {
  with_recipes(bare_recipes, () => {
    put_teams()
    expect run_command("strip heap --recipes recipes.json --team bob") == CommandResult {
      stdout: """
        bob: freed 0 B in 0 folders, with doubts about 4.6 kB in 1 folder
          on hold: its files seem to have lost their times, so edits wouldn't show (see --trust-times)
          kept  web/dist  4.6 kB  the team is on hold

        Total for 1 team: freed 0 B in 0 folders, with doubts about 4.6 kB in 1 folder

        """,
    }
  })
}

test "the first name that isn't a team's stops the run, and nothing changes" with scenarios {
  with_recipes(bare_recipes, () => {
    put_teams()
    link("alias", "bob")
    put(".declutter-1", "")  // A strip that went ahead would clear this ticket.
    before = heaps.files()
    name = each(
      "Bob",
      "an",
      "ann ",
      "",
      "/",
      "scores.txt",
      "alias",
      "alias/",
      ".",
      "..",
      "ann/admin",
      "./ann",
      "/ann",
      "ann/.",
      "heap/ann",
      "--trust-times",
    )
    expect run(each("plan", "strip"), "--team ann --team '{name}' --team Aaron")
      == CommandResult { exit_code: 2, stderr: "declutter: no team is called {name}\n" }
    expect heaps.files() == before
  })
}

test "any folder's name will do, with any slashes after it" with scenarios {
  with_recipes(bare_recipes, () => {
    put_teams()
    name = each("-north", ".hidden", "a,b", "*", "café", "dist")
    put_bare_site("{name}/app")
    expect planned("--trust-times --team '{name}{each("", "/", "///")}'")
      == ["remove | app/dist | site"]
  })
}

test "the help names the option" with scenarios {
  with_recipes(bare_recipes, () => {
    put_teams()
    expect run_command("{each("plan", "strip")} --help").stdout.contains("--team NAME")
  })
}

const site_goes = "remove | web/dist | site"

test "the demo or the link of a team that isn't named still keeps a folder" with scenarios {
  with_recipes(bare_recipes, () => {
    put_teams()
    (file, text, reason) = each(
      ("anna/DEMO.txt", "../bob/web/dist", "the demo in anna/DEMO.txt needs it"),
      ("DEMO.txt", "bob/web/dist", "the demo in DEMO.txt needs it"),
      ("anna/a.html", `<a href="../bob/web/dist/index.html">`, "anna/a.html links into it"),
    )
    put(file, text)
    expect judged("--team bob") == ["keep | web/dist | {reason}"]
  })
}

test "a generated folder of a team that isn't named stays, so its links count" with scenarios {
  with_recipes(bare_recipes, () => {
    put_teams()
    source = "anna/web/dist/bob.html"
    target = "../../../bob/web/dist/index.html"
    if each(true, false) { link(source, target) } else { put(source, "<a href='{target}'>") }
    expect judged("--team bob") == ["keep | web/dist | {source} links into it"]
    expect judged("--team bob --team anna") == [site_goes, site_goes]
    expect run("strip", "--team anna").exit_code == 0
    expect judged("--team bob") == [site_goes]
  })
}

test "another team's hold is its own, unless its demo can't be read" with scenarios {
  with_recipes(bare_recipes, () => {
    put_teams()
    put("ann/DEMO.txt", "gone")
    heaps.set_mode("anna/web", 0)
    expect judged("--team bob") == [site_goes]
    heaps.set_mode("ann/DEMO.txt", 0)
    expect judged("--team bob") == [
      "on hold: can't read ann/DEMO.txt: access is denied",
      "keep | web/dist | the team is on hold",
    ]
  })
}

test "a file that another team has a hard link to frees nothing" with scenarios {
  with_recipes(bare_recipes, () => {
    put_teams()
    put("anna/web/dist/big.bin", "x".repeat(1_000_000))
    heaps.hard_link("bob/web/dist/big.bin", to: "anna/web/dist/big.bin")
    expect run(each("plan", "strip"), "--team bob").stdout.ends_with(" 4.6 kB in 1 folder\n")
  })
}

test "another team's leftover keeps its ticket, and a ticket with no folder goes" with scenarios {
  with_recipes(bare_recipes, () => {
    put_teams()
    put_leftover("anna/old")
    put(".declutter-2", "")
    before = heaps.files()
    expect run("strip", "--team 'c d'").exit_code == 0
    expect heaps.files() == before.filter(path => path != ".declutter-2")
    expect run("strip", "--team anna").exit_code == 0
    expect not heaps.files().any(path => path.contains(".declutter-"))
  })
}

test "whatever fails, no other team is changed, and the next run finishes" with scenarios {
  set_time_limit(120s)
  with_recipes(bare_recipes, () => {
    put_teams()
    put_leftover("anna/old")
    heaps.sync()
    needed = heaps.files().filter(path => path != "bob/web/dist/index.html")
    _ = simulate(() => run("strip", "--team bob"))
    expect needed.all(path => heaps.files().has(path))
    expect run("strip", "--team bob").exit_code == 0
    expect heaps.files() == needed
  })
}

test "two teams' strips at once act as if one ran after the other" with scenarios {
  set_time_limit(120s)
  with_recipes(bare_recipes, () => {
    put_teams()
    strip = "strip heap --recipes recipes.json --trust-times --team"
    check_concurrent("{strip} anna", "{strip} bob", busy: ["another run is using the heap"])
  })
}

type Member = ann | anna | bob

// How one team may come to need another's site.
type Need = demo | source_link | generated_link | generated_page

data Tie { from: Member, to: Member, need: Need }

fn Tie.site(self) -> Text { "{@to.name}/web/dist/index.html" }

// The file or the link that needs the site.
fn Tie.holder(self) -> Text {
  match @need {
    :demo => "{@from.name}/for/{@to.name}/DEMO.txt"
    :source_link => "{@from.name}/web/src/{@to.name}"
    :generated_link => "{@from.name}/web/dist/{@to.name}"
    :generated_page => "{@from.name}/web/dist/{@to.name}.html"
  }
}

fn Tie.make(self) {
  way = "../../../{@site()}"
  match @need {
    :demo => put(@holder(), way)
    :source_link | :generated_link => link(@holder(), way)
    :generated_page => put(@holder(), "<a href='{way}'>")
  }
}

// This goes by what would hurt a team, and knows nothing of how the plan is made.
test "no other team loses a file, and a site stays just if something that's left needs it" (
  ties: Set<Tie>,
  first: Member,
  second: Member,
) with scenarios {
  with_recipes(bare_recipes, () => {
    put_teams()
    lose("ann/DEMO.txt")
    for tie in ties { tie.make() }
    var staying = Member.all.filter(member => member != first and member != second)
    for _ in Member.all {
      for tie in ties {
        if tie.need is :demo | :source_link or staying.has(tie.from) { staying.push_unique(tie.to) }
      }
    }

    var gone = Member.all
      .filter(member => not staying.has(member))
      .map(member => { "{member.name}/web/dist/" })

    if [first, second].has(:ann) { gone.push("ann/admin/dist/") }
    left = heaps.files().filter(path => not gone.any(folder => path.starts_with(folder)))
    expect run("strip", "--team {first.name} --team {second.name}").exit_code == 0
    expect heaps.files() == left
  })
}

test "naming every team is the same as naming none" (ties: Set<Tie>) with scenarios {
  with_recipes(bare_recipes, () => {
    put_teams()
    for tie in ties { tie.make() }
    expect run("plan", "--team bob --team 'c d' --team anna --team ann") == run("plan", "")
  })
}
