// These tests run the real main on a simulated machine, with --team.
import server/scenarios { CommandResult, run_command, write_file }
import ./heaps { link, planned, put }
import ./main

const site_recipes = `
  {"recipes": [{"name": "site", "markers": ["package.json"], "generates": [
    {"folder": "dist", "needs": ["package.json"], "stamps": ["index.html"]}]}]}
  `

fn put_site(project: Str) {
  put("{project}/package.json", "\{\}\n")
  put("{project}/dist/index.html", "<p>hi</p>\n")
}

// The ticket's heap. Its files are dated alike, as after a copy.
fn with_teams(scene: fn()) {
  main.with_tool(() => {
    write_file("recipes.json", site_recipes)
    for project in ["ann/admin", "ann/web", "anna/web", "bob/web"] { put_site(project) }
    put("ann/DEMO.txt", "web/dist/index.html\n")
    put("c d/notes.txt", "no code yet\n")
    put("scores.txt", "ann 7\n")
    scene()
  })
}

fn run(command: Str, options: Str) -> CommandResult {
  run_command("{command} heap --recipes recipes.json --trust-times {options}".trim())
}

test "a plan reports just the named team" with scenarios {
  with_teams(() => {
    expect run("plan", "--team ann") == CommandResult {
      stdout: """
        ann: would free 4.6 kB in 1 folder, with doubts about 4.6 kB in 1 folder
          remove  admin/dist  4.6 kB  site
          keep    web/dist    4.6 kB  the demo in ann/DEMO.txt needs it

        Total for 1 team: would free 4.6 kB in 1 folder, with doubts about 4.6 kB in 1 folder

        """,
    }
  })
}

test "a strip clears each named team once, in the usual order, and no other" with scenarios {
  with_teams(() => {
    before = heaps.files()
    expect run("strip", "--team 'c d' --team bob/ --team anna --team bob") == CommandResult {
      stdout: """
        anna: freed 4.6 kB in 1 folder
          removed  web/dist  4.6 kB  site

        bob: freed 4.6 kB in 1 folder
          removed  web/dist  4.6 kB  site

        c d: freed 0 B in 0 folders

        Total for 3 teams: freed 9.2 kB in 2 folders

        """,
    }

    gone = ["anna/web/dist/index.html", "bob/web/dist/index.html"]
    expect heaps.files() == before.filter(path => not gone.has(path))
    expect run("plan", "") == CommandResult {
      stdout: """
        ann: would free 4.6 kB in 1 folder, with doubts about 4.6 kB in 1 folder
          remove  admin/dist  4.6 kB  site
          keep    web/dist    4.6 kB  the demo in ann/DEMO.txt needs it

        anna: would free 0 B in 0 folders

        bob: would free 0 B in 0 folders

        c d: would free 0 B in 0 folders

        Total for 4 teams: would free 4.6 kB in 1 folder, with doubts about 4.6 kB in 1 folder

        """,
    }
  })
}

test "a named team is still held for lost times" with scenarios {
  with_teams(() => {
    expect run_command("strip heap --recipes recipes.json --team bob") == CommandResult {
      stdout: """
        bob: freed 0 B in 0 folders, with doubts about 4.6 kB in 1 folder
          on hold: its files seem to have lost their times, so edits wouldn't show (see --trust-times)
          kept  web/dist  4.6 kB  the team is on hold

        Total for 1 team: freed 0 B in 0 folders, with doubts about 4.6 kB in 1 folder

        """,
    }
  })
}

test "the first name that isn't a team's stops the run, and nothing changes" with scenarios {
  with_teams(() => {
    link("alias", "bob")
    put(".declutter-1", "")  // A strip that went ahead would clear this ticket.
    before = heaps.files()
    name = each(
      "Bob",
      "an",
      "ann ",
      "",
      "/",
      "scores.txt",
      "alias",
      "alias/",
      ".",
      "..",
      "ann/admin",
      "./ann",
      "/ann",
      "ann/.",
      "heap/ann",
      "--trust-times",
    )
    expect run(each("plan", "strip"), "--team ann --team '{name}' --team Aaron")
      == CommandResult { exit_code: 2, stderr: "declutter: no team is called {name}\n" }
    expect heaps.files() == before
  })
}

test "any folder's name will do, with any slashes after it" with scenarios {
  with_teams(() => {
    name = each("-north", ".hidden", "a,b", "*", "café", "dist")
    put_site("{name}/app")
    expect planned("--trust-times --team '{name}{each("", "/", "///")}'")
      == ["remove | app/dist | site"]
  })
}

test "the help names the option" with scenarios {
  with_teams(() => {
    expect run_command("{each("plan", "strip")} --help").stdout.contains("--team NAME")
  })
}
