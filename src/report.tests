// What the report says.
import server/scenarios { CommandResult, run_command }
import ./heaps { build_time, lose, planned, put, put_project, strip_command }
import ./main { with_tool }

test "the report gives savings and doubts by team, and in all" with scenarios {
  with_tool(() => {
    put_project("ann")
    put("ann/node_modules/pad/big.js", "x".repeat(1_000_000), at: build_time)
    put_project("bob/web")
    lose("bob/web/package-lock.json")
    put("cy/notes.txt")
    expect run_command("plan heap -r recipes.json") == CommandResult {
      stdout: """
        ann: would free 1.0 MB in 2 folders
          remove  dist          5.1 kB  npm
          remove  node_modules  1.0 MB  npm

        bob: would free 5.1 kB in 1 folder, with doubts about 9.2 kB in 1 folder
          remove  web/dist          5.1 kB  npm
          keep    web/node_modules  9.2 kB  can't be rebuilt without package-lock.json

        cy: would free 0 B in 0 folders

        Total for 3 teams: would free 1.0 MB in 3 folders, with doubts about 9.2 kB in 1 folder

        """,
    }
  })
}

test "a file with hard links is only counted by the team that takes its last name" with scenarios {
  with_tool(() => {
    for team in ["ann", "bob", "cy"] { put_project(team) }
    lose("cy/package-lock.json")
    put("ann/dist/freed.bin", "x".repeat(1_000_000), at: build_time)
    put("ann/dist/kept.bin", "x".repeat(2_000_000), at: build_time)
    heaps.hard_link("bob/dist/freed.bin", to: "ann/dist/freed.bin")
    heaps.hard_link("bob/dist/kept.bin", to: "ann/dist/kept.bin")
    heaps.hard_link("cy/node_modules/kept.bin", to: "ann/dist/kept.bin")
    expect run_command(strip_command).stdout.lines().filter(line => line.contains(": freed")) == [
      "ann: freed 14.3 kB in 2 folders",
      "bob: freed 1.0 MB in 2 folders",
      "cy: freed 5.1 kB in 1 folder, with doubts about 9.2 kB in 1 folder",
      "Total for 3 teams: freed 1.0 MB in 5 folders, with doubts about 9.2 kB in 1 folder",
    ]
  })
}

test "a team's names can't add lines to the report" with scenarios {
  with_tool(() => {
    put_project("a\n  keep/b\n  keep")
    expect planned().size == 2
    put("a\n  keep/DEMO.txt", "gone")
    expect planned().size == 3
  })
}
