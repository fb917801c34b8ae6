// What a strip changes, and what it leaves if it fails, is killed or meets another run.
import server/scenarios { check_concurrent, CommandResult, run_command }
import ./heaps { link, lose, planned, put, put_project, strip_command }
import ./main { with_tool }
import ./rows { remove_dist }

test "a strip removes what the plan said, and nothing else" with scenarios {
  with_tool(() => {
    put_project("ann")
    lose("ann/package-lock.json")
    put("shared/logo.png")
    link("ann/dist/media", "../../shared")
    before = heaps.files()
    expect planned()[0] == remove_dist and heaps.files() == before

    expect run_command(strip_command) == CommandResult {
      stdout: """
        ann: freed 5.6 kB in 1 folder, with doubts about 9.2 kB in 1 folder
          removed  dist          5.6 kB  npm
          kept     node_modules  9.2 kB  can't be rebuilt without package-lock.json

        shared: freed 0 B in 0 folders

        Total for 2 teams: freed 5.6 kB in 1 folder, with doubts about 9.2 kB in 1 folder

        """,
    }

    expect heaps.files() == before.filter(path => not path.starts_with("ann/dist/"))
  })
}

test "a folder that can't be removed is reported, and the other teams are still done"
    with scenarios {
  with_tool(() => {
    put_project("ann")
    put_project("bob")
    heaps.set_mode("ann", 0o555)
    result = run_command(strip_command)
    expect result.exit_code == 1
    expect result.stdout.lines()[..2] == [
      "ann: freed 0 B in 0 folders, and failed to remove 2 folders",
      "  failed  dist          5.1 kB  can't remove it: access is denied",
    ]
    expect heaps.files().has("ann/dist/app.js") and not heaps.files().has("bob/dist/app.js")
  })
}

// Ann's dist is her demo, so only her node_modules and Bob's dist can go.
fn put_small_heap() {
  put_project("ann")
  put("ann/DEMO.txt", "show")
  link("ann/show", "dist")
  put_project("bob")
  lose("bob/package-lock.json")
  heaps.sync()
}

const clutter: List<Text> = ["ann/node_modules/", "bob/dist/"]

fn is_clutter(path: Str) -> Bool { clutter.any(folder => path.starts_with(folder)) }

test "whatever fails, each folder is whole or gone, and the next run finishes" with scenarios {
  set_time_limit(120s)
  with_tool(() => {
    put_small_heap()
    before = heaps.files()
    needed = before.filter(path => not is_clutter(path))
    result = simulate(() => run_command(strip_command))

    after = heaps.files()
    expect needed.all(path => after.has(path))
    for folder in clutter {
      left = after.filter(path => path.starts_with(folder))
      expect left.is_empty() or left == before.filter(path => path.starts_with(folder))
      if result.stdout.contains("removed  {folder.split('/').get(1) else ""}") {
        expect left.is_empty()
      }
    }

    expect run_command(strip_command).exit_code == 0
    expect heaps.files() == needed
  })
}

test "two commands at once act as if one ran after the other" with scenarios {
  set_time_limit(120s)
  with_tool(() => {
    put_small_heap()
    first = each(strip_command, "plan heap -r recipes.json")
    check_concurrent(first, strip_command, busy: ["another run is using the heap"])
  })
}
