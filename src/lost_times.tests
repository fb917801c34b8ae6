// When a team is put on hold because a copy seems to have reset its files' times.
import server/scenarios { run_command, write_file }
import ./heaps { build_time, planned, put, strip_command }
import ./main { with_tool }
import ./rows { lost_times, remove_dist, remove_packages }

// What `cp -r` leaves of a team that edited one of its packages.
fn put_copied_team() {
  for name in [
    "package.json", "package-lock.json", "server.js", "node_modules/.installed",
    "node_modules/pad/index.js",
  ] {
    put("ann/{name}")
  }
}

const held_packages: List<Text> = [lost_times, "keep | node_modules | the team is on hold"]

test "a team whose times were reset by a copy is on hold, unless they're trusted" with scenarios {
  with_tool(() => {
    for name in ["package.json", "src/app.js", "dist/.built"] { put("ann/{name}") }
    if each(false, true) { put("ann/DEMO.txt", "src", at: build_time) }
    expect planned() == [lost_times, "keep | dist | the team is on hold"]
    expect planned("--trust-times") == [remove_dist]
  })
}

test "a team that has no file of its own but its demo list is still held for lost times"
    with scenarios {
  with_tool(() => {
    output = `{"folder": "dist", "needs": ["*.txt"], "stamps": [".built"]}`
    write_file(
      "recipes.json",
      `{"recipes": [{"name": "a", "markers": ["*.txt"], "generates": [` + output + "]}]}",
    )
    put("ann/DEMO.txt", "# none yet")
    put("ann/dist/.built")
    expect planned() == [lost_times, "keep | dist | the team is on hold"]
  })
}

test "a judge's score doesn't cost a copied team its hand edit" with scenarios {
  with_tool(() => {
    put_copied_team()
    put("ann/{each("SCORE.txt", ".DS_Store")}", at: 2 * 3600)
    expect run_command(strip_command).exit_code == 0
    expect heaps.files().has("ann/node_modules/pad/index.js")
  })
}

test "a copied team is on hold while its later files are at most five, and the fewer"
    with scenarios {
  with_tool(() => {
    put_copied_team()
    (copied, later, is_held) = each((3, 2, true), (3, 3, false), (20, 5, true), (20, 6, false))
    for n in 3..copied { put("ann/src/{n}.js", at: 300) }
    for n in 0..later { put("ann/notes/{n}.txt", at: 301) }
    put("ann/DEMO.txt", "server.js", at: each(-build_time, 0, build_time))
    expect planned() == if is_held { held_packages } else { [remove_packages] }
    expect planned("--trust-times") == [remove_packages]
  })
}

test "a copy only holds a team for a folder with a file from its first five minutes"
    with scenarios {
  with_tool(() => {
    put_copied_team()
    at = each(300, 301)
    put("ann/node_modules/pad/index.js", at: at)
    put("ann/node_modules/.installed", at: build_time)
    put("ann/docs/dist/index.html")
    expect planned().has(lost_times) == (at == 300)
  })
}

test "what a judge's run generates lifts no hold" with scenarios {
  with_tool(() => {
    put_copied_team()
    for n in 0..9 {
      put("ann/m{n}.py")
      put("ann/__pycache__/m{n}.cpython-311.pyc", at: build_time)
    }

    expect planned() == [lost_times, "keep | __pycache__ | the team is on hold", held_packages[1]]
  })
}
