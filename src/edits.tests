// How a hand edit shows in a folder's times.
import system { FileKind }
import server/scenarios
import ./heaps { build_time, planned, put, put_project }
import ./main { with_tool }
import ./recipes { Cookbook }
import ./rows { remove_dist, remove_packages }

fn output_with(fields: Str) -> Output {
  output = `{"folder": "out", "needs": ["a"], "stamps": ["stamp"], ` + fields + "}"
  recipe = `{"name": "x", "markers": ["x"], "generates": [` + output + "]}"
  Cookbook.parse(`{"recipes": [` + recipe + "]}").recipes[0].generates[0]
}

fn item(path: Str, kind: FileKind, modified: Int) -> Item {
  Item { path, kind, size: 1, modified, mode: 0o755, device: 1, inode: 1, links: 1, disk_bytes: 0 }
}

test "a package doesn't hide an edit in a folder that's written at once" {
  output = output_with(`"written_at_once": true, "packages": ["*"]`)
  contents = [item("stamp", :file, 900), item("lib", :folder, 0), item("lib/a.js", :file, 0)]
  expect sign_of_edit(output, contents, 1000) == :edited("stamp")
}

fn edited(folder: Str, file: Str) -> Text {
  "keep | {folder} | {file} may have been edited by hand"
}

test "a file that's newer than the stamp by more than the grace is a hand edit" with scenarios {
  with_tool(() => {
    put_project("ann")
    put("ann/node_modules/fix.js", at: build_time + 10)
    put("ann/node_modules/.cache/babel.json", at: build_time + 900)
    expect planned()[1] == remove_packages
    put("ann/node_modules/fix.js", at: build_time + 11)
    expect planned() == [remove_dist, edited("node_modules", "fix.js")]
  })
}

test "running the tool again doesn't hide an edit to a package" with scenarios {
  with_tool(() => {
    put_project("ann")
    put("ann/node_modules/pad/node_modules/new/index.js", at: build_time + 900)
    put("ann/node_modules/.installed", at: build_time + 900)
    expect planned()[1] == remove_packages
    put("ann/node_modules/pad/lib/trim.js", at: build_time + 300)
    expect planned()[1] == edited("node_modules", "pad/lib/trim.js")
  })
}

test "an edit to the stamp itself shows in a folder that's written at once" with scenarios {
  with_tool(() => {
    put_project("ann")
    put("ann/dist/.built", at: build_time + 900)
    expect planned()[0] == edited("dist", ".built")
  })
}

test "a stamp from the far future vouches for nothing" with scenarios {
  with_tool(() => {
    put_project("ann")
    put("ann/node_modules/.installed", at: 400_000_000)
    expect planned()[1]
      == "keep | node_modules | .installed is dated in the future, which could hide an edit"
  })
}

test "a stamp may be most of a day ahead of the clock, and no more" with scenarios {
  with_tool(() => {
    put_project("ann")
    hours = each(23, 25)
    put("ann/node_modules/.installed", at: heaps.now() + hours * 3600)
    expect (planned()[1] == remove_packages) == (hours == 23)
  })
}
