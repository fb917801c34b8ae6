import server/scenarios
import ./heaps { build_time, planned, put }
import ./main { with_recipes }

fn with_output(fields: Str) -> Cookbook {
  Cookbook.parse(`{"recipes": [{"name": "x", "markers": ["x"], "generates": [{` + fields + "}]}]}")
}

test "a cookbook knows the names of its generated folders" {
  cookbook = with_output(`"folder": "*.egg-info", "needs": ["setup.py"], "stamps": ["PKG-INFO"]`)
  expect cookbook.knows("app.egg-info")
  expect not cookbook.knows("app")
}

test "a recipe that would go by a name alone is refused" {
  fields = each(
    `"folder": "out", "needs": [], "stamps": ["a"]`,
    `"folder": "out", "needs": ["a"], "stamps": []`,
    `"folder": "out", "needs": ["a"]`,
    `"folder": "out", "stamps": ["a"]`,
  )
  expect with_output(fields) fails json.Error { .. }
}

test "a slip in a recipe is refused" {
  fields = each(
    `"folder": "a/out", "needs": ["a"], "stamps": ["a"]`,
    `"folder": "..", "needs": ["a"], "stamps": ["a"]`,
    `"folder": "out", "needs": ["a"], "stamps": ["a"], "neds": ["b"]`,
  )
  expect with_output(fields) fails json.Error { .. }
}

const samples: [u8] = embed "../recipes.json"

// Writes a crate that has been built, but none of its sources.
fn put_crate(folder: Str) {
  for name in ["Cargo.toml", "Cargo.lock"] { put("{folder}/{name}") }
  for name in ["debug/game", "debug/.fingerprint/game-1/bin-game"] {
    put("{folder}/target/{name}", at: build_time)
  }
}

const target_goes = "remove | target | cargo"
const target_stays = `keep | target | can't be rebuilt without **/src/{main.rs,lib.rs,bin/**/*.rs}`

test "a crate that lost its main file keeps its target" with scenarios {
  with_recipes(samples, () => {
    for team in ["ann", "bob", "cy", "di", "ed"] { put_crate(team) }
    put("ann/src/u.rs")
    put("bob/src/u.rs")
    put("bob/src/main.rs", "")
    put("cy/src/lib.rs")
    put("di/src/bin/tool.rs")
    put("ed/util/src/lib.rs")
    expect planned() == [target_stays, target_stays, target_goes, target_goes, target_goes]
  })
}

// A file of a crate's, and whether `cargo build` finds something to build if it's the only one.
table CrateFile | path: Str             | is_enough: Bool {
  program       | "src/main.rs"         | true
  library       | "src/lib.rs"          | true
  tool          | "src/bin/tool.rs"     | true
  large_tool    | "src/bin/big/main.rs" | true
  module        | "src/u.rs"            | false
  inner_module  | "src/ui/main.rs"      | false
  like_bin      | "src/binary.rs"       | false
  like_main     | "src/domain.rs"       | false
  notes         | "src/bin/notes.txt"   | false
  misplaced     | "main.rs"             | false
  build_script  | "build.rs"            | false
}

data Upload { file: CrateFile, is_nested: Bool }

test "a target goes just if cargo has something left to build" (
  whole: Set<Upload>,
  emptied: Set<Upload>,
) with scenarios {
  with_recipes(samples, () => {
    put_crate("ann")
    for upload in whole.union(emptied) {
      crate = if upload.is_nested { "ann/crates/util" } else { "ann" }
      put("{crate}/{upload.file.path}", if whole.has(upload) { "x" } else { "" })
    }

    can_build = whole.any(upload => upload.file.is_enough)
    expect (planned() == [target_goes]) == can_build
  })
}
