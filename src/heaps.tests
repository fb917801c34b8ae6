// Builds heaps on a simulated machine, and runs the real main on them.
import file_details
import io
import system { FileTime }
import unix { FileControl }
import server/scenarios { CommandResult, main_host, run_command, write_file }
import ./places { name_of, parent_of }

pub const recipes_file: [u8] = embed "../test/recipes.json"

// One recipe that asks for as little as any can. `put_bare_site` writes a project for it.
pub const bare_recipes = `
  {"recipes": [{"name": "site", "markers": ["package.json"], "generates": [
    {"folder": "dist", "needs": ["package.json"], "stamps": ["index.html"]}]}]}
  `

pub const strip_command = "strip heap -r recipes.json"

const hackathon_start = 1_700_000_000

// The tools ran this many seconds into the hackathon, and by default the sources are older.
pub const build_time = 7200

// The simulated machine's time, in seconds into the hackathon.
pub fn now() -> Int {
  main_host().run_function(() => Clock.now().seconds()) - hackathon_start
}

// Writes a file in the heap, as if it were saved `at` seconds into the hackathon.
pub fn put(path: Str, text: [u8] = "x", at: Int = 0) {
  write_file("heap/{path}", text)
  time = FileTime.from_seconds(hackathon_start + at)
  main_host().run_function(() => {
    file_details.set_times(system.any_path("heap/{path}"), time, time) catch e { panic("{e}") }
  })
}

// The ways that an editor or a shell saves text. PowerShell's `>` writes little-endian UTF-16.
pub type Saved = plain | marked | little_endian | big_endian

pub fn Saved.bytes(self, text: Str) -> List<u8> {
  marked = "\u{feff}{text}"
  var units = List<u16>()
  units.extend_utf16(marked)
  match self {
    :plain => copy text.bytes
    :marked => copy marked.bytes
    :little_endian => units.flat_map(unit => copy unit.le_bytes()[..])
    :big_endian => units.flat_map(unit => copy unit.be_bytes()[..])
  }
}

// The target is stored just as it's written. The heap itself is /here/heap.
pub fn link(path: Str, target: Str) {
  main_host().run_function(() => {
    {
      folder = io.Folder.open_or_create(system.any_path("heap/{parent_of(path)}"))
      expect FileControl.any_link_in(target, folder.handle, name_of(path)) is :done
    } catch e {
      panic("{e}")
    }
  })
}

pub fn hard_link(path: Str, to: Str) {
  main_host().run_function(() => {
    file_details.make_hard_link(
      system.any_path("heap/{to}"),
      system.any_path("heap/{path}"),
    ) catch e {
      panic("{e}")
    }
  })
}

pub fn set_mode(path: Str, mode: Int) {
  main_host().run_function(() => {
    file_details.chmod(system.any_path("heap/{path}"), mode) catch e { panic("{e}") }
  })
}

pub fn lose(path: Str) { scenarios.remove_file("heap/{path}") }

// Makes all that has been written survive a power cut.
pub fn sync() {
  main_host().run_function(() => io.sync_tree(".") catch e { panic("{e}") })
}

// Writes a project whose node_modules and dist can both be made again.
pub fn put_project(folder: Str) {
  for name in ["package.json", "package-lock.json", "src/app.js"] { put("{folder}/{name}") }
  for name in [
    "node_modules/pad/index.js", "node_modules/.installed", "dist/app.js", "dist/.built",
  ] {
    put("{folder}/{name}", at: build_time)
  }
}

// Writes a project whose only generated folder is a dist that can be made again.
pub fn put_site(folder: Str) {
  for name in ["package.json", "src/app.js"] { put("{folder}/{name}") }
  for name in [".built", "index.html", "app.js", "big.png", "my page.html"] {
    put("{folder}/dist/{name}", at: build_time)
  }
}

// Writes the least that `bare_recipes` would strip. Its files are dated alike, as after a copy.
pub fn put_bare_site(folder: Str) {
  put("{folder}/package.json", "\{\}\n")
  put("{folder}/dist/index.html", "<p>hi</p>\n")
}

// Writes what a run leaves if it's killed as it erases a project's only generated folder.
pub fn put_leftover(project: Str) {
  put("{project}/package.json")
  put("{project}/.declutter-1/pad/index.js", at: build_time)
  put(".declutter-1", "")
}

// Returns the lines that a plan has for folders and holds, without their sizes or alignment.
pub fn planned(options: Str = "") -> List<Text> {
  result = run_command("plan heap -r recipes.json {options}".trim())
  expect result.exit_code == 0 and result.stderr == ""
  result.stdout.lines().filter(line => line.starts_with("  ")).map(line => {
    cells = line.split_text("  ").map(cell => Text(cell.trim()))
    cells.filter(cell => not cell.is_empty() and not cell.ends_with("B")).join(" | ")
  })
}

// Returns the same lines with --trust-times, for a heap whose files are dated alike.
pub fn judged(options: Str = "") -> List<Text> { planned("--trust-times {options}") }

pub fn real_path(path: Str) -> Text? {
  main_host().run_function(() => io.real_path(system.any_path("heap/{path}")) catch _ { none })
}

pub fn exists(path: Str) -> Bool {
  main_host().run_function(() => io.exists(system.any_path("heap/{path}")) catch e { panic("{e}") })
}

// Returns the path of every regular file in the heap, sorted.
pub fn files() -> List<Text> {
  paths = main_host().edit_disk(disk => disk.files.keys())
  paths.filter_map(path => Text(try path.strip_prefix("heap/"))).sorted()
}
