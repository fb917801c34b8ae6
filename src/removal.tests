import file_details
import system { FakeDisk, FileTime }
import ./heaps
import ./planning { Policy }

fn disk_with_project() -> FakeDisk {
  var disk = FakeDisk.new()
  for name in ["package.json", "src/app.js", "dist/app.js", "dist/.built"] {
    disk.files["heap/ann/{name}"] = "x"
  }

  disk
}

with Fs, Disk, FileInfo, FileControl = disk_with_project()

// Each of the later ones alters just one thing that a survey sees.
type Change =
  | nothing
  | edit_output
  | lose_source
  | list_demo
  | resize
  | touch
  | rename
  | protect
  | hide

fn set_time(path: Str, nanos: Int = 0) {
  time = FileTime { seconds: 1_700_000_000, subsecond_nanos: nanos }
  file_details.set_times(system.any_path("heap/ann/{path}"), time, time)
}

fn reset_times() {
  for path in ["dist", "dist/app.js", "dist/.built"] { set_time(path) }
}

test "nothing is removed from a team that changed after the plan" {
  heap = io.Folder.open_to_edit("heap")
  cookbook = Cookbook.parse(heaps.recipes_file)
  policy = Policy { cookbook, trusts_times: true, now: Clock.now().seconds() }
  reset_times()
  teams = planning.make_plan(heap, "/here/heap", policy)

  change = each(Change.all)
  match change {
    :nothing => {}
    :edit_output => heap.save("ann/dist/app.js", "fixed")
    :lose_source => heap.remove("ann/src/app.js")
    :list_demo => heap.save("ann/DEMO.txt", "dist")
    :resize => {
      heap.save("ann/dist/app.js", "fixed")
      reset_times()
    }
    :touch => set_time("dist/app.js", nanos: 1)
    :rename => {
      heap.rename("ann/dist/.built", "ann/dist/.mine")
      set_time("dist")
    }
    :protect => file_details.chmod("heap/ann/dist", 0o555)
    :hide => Fs.denied = ["heap/ann/dist/app.js"]
  }

  setbacks = strip_team(heap, teams[0], cookbook)
  expect setbacks.values() == if change is :nothing { [] } else { [Setback.team_changed] }
  expect Fs.files.has("heap/ann/dist/app.js") == (change is not :nothing)
}
