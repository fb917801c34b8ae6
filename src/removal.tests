import system { FakeDisk }
import ./heaps
import ./planning { Policy }

fn disk_with_project() -> FakeDisk {
  var disk = FakeDisk.new()
  for name in ["package.json", "src/app.js", "dist/app.js", "dist/.built"] {
    disk.files["heap/ann/{name}"] = "x"
  }

  disk
}

with Fs, Disk, FileInfo, FileControl = disk_with_project()

type Change = nothing | edit_output | lose_source | list_demo

test "nothing is removed from a team that changed after the plan" {
  heap = io.Folder.open_to_edit("heap")
  cookbook = Cookbook.parse(heaps.recipes_file)
  policy = Policy { cookbook, trusts_times: true, now: Clock.now().seconds() }
  teams = planning.make_plan(heap, "/here/heap", policy)

  change = each(Change.all)
  match change {
    :nothing => {}
    :edit_output => heap.save("ann/dist/app.js", "fixed")
    :lose_source => heap.remove("ann/src/app.js")
    :list_demo => heap.save("ann/DEMO.txt", "dist")
  }

  setbacks = strip_team(heap, teams[0], cookbook)
  expect setbacks.values() == if change is :nothing { [] } else { [Setback.team_changed] }
  expect heap.exists("ann/dist/app.js") == (change is not :nothing)
}
