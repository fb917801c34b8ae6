// What the next strip does with the leftovers and tickets of one that was interrupted.
import server/scenarios { run_command }
import ./heaps { exists, lose, planned, put, put_leftover, put_project, strip_command }
import ./main { with_tool }

test "a folder that only has a leftover's name stays" with scenarios {
  with_tool(() => {
    put_project("ann/.declutter-0")
    expect planned()
      == ["keep | .declutter-0 | it's named like what an interrupted run leaves, but has no ticket"]
  })
}

test "a file that has something in it is no ticket" with scenarios {
  with_tool(() => {
    put_leftover("ann/web")
    put(".declutter-1", "notes")
    put(".declutter-2", "notes")
    before = heaps.files()
    expect run_command(strip_command).exit_code == 0 and heaps.files() == before
  })
}

test "an emptied leftover is cleared, though the files that remain are dated alike" with scenarios {
  with_tool(() => {
    put_leftover("ann/web")
    lose("ann/web/.declutter-1/pad/index.js")
    expect run_command(strip_command).exit_code == 0
    expect not exists("ann/web/.declutter-1") and heaps.files() == ["ann/web/package.json"]
  })
}

test "a leftover keeps its ticket through a run that can't see it" with scenarios {
  with_tool(() => {
    put_leftover("ann/web")
    folder = each("ann", "ann/web")
    heaps.set_mode(folder, 0)
    expect run_command(strip_command).exit_code == 0
    heaps.set_mode(folder, 0o755)
    expect run_command(strip_command).exit_code == 0
    expect heaps.files() == ["ann/web/package.json"]
  })
}

test "whatever fails as a leftover is cleared, the next run finishes" with scenarios {
  set_time_limit(120s)
  with_tool(() => {
    put_leftover("ann/web")
    heaps.sync()
    _ = simulate(() => run_command(strip_command))
    expect run_command(strip_command).exit_code == 0
    expect not exists("ann/web/.declutter-1") and heaps.files() == ["ann/web/package.json"]
  })
}
