// Which folders the recipes let go, by what's in them and in their projects.
import server/scenarios { main_host }
import ./heaps { build_time, link, lose, planned, put, put_project }
import ./main { with_tool }
import ./rows { remove_dist, remove_packages }

test "projects are found at any depth, and inside each other" with scenarios {
  with_tool(() => {
    put_project("ann")
    put_project("ann/apps/web")
    expect planned() == [
      "remove | apps/web/dist | npm",
      "remove | apps/web/node_modules | npm",
      remove_dist,
      remove_packages,
    ]
  })
}

test "a name alone removes nothing" with scenarios {
  with_tool(() => {
    put_project("ann")
    lose("ann/dist/.built")
    put("ann/docs/dist/.built", at: build_time)
    expect planned() == [
      "keep | dist | nothing in it shows that a tool made it",
      "keep | docs/dist | no recipe's marker file is beside it",
      remove_packages,
    ]
  })
}

test "a downloaded package isn't taken for a project" with scenarios {
  with_tool(() => {
    put_project("ann/node_modules/pad")
    expect planned() == ["keep | node_modules | no recipe's marker file is beside it"]
  })
}

test "a folder stays if a file that it needs is missing or empty" with scenarios {
  with_tool(() => {
    put_project("ann")
    if each(true, false) { lose("ann/package-lock.json") } else { put("ann/package-lock.json", "") }
    put("ann/other/package-lock.json")
    expect planned()
      == [remove_dist, "keep | node_modules | can't be rebuilt without package-lock.json"]
  })
}

test "generated files and a neighbor's files don't meet a need" with scenarios {
  with_tool(() => {
    put_project("ann/web")
    lose("ann/web/src/app.js")
    put("ann/web/src/dist/app.js")
    put("ann/web-old/src/app.js")
    expect planned()[0] == "keep | web/dist | can't be rebuilt without src/**"
  })
}

test "a link isn't taken for a generated folder, or for a needed file" with scenarios {
  with_tool(() => {
    put_project("ann")
    put("bob/package.json")
    put("bob/node_modules/.installed", at: build_time)
    link("bob/package-lock.json", "/gone")
    link("bob/dist", "../ann/src")
    expect planned()[2..] == ["keep | node_modules | can't be rebuilt without package-lock.json"]
  })
}

test "a folder that two tools wrote has to satisfy both recipes" with scenarios {
  with_tool(() => {
    put_project("ann")
    put("ann/node_modules/.yarn-integrity", at: build_time)
    expect planned()[1] == "keep | node_modules | can't be rebuilt without yarn.lock"
    put("ann/yarn.lock")
    expect planned()[1] == "remove | node_modules | npm, yarn"
  })
}

test "a compiled file whose source is gone keeps its folder" with scenarios {
  with_tool(() => {
    put("ann/app.py")
    put("ann/__pycache__/app.cpython-312.pyc", at: build_time)
    expect planned() == ["remove | __pycache__ | python"]
    put("ann/__pycache__/model.cpython-312.pyc", at: build_time)
    expect planned() == ["keep | __pycache__ | can't be rebuilt without model.py"]
  })
}

test "a compiled file whose source was emptied keeps its folder" with scenarios {
  with_tool(() => {
    put("ann/app.py")
    for name in ["__init__", "model", "unused"] { put("ann/{name}.py", "") }
    for name in ["__init__", "app"] {
      put("ann/__pycache__/{name}.cpython-311.pyc", at: build_time)
    }

    expect planned() == ["remove | __pycache__ | python"]
    put("ann/__pycache__/model.cpython-311.pyc", at: build_time)
    expect planned() == ["keep | __pycache__ | can't be rebuilt without model.py"]
  })
}

test "a file that the tool doesn't write keeps its folder, however old it is" with scenarios {
  with_tool(() => {
    put("ann/app.py")
    put("ann/__pycache__/app.cpython-312.pyc", at: build_time)
    put("ann/__pycache__/app.txt")
    expect planned() == ["keep | __pycache__ | app.txt isn't something that its tool writes"]
  })
}

test "a repository or a write-protected folder isn't removed" with scenarios {
  with_tool(() => {
    put_project("ann")
    put("ann/dist/.git/HEAD", at: build_time)
    heaps.set_mode("ann/node_modules/pad", 0o555)
    expect planned() == [
      "keep | dist | .git may hold history that exists nowhere else",
      "keep | node_modules | some of it is write-protected",
    ]
  })
}

test "another disk isn't emptied" with scenarios {
  with_tool(() => {
    put_project("ann")
    put("ann/dist/media/a.png", at: build_time)
    mount_point = each("heap/ann/dist", "heap/ann/dist/media")
    main_host().edit_disk(disk => disk.mount(mount_point))
    expect planned() == ["keep | dist | some of it is on another disk", remove_packages]
  })
}
