import system { FakeDisk }

fn disk_with_two_teams() -> FakeDisk {
  var disk = FakeDisk.new()
  disk.files["heap/ann/DEMO.txt"] = "../bob/web/dist/app.js"
  disk.files["heap/bob/web/dist/app.js"] = "x"
  disk
}

with Fs, Disk, FileInfo, FileControl = disk_with_two_teams()

// The survey would have put Bob on hold, unless the folder could still be read then.
test "a folder that can't be read on the way to a demo puts the whole heap on hold" {
  Fs.denied = ["heap/bob/web"]
  heap = io.Folder.open_to_read("heap")
  dist = Set.of([Text("bob/web/dist")])
  var tracer = Tracer { atlas: Atlas.new(heap, "/here/heap"), candidates: dist, removable: dist }
  tracer.trace_demo("ann/DEMO.txt")
  expect tracer.findings.holds.map(entry => entry.0) == [""]
}

// The atlas is told of no name, as if the survey hadn't been able to read Bob's folder.
test "a path is followed through names that the survey missed" {
  (file, text) = each(
    ("run.sh", "dist web"),
    ("run.sh", "../bob/web/dist"),
    ("a.html", `<img src="web/dist/app.js">`),
  )
  Fs.files["heap/bob/{file}"] = copy text.bytes
  Fs.files["heap/bob/DEMO.txt"] = "run.sh"
  heap = io.Folder.open_to_read("heap")
  dist = Set.of([Text("bob/web/dist")])
  var tracer = Tracer { atlas: Atlas.new(heap, "/here/heap"), candidates: dist, removable: dist }
  if file == "run.sh" {
    tracer.trace_demo("bob/DEMO.txt")
  } else {
    tracer.search(Spot { path: "bob/{file}", kind: :file })
  }

  expect tracer.findings.reasons.has("bob/web/dist")
}
