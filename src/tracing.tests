import system { FakeDisk }

fn disk_with_two_teams() -> FakeDisk {
  var disk = FakeDisk.new()
  disk.files["heap/ann/DEMO.txt"] = "../bob/web/dist/app.js"
  disk.files["heap/bob/web/dist/app.js"] = "x"
  disk
}

with Fs, Disk, FileInfo, FileControl = disk_with_two_teams()

// The survey would have put Bob on hold, unless the folder could still be read then.
test "a folder that can't be read on the way to a demo puts the whole heap on hold" {
  Fs.denied = ["heap/bob/web"]
  heap = io.Folder.open_to_read("heap")
  dist = Set.of([Text("bob/web/dist")])
  var tracer = Tracer { atlas: Atlas.new(heap, "/here/heap"), candidates: dist, removable: dist }
  tracer.trace_demo("ann/DEMO.txt")
  expect tracer.findings.holds.map(entry => entry.0) == [""]
}

// The atlas is told of no name, as if the survey hadn't been able to read Bob's folder.
test "a path is followed through names that the survey missed" {
  (file, text) = each(
    ("run.sh", "dist web"),
    ("run.sh", "../bob/web/dist"),
    ("a.html", `<img src="web/dist/app.js">`),
  )
  Fs.files["heap/bob/{file}"] = copy text.bytes
  Fs.files["heap/bob/DEMO.txt"] = "run.sh"
  heap = io.Folder.open_to_read("heap")
  dist = Set.of([Text("bob/web/dist")])
  var tracer = Tracer { atlas: Atlas.new(heap, "/here/heap"), candidates: dist, removable: dist }
  if file == "run.sh" {
    tracer.trace_demo("bob/DEMO.txt")
  } else {
    tracer.search(Spot { path: "bob/{file}", kind: :file })
  }

  expect tracer.findings.reasons.has("bob/web/dist")
}

// What a dataset's cell may hold. In `text`, @ stands for the row's number.
table Cell | text: Str {
  number   | "0.@"
  id       | "u@"
  date     | "2026/10/@"
  quoted   | `"Ann @"`
  picture  | "web/@.jpg"
  above    | "../../../@/dist"
  route    | "/api/@/dist"
  address  | "https://a.example/@?page=@"
  windows  | `C:\Users\@\web`
  tag      | `<a href="./@">`
}

type Row = List<Cell> where it.size <= 4

fn paths_held_for(row: Row, count: Int) -> Int {
  line = row.map(cell => cell.text).join(",") + "\n"
  Fs.files["heap/bob/data.csv"] =
    copy List.filled_by(count, n => line.replace("@", "{n}")).join("").bytes
  heap = io.Folder.open_to_read("heap")
  var atlas = Atlas.new(heap, "/here/heap")
  for name in ["web", "dist"] { atlas.learn(name) }
  found = read_mentions(atlas, "bob/data.csv", "data.csv", in_demo: true)
  found.links.size + found.words.size
}

test "what's held of a dataset doesn't grow with its rows" (row: Row) {
  expect paths_held_for(row, 50) == paths_held_for(row, 2)
}
