import io
import system { FakeDisk }

fn disk_with_team() -> FakeDisk {
  var disk = FakeDisk.new()
  disk.files["heap/bob/web/dist/app.js"] = "x"
  disk
}

with Fs, Disk, FileInfo, FileControl = disk_with_team()

// What a dataset's cell may hold. In `text`, @ stands for the row's number.
table Cell | text: Str {
  number   | "0.@"
  id       | "u@"
  date     | "2026/10/@"
  quoted   | `"Ann @"`
  picture  | "web/@.jpg"
  above    | "../../../@/dist"
  route    | "/api/@/dist"
  address  | "https://a.example/@?page=@"
  windows  | `C:\Users\@\web`
  tag      | `<a href="./@">`
}

type Row = List<Cell> where it.size <= 4

fn paths_held_for(row: Row, count: Int) -> Int {
  line = row.map(cell => cell.text).join(",") + "\n"
  Fs.files["heap/bob/data.csv"] =
    copy List.filled_by(count, n => line.replace("@", "{n}")).join("").bytes
  heap = io.Folder.open_to_read("heap")
  var atlas = Atlas.new(heap, "/here/heap")
  for name in ["web", "dist"] { atlas.learn(name) }
  found = read_mentions(atlas, "bob/data.csv", "data.csv", in_demo: true)
  found.links.size + found.words.size
}

test "what's held of a dataset doesn't grow with its rows" (row: Row) {
  expect paths_held_for(row, 50) == paths_held_for(row, 2)
}
