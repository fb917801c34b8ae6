import system { FakeDisk }
import unix { FileControl }

pub fn disk_with_team() -> FakeDisk {
  var disk = FakeDisk.new()
  for path in ["Web/app.min.js", "Web/index.html", "Web/.Env.local", "web/lib.ts", "run"] {
    disk.files["heap/ann/{path}"] = "x"
  }

  disk
}

with Fs, Disk, FileInfo, FileControl = disk_with_team()

test "a name in the wrong case only counts if nothing has the exact one" {
  heap = io.Folder.open_to_read("heap")
  var atlas = Atlas.new(heap, "/here/heap")
  name = each("Web", "web")
  expect atlas.follow("ann", name).passed == ["ann/{name}"]
  expect atlas.follow("ann", "RUN").passed == ["ann/run"]
}
