import system { FakeDisk }
import unix { FileControl }

fn disk_with_team() -> FakeDisk {
  var disk = FakeDisk.new()
  for path in ["Web/app.min.js", "Web/index.html", "Web/.Env.local", "web/lib.ts", "run"] {
    disk.files["heap/ann/{path}"] = "x"
  }

  disk
}

with Fs, Disk, FileInfo, FileControl = disk_with_team()

const names: List<Text> = [
  "", ".", "..", "../../..", "heap", "ann", "WEB", "app.min", "LIB", ".env.local", "run", "gone",
]

// Only the first names of a path are indexed, so three of them cover it.
fn short_paths() -> List<Text> {
  pairs = names.flat_map(first => names.map(second => "{first}/{second}"))
  names + pairs + pairs.map(pair => "{pair}/ann")
}

test "the quick test of a demo's paths rules out none that leads anywhere" {
  heap = io.Folder.open_to_read("heap")
  var atlas = Atlas.new(heap, "/here/heap"), index = PathIndex.of(Set.of(short_paths()))
  folder = each("", "ann", "ann/Web", "ann/web")
  plausible = Set.of(atlas.plausible(Root { folder }, edit index))
  expect not plausible.has("gone")
  for path in short_paths().filter(path => not plausible.has(path)) {
    for ending in ["", ".js", ".ts", "/index.html"] {
      expect atlas.follow(folder, "./{path}{ending}") == Trail {}
    }
  }
}

test "a name in the wrong case only counts if nothing has the exact one" {
  heap = io.Folder.open_to_read("heap")
  var atlas = Atlas.new(heap, "/here/heap")
  name = each("Web", "web")
  expect atlas.follow("ann", name).passed == ["ann/{name}"]
  expect atlas.follow("ann", "RUN").passed == ["ann/run"]
}

test "an abridged path leads where the whole one does" {
  set_time_limit(120s)
  heap = io.Folder.open_to_edit("heap")
  expect FileControl.any_link_in("/Users/ann", heap.handle, "laptop") is :done
  var atlas = Atlas.new(heap, "/here/heap")
  for folder in ["", "ann", "ann/Web", "ann/web"] { _ = atlas.children(folder) }
  start = each("./", "./Web/", "./../laptop/", "/gone/", "/here/", "./../../gone/")
  for path in short_paths() {
    abridged = atlas.abridged("{start}{path}", [".js", ".ts"])
    expect not abridged.contains("gone")
    for ending in ["", ".js", ".ts", "/index.html"] {
      expect atlas.follow("ann", "{abridged}{ending}")
        == atlas.follow("ann", "{start}{path}{ending}")
    }
  }
}
