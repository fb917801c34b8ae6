import io
import unix { FileControl }
import ./atlas { Trail, disk_with_team }

with Fs, Disk, FileInfo, FileControl = disk_with_team()

const names: List<Text> = [
  "", ".", "..", "../../..", "heap", "ann", "WEB", "app.min", "LIB", ".env.local", "run", "gone",
]

// Only the first names of a path are indexed, so three of them cover it.
fn short_paths() -> List<Text> {
  pairs = names.flat_map(first => names.map(second => "{first}/{second}"))
  names + pairs + pairs.map(pair => "{pair}/ann")
}

test "the quick test of a demo's paths rules out none that leads anywhere" {
  heap = io.Folder.open_to_read("heap")
  var atlas = Atlas.new(heap, "/here/heap"), index = PathIndex.of(Set.of(short_paths()))
  folder = each("", "ann", "ann/Web", "ann/web")
  plausible = Set.of(index.plausible(Root { folder }, edit atlas))
  expect not plausible.has("gone")
  for path in short_paths().filter(path => not plausible.has(path)) {
    for ending in ["", ".js", ".ts", "/index.html"] {
      expect atlas.follow(folder, "./{path}{ending}") == Trail {}
    }
  }
}

test "an abridged path leads where the whole one does" {
  set_time_limit(120s)
  heap = io.Folder.open_to_edit("heap")
  expect FileControl.any_link_in("/Users/ann", heap.handle, "laptop") is :done
  var atlas = Atlas.new(heap, "/here/heap")
  for folder in ["", "ann", "ann/Web", "ann/web"] { _ = atlas.children(folder) }
  start = each("./", "./Web/", "./../laptop/", "/gone/", "/here/", "./../../gone/")
  for path in short_paths() {
    short = abridged(atlas, "{start}{path}", [".js", ".ts"])
    expect not short.contains("gone")
    for ending in ["", ".js", ".ts", "/index.html"] {
      expect atlas.follow("ann", "{short}{ending}") == atlas.follow("ann", "{start}{path}{ending}")
    }
  }
}
