import system

type Place = first | second | kept

fn item(kind: system.FileKind, inode: Int, links: Int, disk_bytes: Int) -> Item {
  Item { path: "x", kind, size: 1, modified: 0, mode: 0o644, device: 1, inode, links, disk_bytes }
}

// Each file is the list of the places that have a name for it.
test "a file is counted once, by the removal that takes its last name" (files: List<List<Place>>) {
  var ledger = Ledger.new()
  for removed in [Place.first, Place.second] {
    var contents = List<Item>(), expected = 4096
    for inode, places in files {
      bytes = 512 * (inode + 1)
      for place in places {
        if place == removed { contents.push(item(:file, inode, places.size, bytes)) }
      }

      is_still_named = places.any(place => Int(place) > Int(removed))
      if places.has(removed) and not is_still_named { expected += bytes }
    }

    expect ledger.release(Space.of(item(:folder, -1, 2, 4096), contents)) == expected
  }
}

test "files on two disks aren't one file, though they have the same number" {
  name = item(:file, 7, 2, 512)
  space = Space.of(item(:folder, 1, 2, 4096), [name, Item { ..name, device: 2 }])
  expect space.bytes_alone() == 4096
}
