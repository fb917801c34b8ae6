// Counts the disk space that a removal gives back. A file with several hard links, as pnpm and
// cargo make, gives back nothing until its last name goes.
import ./survey { Item }

data SharedName { file: (Int, Int), links: Int, bytes: Int }

// What a folder takes up: the bytes that are its alone, and its names for files that have others.
pub type Space { own_bytes: Int = 0, shared: List<SharedName> = [] }

pub fn Space.of(folder: Item, contents: [Item]) -> Space {
  var space = Space { own_bytes: folder.disk_bytes }
  for item in contents {
    // A folder's links are only its subfolders' `..`.
    if item.kind is :folder or item.links <= 1 {
      space.own_bytes += item.disk_bytes
    } else {
      file = (item.device, item.inode)
      space.shared.push(SharedName { file, links: item.links, bytes: item.disk_bytes })
    }
  }

  space
}

// Remembers how many names of each shared file have gone.
pub type Ledger { names_gone: Map<(Int, Int), Int> }

pub fn Ledger.new() -> Ledger { Ledger { names_gone: Map() } }

// Records a folder's removal, and returns the bytes that it gives back.
pub fn Ledger.release(edit self, space: Space) -> Int {
  var freed = space.own_bytes
  for name in space.shared {
    edit gone = @names_gone.get_or_insert(name.file, 0)
    gone += 1
    if gone == name.links { freed += name.bytes }
  }

  freed
}

// What it would give back to remove this folder and no other.
pub fn Space.bytes_alone(self) -> Int {
  var ledger = Ledger.new()
  ledger.release(self)
}
