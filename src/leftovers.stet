// A folder is renamed before it's emptied, so that a crash never leaves half of one under its own
// name. From then until it's erased, it's a leftover. The new name is random, and an empty file
// with the same name, its ticket, is first put at the top of the heap, where no team writes. So the
// next run can tell a leftover from a folder that's only named like one. An empty file fits even on
// a full disk.
import codec
import io

const prefix = ".declutter-"

pub fn new_name() -> Text {
  claim has_prefix(result) and not result.has('/')

  "{prefix}{codec.hex(Random.bytes(16))}"
}

pub fn has_prefix(name: Str) -> Bool { name.starts_with(prefix) }

pub fn is_ticket(entry: io.Entry) -> Bool {
  has_prefix(entry.name) and entry.stat.kind is :file and entry.stat.size == 0
}

// Returns the tickets among the entries at the top of the heap.
pub fn tickets_in(top: [io.Entry]) -> Set<Text> {
  claim every name: Text {
    result.has(name) == any entry in top {
      entry.name == name
        and name.starts_with(prefix)
        and entry.stat.kind is :file
        and entry.stat.size == 0
    }
  }

  Set.of(top.filter(is_ticket).map(entry => entry.name))
}
