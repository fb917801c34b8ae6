// Most words in a demo's files aren't paths. This rules them out far more quickly than following
// each one could.
import ./atlas { Atlas, Crossing, no_stem, stem_of }
import ./places { parent_of }

// No file can have this name.
const unknown_name = "\0"

// Returns the path with one stand-in for all the names that nothing has, so that a dataset's
// millions of words come to a few. That leads to the same places, even with one of the extensions,
// for as long as the atlas's `names_known` stays the same.
pub fn abridged(atlas: Atlas, path: Str, extensions: [Text] = []) -> Text {
  (folders, some(last)) = path.cut_last('/') else {
    return if atlas.knows(path, extensions) { path } else { unknown_name }
  }

  if not atlas.knows(folders.cut('/').0) { return unknown_name }
  names = folders.split('/').map(name => abridged(atlas, name))
  "{names.join("/")}/{abridged(atlas, last, extensions)}"
}

// A folder that a file's paths may start from. With a `crossing`, it was reached through that link,
// and is only for the paths that stay inside it. The paths have already taken their first `climbed`
// steps up, so it isn't for those with fewer.
pub data Root { folder: Text, crossing: Crossing? = none, climbed: Int = 0 }

// Returns where the paths from a folder come out, if they go back up the link that it's inside.
pub fn Root.back_up(crossing: Crossing, folder: Str) -> Root {
  depth = places.ancestry(folder).size - places.ancestry(crossing.target).size
  Root { folder: parent_of(crossing.link), climbed: depth + 1 }
}

// A file's paths, by how many folders each climbs at its start, and then by its next name's stem.
// `tried` has each folder that paths have climbed to, by how many, and inside which link.
pub type PathIndex {
  by_climb: Map<Int, Map<Text, List<Text>>>,
  tried: Set<(Text, Int, Crossing?)> = Set(),
}

pub fn PathIndex.of(paths: Set<Text>) -> PathIndex {
  var index = PathIndex { by_climb: Map() }
  for path in paths {
    var climb = 0, stem = no_stem
    for name in path.split('/') {
      if name == ".." {
        climb += 1
      } else if name is not "" | "." {
        stem = stem_of(name)
        break
      }
    }

    index.by_climb.get_or_insert_by(climb, () => Map()).get_or_insert(stem, []).push(path)
  }

  index
}

// Returns what's left of a path after its first steps up.
fn after_climbing(path: Str, steps: Int) -> Str {
  var rest = path
  for _ in 0..steps { rest = rest.cut_text("..").1 else panic("it has that many") }
  rest
}

// Returns those of the paths that may lead somewhere from the root, even with an extension added.
// A bundle can name thousands of folders, so it doesn't look at every path for each. Nor does it
// return ../a again for a second folder with the same parent.
pub fn PathIndex.plausible(edit self, root: Root, edit atlas: Atlas) -> List<Text> {
  var found = List<Text>()
  ancestry = places.ancestry(root.folder)
  for climb, by_stem in @by_climb {
    if climb < root.climbed { continue }
    if root.crossing is some(crossing) and climb >= Root.back_up(crossing, root.folder).climbed {
      continue
    }

    start = ancestry.get(climb - root.climbed) else {
      // These leave the heap, so no listing rules them out.
      for _, group in by_stem { found.extend(group) }
      continue
    }

    if not @tried.put((start, climb, root.crossing)) { continue }
    stems = atlas.listing(start).stems
    if stems.size < by_stem.size {
      for stem in stems { found.extend(by_stem.get(stem) else continue) }
    } else {
      for stem, group in by_stem {
        if stems.has(stem) { found.extend(group) }
      }
    }
  }

  found.map(path => Text(after_climbing(path, root.climbed)))
}
