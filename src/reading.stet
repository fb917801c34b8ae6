// Reads a file a piece at a time, and collects the paths that it names.
import ./atlas { Atlas }
import ./encodings { Encoding }
import ./markup
import ./mentions
import ./sieve { abridged }
import ./spellings

const piece_bytes = 1 << 20
const overlap_bytes = 4 * spellings.max_path_bytes

// What a browser or a bundler may add to a link.
const implied_extensions: List<Text> = [
  ".html", ".htm", ".js", ".mjs", ".cjs", ".jsx", ".ts", ".tsx", ".json",
]

pub const implied_endings: List<Text> =
  [Text("")] + implied_extensions + implied_extensions.map(extension => "/index{extension}")

pub data Mentions { links: Set<Text> = Set(), words: Set<Text> = Set() }

pub fn Mentions.whole_paths(self) -> Set<Text> {
  @links
    .filter(link => spellings.is_whole(link))
    .union(@words.filter(word => spellings.is_whole(word)))
}

// Returns the links in a file, and in a demo its words too. A binary file has neither. `name` says
// what kind of file it is, and may be that of a symbolic link to it. The paths are abridged, so
// the file has to be read again if following them shows the atlas a new name.
pub fn read_mentions(atlas: Atlas, path: Str, name: Str, in_demo: Bool) -> Mentions {
  file = atlas.heap.open(path)
  size = file.size()
  var found = Mentions {}, encoding = Encoding.bytes, at = 0, step = piece_bytes

  // The pieces overlap, so that each path is whole in one of them. A page's tag may be longer than
  // the overlap, and then its piece is read again at twice the size.
  while at < size {
    length = min(step + overlap_bytes, size - at)
    raw = file.read_exact(at, length) else fail file.error(:changed)
    if at == 0 {
      if encodings.is_binary(raw) { break }
      encoding = Encoding.of(raw)
    }

    piece = encoding.decode(raw)
    if at + length < size
        and mentions.is_page(name)
        and markup.leaves_open(piece, before: encoding.decode(raw[..step]).size) {
      step *= 2
      continue
    }

    var links = mentions.links_in(piece)
    if in_demo or mentions.is_markdown(name) { links.add_all(mentions.definitions_in(piece)) }
    if in_demo {
      for link in links { found.links.put(abridged(atlas, link, implied_extensions)) }
      for word in mentions.words_in(piece) { found.words.put(abridged(atlas, word)) }
    } else {
      for link in links { found.links.put(abridged(atlas, link)) }
    }

    (at, step) = (at + step, piece_bytes)
  }

  found
}
