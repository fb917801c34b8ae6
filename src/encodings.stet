// Tells a text file from a binary one, and reads UTF-16, which Windows often saves text in.
import system

const binary_test_bytes = 1024
const byte_order_mark: [u8; 3] = [0xef, 0xbb, 0xbf]

// Any text with no UTF-16 mark is left as it is, since a name on the disk needn't be UTF-8 either.
pub type Encoding = bytes | little_endian | big_endian

// `start` is the start of a file.
pub fn Encoding.of(start: [u8]) -> Encoding {
  match start {
    [0xff, 0xfe, ..] => :little_endian
    [0xfe, 0xff, ..] => :big_endian
    else => :bytes
  }
}

// Returns the text without its mark. The piece has to start at an even position in its file.
pub fn Encoding.decode(self, piece: [u8]) -> List<u8> {
  if self is :bytes { return without_mark(piece) }
  units = piece.chunks(2)
    .filter_map(pair => if self is :big_endian { pair.be16(0) } else { pair.le16(0) })
  without_mark(Text.from_utf16(units))
}

fn without_mark(text: [u8]) -> List<u8> { copy (text.strip_prefix(byte_order_mark) else text) }

// Returns the lines of a whole file. A carriage return ends one too, so CR LF adds an empty one.
pub fn lines_of(contents: [u8]) -> List<Text> {
  text = system.decode_file_name(Encoding.of(contents).decode(contents))
  text.replace("\r", "\n").lines().map(line => Text(line))
}

pub fn is_binary(start: [u8]) -> Bool {
  Encoding.of(start).decode(start.first_items(binary_test_bytes)).has(0)
}

expect Encoding.little_endian.decode([0xff, 0xfe, 'a', 0, 0xe9, 0, 'b']) == "aé".bytes
expect is_binary([0xff, 0xfe, 'a', 0, 0, 0]) and not is_binary([0xfe, 0xff, 0, 'a'])
