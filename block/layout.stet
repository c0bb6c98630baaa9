// Writes and opens a block, which is laid out as:
//
//   magic      "PRLY" and the Version
//   pool       names and code, in which equal pieces are shared
//   directory  a table for each Section, in order
//   footer     where the directory starts (8 bytes), and the CRC-32 of all before it (4 bytes)
//
// A position is counted from the start of the block, so 0 is free to mean "none".

must only panic explicitly

import crc
import ./packed { Damaged, Reader, Table }

const magic = "PRLY"

// A version goes by its number. A game refuses a later one than it knows, which it would misread.
//
//   1  has instructions of its own, which machine/version1 runs. The compiler doesn't write it.
//   2  has those of block/opcodes
//   3  adds styles, decimals and ordinals
//   4  adds capitals, and the dotted capital I
pub type Version = u8 where 1 <= it <= latest_version

const latest_version: u8 = 4

const checksum_size = 4
const footer_size = 8 + checksum_size

// The footer doubles as the last table's padding.
claim footer_size >= packed.padding

// An open block has at least this many bytes after its pool, so that the machine can read a whole
// step after testing only where it starts.
pub const reach = 512

// A table of names has their positions, in sorted order, and a name's index is its id. A table of
// code has a row for each language, in which fallbacks have already been followed.
pub type Section =
  | language_names
  | message_names
  | term_names
  | case_names
  | gender_names
  | plural_rules
  // For each language and case, its slot in that language's jump tables plus 1, or 0 if it has
  // none.
  | case_slots
  // The same, for genders.
  | gender_slots
  | signatures
  | message_code
  | term_code
  // For each language and term of its own, the distance from its shape to its tallies, or 0 if it
  // has none. Earlier blocks end without this, and the games that were built then don't read it.
  | tallies
  // Version 3 added these two. A language has 0 if it has no style, or no ordinal category but
  // `other`.
  | styles
  | ordinal_rules
  // Version 4 added this. A language has 1 if its capital I has a dot, and otherwise 0.
  | dotted_i

const section_count = Section.all.size

table first_version_with(section: Section) -> Version {
  :styles or :ordinal_rules => 3
  :dotted_i                 => 4
  else                      => 1
}

// Tallies came without a new version, so a directory from before them is known only by ending where
// they would start.
fn Section.is_listed(self, version: Version, has_directory_ended: Bool) -> Bool {
  if self is :tallies { not has_directory_ended } else { version >= first_version_with(self) }
}

pub type Writer {
  version: Version,
  pub readonly bytes: List<u8>,
  // Where the recent pieces are, by their checksums.
  pooled: Map<u32, Size> = Map(),
}

// `likely_size` only saves copying.
pub fn Writer.new(version: Version = 2, likely_size: Size = 0) -> Writer {
  var bytes = concat([magic, [version]])
  bytes.reserve(likely_size)
  Writer { version, bytes }
}

// Puts a piece in the pool, unless it's found there already, and returns its position.
pub fn Writer.add(edit self, piece: [u8]) -> u64 {
  earlier: Size = @pooled.get_or_insert(crc.crc32c(0, piece), @bytes.size)
  if @bytes.slice(earlier, earlier + piece.size) == piece { return u64(earlier) }
  position = @bytes.size
  @bytes.extend(piece)
  u64(position)
}

// Stops looking among the pieces so far, which keeps the search quick.
pub fn Writer.forget_pieces(edit self) { @pooled.clear() }

// Adds bytes with their size in front, for `Block.string` to read.
pub fn Writer.add_string(edit self, string: [u8]) -> u64 {
  var piece = List<u8>()
  packed.put_number(edit piece, string.size)
  piece.extend(string)
  @add(piece)
}

pub fn Writer.finish(take self, tables: Map<Section, List<u64>>) -> List<u8> {
  var bytes = take @bytes
  directory_start = bytes.size
  for section in Section.all {
    if @version < first_version_with(section) { break }
    packed.put_table(edit bytes, tables.get(section) else panic("each section has a table"))
  }

  bytes.put_le64(u64(directory_start))
  bytes.put_le32(crc.crc32(0, bytes))
  bytes
}

pub type LoadError = not_a_block | unknown_version(u8) | damaged

pub LoadError is Shown {
  fn text(self) -> Text {
    match self {
      :not_a_block => "this isn't a block of messages"
      :unknown_version(found) => "the block is of version {found}, and not 1 to {latest_version}"
      :damaged => "the block is damaged"
    }
  }
}

pub type Block {
  pub readonly bytes: List<u8>,
  pub readonly checksum: u32,
  pub readonly version: Version,
  tables: [Table; section_count],
} where bytes.size >= reach

pub fn Block.open(take bytes: List<u8>) -> Block fails LoadError {
  if not bytes.starts_with(magic) { fail :not_a_block }
  if bytes.size <= magic.size + footer_size { fail :damaged }
  version = Version.of(bytes[magic.size]) else fail :unknown_version(bytes[magic.size])

  checksum = bytes.load_le32(bytes.size - checksum_size)
  if crc.crc32(0, bytes[..bytes.size - checksum_size]) != checksum { fail :damaged }

  footer_start = bytes.size - footer_size
  directory_start = Size.of(bytes.load_le64(footer_start)) else fail :damaged
  var directory = Reader { bytes, at: directory_start }

  // The tables that follow the last one in the directory stay empty.
  var tables = [Table.empty(); section_count]
  for index, edit found in tables {
    if not Section.all[index].is_listed(version, directory.at == footer_start) { break }
    found = directory.table() catch _ { fail :damaged }
  }

  var padded = take bytes
  padded.grow_to(directory_start + reach, 0)
  Block { bytes: padded, checksum, version, tables }
}

pub inline fn Block.count(self, section: Section) -> Size { @tables[Int(section)].size }

pub inline fn Block.item(self, section: Section, index: Int) -> Size fails Damaged {
  @tables[Int(section)].get(@bytes, index)
}

// Returns a language's part of a table that has a column for each name in `columns`.
pub fn Block.row(self, section: Section, language: Size, columns: Section) -> Table fails Damaged {
  @tables[Int(section)].row(language, @count(columns))
}

pub inline fn Block.string(self, section: Section, index: Int) -> [u8] fails Damaged {
  var reader = Reader { bytes: @bytes, at: @item(section, index) }
  size = reader.number()
  reader.slice(size)
}

// Checks that names are in rising order, and no larger in all than the block. So a block can't list
// many more of them than it has room to spell.
pub fn Block.check_names(self, names: Section) fails Damaged {
  var room = @bytes.size
  for index in 1..@count(names) {
    name = @string(names, index)
    if name.size >= room or not @string(names, index - 1).less(name) { fail Damaged {} }
    room -= name.size + 1
  }
}

pub fn Block.find(self, names: Section, name: Str) -> Size? fails Damaged {
  var low: Size = 0, high = @count(names)
  while low < high {
    middle = (low + high) / 2
    found = @string(names, middle)
    if found == name.bytes { return middle }
    if found.less(name) { low = middle + 1 } else { high = middle }
  }

  none
}
