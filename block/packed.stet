// The two things that a block is made of.
//
// A *number* is an unsigned LEB128 varint.
//
// A *table* is an array whose items all take the same number of bytes, the fewest that hold its
// largest. It's the number `count * 8 + width - 1`, and then the items, lowest byte first.

must not panic

import leb128

// An item is fetched with one 8-byte load, so this many bytes have to follow the last table.
pub const padding = 7

pub data Damaged {}

pub fn put_number(edit bytes: List<u8>, number: Size) { leb128.put(edit bytes, u64(number)) }

pub fn put_table(edit bytes: List<u8>, items: [u64]) {
  var width = 1
  for item in items { width = max(width, item.bit_width().ceil_div(8)) }
  put_number(edit bytes, items.size * 8 + width - 1)
  for item in items { bytes.extend(item.le_bytes()[..width]) }
}

// Says where a table is. Its methods have to be given the bytes that it was read from.
pub type Table { start: Size, pub readonly size: Size, width: Width, mask: u64 }

type Width = Int where 1 <= it <= 8

inline fn Table.new(start: Size, size: Size, width: Width) -> Table {
  Table { start, size, width, mask: u64.max_value() >> (64 - 8 * width) }
}

pub fn Table.empty() -> Table { Table(0, 0, 1) }

pub fn Table.row(self, row: Size, columns: Size) -> Table fails Damaged {
  first = Size.of(i128(row) * columns) else fail Damaged {}
  if first + columns > @size { fail Damaged {} }
  Table(Size.of(@start + first * @width) else fail Damaged {}, columns, @width)
}

pub inline fn Table.bits(self, bytes: [u8], index: Int) -> u64 fails Damaged {
  if u64.wrap(index) >= u64(@size) { fail Damaged {} }
  at = @start + index * @width
  if at > bytes.size - 8 { fail Damaged {} }
  bytes.load_le64(at) & @mask
}

// Returns an item that's a position, a count or an index.
pub inline fn Table.get(self, bytes: [u8], index: Int) -> Size fails Damaged {
  // Nearly every jump table in a block of version 1 is a byte wide.
  if @width == 1 and 0 <= index < @size { return bytes.get(@start + index) else fail Damaged {} }
  Size.of(@bits(bytes, index)) else fail Damaged {}
}

// Searches a table whose items are in rising order.
pub fn Table.find(self, bytes: [u8], item: u64) -> Size? fails Damaged {
  var low: Size = 0, high = @size
  while low < high {
    middle = (low + high) / 2
    found = @bits(bytes, middle)
    if found == item { return middle }
    if found < item { low = middle + 1 } else { high = middle }
  }

  none
}

pub data Reader { bytes: [u8], at: Size }

pub inline fn Reader.byte(edit self) -> u8 fails Damaged {
  byte = @bytes.get(@at) else fail Damaged {}
  @at += 1
  byte
}

pub inline fn Reader.number(edit self) -> Size fails Damaged {
  first = @byte()
  if first < 0x80 { return first }
  (number, end) = long_number(@bytes, @at - 1)
  @at = end
  number
}

// Nearly every number is one byte. This doesn't take the Reader, so that it can stay in registers.
fn long_number(bytes: [u8], start: Size) -> (Size, Size) fails Damaged {
  var at: Int = start
  number = leb128.read(bytes, edit at) else fail Damaged {}
  (Size.of(number) else fail Damaged {}, at)
}

// Reads how many items follow. It's safe to make room for them, since the bytes could hold them.
pub fn Reader.item_count(edit self, least_size: u8) -> Size fails Damaged {
  count = @number()
  if i128(count) * least_size > @bytes.size - @at { fail Damaged {} }
  count
}

pub inline fn Reader.skip(edit self, distance: Int) fails Damaged {
  if not 0 <= distance <= @bytes.size - @at { fail Damaged {} }
  @at += distance
}

pub inline fn Reader.slice(edit self, size: Size) -> [u8] fails Damaged {
  start = @at
  @skip(size)
  @bytes[start..@at]
}

pub inline fn Reader.table(edit self) -> Table fails Damaged {
  header = @number()
  found = Table(@at, header / 8, header % 8 + 1)
  @skip(found.size * found.width)
  found
}
