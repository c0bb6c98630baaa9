// Reads a routine's instructions, with one test of the position for each instead of for each byte.
//
// `check` shows that `reach` bytes are left, which is enough for a text and the instruction after
// it, as long as its operands are short. Whatever reads a long one checks again.

must only panic explicitly

import leb128
import ../block/layout { reach }
import ../block/opcodes
import ../block/packed { Damaged, Reader }

pub data Code { bytes: [u8], at: Size }

pub inline fn Code.check(self) fails Damaged {
  if @at > @bytes.size - reach { fail Damaged {} }
}

pub inline fn Code.peek(self) -> u8 { @bytes[@at] }

pub inline fn Code.skip(edit self, distance: Size) { @at += distance }

// Reads a whole text instruction.
pub inline fn Code.text(edit self) -> [u8] {
  size = opcodes.text_size(@peek())
  start = @at + 1
  @at = start + size
  @bytes[start..start + size]
}

pub inline fn Code.number(edit self) -> Size fails Damaged {
  first = @peek()
  if first < 0x80 {
    @at += 1
    return first
  }

  (number, end) = packed.long_number(@bytes, @at)
  @at = end
  @check()
  number
}

// Reads a jump table, and takes the jump in `slot`, or the default's if there's none. Returns true
// if that led to the default.
pub inline fn Code.jump(edit self, slot: Size) -> Bool fails Damaged {
  // Nearly every jump table has a short header, and is one or two bytes wide.
  header = Int(@peek())
  if (header & 0x87) == 0 and slot < header >> 3 {
    distance = Int(@bytes[@at + 1 + slot])
    @at += 1 + (header >> 3) + distance
    return distance == 0
  }

  if (header & 0x87) == 1 and slot < header >> 3 {
    distance = Int(@bytes.load_le16(@at + 1 + 2 * slot))
    @at += 1 + (header >> 2) + distance
    return distance == 0
  }

  (end, distance) = far_jump(@bytes, @at, slot)
  @at = end
  distance == 0
}

fn far_jump(bytes: [u8], at: Size, slot: Size) -> (Size, Size) fails Damaged {
  var reader = Reader { bytes, at }
  distance = reader.table().get(bytes, slot)
  reader.skip(distance)
  (reader.at, distance)
}

// Reads a jump table, and goes on to the default.
pub inline fn Code.skip_table(edit self) fails Damaged {
  header = @peek()
  @at = if (header & 0x87) == 0 { @at + 1 + Int(header >> 3) } else { table_end(@bytes, @at) }
}

fn table_end(bytes: [u8], at: Size) -> Size fails Damaged {
  var reader = Reader { bytes, at }
  _ = reader.table()
  reader.at
}

// Reads a table of exact counts. If `count` is one, it also takes its jump, and returns true.
pub inline fn Code.jump_if_exact(edit self, count: Int) -> Bool fails Damaged {
  header = Int(@peek())
  if header == 0 {
    @at += 1
    return false
  }

  // One small count, such as 0, that isn't this one.
  if header == 8 and leb128.zigzag(count) != u64(@bytes[@at + 1]) {
    @at += 2
    return false
  }

  (end, is_exact) = search_exact(@bytes, @at, count)
  @at = end
  @check()
  is_exact
}

fn search_exact(bytes: [u8], at: Size, count: Int) -> (Size, Bool) fails Damaged {
  var reader = Reader { bytes, at }
  exact_counts = reader.table()
  index = exact_counts.find(bytes, leb128.zigzag(count)) else return (reader.at, false)
  jumps = reader.table()
  reader.skip(jumps.get(bytes, jumps.size - exact_counts.size + index))
  (reader.at, true)
}
