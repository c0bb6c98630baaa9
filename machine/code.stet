// Reads a routine's steps, with one test of the position for each instead of for each byte.
//
// `check` shows that `reach` bytes are left, which is enough for a step up to its jump table.

part of parley

data Code { bytes: [u8], at: Size }

// Returns the routine that a language's row has for an id, already checked, or none if it has none.
inline fn Code.find(bytes: [u8], row: Table, id: Size) -> Code? fails Damaged {
  start = row.bits(bytes, id)
  if start == 0 { return none }
  if start > u64(bytes.size - reach) { fail Damaged {} }
  Code { bytes, at: Int(start) }
}

// There's still room for the operands of a step whose start was checked.
spec fn Code.is_inside_step(self) -> Bool { @at <= @bytes.size - 32 }

inline fn Code.check(self) fails Damaged {
  if @at > @bytes.size - reach { fail Damaged {} }
}

inline fn Code.byte(edit self) -> u8 {
  byte = @bytes[@at]
  @at += 1
  byte
}

inline fn Code.text(edit self) -> [u8] {
  size = Int(@byte())
  start = @at
  @at += size
  @bytes[start..start + size]
}

inline fn Code.operand(edit self) -> Size fails Damaged {
  first = @byte()
  if first != opcodes.long_operand { return first }
  word = @bytes.load_le64(@at - 1)
  @at += 7
  @check()
  Int(word >> 8)
}

inline fn Code.near_entry(self, offset: Int) -> u64 fails Damaged {
  if @at + offset > @bytes.size - reach { fail Damaged {} }
  @bytes.load_le16(@at + offset)
}

inline fn Code.jump(edit self) { @at += @bytes.load_le16(@at) }

inline fn Code.far_jump(edit self) fails Damaged { @skip(@bytes.load_le64(@at)) }

inline fn Code.skip(edit self, distance: u64) fails Damaged {
  if distance > u64(@bytes.size - @at) { fail Damaged {} }
  @at += Int(distance)
}

// Returns where `by_exact_count` leads, given where its operand is.
fn search_exact(bytes: [u8], start: Size, count: Int) -> Size fails Damaged {
  claim never panics
  claim terminates
  claim if succeeds { result > start and start <= bytes.size - reach }

  var code = Code { bytes, at: start }
  code.check()
  size = code.operand()
  pairs = code.at
  code.skip(u64(size * opcodes.exact_pair_size))
  var low: Size = 0, high = size
  while low < high {
    middle = (low + high) / 2
    pair = pairs + middle * opcodes.exact_pair_size
    found = Int.wrap(bytes.load_le64(pair))
    if found < count {
      low = middle + 1
    } else if found > count {
      high = middle
    } else {
      code.at = pair + 8
      code.far_jump()
      return code.at
    }
  }

  code.at
}
