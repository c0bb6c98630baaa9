// Reads a routine's steps, with one test of the position for each instead of for each byte.
//
// `check` shows that `reach` bytes are left, which is enough for a step up to its jump table.

part of parley

data Code { bytes: [u8], at: Size }

// Returns the routine that a language's row has for an id, already checked, or none if it has none.
inline fn Code.find(bytes: [u8], row: Table, id: Size) -> Code? fails Damaged {
  start = row.bits(bytes, id)
  if start == 0 { return none }
  if start > u64(bytes.size - reach) { fail Damaged {} }
  Code { bytes, at: Int(start) }
}

// There's still room for the operands of a step whose start was checked.
spec fn Code.is_inside_step(self) -> Bool { @at <= @bytes.size - operand_room }

const operand_room = 32

inline fn Code.check(self) fails Damaged {
  if @at > @bytes.size - reach { fail Damaged {} }
}

inline fn Code.byte(edit self) -> u8 {
  byte = @bytes[@at]
  @at += 1
  byte
}

inline fn Code.text(edit self) -> [u8] {
  size = Int(@byte())
  start = @at
  @at += size
  @bytes[start..start + size]
}

inline fn Code.operand(edit self) -> Size fails Damaged {
  first = @byte()
  if first != opcodes.long_operand { return first }
  word = @bytes.load_le64(@at - 1)
  @at += 7
  @check()
  Int(word >> 8)
}

inline fn Code.near_entry(self, offset: Int) -> u64 fails Damaged {
  if @at + offset > @bytes.size - reach { fail Damaged {} }
  @bytes.load_le16(@at + offset)
}

// Returns an entry of the choice that this is at.
inline fn Code.entry(self, slot: Int) -> u64 fails Damaged {
  if @bytes[@at] != opcodes.far_choice { return @near_entry(1 + 2 * slot) }
  @bytes.le64(@at + 1 + 8 * slot) else fail Damaged {}
}

inline fn Code.jump(edit self) { @at += @bytes.load_le16(@at) }

inline fn Code.far_jump(edit self) fails Damaged { @skip(@bytes.load_le64(@at)) }

inline fn Code.skip(edit self, distance: u64) fails Damaged {
  if distance > u64(@bytes.size - @at) { fail Damaged {} }
  @at += Int(distance)
}

// The pairs of a `by_exact_count`: each one's count, and where its form is.
spec fn exact_count_at(bytes: [u8], pairs: Int, index: Int) -> Int {
  opaque

  Int.wrap(far_word_at(bytes, pairs + index * opcodes.exact_pair_size) else 0)
}

spec fn exact_form_of(bytes: [u8], pairs: Int, index: Int) -> Int {
  distance = pairs + index * opcodes.exact_pair_size + 8
  distance + (far_word_at(bytes, distance) else 0)
}

// They're inside the block, as are their forms, and are in rising order.
spec fn are_sound_pairs(bytes: [u8], pairs: Int, size: Int) -> Bool {
  pairs + size * opcodes.exact_pair_size <= bytes.size and every later in 0..size {
    exact_form_of(bytes, pairs, later) <= bytes.size and every index in 0..later {
      exact_count_at(bytes, pairs, index) < exact_count_at(bytes, pairs, later)
    }
  }
}

// Returns where `by_exact_count` leads, given where its operand is. `count` is none for a number
// that isn't whole.
fn search_exact(bytes: [u8], start: Size, count: Int?) -> Size fails Damaged {
  claim never panics
  claim terminates
  claim if succeeds { result > start and start <= bytes.size - reach }

  // It leads to the form for that very count if there's one, and otherwise to the next step.
  claim if is_in_reach(bytes, start)
      and operand_at(bytes, start) is some((size, pairs))
      and are_sound_pairs(bytes, pairs, size) {
    succeeds
      and if any index in 0..size { exact_count_at(bytes, pairs, index) == count } {
        any index in 0..size {
          exact_count_at(bytes, pairs, index) == count
            and result == exact_form_of(bytes, pairs, index)
        }
      } else {
        result == pairs + size * opcodes.exact_pair_size
      }
  }

  var code = Code { bytes, at: start }
  code.check()
  size = code.operand()
  pairs = code.at
  code.skip(u64(size * opcodes.exact_pair_size))
  sought = count else return code.at
  var low: Size = 0, high = size
  while low < high {
    invariant if are_sound_pairs(bytes, pairs, size) {
      every index in 0..size {
        low <= index < high or exact_count_at(bytes, pairs, index) != count
      }
    }

    middle = (low + high) / 2
    pair = pairs + middle * opcodes.exact_pair_size
    found = Int.wrap(bytes.load_le64(pair))
    prove found == exact_count_at(bytes, pairs, middle)
    prove if are_sound_pairs(bytes, pairs, size) {
      every index in 0..size {
        other = exact_count_at(bytes, pairs, index)
        (index >= middle or other < found) and (index <= middle or other > found)
      }
    }

    if found < sought {
      low = middle + 1
    } else if found > sought {
      high = middle
    } else {
      code.at = pair + 8
      code.far_jump()
      return code.at
    }
  }

  code.at
}
