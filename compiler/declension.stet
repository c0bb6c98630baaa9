// Turns a term's steps into a stem and a table of endings, by running them for each case and plural
// slot.

import ../block/opcodes { mark_bits, max_text_size }

// The table repeats what the steps share, so it's only used if it's at most this many times their
// size, or small anyway.
const max_growth = 2
const small_size = 128

// Adds the declined form of a term's routine, which has near jumps, to `out`. `case_count` is none
// if it never asks its case. Returns false, and adds nothing, if it has to keep its steps.
pub fn write(
  edit out: List<u8>,
  routine: [u8],
  first_step: Size,
  case_count: Size?,
  columns: Size,
) -> Bool {
  start = out.size
  stem_end = first_step + 1 + routine[first_step]
  rows = if case_count is some(declared) { opcodes.first_declared_slot + declared } else { 1 }
  limit = start + max(small_size, max_growth * routine.size)

  // The shape is the byte before the first step.
  out.extend(routine[..stem_end])
  out[start + first_step - 1] = if case_count is none {
    opcodes.has_one_row
  } else {
    u8(2 * columns)
  }

  table = out.size
  out.grow_by(2 * rows * columns, 0)
  for row in 0..rows {
    for column in 0..columns {
      entry = add_ending(edit out, table, routine[stem_end..], row, column, columns)
      if entry is some(found) and out.size <= limit {
        out.store_le16(table + 2 * (row * columns + column), found)
      } else {
        out.truncate(start)
        return false
      }
    }
  }

  true
}

// Returns the entry for the ending, or none if it can't have one.
inline fn add_ending(
  edit out: List<u8>,
  table: Size,
  code: [u8],
  row: Size,
  column: Size,
  columns: Size,
) -> u16? {
  var ending = out.size
  out.push(0)
  marks = try run(code, row, column, edit out)
  size = out.size - ending - 1
  if size > max_text_size { return none }
  out[ending] = u8(size)

  // Slots that lead to a default often have the same ending as the first in their row or column.
  for cell in [column, row * columns] {
    earlier = table + Int(out.load_le16(table + 2 * cell) >> mark_bits)
    if earlier != table
        and out[earlier] == u8(size)
        and out[earlier..earlier + 1 + size] == out[ending..] {
      out.truncate(ending)
      ending = earlier
      break
    }
  }

  u16.of((u64(ending - table) << mark_bits) | marks)
}

// Runs code that starts with an opcode. Returns its marks, or none if it does more than choose
// text.
inline fn run(code: [u8], case_slot: Size, plural_slot: Size, edit out: List<u8>) -> u64? {
  var at: Size = 0, marks: u64 = 0
  loop {
    opcode = code[at]
    at += 1
    match opcode {
      opcodes.end => return marks
      opcodes.next => {}
      opcodes.jump => at += code.load_le16(at)
      opcodes.by_count | opcodes.by_case => {
        var slot = case_slot
        if opcode == opcodes.by_count {
          if code[at] != 0 { return none }
          at += 1
          slot = plural_slot
        }

        entry = u64(code.load_le16(at + 1 + 2 * slot))
        marks |= entry % (1 << mark_bits)
        form = at + Int(entry >> mark_bits)
        if code[at] == opcodes.near_choice {
          at = form
        } else {
          out.extend(text_at(code, form))
          at += code[at]
        }
      }
      else => return none
    }

    if code[at] != 0 { out.extend(text_at(code, at)) }
    at += 1 + Int(code[at])
  }
}

inline fn text_at(code: [u8], at: Size) -> [u8] { code[at + 1..at + 1 + code[at]] }
