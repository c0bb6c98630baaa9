// Turns a term's steps into a stem and a table of endings, by running them for each case and plural
// slot. A term that it writes becomes part of it, if that's in the same language and is declined.

import ../block/opcodes { mark_bits, max_text_size }
import ./symbols { Grammar }

// The table repeats what the steps share, so it's only used if it's at most this many times the
// size of what it replaces, or small anyway.
const max_growth = 2
const small_size = 128

// Where a declined term is in the pool, from its shape on.
pub data Declined { start: Size, size: Size }

pub data Decliner {
  grammar: read Grammar,
  pool: [u8],
  // The language's own terms that have been declined so far, by id.
  declined: [Declined?],
}

// The slots of a case and a plural category.
data Cell { row: Size, column: Size }

// Sets `out` to the declined form of a term's routine, which has near jumps. Returns false if it
// has to keep its steps.
pub fn Decliner.write(
  self,
  edit out: List<u8>,
  routine: [u8],
  first_step: Size,
  asks_case: Bool,
) -> Bool {
  steps = first_step + 1 + routine[first_step]
  columns = @grammar.categories.size
  rows = if asks_case { opcodes.first_declared_slot + @grammar.cases.size } else { 1 }
  out.clear()
  out.extend(routine[..steps])
  out[first_step - 1] = if asks_case { u8(2 * columns) } else { opcodes.has_one_row }

  // If a term follows the stem, its own stem is common to all the endings too.
  var joined_size: Size = 0, replaced_size: Size = routine.size
  if routine[steps] == opcodes.write_term {
    var at: Size = steps + 1
    inner = @inner_term(routine, edit at) else return false
    stem = text_at(inner, 1)
    if stem.size <= max_text_size - out[first_step] {
      out[first_step] += u8(stem.size)
      out.extend(stem)
      joined_size = stem.size
    }
  }

  table = out.size
  out.grow_by(2 * rows * columns, 0)
  for row in 0..rows {
    for column in 0..columns {
      start = out.size
      out.push(0)
      marks =
        @run(routine[steps..], Cell { row, column }, edit out, edit replaced_size) else return false
      if joined_size > 0 { out.remove_range(start + 1, start + 1 + joined_size) }
      out[start] = u8.of(out.size - start - 1) else return false
      ending = share_ending(edit out, table, start, [column, row * columns])
      entry = u16.of((u64(ending - table) << mark_bits) | marks) else return false
      out.store_le16(table + 2 * (row * columns + column), entry)
    }
  }

  out.size <= max(small_size, max_growth * replaced_size)
}

// Slots that lead to a default often have the same ending as the first in their row or column.
// Removes the ending at `start` if one of those `cells` has it, and returns where it is.
inline fn share_ending(edit out: List<u8>, table: Size, start: Size, cells: [Size; 2]) -> Size {
  for cell in cells {
    earlier = table + Int(out.load_le16(table + 2 * cell) >> mark_bits)
    if earlier != table and text_at(out, earlier) == out[start + 1..] {
      out.truncate(start)
      return earlier
    }
  }

  start
}

// Runs code that starts with an opcode. Returns its marks, or none if it does more than choose
// text. Raises `replaced_size` to cover the largest term that it writes.
inline fn Decliner.run(
  self,
  code: [u8],
  cell: Cell,
  edit out: List<u8>,
  edit replaced_size: Size,
) -> u64? {
  var at: Size = 0, marks: u64 = 0
  loop {
    opcode = code[at]
    at += 1
    match opcode {
      opcodes.end => return marks % (1 << mark_bits)
      opcodes.next => {}
      opcodes.jump => at += code.load_le16(at)
      opcodes.by_count | opcodes.by_case => {
        var slot = cell.row
        if opcode == opcodes.by_count {
          if code[at] != 0 { return none }
          at += 1
          slot = cell.column
        }

        entry = u64(code.load_le16(at + 1 + 2 * slot))
        marks |= entry
        form = at + Int(entry >> mark_bits)
        if code[at] == opcodes.near_choice {
          at = form
        } else {
          out.extend(text_at(code, form))
          at += code[at]
        }
      }
      opcodes.write_term => {
        inner = try @inner_term(code, edit at)
        marks |= write_declined(edit out, inner, @inner_cell(cell, read_operand(code, edit at)))
        replaced_size = max(replaced_size, code.size + inner.size)
      }
      else => return none
    }

    if code[at] != 0 { out.extend(text_at(code, at)) }
    at += 1 + Int(code[at])
  }
}

// Reads a noun operand, which in a term is always a term's id.
fn Decliner.inner_term(self, code: [u8], edit at: Size) -> [u8]? {
  from self

  found = try @declined[read_operand(code, edit at) / 2]
  @pool[found.start..found.start + found.size]
}

fn Decliner.inner_cell(self, outer: Cell, inflection: Size) -> Cell {
  case = @grammar.cases.find_where(feature => feature.id + 1 == inflection / 2)
  Cell {
    row: if case is some(position) { opcodes.first_declared_slot + position } else { outer.row },
    column: if inflection % 2 == 1 { outer.column } else { @grammar.plural_code[1] },
  }
}

// Returns the entry that it followed.
fn write_declined(edit out: List<u8>, term: [u8], cell: Cell) -> u64 {
  stem = text_at(term, 1)
  table = 2 + stem.size
  entry = u64(term.load_le16(table + cell.row * term[0] + 2 * cell.column))
  out.extend(stem)
  out.extend(text_at(term, table + Int(entry >> mark_bits)))
  entry
}

fn read_operand(code: [u8], edit at: Size) -> Size {
  is_long = code[at] == opcodes.long_operand
  operand: Size = if is_long { Int(code.load_le64(at) >> 8) } else { code[at] }
  at += if is_long { 8 } else { 1 }
  operand
}

inline fn text_at(code: [u8], at: Size) -> [u8] { code[at + 1..at + 1 + code[at]] }
