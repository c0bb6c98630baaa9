// Turns a term's steps into a stem and a table of endings, by running them for each case and plural
// slot. A term that it writes becomes part of it, if that's in the same language and is declined.
// Those still count toward the machine's limit, so each cell has a tally of them.

part term_reading, proofs/endings

import ../block/opcodes { Inflection, Noun, mark_bits, max_text_size }
import ./symbols { Grammar }

// The table repeats what the steps share, so it's only used if it's at most this many times the
// size of what it replaces, or small anyway.
const max_growth = 2
const small_size = 128

// Where a declined term is in the pool, from its shape on. Any tallies come after that.
pub data Declined { start: Size, size: Size, has_tallies: Bool }

pub data Decliner {
  grammar: read Grammar,
  pool: [u8],
  // The language's own terms that have been declined so far, by id.
  declined: [Declined?],
}

// The slots of a case and a plural category.
data Cell { row: Size, column: Size }

// Sets `out` to the declined form of a term's routine, which has near jumps, and `tallies` to its
// cells' tallies. Returns false if it has to keep its steps.
pub fn Decliner.write(
  self,
  edit out: List<u8>,
  edit tallies: List<u8>,
  routine: [u8],
  first_step: Size,
  asks_case: Bool,
) -> Bool {
  // The table says just what the steps do, for each case and plural slot.
  claim if result {
    out[..first_step - 1] == routine[..first_step - 1]
      and @agrees(out, routine, first_step, @row_count(asks_case), tallies)
  }

  steps = first_step + 1 + routine[first_step]
  columns = @grammar.plurals.categories.size
  rows = if asks_case { opcodes.first_declared_slot + @grammar.cases.size } else { 1 }
  out.clear()
  out.extend(routine[..steps])
  out[first_step - 1] = if asks_case { u8(2 * columns) } else { opcodes.has_one_row }

  // If a term follows the stem, its own stem is common to all the endings too.
  var joined_size: Size = 0, replaced_size: Size = routine.size
  if routine[steps] == opcodes.write_term {
    var at: Size = steps + 1
    inner = @inner_term(routine, edit at) else return false
    stem = text_at(@code_of(inner), 1)
    if stem.size <= max_text_size - out[first_step] {
      out[first_step] += u8(stem.size)
      out.extend(stem)
      joined_size = stem.size
    }
  }

  spec joined = out[steps..]
  spec header = out
  proof joined_stem_comes_first(self, routine[steps..], joined)
  table = out.size
  out.grow_by(2 * rows * columns, 0)
  tallies.clear()
  spec var endings: List<Said> = []
  for row in 0..rows {
    for column in 0..columns {
      invariant header.is_prefix_of(out), has_endings(out, table, rows * columns, endings)
      invariant tallies.size == endings.size,
        endings.size == row * columns + column,
        @end_as(routine[steps..], joined, columns, endings, tallies)

      start = out.size
      out.push(0)
      (marks, terms) =
        @run(routine[steps..], Cell { row, column }, edit out, edit replaced_size) else return false
      if joined_size > 0 { out.remove_range(start + 1, start + 1 + joined_size) }
      spec ending = Said { text: out[start + 1..], marks }

      // The ending is what the steps say, without what was joined to the stem.
      prove @steps_say(routine[steps..], 0, Cell { row, column })
        == Said { text: joined + ending.text, marks, terms }
      cell = row * columns + column
      others: [Size; 2] = [column, row * columns]
      known: ProofOnly<TableSoFar> = proof_only(TableSoFar { size: rows * columns, endings })
      if not add_ending(edit out, table, cell, start, marks, others, known) { return false }
      tallies.push(terms)
      spec endings += [ending]
    }
  }

  proof table_agrees(self, out, routine, first_step, rows, joined, endings, tallies)
  out.size <= max(small_size, max_growth * replaced_size)
}

// Has a cell lead to the ending that follows `start`, or returns false if that doesn't fit. Slots
// that lead to a default often have the same ending as the first in their row or column, so it's
// shared with one of those `others` if it can be.
inline fn add_ending(
  edit out: List<u8>,
  table: Size,
  cell: Size,
  start: Size,
  marks: u64,
  others: [Size; 2],
  known: ProofOnly<TableSoFar>,
) -> Bool {
  spec size = known.size
  spec endings = known.endings
  proved require start < out.size, has_endings(out[..start], table, size, endings)
  proved require cell == endings.size, cell < size, others[0] < size, others[1] < size, marks < 8
  claim if result {
    has_endings(out, table, size, endings + [Said { text: (old out)[start + 1..], marks }])
      and out[..table] == (old out)[..table]
  }

  out[start] = u8.of(out.size - start - 1) else return false
  var ending = start
  for other in others {
    earlier = table + Int(out.load_le16(table + 2 * other) >> mark_bits)
    if earlier != table and text_at(out, earlier) == out[start + 1..] {
      out.truncate(start)
      ending = earlier
      break
    }
  }

  prove table + 2 * size <= ending < out.size - out[ending]
  prove text_in(out, ending) == (old out)[start + 1..]
  proof endings_stay((old out)[..start], out, table, size, endings)
  entry = u16.of((u64(ending - table) << mark_bits) | marks) else return false
  spec before = out
  out.store_le16(table + 2 * cell, entry)
  proof entry_is_added(before, out, table, size, endings, ending, marks)
  true
}

// Runs code that starts with an opcode. Returns its marks and how many terms it writes, or none if
// it does more than choose text, or writes too many to tally. Raises `replaced_size` to cover the
// largest term that it writes.
inline fn Decliner.run(
  self,
  code: [u8],
  cell: Cell,
  edit out: List<u8>,
  edit replaced_size: Size,
) -> (u64, u8)? {
  claim if result is some((marks, terms)) {
    marks < 8
      and (old out).is_prefix_of(out)
      and @steps_say(code, 0, cell) == Said { text: out[(old out).size..], marks, terms }
  }

  var at: Size = 0, marks: u64 = 0, terms: u8 = 0
  loop {
    invariant marks < 8, (old out).is_prefix_of(out)
    invariant @steps_say(code, 0, cell) == @steps_say(code, at, cell)
      .map(rest => Said { text: out[(old out).size..], marks, terms }.then(rest))

    spec (here, before) = (at, Said { text: out[(old out).size..], marks, terms })
    proof step_is_taken(self, code, here, cell, before)
    opcode = code[at]
    at += 1
    match opcode {
      opcodes.end => return (marks, terms)
      opcodes.next => {}
      opcodes.jump => at += code.load_le16(at)
      opcodes.by_count | opcodes.by_case => {
        var slot = cell.row
        if opcode == opcodes.by_count {
          if code[at] != 0 { return none }
          at += 1
          slot = cell.column
        }

        entry = u64(code.load_le16(at + 1 + 2 * slot))
        marks |= entry % (1 << mark_bits)
        form = at + Int(entry >> mark_bits)
        if code[at] == opcodes.near_choice {
          at = form
        } else {
          out.extend(text_at(code, form))
          at += code[at]
        }
      }
      opcodes.write_term => {
        inner = try @inner_term(code, edit at)
        inner_cell = @inner_cell(cell, Inflection.unpack(read_operand(code, edit at)))
        marks |= write_declined(edit out, @code_of(inner), inner_cell)
        terms = try u8.of(Int(terms) + 1 + @tally(inner, inner_cell))
        replaced_size = max(replaced_size, code.size + inner.size)
      }
      else => return none
    }

    prove @instruction_says(code, opcode, here + 1, cell) is some((said, next))
      and next == at
      and Said { text: out[(old out).size..], marks, terms } == before.then(said)
    spec middle = Said { text: out[(old out).size..], marks, terms }
    if code[at] != 0 { out.extend(text_at(code, at)) }
    prove Said { text: out[(old out).size..], marks, terms }
      == middle.then(Said { text: text_in(code, at) })
    at += 1 + Int(code[at])
  }
}

// Reads a noun operand, and returns its term if that has been declined.
fn Decliner.inner_term(self, code: [u8], edit at: Size) -> Declined? {
  :term(id) = Noun.unpack(read_operand(code, edit at)) else panic("a term has no items")
  @declined[id]
}

fn Decliner.code_of(self, term: Declined) -> [u8] { @pool[term.start..term.start + term.size] }

fn Decliner.tally(self, term: Declined, cell: Cell) -> u8 {
  if not term.has_tallies { return 0 }
  @pool[term.start + term.size + opcodes.tally_index(@pool[term.start], cell.row, cell.column)]
}

fn Decliner.inner_cell(self, outer: Cell, inflection: Inflection) -> Cell {
  case = @grammar.cases.find_where(feature => feature.id + 1 == inflection.case)
  Cell {
    row: if case is some(position) { opcodes.first_declared_slot + position } else { outer.row },
    column: if inflection.has_count { outer.column } else { @grammar.plurals.slot_of(1) },
  }
}

// Returns the marks of the entry that it followed.
fn write_declined(edit out: List<u8>, term: [u8], cell: Cell) -> u64 {
  claim out == old out + table_says(term, cell).text and result == table_says(term, cell).marks

  stem = text_at(term, 1)
  table = 2 + stem.size
  entry = u64(term.load_le16(table + cell.row * term[0] + 2 * cell.column))
  out.extend(stem)
  out.extend(text_at(term, table + Int(entry >> mark_bits)))
  entry % (1 << mark_bits)
}

fn read_operand(code: [u8], edit at: Size) -> Size {
  is_long = code[at] == opcodes.long_operand
  operand: Size = if is_long { Int(code.load_le64(at) >> 8) } else { code[at] }
  at += if is_long { 8 } else { 1 }
  operand
}

inline fn text_at(code: [u8], at: Size) -> [u8] { code[at + 1..at + 1 + code[at]] }
