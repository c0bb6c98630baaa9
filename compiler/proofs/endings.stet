// Describes a table of endings while it's being written.

part of declension

spec fn entry_at(out: [u8], table: Int, index: Int) -> u64 { word_in(out, table + 2 * index) }

spec fn ending_start(out: [u8], table: Int, index: Int) -> Int {
  table + (entry_at(out, table, index) >> mark_bits)
}

spec data TableSoFar { size: Int, endings: List<Said> }

// The first of a table's `size` entries lead to these endings, and the rest lead nowhere yet.
spec fn has_endings(out: [u8], table: Int, size: Int, endings: [Said]) -> Bool {
  opaque

  0 <= table
    and table + 2 * size <= out.size
    and endings.size <= size
    and (every index in endings.size..size { entry_at(out, table, index) == 0 })
    and every index, ending in endings {
      start = ending_start(out, table, index)
      table + 2 * size <= start < out.size - byte_in(out, start)
        and text_in(out, start) == ending.text
        and marks_of(entry_at(out, table, index)) == ending.marks
    }
}

proof fn endings_stay(out: [u8], longer: [u8], table: Int, size: Int, endings: [Said]) {
  require has_endings(out, table, size, endings), out.is_prefix_of(longer)
  claim has_endings(longer, table, size, endings)
}

proof fn entry_is_added(
  before: [u8],
  out: [u8],
  table: Int,
  size: Int,
  endings: [Said],
  start: Int,
  marks: u64,
) {
  spec at = table + 2 * endings.size

  require has_endings(before, table, size, endings), endings.size < size, out.size == before.size
  require every other in 0..out.size { at <= other < at + 2 or out[other] == before[other] }
  require table + 2 * size <= start < before.size - byte_in(before, start)
  require ending_start(out, table, endings.size) == start,
    marks_of(entry_at(out, table, endings.size)) == marks

  claim has_endings(out, table, size, endings + [Said { text: text_in(before, start), marks }])
}

// Each ending, after the part of the stem that was `joined` on, is what the steps say for its cell.
spec fn Decliner.end_as(
  self,
  code: [u8],
  joined: [u8],
  columns: Int,
  endings: [Said],
  tallies: [u8],
) -> Bool {
  every row: Size {
    every column: Size {
      if column < columns and endings.get(row * columns + column) is some(ending) {
        terms = byte_in(tallies, row * columns + column)
        @steps_say(code, 0, Cell { row, column })
          == Said { text: joined + ending.text, marks: ending.marks, terms }
      }
    }
  }
}

proof fn table_is_read(out: [u8], shape: Int, size: Int, endings: [Said], cell: Cell, index: Int) {
  spec stem = text_in(out, shape + 1)

  require 0 <= shape, shape + 2 + byte_in(out, shape + 1) <= out.size
  require has_endings(out, shape + 2 + stem.size, size, endings), 0 <= index < endings.size
  require cell.row * out[shape] + 2 * cell.column == 2 * index

  claim table_says(out[shape..], cell)
    == Said { text: stem + endings[index].text, marks: endings[index].marks }
}

proof fn then_regroups(first: Said, second: Said, third: Said) {
  claim first.then(second).then(third) == first.then(second.then(third))
}

proof fn step_is_taken(decliner: Decliner, code: [u8], at: Int, cell: Cell, before: Said) {
  claim if code.get(at) == opcodes.end { decliner.steps_say(code, at, cell) == Said {} }
  claim if code.get(at) is some(opcode)
      and decliner.instruction_says(code, opcode, at + 1, cell) is some((said, next)) {
    words = Said { text: text_in(code, next) }
    decliner.steps_say(code, at, cell).map(rest => before.then(rest))
      == decliner.steps_say(code, next + 1 + words.text.size, cell)
        .map(rest => before.then(said).then(words).then(rest))
  }

  if code.get(at) is some(opcode)
      and decliner.instruction_says(code, opcode, at + 1, cell) is some((said, next)) {
    words = Said { text: text_in(code, next) }
    if decliner.steps_say(code, next + 1 + words.text.size, cell) is some(rest) {
      then_regroups(before, said.then(words), rest)
    }
  }
}

proof fn joined_stem_comes_first(decliner: Decliner, code: [u8], joined: [u8]) {
  require joined.is_empty()
    or (byte_in(code, 0) == opcodes.write_term
      and decliner.declined.get(operand_in(code, 1).0 / 2) is some(some(inner))
      and decliner.pool.slice(inner.start, inner.start + inner.size) is some(term)
      and joined == text_in(term, 1))
  claim every cell: Cell {
    if decliner.steps_say(code, 0, cell) is some(said) { joined.is_prefix_of(said.text) }
  }
}

proof fn table_agrees(
  decliner: Decliner,
  out: [u8],
  routine: [u8],
  first_step: Size,
  rows: Size,
  joined: [u8],
  endings: [Said],
  tallies: [u8],
) {
  spec columns = decliner.grammar.plurals.categories.size
  spec steps = first_step + 1 + byte_in(routine, first_step)
  spec table = first_step + 1 + byte_in(out, first_step)

  require 0 < first_step, steps <= routine.size, table <= out.size
  require text_in(out, first_step) == text_in(routine, first_step) + joined
  require rows == 1 or out[first_step - 1] == 2 * columns
  require endings.size == rows * columns, has_endings(out, table, endings.size, endings)
  require decliner.end_as(routine[steps..], joined, columns, endings, tallies)

  claim decliner.agrees(out, routine, first_step, rows, tallies)

  prove every row in 0..rows {
    every column in 0..columns {
      terms = byte_in(tallies, row * columns + column)
      decliner.routine_says(routine, first_step, Cell { row, column })
        == Said { ..table_says(out[first_step - 1..], Cell { row, column }), terms }
    }
  } by {
    table_is_read(
      out,
      first_step - 1,
      endings.size,
      endings,
      Cell { row, column },
      row * columns + column,
    )
  }
}
