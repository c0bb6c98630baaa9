// What a term says for one case and plural slot, by its steps and by its table. `Decliner.write` is
// proved to make those agree.

part of declension

// Some text, the marks of the defaults that it used, and how many terms it wrote.
spec data Said { text: List<u8> = [], marks: u64 = 0, terms: Int = 0 }

spec fn Said.then(self, later: Said) -> Said {
  Said { text: @text + later.text, marks: @marks | later.marks, terms: @terms + later.terms }
}

// What a declined term says for a cell. `term` starts at its shape.
spec fn table_says(term: [u8], cell: Cell) -> Said {
  stem = text_in(term, 1)
  table = 2 + stem.size
  entry = word_in(term, table + cell.row * byte_in(term, 0) + 2 * cell.column)
  Said { text: stem + text_in(term, table + (entry >> mark_bits)), marks: marks_of(entry) }
}

// The declined form of a routine says what its steps do, in each cell of so many rows. Each tally
// is how many terms they write.
spec fn Decliner.agrees(
  self,
  declined: [u8],
  routine: [u8],
  first_step: Size,
  rows: Size,
  tallies: [u8],
) -> Bool {
  0 < first_step <= declined.size and every row in 0..rows {
    every column in 0..@grammar.plurals.categories.size {
      cell = Cell { row, column }
      terms = byte_in(tallies, row * @grammar.plurals.categories.size + column)
      @routine_says(routine, first_step, cell)
        == Said { ..table_says(declined[first_step - 1..], cell), terms }
    }
  }
}

spec fn Decliner.row_count(self, asks_case: Bool) -> Int {
  if asks_case { opcodes.first_declared_slot + @grammar.cases.size } else { 1 }
}

// What a term's steps say for a cell.
spec fn Decliner.routine_says(self, routine: [u8], first_step: Size, cell: Cell) -> Said? {
  stem = text_in(routine, first_step)
  code = try routine.slice(first_step + 1 + stem.size, routine.size)
  Said { text: stem }.then(try @steps_say(code, 0, cell))
}

// What steps say for a cell, from the opcode at `at` on, or none if they do more than choose text.
spec fn Decliner.steps_say(self, code: [u8], at: Int, cell: Cell) -> Said? {
  opaque

  decreases max(code.size - at, 0)

  opcode = try code.get(at)
  if opcode == opcodes.end { return Said {} }
  (said, next) = try @instruction_says(code, opcode, at + 1, cell)
  words = text_in(code, next)
  said.then(Said { text: words }).then(try @steps_say(code, next + 1 + words.size, cell))
}

// Also returns where the next step is.
spec fn Decliner.instruction_says(
  self,
  code: [u8],
  opcode: u8,
  at: Int,
  cell: Cell,
) -> (Said, Int)? {
  claim if result is some((_, next)) { next >= at }

  match opcode {
    opcodes.next => (Said {}, at)
    opcodes.jump => (Said {}, at + word_in(code, at))
    opcodes.by_case => choice_says(code, at, cell.row)
    opcodes.by_count if byte_in(code, at) == 0 => choice_says(code, at + 1, cell.column)
    opcodes.write_term => {
      (noun, after_noun) = operand_in(code, at)
      (inflection, next) = operand_in(code, after_noun)
      inner = try (try @declined.get(noun / 2))
      term = try @pool.slice(inner.start, inner.start + inner.size)
      asked = try @cell_for(cell, inflection)
      index = asked.row * (byte_in(term, 0) / 2) + asked.column
      tally = if inner.has_tallies { byte_in(@pool, inner.start + inner.size + index) } else { 0 }
      (Said { ..table_says(term, asked), terms: 1 + tally }, next)
    }
    else => none
  }
}

// A term is given the case that's named or else this one's, and this one's count or else 1.
spec fn Decliner.cell_for(self, outer: Cell, inflection: Size) -> Cell? {
  case = @grammar.cases.find_where(feature => feature.id + 1 == inflection / 2)
  Cell {
    row: if case is some(position) { opcodes.first_declared_slot + position } else { outer.row },
    column: if inflection % 2 == 1 { outer.column } else { try @grammar.plurals.code.get(1) },
  }
}

spec fn choice_says(code: [u8], at: Int, slot: Int) -> (Said, Int) {
  entry = word_in(code, at + 1 + 2 * slot)
  form = at + (entry >> mark_bits)
  if byte_in(code, at) == opcodes.near_choice { return (Said { marks: marks_of(entry) }, form) }
  (Said { text: text_in(code, form), marks: marks_of(entry) }, at + byte_in(code, at))
}

spec fn marks_of(entry: u64) -> u64 { entry % (1 << mark_bits) }

spec fn byte_in(code: [u8], at: Int) -> u8 { code.get(at) else 0 }

spec fn word_in(code: [u8], at: Int) -> u64 {
  u64(byte_in(code, at)) + 256 * u64(byte_in(code, at + 1))
}

spec fn text_in(code: [u8], at: Int) -> [u8] {
  end = at + 1 + byte_in(code, at)
  if 0 <= at and end <= code.size { code[at + 1..end] } else { [] }
}

spec fn operand_in(code: [u8], at: Int) -> (Size, Int) {
  is_long = byte_in(code, at) == opcodes.long_operand and 0 <= at <= code.size - 8
  if is_long { (Int(code.load_le64(at) >> 8), at + 8) } else { (byte_in(code, at), at + 1) }
}
