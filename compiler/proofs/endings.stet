// Describes a table of endings while it's being written.

part of declension

spec fn entry_at(out: [u8], table: Int, index: Int) -> u64 { word_in(out, table + 2 * index) }

spec fn ending_start(out: [u8], table: Int, index: Int) -> Int {
  table + (entry_at(out, table, index) >> mark_bits)
}

// The first of a table's `size` entries lead to these endings, and the rest lead nowhere yet.
spec fn has_endings(out: [u8], table: Int, size: Int, endings: [Said]) -> Bool {
  opaque

  0 <= table
    and table + 2 * size <= out.size
    and endings.size <= size
    and (every index in endings.size..size { entry_at(out, table, index) == 0 })
    and every index, ending in endings {
      start = ending_start(out, table, index)
      table + 2 * size <= start < out.size - byte_in(out, start)
        and text_in(out, start) == ending.text
        and marks_of(entry_at(out, table, index)) == ending.marks
    }
}

proof fn endings_stay(out: [u8], longer: [u8], table: Int, size: Int, endings: [Said]) {
  require has_endings(out, table, size, endings), out.is_prefix_of(longer)
  claim has_endings(longer, table, size, endings)
}

proof fn entry_is_added(
  before: [u8],
  out: [u8],
  table: Int,
  size: Int,
  endings: [Said],
  start: Int,
  marks: u64,
) {
  spec at = table + 2 * endings.size

  require has_endings(before, table, size, endings), endings.size < size, out.size == before.size
  require every other in 0..out.size { at <= other < at + 2 or out[other] == before[other] }
  require table + 2 * size <= start < before.size - byte_in(before, start)
  require ending_start(out, table, endings.size) == start,
    marks_of(entry_at(out, table, endings.size)) == marks

  claim has_endings(out, table, size, endings + [Said { text: text_in(before, start), marks }])

  unfold has_endings(before, table, size, endings)
  prove every index in 0..size {
    index == endings.size or entry_at(out, table, index) == entry_at(before, table, index)
  }

  prove every other in table + 2 * size..out.size { text_in(out, other) == text_in(before, other) }
}

// Each ending, after the part of the stem that was `joined` on, is what the steps say for its cell.
spec fn Decliner.end_as(self, code: [u8], joined: [u8], columns: Int, endings: [Said]) -> Bool {
  every row: Size {
    every column: Size {
      if column < columns and endings.get(row * columns + column) is some(ending) {
        @steps_say(code, 0, Cell { row, column })
          == Said { text: joined + ending.text, marks: ending.marks }
      }
    }
  }
}

proof fn table_is_read(out: [u8], shape: Int, size: Int, endings: [Said], cell: Cell, index: Int) {
  spec stem = text_in(out, shape + 1)

  require 0 <= shape, shape + 2 + byte_in(out, shape + 1) <= out.size
  require has_endings(out, shape + 2 + stem.size, size, endings), 0 <= index < endings.size
  require cell.row * out[shape] + 2 * cell.column == 2 * index

  claim table_says(out[shape..], cell)
    == Said { text: stem + endings[index].text, marks: endings[index].marks }

  unfold has_endings(out, shape + 2 + stem.size, size, endings)
}

proof fn then_regroups(first: Said, second: Said, third: Said) {
  claim first.then(second).then(third) == first.then(second.then(third))
}
