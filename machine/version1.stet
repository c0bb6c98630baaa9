// Runs blocks of version 1, which games have shipped and the compiler no longer writes.
//
// Their routines start as today's do, but each instruction is an opcode followed by numbers and
// tables (see block/packed). A choice ends with a jump table, which gives for each slot how many
// bytes to skip after the table. The default form comes first, so it's the one at distance 0.

part of parley

// In the order of their numbers. Any higher opcode writes the bytes that follow it, from 1 up.
type OldOpcode =
  | end
  | write_count
  | write_string
  | jump
  // This has a table of exact counts, as zigzag codes, whose slots follow the categories'.
  | by_count
  | call_term
  | by_case
  | by_gender

type OldMachine {
  catalog: read Catalog,
  player: read Language,
  arguments: [Argument],
  output: Output = Output.new(),
  size: Size = 0,
  fallback: Fallback = Fallback {},
}

fn OldMachine.format(edit self, start: Size, edit buffer: [u8]) -> Report {
  var header = Reader { bytes: @catalog.block.bytes, at: start }
  language = @catalog.languages.get(header.number()) else fail Damaged {}
  @fallback.message_from = @catalog.lender(language.id, @player.id)
  @run(header.at, language, 1, opcodes.no_feature, edit buffer)
  written = @output.finish(edit buffer, @size) else fail Damaged {}
  Report { written, full_size: @size, fallback: @fallback }
}

fn OldMachine.run(
  edit self,
  start: Size,
  language: Language,
  count: Int,
  case: Size,
  edit buffer: [u8],
) {
  max_depth opcodes.max_term_depth + 1

  var code = Reader { bytes: @catalog.block.bytes, at: start }
  loop {
    byte = Int(code.byte())
    opcode = OldOpcode.all.get(byte) else {
      @size = @output.write(edit buffer, @size, code.slice(byte - OldOpcode.all.size + 1))
      continue
    }

    match opcode {
      :end => return
      :write_count => @size = @output.write_number(edit buffer, @size, @count(code.number(), count))
      :write_string =>
        @size = @output.write(edit buffer, @size, string_at(@arguments, code.number()))
      :jump => {
        distance = code.number()
        code.skip(distance)
      }
      :by_count => {
        chosen_by = @count(code.number(), count)
        if skip_by_count(edit code, language, chosen_by) { @fallback.default_plural = true }
      }
      :call_term => {
        term = @term(code.number(), language)
        term_count = @count(code.number(), count)
        given = code.number()
        term_case = if given == opcodes.no_feature { case } else { given }
        @run(term.start, term.language, term_count, term_case, edit buffer)
      }
      :by_case => {
        if skip_by_feature(edit code, language.case_slots, case) { @fallback.default_case = true }
      }
      :by_gender => {
        gender = @gender(code.number(), language)
        is_missing = skip_by_feature(edit code, language.gender_slots, gender)
        if is_missing { @fallback.default_gender = true }
      }
    }
  }
}

// Returns true if the default had to stand in for a category.
inline fn skip_by_count(edit code: Reader, language: Language, count: Int) -> Bool {
  exact_counts = code.table()
  jumps = code.table()
  slot = if exact_counts.find(code.bytes, leb128.zigzag(count)) is some(index) {
    jumps.size - exact_counts.size + index
  } else {
    language.plurals.slot_of(code.bytes, count)
  }

  distance = jumps.get(code.bytes, slot)
  code.skip(distance)
  distance == 0 and slot != 0
}

// Returns true if the default had to stand in for the feature. Only those that the language
// declared have slots.
inline fn skip_by_feature(edit code: Reader, slots: [Slot], feature: Int) -> Bool {
  jumps = code.table()
  slot = slots.get(feature) else fail Damaged {}
  if slot < opcodes.first_declared_slot { return slot != opcodes.no_feature_slot }
  distance = jumps.get(code.bytes, slot - opcodes.first_declared_slot)
  code.skip(distance)
  distance == 0
}

fn OldMachine.count(self, operand: Size, term_count: Int) -> Int fails Damaged {
  match operand {
    0 => 1
    1 => term_count
    else => count_at(@arguments, operand - 2)
  }
}

fn OldMachine.gender(edit self, noun: Size, language: Language) -> Int {
  person_gender(@arguments, noun) else @term(noun, language).gender
}

fn OldMachine.term(edit self, noun: Size, language: Language) -> Term {
  bytes = @catalog.block.bytes[..]
  id = term_id(@arguments, noun)
  var header = Reader { bytes, at: @catalog.term_code(bytes, id, language, @player).at }
  written_in = @catalog.languages.get(header.number()) else fail Damaged {}
  gender = header.number()
  if written_in.id != language.id and @fallback.term_from is none {
    @fallback.term_from = @catalog.borrowed_term(id, written_in.id)
  }

  Term { language: written_in, start: header.at, gender }
}
