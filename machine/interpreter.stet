// Runs the routines of block/opcodes. Every read is checked, so no block can make it panic.
//
// A message and the terms that it names run in one function, so that their state stays in
// registers. Only a term that's named by a term takes a call.

part of parley

// The parts of a call of `Catalog.format` that don't change, or seldom do.
type Machine {
  catalog: read Catalog,
  // The language that the caller asked for.
  player: read Language,
  arguments: [Argument],
  fallback: Fallback = Fallback {},
}

// `language` is the one that it's written in, which decides what its jump tables' slots mean.
// `gender` is a feature operand.
data Term { language: read Language, start: Size, gender: Size }

// What a term is told about the sentence that it's in. `case` is a feature operand.
data Inflection { count: Int, case: Size }

inline fn Machine.format(edit self, message: Size, edit buffer: [u8]) -> Report {
  bytes = @catalog.block.bytes[..]
  var code = Code { bytes, at: @player.messages.get(bytes, message) }
  if code.at == 0 { fail FormatError.untranslated_message }
  code.check()
  language = @read_language(edit code, @player)
  if language.id != @player.id {
    @fallback.message_from = LanguageId { id: @catalog.id_at(language.id) }
  }

  var output = Output.new()
  @run_message(edit code, language, edit output, edit buffer)
  written = output.finish(edit buffer) else fail Damaged {}
  Report { written, full_size: output.full_size, fallback: @fallback }
}

inline fn Machine.read_language(self, edit code: Code, likely: Language) -> read Language {
  id = code.number()
  if id == likely.id { return likely }
  @catalog.languages.get(id) else fail Damaged {}
}

inline fn Machine.run_message(
  edit self,
  edit code: Code,
  language: Language,
  edit output: Output,
  edit buffer: [u8],
) {
  loop {
    code.check()
    if code.peek() >= opcodes.first_text { output.write(edit buffer, code.text()) }
    opcode = code.peek()
    match opcode {
      opcodes.end => return
      opcodes.write_count => {
        code.skip(1)
        output.write_number(edit buffer, @count_argument(code.number()))
      }
      opcodes.write_string => {
        code.skip(1)
        output.write(edit buffer, string_at(@arguments, code.number()))
      }
      opcodes.jump => {
        code.skip(1)
        distance = code.number()
        code.skip(distance)
      }
      opcodes.by_count => {
        code.skip(1)
        count = @count_argument(code.number())
        if choose_by_count(edit code, language, count) { @fallback.default_plural = true }
      }
      opcodes.call_term => {
        code.skip(1)
        term = @find_term(code.bytes, @term_id(code.number()), language)
        operand = code.number()
        count = if operand == opcodes.count_of_one { 1 } else { @count_argument(operand) }
        @run_term(
          code.bytes,
          term,
          Inflection { count, case: code.number() },
          edit output,
          edit buffer,
        )
      }
      opcodes.by_gender => {
        code.skip(1)
        gender = @gender(code.bytes, code.number(), language)
        if choose_by_feature(edit code, language.genders, gender) {
          @fallback.default_gender = true
        }
      }
      opcodes.by_case => fail Damaged {}
      else => {}
    }
  }
}

inline fn Machine.run_term(
  edit self,
  bytes: [u8],
  term: Term,
  inflection: Inflection,
  edit output: Output,
  edit buffer: [u8],
) {
  var code = Code { bytes, at: term.start }
  language = term.language
  loop {
    code.check()
    if code.peek() >= opcodes.first_text { output.write(edit buffer, code.text()) }
    opcode = code.peek()
    if opcode == opcodes.end { return }
    if opcode == opcodes.by_count {
      code.skip(2)
      if choose_by_count(edit code, language, inflection.count) { @fallback.default_plural = true }
    } else if opcode == opcodes.by_case {
      code.skip(1)
      if choose_by_feature(edit code, language.cases, inflection.case) {
        @fallback.default_case = true
      }
    } else if opcode == opcodes.call_term {
      code.skip(1)
      inner = code.number() / 2
      count = if code.number() == opcodes.count_of_one { 1 } else { inflection.count }
      given = code.number()
      case = if given == opcodes.no_feature { inflection.case } else { given }
      output = @run_inner_term(inner, language, Inflection { count, case }, output, edit buffer)
    } else if opcode == opcodes.jump {
      code.skip(1)
      distance = code.number()
      code.skip(distance)
    } else if opcode == opcodes.write_count {
      code.skip(2)
      output.write_number(edit buffer, inflection.count)
    } else if opcode == opcodes.by_gender {
      code.skip(1)
      gender = @find_term(bytes, code.number() / 2, language).gender
      if choose_by_feature(edit code, language.genders, gender) { @fallback.default_gender = true }
    } else if opcode == opcodes.write_string {
      fail Damaged {}
    }
  }
}

fn Machine.run_inner_term(
  edit self,
  id: Size,
  language: Language,
  inflection: Inflection,
  take output: Output,
  edit buffer: [u8],
) -> Output {
  max_depth opcodes.max_term_depth - 1

  bytes = @catalog.block.bytes[..]
  var written = output
  @run_term(bytes, @find_term(bytes, id, language), inflection, edit written, edit buffer)
  written
}

// Returns true if the default had to stand in for a category.
inline fn choose_by_count(edit code: Code, language: Language, count: Int) -> Bool {
  if code.jump_if_exact(count) { return false }
  slot = language.plurals.slot_of(code.bytes, count)
  code.jump(slot) and slot != 0
}

// Returns true if the default had to stand in for the feature.
inline fn choose_by_feature(edit code: Code, slots: Slots, feature: Size) -> Bool {
  if slots.find(code.bytes, feature) is some(slot) { return code.jump(slot) }
  code.skip_table()
  feature != opcodes.no_feature
}

inline fn Machine.count_argument(self, operand: Size) -> Int fails Damaged {
  some(:count(count)) = @arguments.get(operand - opcodes.first_count_argument) else fail Damaged {}
  count
}

inline fn string_at(arguments: [Argument], index: Size) -> Str fails Damaged {
  match arguments.get(index) {
    some(:text(string)) | some(:person(string, _)) => string
    else => fail Damaged {}
  }
}

// Returns a noun's gender, as a feature operand.
inline fn Machine.gender(edit self, bytes: [u8], noun: Size, language: Language) -> Size {
  if noun % 2 == 1 and @arguments.get(noun / 2) is some(:person(_, gender)) {
    known = gender else return opcodes.no_feature
    return Size.of(known.id.index + 1) else fail Damaged {}
  }

  @find_term(bytes, @term_id(noun), language).gender
}

inline fn Machine.term_id(self, noun: Size) -> Size fails Damaged {
  if noun % 2 == 0 { return noun / 2 }
  some(:item(item)) = @arguments.get(noun / 2) else fail Damaged {}
  item.id.index
}

// Finds a term, as text written in `language` should have it.
inline fn Machine.find_term(edit self, bytes: [u8], id: Size, language: Language) -> Term {
  var code = Code { bytes, at: language.terms.get(bytes, id) }

  // A borrowed message can be given an item that only the player's own language names.
  if code.at == 0 {
    code.at = @player.terms.get(bytes, id)
    if code.at == 0 {
      fail FormatError.untranslated_item(TermId { id: @catalog.id_at(id) })
    }
  }

  code.check()
  written_in = @read_language(edit code, language)
  if written_in.id != language.id and @fallback.term_from is none {
    @fallback.term_from =
      (TermId { id: @catalog.id_at(id) }, LanguageId { id: @catalog.id_at(written_in.id) })
  }

  gender = code.number()
  Term { language: written_in, start: code.at, gender }
}
