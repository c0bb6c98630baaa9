// Runs the routines of block/opcodes. Every read is checked, so no block can make it panic.

part of parley

// The state of one call of `Catalog.format`.
type Machine {
  catalog: read Catalog,
  // The language that the caller asked for.
  language: Size,
  arguments: [Argument],
  output: Output = Output.new(),
  fallback: Fallback = Fallback {},
}

// `language` is the one that it's written in, which decides what its jump tables' slots mean.
data Routine { language: Size, start: Size, gender: Size? = none }

// What a term is told about the sentence that it's in.
data Inflection { count: Int = 1, case: Size? = none }

fn Machine.format(edit self, message: Size, edit buffer: [u8]) -> Report {
  block = @catalog.block
  @check_arguments(block.string(:signatures, message))
  start = block.cell(:message_code, @language, :message_names, message)
  if start == 0 { fail FormatError.untranslated_message }
  var header = Reader { bytes: block.bytes, at: start }
  language = header.number()
  if language != @language {
    @fallback.message_from = LanguageId { id: @catalog.id_at(language) }
  }

  @run(Routine { language, start: header.at }, Inflection {}, edit buffer)
  written = @output.finish(edit buffer) else fail Damaged {}
  Report { written, full_size: @output.full_size, fallback: @fallback }
}

// All of them are checked, used or not, so that a mistake can't hide until some other language or
// count needs the argument.
fn Machine.check_arguments(self, signature: [u8]) fails FormatError {
  for index, argument in @arguments {
    kind: ParameterKind = match argument {
      :count(_) => :count
      :text(_) => :text
      :item(item) if not @catalog.owns(item.id) => fail :foreign_id
      :item(_) => :item
      :person(_, some(gender)) if not @catalog.owns(gender.id) => fail :foreign_id
      :person(_, _) => :person
    }

    if signature.get(index) != u8(Int(kind)) { fail :wrong_argument(index) }
  }

  if @arguments.size < signature.size { fail :wrong_argument(@arguments.size) }
}

fn Machine.run(edit self, routine: Routine, inflection: Inflection, edit buffer: [u8]) {
  max_depth opcodes.max_term_depth + 1

  var code = Reader { bytes: @catalog.block.bytes, at: routine.start }
  loop {
    opcode = code.byte()
    if opcode >= opcodes.first_text {
      @output.write(edit buffer, code.slice(opcodes.text_size(opcode)))
      continue
    }

    match opcode {
      opcodes.end => return
      opcodes.write_count => @output.write_number(edit buffer, @count(code.number(), inflection))
      opcodes.write_string => @output.write(edit buffer, string_at(@arguments, code.number()))
      opcodes.jump => {
        distance = code.number()
        code.skip(distance)
      }
      opcodes.by_count => {
        count = @count(code.number(), inflection)
        @choose_by_count(edit code, routine.language, count)
      }
      opcodes.call_term => {
        term = @term(code.number(), routine.language)
        count = @count(code.number(), inflection)
        case = opcodes.feature_id(code.number()) else inflection.case
        @run(term, Inflection { count, case }, edit buffer)
      }
      opcodes.by_case => {
        is_missing = @choose_by_feature(edit code, routine.language, :case, inflection.case)
        if is_missing { @fallback.default_case = true }
      }
      opcodes.by_gender => {
        gender = @gender(code.number(), routine.language)
        is_missing = @choose_by_feature(edit code, routine.language, :gender, gender)
        if is_missing { @fallback.default_gender = true }
      }
      else => fail Damaged {}
    }
  }
}

inline fn Machine.choose_by_count(edit self, edit code: Reader, language: Size, count: Int) {
  exact_counts = code.table()
  jumps = code.table()
  slot = if exact_counts.find(code.bytes, leb128.zigzag(count)) is some(index) {
    jumps.size - exact_counts.size + index
  } else {
    plural_rules.slot_of(code.bytes, @catalog.block.item(:plural_rules, language), count)
  }

  distance = jumps.get(code.bytes, slot)
  if distance == 0 and slot != 0 { @fallback.default_plural = true }
  code.skip(distance)
}

table FeatureKind | names: Section | slots: Section {
  case            | :case_names    | :case_slots
  gender          | :gender_names  | :gender_slots
}

// Returns true if the default had to stand in for the feature.
inline fn Machine.choose_by_feature(
  self,
  edit code: Reader,
  language: Size,
  kind: FeatureKind,
  feature: Size?,
) -> Bool {
  jumps = code.table()
  id = feature else return false
  slot = @catalog.block.cell(kind.slots, language, kind.names, id) - 1
  if slot < 0 { return true }
  distance = jumps.get(code.bytes, slot)
  code.skip(distance)
  distance == 0
}

fn Machine.count(self, operand: Size, inflection: Inflection) -> Int fails Damaged {
  if operand == opcodes.count_of_one { return 1 }
  if operand == opcodes.count_of_term { return inflection.count }
  some(:count(count)) = @arguments.get(operand - opcodes.first_count_argument) else fail Damaged {}
  count
}

fn string_at(arguments: [Argument], index: Size) -> Str fails Damaged {
  match arguments.get(index) {
    some(:text(string)) | some(:person(string, _)) => string
    else => fail Damaged {}
  }
}

fn Machine.gender(edit self, noun: Size, language: Size) -> Size? {
  if noun % 2 == 1 and @arguments.get(noun / 2) is some(:person(_, gender)) {
    return gender.map(known => known.id.index)
  }

  @term(noun, language).gender
}

// Finds the term that a noun operand stands for, as text written in `language` should have it.
fn Machine.term(edit self, noun: Size, language: Size) -> Routine {
  var term = TermId { id: @catalog.id_at(noun / 2) }
  if noun % 2 == 1 {
    some(:item(item)) = @arguments.get(noun / 2) else fail Damaged {}
    term = item
  }

  block = @catalog.block
  var start = block.cell(:term_code, language, :term_names, term.id.index)

  // A borrowed message can be given an item that only the player's own language names.
  if start == 0 {
    start = block.cell(:term_code, @language, :term_names, term.id.index)
  }

  if start == 0 { fail FormatError.untranslated_item(term) }

  var header = Reader { bytes: block.bytes, at: start }
  written_in = header.number()
  gender = opcodes.feature_id(header.number())
  if written_in != language and @fallback.term_from is none {
    @fallback.term_from = (term, LanguageId { id: @catalog.id_at(written_in) })
  }

  Routine { language: written_in, start: header.at, gender }
}
