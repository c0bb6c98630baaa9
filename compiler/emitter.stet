// Compiles one translation to a routine.

import leb128
import ../block/opcodes
import ../block/packed { put_number, put_table }
import ../block/plural_rules
import ../source { Choice, CountKey, Inflection, Language, Noun, ParameterKind, Part, Translation }
import ./mistakes { NameKind, Problem }
import ./symbols { Names, Symbols, check_distinct }

pub fn message(symbols: Symbols, translation: Translation) -> List<u8> fails Problem {
  parameters = symbols.declarations[symbols.message_names.id(translation.name)].parameters
  routine(symbols, translation, parameters, is_term: false)
}

const term_parameters: List<(Text, ParameterKind)> = [("count", :count)]

pub fn term(symbols: Symbols, translation: Translation) -> List<u8> fails Problem {
  routine(symbols, translation, term_parameters, is_term: true)
}

fn routine(
  symbols: Symbols,
  translation: Translation,
  parameters: [(Text, ParameterKind)],
  is_term: Bool,
) -> List<u8> fails Problem {
  language_id = symbols.language_names.id(translation.language)
  emitter = Emitter { symbols, language_id, parameters, is_term }
  var code = List<u8>()
  put_number(edit code, language_id)
  if is_term {
    put_number(
      edit code,
      feature(translation.gender, symbols.gender_names, emitter.language().genders),
    )
  }

  code + emitter.sequence(translation.parts, is_last: true)
}

type Emitter {
  symbols: read Symbols,
  language_id: Size,
  parameters: [(Text, ParameterKind)],
  is_term: Bool,
}

fn Emitter.language(self) -> read Language { @symbols.languages[@language_id] }

// Where `is_last` is true, nothing follows in the routine, and the code ends by leaving it.
fn Emitter.sequence(self, parts: [Part], is_last: Bool) -> List<u8> fails Problem {
  if parts.is_empty() and is_last { return [opcodes.end] }
  var code = List<u8>()
  for index, part in parts {
    code += @compile_part(part, is_last and index == parts.size - 1)
  }

  code
}

fn Emitter.compile_part(self, part: Part, is_last: Bool) -> List<u8> fails Problem {
  var code = match part {
    :text(words) => text(words)
    :show(parameter) => @show(parameter)
    :name(noun, inflection) => @call_term(noun, inflection)
    :by_count(count, choice) => return @by_count(count, choice, is_last)
    :by_case(choice) => return @by_case(choice, is_last)
    :by_gender(noun, choice) => return @by_gender(noun, choice, is_last)
  }

  if is_last { code.push(opcodes.end) }
  code
}

fn Emitter.show(self, parameter: Str) -> List<u8> fails Problem {
  match @kind_of(parameter) {
    :count => instruction(opcodes.write_count, [@count(parameter)])
    :text | :person => instruction(opcodes.write_string, [@index_of(parameter)])
    :item => @call_term(:parameter(parameter), Inflection {})
  }
}

fn Emitter.call_term(self, noun: Noun, inflection: Inflection) -> List<u8> fails Problem {
  if noun is :parameter(name) and @kind_of(name) is not :item { fail :not_an_item(name) }
  count = if inflection.count is some(name) { @count(name) } else { opcodes.count_of_one }
  case = feature(inflection.case, @symbols.case_names, @language().cases)
  instruction(opcodes.call_term, [@noun(noun), count, case])
}

fn Emitter.by_count(self, count: Str, choice: Choice<CountKey>, is_last: Bool) -> List<u8>
    fails Problem {
  check_distinct(:form, choice.forms.map(form => match form.key {
    :exactly(number) => "{number}"
    :category(category) => "{category.name}"
  }))

  var exact_counts = List<u64>()
  for form in choice.forms {
    if form.key is :exactly(number) { exact_counts.push(leb128.zigzag(number)) }
  }

  exact_counts.sort()
  var slots =
    plural_rules.categories(@language().plurals).map(category => CountKey.category(category))
  for exact in exact_counts { slots.push(:exactly(leb128.from_zigzag(exact))) }

  var code = instruction(opcodes.by_count, [@count(count)])
  put_table(edit code, exact_counts)
  code + @branches(choice, slots, is_last)
}

fn Emitter.by_case(self, choice: Choice<Text>, is_last: Bool) -> List<u8> fails Problem {
  if not @is_term { fail :case_outside_term }
  check_forms(:case, choice, @language().cases)
  instruction(opcodes.by_case, []) + @branches(choice, @language().cases, is_last)
}

fn Emitter.by_gender(self, noun: Noun, choice: Choice<Text>, is_last: Bool) -> List<u8>
    fails Problem {
  if noun is :parameter(name) and @kind_of(name) is :count | :text { fail :has_no_gender(name) }
  check_forms(:gender, choice, @language().genders)
  instruction(opcodes.by_gender, [@noun(noun)]) + @branches(choice, @language().genders, is_last)
}

// Returns the operand for a case or a gender, which has to be one that the language declared.
fn feature(name: Text?, names: Names, declared: [Text]) -> Size fails Problem {
  given = name else return opcodes.no_feature
  check_declared(names.kind, given, declared)
  names.id(given) + 1
}

fn check_forms(kind: NameKind, choice: Choice<Text>, declared: [Text]) fails Problem {
  check_distinct(:form, choice.forms.map(form => form.key))
  for form in choice.forms { check_declared(kind, form.key, declared) }
}

fn check_declared(kind: NameKind, name: Str, declared: [Text]) fails Problem {
  if not declared.has(name) { fail :unknown(kind, name) }
}

// Compiles a jump table and the forms that it leads to. `slots` has the key that each slot stands
// for. A form with no slot, such as a category that the language lacks, is checked and left out.
fn Emitter.branches<K: Key + Copy>(self, choice: Choice<K>, slots: [K], is_last: Bool) -> List<u8>
    fails Problem {
  var compiled = Map<K, List<u8>>()
  for form in choice.forms { compiled[form.key] = @sequence(form.parts, is_last) }
  otherwise = @sequence(choice.otherwise, is_last)
  jump_table(otherwise, slots.map(key => compiled.swap_remove(key)), is_last)
}

fn jump_table(take otherwise: List<u8>, slots: [List<u8>?], is_last: Bool) -> List<u8> {
  var arms: List<List<u8>> = [otherwise]
  for slot in slots {
    if slot is some(arm) { arms.push(arm) }
  }

  // Each arm jumps over the later ones. A jump's size depends on theirs, so this works backward.
  var later_size: Size = 0
  for index in reverse 0..arms.size {
    if not is_last and index < arms.size - 1 {
      arms[index] += instruction(opcodes.jump, [later_size])
    }

    later_size += arms[index].size
  }

  var distances = List<u64>(), distance = 0, passed = 0
  for slot in slots {
    if slot is none {
      distances.push(0)
    } else {
      distance += arms[passed].size
      passed += 1
      distances.push(u64(distance))
    }
  }

  var code = List<u8>()
  put_table(edit code, distances)
  code + arms.flatten()
}

fn Emitter.count(self, name: Str) -> Size fails Problem {
  if @kind_of(name) is not :count { fail :not_a_count(name) }
  if @is_term { opcodes.count_of_term } else { opcodes.first_count_argument + @index_of(name) }
}

fn Emitter.noun(self, noun: Noun) -> Size fails Problem {
  match noun {
    :term(name) => {
      _ = @symbols.term_translation(@language_id, name)
      opcodes.term_noun(@symbols.term_names.id(name))
    }
    :parameter(name) => opcodes.argument_noun(@index_of(name))
  }
}

fn Emitter.index_of(self, parameter: Str) -> Size fails Problem {
  @parameters.find_where(((name, _)) => name == parameter) else fail :unknown(:parameter, parameter)
}

fn Emitter.kind_of(self, parameter: Str) -> ParameterKind fails Problem {
  @parameters[@index_of(parameter)].1
}

fn instruction(opcode: u8, operands: [Size]) -> List<u8> {
  var code: List<u8> = [opcode]
  for operand in operands { put_number(edit code, operand) }
  code
}

fn text(words: Str) -> List<u8> {
  var code = List<u8>()
  for chunk in words.bytes.chunks(opcodes.max_text_size) {
    code.push(opcodes.text(chunk.size))
    code.extend(chunk)
  }

  code
}
