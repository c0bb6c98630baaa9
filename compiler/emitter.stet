// Compiles one translation to a routine.

import ../block/opcodes
import ../block/plural_rules
import ../source { Choice, CountKey, Inflection, Language, Noun, ParameterKind, Part, Translation }
import ./assembler { Assembler }
import ./declension
import ./mistakes { NameKind, Problem }
import ./symbols { Names, Symbols, check_distinct }

// Exact counts from 0 up to this have slots in the jump table, and the rest have to be searched
// for.
const direct_count_limit = 16

pub fn message(symbols: Symbols, translation: Translation) -> List<u8> fails Problem {
  parameters = symbols.declarations[symbols.message_names.id(translation.name)].parameters
  routine(symbols, translation, parameters, is_term: false)
}

const term_parameters: List<(Text, ParameterKind)> = [("count", :count)]

pub fn term(symbols: Symbols, translation: Translation) -> List<u8> fails Problem {
  routine(symbols, translation, term_parameters, is_term: true)
}

fn routine(
  symbols: Symbols,
  translation: Translation,
  parameters: [(Text, ParameterKind)],
  is_term: Bool,
) -> List<u8> fails Problem {
  language_id = symbols.language_names.id(translation.language)
  var emitter = Emitter { symbols, language_id, parameters, is_term }
  emitter.routine(translation, is_far: false)
  if emitter.out.is_too_long { emitter.routine(translation, is_far: true) }
  if is_term and not emitter.out.is_far {
    var declined = List<u8>()
    case_count = if emitter.asks_case { some(emitter.language().cases.size) } else { none }
    columns = plural_rules.categories(emitter.language().plurals).size
    if declension.write(edit declined, emitter.out.code, emitter.first_step, case_count, columns) {
      return declined
    }
  }

  copy emitter.out.code
}

type Emitter {
  symbols: read Symbols,
  language_id: Size,
  parameters: [(Text, ParameterKind)],
  is_term: Bool,
  out: Assembler = Assembler(),
  first_step: Size = 0,
  asks_case: Bool = false,
  // The parameter that's the machine's count at this point, unless that depends on an earlier
  // choice.
  count: Size? = none,
}

fn Emitter.language(self) -> read Language { @symbols.languages[@language_id] }

fn Emitter.routine(edit self, translation: Translation, is_far: Bool) fails Problem {
  @out.restart(is_far)
  @out.operand(@language_id)
  if @is_term {
    @out.operand(feature(translation.gender, @symbols.gender_names, @language().genders))
    @out.byte(opcodes.has_steps)
  }

  @count = @parameters.find_last_where(((_, kind)) => kind is :count)
  @first_step = @out.start_step()
  @sequence(translation.parts, is_last: true)
}

// Where `is_last` is true, nothing follows in the routine, and the code ends by leaving it.
fn Emitter.sequence(edit self, parts: [Part], is_last: Bool) fails Problem {
  var has_left = false
  for index, part in parts {
    ends_routine = is_last and index == parts.size - 1
    match part {
      :text(words) => @out.text(words)
      :show(parameter) => @show(parameter)
      :name(noun, inflection) => @write_term(noun, inflection)
      :by_count(count, choice) => has_left = @by_count(count, choice, ends_routine)
      :by_case(choice) => has_left = @by_case(choice, ends_routine)
      :by_gender(noun, choice) => has_left = @by_gender(noun, choice, ends_routine)
    }
  }

  if is_last and not has_left { @out.byte(opcodes.end) }
}

fn Emitter.show(edit self, parameter: Str) fails Problem {
  match @kind_of(parameter) {
    :count => {
      @use_count(parameter)
      @out.instruction(opcodes.write_count)
    }
    :text | :person => @out.instruction(opcodes.write_string, [@index_of(parameter)])
    :item => @write_term(:parameter(parameter), Inflection {})
  }
}

fn Emitter.write_term(edit self, noun: Noun, inflection: Inflection) fails Problem {
  if noun is :parameter(name) and @kind_of(name) is not :item { fail :not_an_item(name) }
  if inflection.count is some(name) { @use_count(name) }
  case = feature(inflection.case, @symbols.case_names, @language().cases)
  asked = opcodes.inflection(case, has_count: inflection.count is not none)
  @out.instruction(opcodes.write_term, [@noun(noun), asked])
}

// A choice whose forms are being written.
data Branches {
  choice: assembler.Choice,
  // Each form ends by leaving the routine.
  leaves: Bool,
  count_before: Size?,
  // All the forms so far leave the count as it was.
  keeps_count: Bool = true,
}

fn Emitter.start_branches(
  edit self,
  slot_count: Size,
  text_size: Size?,
  is_last: Bool,
) -> Branches {
  choice = @out.start_choice(slot_count, text_size)
  Branches { choice, leaves: is_last and not choice.is_text, count_before: @count }
}

// Returns where the form starts.
fn Emitter.form(edit self, edit branches: Branches, parts: [Part], is_default: Bool) -> Size
    fails Problem {
  start = @out.start_step()
  @sequence(parts, branches.leaves)
  if @count != branches.count_before { branches.keeps_count = false }
  @count = branches.count_before
  if not (branches.leaves or branches.choice.is_text or is_default) { @out.jump_to_end() }
  start
}

// Writes the default form. Every slot from `first` on that has no form of its own leads to it, with
// `mark` unless it's that first one.
fn Emitter.default_form(edit self, edit branches: Branches, parts: [Part], first: Size, mark: u64)
    fails Problem {
  choice = branches.choice
  entry = choice.entry_for(@form(edit branches, parts, is_default: true))
  for slot in first..choice.slot_count {
    if @out.entry(choice, slot) == 0 {
      @out.set_entry(choice, slot, if slot == first { entry } else { entry | mark })
    }
  }

  if not branches.leaves { @out.end_choice(choice) }
  if not branches.keeps_count { @count = none }
}

// Like the other choices, this returns true if it has left the routine.
fn Emitter.by_count(edit self, count: Str, choice: Choice<CountKey>, is_last: Bool) -> Bool
    fails Problem {
  check_distinct(:form, choice.forms.map(form => match form.key {
    :exactly(number) => "{number}"
    :category(category) => "{category.name}"
  }))

  @use_count(count)
  var direct_size = 0, searched = List<Int>()
  for form in choice.forms {
    :exactly(number) = form.key else continue
    if 0 <= number < direct_count_limit {
      direct_size = max(direct_size, number + 1)
    } else {
      searched.push(number)
    }
  }

  searched.sort()
  pairs = if searched.is_empty() { 0 } else { @out.exact_counts(searched) }
  @out.byte(opcodes.by_count)
  @out.byte(u8(direct_size))
  categories = plural_rules.categories(@language().plurals)
  size = if searched.is_empty() { text_size(choice) } else { none }
  var branches = @start_branches(direct_size + categories.size, size, is_last)
  table = branches.choice
  for form in choice.forms {
    if form.key is :category(category) and not categories.has(category) {
      @check_only(form.parts)
      continue
    }

    start = @form(edit branches, form.parts, is_default: false)
    match form.key {
      :exactly(number) if 0 <= number < direct_size =>
        @out.set_entry(table, number, table.entry_for(start))
      :exactly(number) =>
        @out.set_exact_form(pairs, searched.partition_point(other => other < number), start)
      :category(category) => {
        slot = categories.find(category) else panic("the language has it")
        @out.set_entry(table, direct_size + slot, table.entry_for(start))
      }
    }
  }

  @default_form(edit branches, choice.otherwise, direct_size, opcodes.plural_mark)
  for small in 0..direct_size {
    if @out.entry(table, small) != 0 { continue }
    slot = direct_size + @symbols.plural_code[@language_id][small]
    @out.set_entry(table, small, @out.entry(table, slot))
  }

  branches.leaves
}

// A form for a category that the language lacks is checked, and left out.
fn Emitter.check_only(edit self, parts: [Part]) fails Problem {
  count = @count
  start = @out.start_step()
  @sequence(parts, is_last: true)
  @out.discard_from(start)
  @count = count
}

fn Emitter.by_case(edit self, choice: Choice<Text>, is_last: Bool) -> Bool fails Problem {
  if not @is_term { fail :case_outside_term }
  check_forms(:case, choice, @language().cases)
  @asks_case = true
  @out.byte(opcodes.by_case)
  @by_feature(choice, @symbols.languages[@language_id].cases, opcodes.case_mark, is_last)
}

fn Emitter.by_gender(edit self, noun: Noun, choice: Choice<Text>, is_last: Bool) -> Bool
    fails Problem {
  if noun is :parameter(name) and @kind_of(name) is :count | :text { fail :has_no_gender(name) }
  check_forms(:gender, choice, @language().genders)
  @out.byte(opcodes.by_gender)
  @out.operand(@noun(noun))
  @by_feature(choice, @symbols.languages[@language_id].genders, opcodes.gender_mark, is_last)
}

fn Emitter.by_feature(
  edit self,
  choice: Choice<Text>,
  declared: [Text],
  mark: u64,
  is_last: Bool,
) -> Bool fails Problem {
  slot_count = opcodes.first_declared_slot + declared.size
  var branches = @start_branches(slot_count, text_size(choice), is_last)
  for form in choice.forms {
    slot = opcodes.first_declared_slot + (declared.find(form.key) else panic("it was checked"))
    start = @form(edit branches, form.parts, is_default: false)
    @out.set_entry(branches.choice, slot, branches.choice.entry_for(start))
  }

  @default_form(edit branches, choice.otherwise, opcodes.no_feature_slot, mark)
  branches.leaves
}

// Returns what a choice's forms take as texts, if they're nothing else.
fn text_size<K>(choice: Choice<K>) -> Size? {
  var size = try text_size_of(choice.otherwise)
  for form in choice.forms { size += try text_size_of(form.parts) }
  size
}

fn text_size_of(parts: [Part]) -> Size? {
  var size: Size = 1
  for part in parts {
    :text(words) = part else return none
    size += words.size
  }

  size
}

// Returns the operand for a case or a gender, which has to be one that the language declared.
fn feature(name: Text?, names: Names, declared: [Text]) -> Size fails Problem {
  given = name else return opcodes.no_feature
  check_declared(names.kind, given, declared)
  names.id(given) + 1
}

fn check_forms(kind: NameKind, choice: Choice<Text>, declared: [Text]) fails Problem {
  check_distinct(:form, choice.forms.map(form => form.key))
  for form in choice.forms { check_declared(kind, form.key, declared) }
}

fn check_declared(kind: NameKind, name: Str, declared: [Text]) fails Problem {
  if not declared.has(name) { fail :unknown(kind, name) }
}

fn Emitter.use_count(edit self, name: Str) fails Problem {
  if @kind_of(name) is not :count { fail :not_a_count(name) }
  index = @index_of(name)
  if @count != index { @out.instruction(opcodes.use_count, [index]) }
  @count = index
}

fn Emitter.noun(self, noun: Noun) -> Size fails Problem {
  match noun {
    :term(name) => {
      _ = @symbols.term_translation(@language_id, name)
      opcodes.term_noun(@symbols.term_names.id(name))
    }
    :parameter(name) => opcodes.argument_noun(@index_of(name))
  }
}

fn Emitter.index_of(self, parameter: Str) -> Size fails Problem {
  @parameters.find_where(((name, _)) => name == parameter) else fail :unknown(:parameter, parameter)
}

fn Emitter.kind_of(self, parameter: Str) -> ParameterKind fails Problem {
  @parameters[@index_of(parameter)].1
}
