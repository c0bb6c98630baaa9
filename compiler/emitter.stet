// Compiles one translation to a routine.

import ../block/opcodes { Inflection, Noun }
import ../source { Category, ParameterKind, RuleKind }
import ./assembler { Assembler }
import ./count_forms { CountForms, DirectSize, direct_count_limit }
import ./drafts { ChoiceHeader, Cursor, DraftNoun, Mention }
import ./mistakes { NameKind, Problem }
import ./symbols { Feature, Grammar, Parameter, Symbols }

// Compiles the drafts of one language.
pub type Emitter {
  symbols: read Symbols,
  language_id: Size,
  language: read Grammar,
  pub readonly out: Assembler = Assembler(),
  // The rest is about the draft that's being compiled.
  draft: Cursor,
  parameters: [Parameter] = [],
  is_term: Bool = false,
  pub readonly first_step: Size = 0,
  // It chooses by its case, or passes that down.
  pub readonly asks_case: Bool = false,
  // The parameter that's the machine's count at this point, unless that depends on an earlier
  // choice.
  count: Size? = none,
  // Scratch space.
  keys: List<Size> = [],
}

pub fn Emitter.new(symbols: Symbols, language_id: Size, shelf: [u8]) -> Emitter {
  draft = Cursor { bytes: shelf, at: 0 }
  Emitter { symbols, language_id, language: symbols.languages[language_id], draft }
}

// Each of these leaves the routine in `out`. `start` is the draft's `Header.body`.
pub fn Emitter.message(edit self, id: Size, start: Size) fails Problem {
  @parameters = @symbols.parameters[id]
  @is_term = false
  @routine(start)
}

pub fn Emitter.term(edit self, start: Size) fails Problem {
  @parameters = @symbols.term_parameters
  @is_term = true
  @asks_case = false
  @routine(start)
}

fn Emitter.routine(edit self, start: Size) fails Problem {
  for is_far in [false, true] {
    @draft.at = start
    @out.restart(is_far)
    @out.operand(@language_id)
    if @is_term {
      while @draft.optional() is not none {}
      gender = @draft.optional()
      @out.operand(@feature(:gender, gender, @language.genders))
      @out.byte(opcodes.has_steps)
    }

    @count = @parameters.find_last_where(parameter => parameter.kind is :count)
    @first_step = @out.start_step()
    @sequence(is_last: true)
    if not @out.is_too_long { return }
  }
}

// Where `is_last` is true, nothing follows in the routine, and the code ends by leaving it.
// allow(may-not-terminate): each call reads on through the draft, and nests as its Parts did.
fn Emitter.sequence(edit self, is_last: Bool) fails Problem {
  var has_left = false
  loop {
    match @draft.part() {
      :end => break
      :text(words) => @out.text(words)
      :show(name) => @show(name)
      :show_ungrouped(name) => @show_ungrouped(name)
      :name(mention) => @write_term(mention)
      :by_count(name, kind) => has_left = @by_count(name, kind, is_last)
      :by_case => has_left = @by_case(is_last)
      :by_gender(noun) => has_left = @by_gender(noun, is_last)
    }
  }

  if is_last and not has_left { @out.byte(opcodes.end) }
}

fn Emitter.show(edit self, name: Size) fails Problem {
  index = @index_of(name)
  match @parameters[index].kind {
    :count | :decimal => {
      @use_count(name)
      @out.instruction(opcodes.write_count)
    }
    :text | :person => @out.instruction(opcodes.write_string, [index])
    :item => {
      asked = Inflection { case: opcodes.no_feature, has_count: false }
      @out.instruction(opcodes.write_term, [Noun.argument(index).pack(), asked.pack()])
    }
  }
}

fn Emitter.show_ungrouped(edit self, name: Size) fails Problem {
  @use_count(name)
  @out.instruction(opcodes.write_ungrouped)
}

fn Emitter.write_term(edit self, mention: Mention) fails Problem {
  Mention { noun, count, case, has_capital } = mention
  if noun is :parameter(name) and @kind_of(name) is not :item { fail :not_an_item(@text_of(name)) }
  if count is some(name) { @use_count(name) }
  if case is none { @asks_case = true }
  asked = Inflection { case: @feature(:case, case, @language.cases), has_count: count is not none }
  opcode = if has_capital { opcodes.write_capitalized } else { opcodes.write_term }
  @out.instruction(opcode, [@noun(noun).pack(), asked.pack()])
}

// A choice whose forms are being written.
data Branches {
  choice: assembler.Choice,
  // Each form ends by leaving the routine.
  leaves: Bool,
  count_before: Size?,
  // All the forms so far leave the count as it was.
  keeps_count: Bool = true,
}

inline fn Emitter.start_branches(
  edit self,
  slot_count: Size,
  text_size: Size?,
  is_last: Bool,
) -> Branches {
  choice = @out.start_choice(slot_count, text_size)
  Branches { choice, leaves: is_last and not choice.is_text, count_before: @count }
}

// Compiles the next form, and returns where it starts.
inline fn Emitter.form(edit self, edit branches: Branches, is_default: Bool) -> Size fails Problem {
  start = @out.start_step()
  if branches.choice.is_text {
    while @draft.text_part() is some(words) { @out.add_to_step(words) }
    return start
  }

  @sequence(branches.leaves)
  if @count != branches.count_before { branches.keeps_count = false }
  @count = branches.count_before
  if not (branches.leaves or is_default) { @out.jump_to_end() }
  start
}

// Compiles the default form, which ends the choice, and returns its entry.
fn Emitter.default_form(edit self, edit branches: Branches) -> u64 fails Problem {
  start = @form(edit branches, is_default: true)
  entry = branches.choice.entry_for(start)
  if not branches.leaves { @out.end_choice(branches.choice) }
  if not branches.keeps_count { @count = none }
  entry
}

// A choice's exact counts. Those below `direct_size` have slots, and the rest are in rising order.
data ExactCounts { direct_size: DirectSize = 0, searched: List<Int> = [] }

// Reads a choice's keys, and checks that they differ.
fn Emitter.exact_counts(edit self, form_count: Size) -> ExactCounts fails Problem {
  var exact = ExactCounts {}, searched = Set<Int>()
  var has_category = [false; Category.all.size], has_direct = [false; direct_count_limit]
  for _ in 0..form_count {
    match @draft.count_key() {
      :category(category) => {
        if replace(edit has_category[Int(category)], true) { fail :repeated(:form, category.name) }
      }
      :exactly(count) if 0 <= count < direct_count_limit => {
        if replace(edit has_direct[count], true) { fail :repeated(:form, "{count}") }
        exact.direct_size = max(exact.direct_size, count + 1)
      }
      :exactly(count) => {
        if searched.has(count) { fail :repeated(:form, "{count}") }
        searched.add(count)
      }
    }
  }

  if not searched.is_empty() { exact.searched = searched.keys().sorted() }
  exact
}

// Like the other choices, this returns true if it has left the routine.
fn Emitter.by_count(edit self, name: Size, kind: RuleKind, is_last: Bool) -> Bool fails Problem {
  rules = @language.rules(kind)
  header = @draft.choice()
  ExactCounts { direct_size, searched } = @exact_counts(header.form_count)
  @use_count(name)
  pairs = if searched.is_empty() { 0 } else { @out.exact_counts(searched) }
  @out.byte(if kind is :plural { opcodes.by_count } else { opcodes.by_ordinal })
  @out.byte(u8(direct_size))
  var branches = @start_branches(
    direct_size + rules.categories.size,
    if searched.is_empty() { header.text_size } else { none },
    is_last and header.ends_sequence,
  )

  table = branches.choice
  var keys = Cursor { bytes: @draft.bytes, at: header.keys }, forms = CountForms { direct_size }
  for _ in 0..header.form_count {
    key = keys.count_key()
    if key is :category(category) and not rules.categories.has(category) {
      fail :unnamed_category(kind, category)
    }

    start = @form(edit branches, is_default: false)
    match key {
      :category(category) => forms.by_category[Int(category)] = table.entry_for(start)
      :exactly(count) if 0 <= count < direct_size => forms.exact[count] = table.entry_for(start)
      :exactly(count) =>
        @out.set_exact_form(pairs, searched.partition_point(other => other < count), start)
    }
  }

  forms.otherwise = @default_form(edit branches)
  forms.write(edit @out, table, rules)
  branches.leaves
}

fn Emitter.by_case(edit self, is_last: Bool) -> Bool fails Problem {
  if not @is_term { fail :case_outside_term }
  header = @feature_choice(:case, @language.cases)
  @asks_case = true
  @out.byte(opcodes.by_case)
  @by_feature(:case, header, @language.cases, is_last)
}

fn Emitter.by_gender(edit self, noun: DraftNoun, is_last: Bool) -> Bool fails Problem {
  if noun is :parameter(name) and @kind_of(name) is :count | :decimal | :text {
    fail :has_no_gender(@text_of(name))
  }

  header = @feature_choice(:gender, @language.genders)
  @out.byte(opcodes.by_gender)
  @out.operand(@noun(noun).pack())
  @by_feature(:gender, header, @language.genders, is_last)
}

// Reads a choice up to its forms, and checks that their keys differ and were declared.
fn Emitter.feature_choice(edit self, kind: NameKind, declared: [Feature]) -> ChoiceHeader
    fails Problem {
  header = @draft.choice()
  @keys.clear()
  for _ in 0..header.form_count {
    key = @draft.number()
    if @keys.has(key) { fail :repeated(:form, @text_of(key)) }
    @keys.push(key)
  }

  for key in @keys { _ = @position_of(kind, key, declared) }
  header
}

fn Emitter.by_feature(
  edit self,
  kind: NameKind,
  header: ChoiceHeader,
  declared: [Feature],
  is_last: Bool,
) -> Bool fails Problem {
  slot_count = opcodes.first_declared_slot + declared.size
  var branches = @start_branches(slot_count, header.text_size, is_last and header.ends_sequence)
  var keys = Cursor { bytes: @draft.bytes, at: header.keys }
  for _ in 0..header.form_count {
    slot = opcodes.first_declared_slot + @position_of(kind, keys.number(), declared)
    start = @form(edit branches, is_default: false)
    @out.set_entry(branches.choice, slot, branches.choice.entry_for(start))
  }

  // The default stands in for each feature that has no form of its own.
  otherwise = @default_form(edit branches)
  mark = if kind is :case { opcodes.case_mark } else { opcodes.gender_mark }
  @out.set_entry(branches.choice, opcodes.no_feature_slot, otherwise)
  for slot in opcodes.no_feature_slot + 1..slot_count {
    if @out.entry(branches.choice, slot) == 0 {
      @out.set_entry(branches.choice, slot, otherwise | mark)
    }
  }

  branches.leaves
}

// Returns the operand for a case or a gender, which has to be one that the language declared.
fn Emitter.feature(self, kind: NameKind, name: Size?, declared: [Feature]) -> Size fails Problem {
  given = name else return opcodes.no_feature
  declared[@position_of(kind, given, declared)].id + 1
}

inline fn Emitter.position_of(self, kind: NameKind, name: Size, declared: [Feature]) -> Size
    fails Problem {
  declared.find_where(feature => feature.name == name) else fail :unknown(kind, @text_of(name))
}

fn Emitter.use_count(edit self, name: Size) fails Problem {
  index = @index_of(name)
  if @parameters[index].kind is not :count | :decimal { fail :not_a_count(@text_of(name)) }
  if @count != index { @out.instruction(opcodes.use_count, [index]) }
  @count = index
}

// Turns a draft's noun into an operand.
fn Emitter.noun(self, noun: DraftNoun) -> Noun fails Problem {
  match noun {
    :parameter(name) => :argument(@index_of(name))
    :term(name) => {
      (id, _) = @symbols.find_term(@language_id, name)
      :term(id)
    }
  }
}

inline fn Emitter.index_of(self, name: Size) -> Size fails Problem {
  @parameters.find_where(parameter => parameter.name == name)
    else fail :unknown(:parameter, @text_of(name))
}

fn Emitter.kind_of(self, name: Size) -> ParameterKind fails Problem {
  @parameters[@index_of(name)].kind
}

fn Emitter.text_of(self, name: Size) -> Text { @symbols.meanings[name].name }
