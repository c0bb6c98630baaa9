// Runs the routines of block/opcodes. Every read is checked, so no block can make it panic.

part of parley

// Terms that each repeat the next could otherwise keep one call busy for months.
const max_terms = 10_000

type TermCount = Int where 0 <= it <= max_terms

// This keeps a call to about a tenth of a second. A part takes at most 4 steps, and text one more
// for each 252 bytes, so 100,000 parts and 10 MB take under 442,000. The rest is for long rules.
const max_steps = 750_000

type StepCount = Int where 0 <= it <= max_steps

// What all the routines in a call of `Catalog.format` share, apart from the output.
type Machine {
  catalog: read Catalog,
  // The language that the caller asked for.
  player: read Language,
  arguments: [Argument],
  // Each entry that was followed is or-ed into this, for the sake of its marks.
  marks: u64 = 0,
  // The ids of the first term that was borrowed, and of its language.
  borrowed: (Size, Size)? = none,
  terms_left: TermCount = max_terms,
  steps_left: StepCount = max_steps,
  // A term that was asked for with a capital is running, and has written nothing yet.
  wants_capital: Bool = false,
  // Only a call that meets long rules spends time on setting this up.
  category_cache: CategoryCache? = none,
}
  claim if @category_cache is some(cache) { cache.is_true_of(@catalog) }

// `language` is the one that it's written in, which decides what its jump tables' slots mean.
// `start` is where its shape is, and `gender` is a feature operand.
data Term { language: read Language, start: Size, gender: Size }

// Does what `Catalog.format` does, for any message.
fn Catalog.interpret(
  self,
  player: Language,
  message: Size,
  signature: Signature,
  arguments: [Argument],
  edit buffer: [u8],
) -> Report {
  proved require @has(player)
  claim if succeeds { result.describes(buffer, old buffer) }
  claim if succeeds and @signs(message, signature) { @accepts(message, arguments) }
  spec answer = @answer(player.id, message, arguments)
  claim if @signs(message, signature) and @block.version != 1 {
    if succeeds { @delivers(answer, result, buffer, old buffer) } else { not is_sound(answer) }
  }

  proof signature_decides(self, message, signature, arguments)
  var count = 1, has_decimals = false
  if @signature_given(arguments, edit count) != signature {
    count = @check_arguments(message, arguments)
    if @block.version == 1 {
      return @interpret_version1(player, message, arguments, edit buffer)
    }

    has_decimals = arguments.any(argument => argument is :decimal(_, _))
  }

  var machine = Machine { catalog: self, player, arguments }, output = Output(buffer)
  var code =
    Code.find(@block.bytes, player.messages, message) else fail FormatError.untranslated_message
  id = code.operand()
  language = if id == player.id { player } else { @languages.get(id) else fail Damaged {} }
  (first, case, depth) = (Number(count), opcodes.no_feature, opcodes.max_term_depth)
  if has_decimals {
    output = machine.run_apart(code.at, language, first, case, depth, output, edit buffer)
  } else {
    machine.run(
      code.at,
      language,
      first,
      case,
      depth,
      may_have_places: false,
      may_want_capital: false,
      edit output,
      edit buffer,
    )
  }

  machine.report(output, edit buffer, language)
}

inline fn Machine.report(self, output: Output, edit buffer: [u8], language: Language) -> Report {
  spec answer = Answer { player: @player.id, written_in: language.id, whole: @reading(output) }
  proved require output.is_in(buffer)
  claim result.describes(buffer, output.original)
  claim @catalog.delivers(answer, result, buffer, output.original)

  written = output.finish(edit buffer)
  if (@marks % (1 << opcodes.mark_bits)) == 0 and @borrowed is none and language.id == @player.id {
    return Report { written, full_size: output.full_size, fallback: Fallback {} }
  }

  fallback = Fallback {
    message_from: @catalog.lender(language.id, @player.id),
    term_from: @borrowed.map(((term, lender)) => @catalog.borrowed_term(term, lender)),
    default_plural: (@marks & opcodes.plural_mark) != 0,
    default_case: (@marks & opcodes.case_mark) != 0,
    default_gender: (@marks & opcodes.gender_mark) != 0,
  }

  Report { written, full_size: output.full_size, fallback }
}

// Only a term that has steps or a capital, or a message that has decimals, takes a call. The rest
// are run inline.
fn Machine.run_apart(
  edit self,
  start: Size,
  language: Language,
  count: Number,
  case: Size,
  depth: Size,
  take output: Output,
  edit buffer: [u8],
) -> Output {
  decreases (depth, 3)
  spec frame = Frame { at: start, language: language.id, count, case, depth }
  spec whole = (old self).call().steps(frame, (old self).reading(old output))
  proved require @catalog.has(@player), @catalog.has(language), output.is_in(buffer)
  claim if succeeds {
    result.continues(old output, buffer) and whole == @reading(result)
  } else {
    not is_writable(whole)
  }

  var longer = output
  @run(
    start,
    language,
    count,
    case,
    depth,
    may_have_places: true,
    may_want_capital: true,
    edit longer,
    edit buffer,
  )
  longer
}

// `case` is a feature operand, and `depth` is how many terms may run inside this routine.
// `may_have_places` and `may_want_capital` are always constants, so that the copy for most messages
// never tests for either.
inline fn Machine.run(
  edit self,
  start: Size,
  language: Language,
  first_count: Number,
  case: Size,
  depth: Size,
  may_have_places: Bool,
  may_want_capital: Bool,
  edit output: Output,
  edit buffer: [u8],
) {
  decreases (depth, 2)
  spec frame = Frame { at: start, language: language.id, count: first_count, case, depth }
  spec whole = (old self).call().steps(frame, (old self).reading(old output))
  proved require @catalog.has(@player), @catalog.has(language), output.is_in(buffer)
  proved require may_want_capital or not @wants_capital
  claim if succeeds {
    output.continues(old output, buffer) and whole == @reading(output)
  } else {
    not (is_writable(whole) and (may_have_places or has_no_decimal(@arguments)))
  }

  spec call = @call()
  bytes = @catalog.block.bytes[..]
  var code = Code { bytes, at: start }, count = first_count
  loop {
    // Reading on from here, after what the buffer has so far, gives the whole.
    invariant output.continues(old output, buffer), may_want_capital or not @wants_capital
    invariant whole == call.steps(Frame { ..frame, at: code.at, count }, @reading(output))

    spec here = Frame { ..frame, at: code.at, count }
    @count_steps(1)
    spec earlier = @reading(output)
    code.check()
    words = code.text()
    if not words.is_empty() {
      @write(words, language, may_want_capital, edit output, edit buffer)
    }

    spec (operands, reading) = (Frame { ..here, at: code.at + 1 }, @reading(output))
    spec next = call.instruction(bytes[code.at], operands, reading)
    prove words == text_at(bytes, here.at)
    prove reading == earlier.write(words, language)
    prove whole
      == if bytes[code.at] == opcodes.end { some(reading) } else { call.go_on(here, next) }

    // A choice gives a slot, and every other step goes straight on to the next.
    slot = match code.byte() {
      opcodes.by_count => @count_slot(edit code, language, :plural, count)
      opcodes.by_ordinal => @count_slot(edit code, language, :ordinal, count)
      opcodes.by_case => language.case_slots.get(case) else fail Damaged {}
      opcodes.by_gender => {
        gender = @gender(bytes, Noun.unpack(code.operand()), language)
        language.gender_slots.get(gender) else fail Damaged {}
      }
      opcodes.end => return
      opcodes.next => continue
      opcodes.write_count => {
        if may_want_capital { @wants_capital = false }
        write_count(language, count, is_grouped: true, edit output, edit buffer)
        prove next == some((Frame { ..frame, at: code.at, count }, @reading(output)))
        continue
      }
      opcodes.write_ungrouped => {
        if may_want_capital { @wants_capital = false }
        write_count(language, count, is_grouped: false, edit output, edit buffer)
        prove next == some((Frame { ..frame, at: code.at, count }, @reading(output)))
        continue
      }
      opcodes.write_string => {
        @write(
          string_at(@arguments, code.operand()),
          language,
          may_want_capital,
          edit output,
          edit buffer,
        )
        prove next == some((Frame { ..frame, at: code.at, count }, @reading(output)))
        continue
      }
      opcodes.write_term => {
        @write_term(
          edit code,
          language,
          count,
          case,
          depth,
          may_want_capital,
          edit output,
          edit buffer,
        )
        continue
      }
      opcodes.write_capitalized => {
        (after, longer) =
          @write_capitalized(code.at, language, count, case, depth, output, edit buffer)
        code.at = after
        output = longer
        continue
      }
      opcodes.jump => {
        code.jump()
        continue
      }
      opcodes.far_jump => {
        code.far_jump()
        prove next == some((Frame { ..frame, at: code.at, count }, @reading(output)))
        continue
      }
      opcodes.use_count => {
        index = code.operand()
        count = if may_have_places {
          number_at(@arguments, index)
        } else {
          Number(count_at(@arguments, index))
        }

        prove next == some((Frame { ..frame, at: code.at, count }, @reading(output)))
        continue
      }
      opcodes.by_exact_count => {
        code.at = search_exact(bytes, code.at, count.as_count())
        continue
      }
      else => fail Damaged {}
    }

    prove next == choice_at(bytes, code.at, slot)
      .map(chosen => follow(operands, chosen, language, @reading(output)))
    entry = @choose(edit code, slot, language, may_want_capital, edit output, edit buffer)
    @mark(entry)
    prove next == some((Frame { ..frame, at: code.at, count }, @reading(output)))
  }
}

// `language` is that of the translation that holds the words.
inline fn Machine.write(
  edit self,
  words: [u8],
  language: Language,
  may_want_capital: Bool,
  edit output: Output,
  edit buffer: [u8],
) {
  spec further = (old self).reading(old output).write(words, language)
  proved require output.is_in(buffer), may_want_capital or not @wants_capital
  claim if succeeds {
    output.continues(old output, buffer) and further == @reading(output)
  } else {
    not further.is_writable()
  }

  if may_want_capital and @wants_capital and not words.is_empty() {
    @wants_capital = false
    output = output.with_capitalized(edit buffer, words, language.has_dotted_i)
  } else {
    output.write(edit buffer, words)
  }
}

inline fn write_count(
  language: Language,
  count: Number,
  is_grouped: Bool,
  edit output: Output,
  edit buffer: [u8],
) {
  spec shown = style_of(language).shown(count, is_grouped)
  proved require output.is_in(buffer)
  claim if succeeds {
    output.adds_number(old output, shown) and output.is_in(buffer)
  } else {
    not (old output).given.add(shown).is_writable
  }

  if language.style is some(style) {
    output = output.with_styled_number(edit buffer, style, count, is_grouped)
  } else if count.places != 0 {
    output = output.with_styled_number(edit buffer, plain_style, count, is_grouped)
  } else {
    proof number_styles.plain_count_is_decimal(count, is_grouped)
    output.write_plain_count(edit buffer, count.units)
  }
}

// Does what `write_term` does, with a capital. Also returns where the next step is.
fn Machine.write_capitalized(
  edit self,
  operands: Size,
  language: Language,
  count: Number,
  case: Size,
  depth: Size,
  take output: Output,
  edit buffer: [u8],
) -> (Size, Output) {
  decreases (depth, 1)
  spec frame = Frame { at: operands, language: language.id, count, case, depth }
  spec next = (old self).call().write_capitalized(frame, (old self).reading(old output))
  proved require @catalog.has(@player), @catalog.has(language), output.is_in(buffer)
  require operands <= @catalog.block.bytes.size - operand_room, reach <= @catalog.block.bytes.size
  claim if succeeds {
    result.1.continues(old output, buffer)
      and next == some((Frame { ..frame, at: result.0 }, @reading(result.1)))
  } else {
    not is_writable(next.map(((_, further)) => further))
  }

  var code = Code { bytes: @catalog.block.bytes, at: operands }, longer = output
  was_wanted = replace(edit @wants_capital, true)
  @write_term(
    edit code,
    language,
    count,
    case,
    depth,
    may_want_capital: true,
    edit longer,
    edit buffer,
  )

  // An empty term doesn't pass its own capital on, but a term around it may still want one.
  if not was_wanted { @wants_capital = false }
  (code.at, longer)
}

// `code` is at the instruction's operands.
inline fn Machine.write_term(
  edit self,
  edit code: Code,
  language: Language,
  count: Number,
  case: Size,
  depth: Size,
  may_want_capital: Bool,
  edit output: Output,
  edit buffer: [u8],
) {
  decreases (depth, 0)
  spec frame = Frame { at: (old code).at, language: language.id, count, case, depth }
  spec next = (old self).call().write_term(frame, (old self).reading(old output))
  proved require @catalog.has(@player),
    @catalog.has(language),
    output.is_in(buffer),
    code.bytes == @catalog.block.bytes
  proved require code.is_inside_step(), may_want_capital or not @wants_capital
  claim code.bytes == (old code).bytes
  claim if succeeds {
    output.continues(old output, buffer)
      and next == some((Frame { ..frame, at: code.at }, @reading(output)))
  } else {
    not is_writable(next.map(((_, further)) => further))
  }

  proof unfold @call().write_term(frame, @reading(output))
  bytes = code.bytes
  @count_terms(1)
  id = term_id(@arguments, Noun.unpack(code.operand()))
  term = @find_term(bytes, id, language)
  inflection = Inflection.unpack(code.operand())
  term_case = if inflection.case == opcodes.no_feature { case } else { inflection.case }
  term_count = if inflection.has_count { count } else { Number(1) }
  if bytes[term.start] == opcodes.has_steps {
    if depth == 0 { fail Damaged {} }

    // allow(deep-input): `depth` counts down from `max_term_depth`.
    output = @run_apart(
      term.start + 1,
      term.language,
      term_count,
      term_case,
      depth - 1,
      output,
      edit buffer,
    )
  } else {
    column = @category_slot(term.language, :plural, term_count)
    if term.language.tally_distances.get(id) is some(distance) and distance != 0 {
      @count_terms(tally(bytes, term, distance, column, term_case))
    }

    entry =
      @write_declined(bytes, term, column, term_case, may_want_capital, edit output, edit buffer)
    @mark(entry)
  }
}

// Comes before so many terms are written.
inline fn Machine.count_terms(edit self, count: u8) fails FormatError {
  if count > @terms_left { fail :too_long }
  @terms_left -= count
}

// Comes before so many steps are taken.
inline fn Machine.count_steps(edit self, count: Size) fails FormatError {
  if count > @steps_left { fail :too_long }
  @steps_left -= count
}

inline fn Machine.mark(edit self, entry: u64) {
  claim every output: Output { @reading(output) == (old self).reading(output).mark(entry) }

  @marks |= entry
}

// Reads a choice by count up to its style, and returns the slot to follow.
inline fn Machine.count_slot(
  edit self,
  edit code: Code,
  language: Language,
  kind: RuleKind,
  count: Number,
) -> Int {
  spec expected = count_slot_at((old code).bytes, (old code).at, language.rules(kind), count)
  proved require @catalog.has(language), code.is_inside_step()
  claim code.bytes == (old code).bytes and code.at == (old code).at + 1
  claim if succeeds { expected == result and 0 <= result < 512 }
  claim every output: Output {
    asked = (old self).reading(output).ask(language, kind, count)
    if succeeds { @reading(output) == asked } else { expected is none or not asked.is_writable() }
  }

  direct = code.byte()
  if count.places == 0 and 0 <= count.units < direct { return count.units }
  slot = direct + @category_slot(language, kind, count)
  if count.places == 0 { return slot }
  exact_slot(code, direct, language.rules(kind), count) else slot
}

// Returns the slot of a decimal's value, if that has an exact form.
//
// A count below `direct` has a slot even if it has no exact form, and then its entry is a copy of
// its category's. 1.0 can't follow that, as it may not have the category of 1. An exact form's
// entry is never such a copy, so comparing the two entries tells which it is.
fn exact_slot(take choice: Code, direct: u8, rules: RuleSet, number: Number) -> Int? fails Damaged {
  require choice.at < choice.bytes.size

  if number.as_count() is some(count) and 0 <= count < direct {
    category_slot = direct + rules.slot_of(Number(count))
    has_exact_form = choice.entry(count) != choice.entry(category_slot)
    if has_exact_form { return count }
  }

  none
}

// Follows a slot of the choice that `code` is at, and returns its entry.
inline fn Machine.choose(
  edit self,
  edit code: Code,
  slot: Int,
  language: Language,
  may_want_capital: Bool,
  edit output: Output,
  edit buffer: [u8],
) -> u64 {
  spec chosen = choice_at((old code).bytes, (old code).at, slot)
  spec earlier = (old self).reading(old output)
  proved require output.is_in(buffer), code.is_inside_step(), 0 <= slot < 1 << 50
  proved require may_want_capital or not @wants_capital
  claim code.bytes == (old code).bytes
  claim if succeeds {
    chosen is some(form)
      and code.at == form.next
      and result == form.entry
      and @reading(output) == earlier.write(form.text, language)
      and output.continues(old output, buffer)
  } else {
    not (chosen is some(form)
      and earlier.write(form.text, language).is_writable()
      and is_in_reach(code.bytes, form.next))
  }

  style = code.bytes[code.at]
  if style == opcodes.far_choice {
    entry = code.bytes.le64(code.at + 1 + 8 * slot) else fail Damaged {}
    code.skip(entry >> opcodes.mark_bits)
    return entry
  }

  entry = code.near_entry(1 + 2 * slot)
  var form = Code { bytes: code.bytes, at: code.at + Int(entry >> opcodes.mark_bits) }
  if style == opcodes.near_choice {
    code.at = form.at
  } else {
    form.check()
    @write(form.text(), language, may_want_capital, edit output, edit buffer)
    code.at += style
  }

  entry
}

// Returns how many other terms a declined one writes for this plural slot and case.
inline fn tally(bytes: [u8], term: Term, distance: u16, column: Size, case: Size) -> u8
    fails Damaged {
  row = term.language.case_slots.get(case) else fail Damaged {}
  cell = opcodes.tally_index(bytes[term.start], row, column)
  bytes.get(term.start + distance + cell) else fail Damaged {}
}

// Returns the entry of the ending that it wrote.
inline fn Machine.write_declined(
  edit self,
  bytes: [u8],
  term: Term,
  column: Size,
  case: Size,
  may_want_capital: Bool,
  edit output: Output,
  edit buffer: [u8],
) -> u64 {
  spec declined = if term.language.case_slots.get(case) is some(row) {
    declined_at(bytes, term.start, row, column)
  } else {
    none
  }

  spec earlier = (old self).reading(old output)
  proved require output.is_in(buffer), may_want_capital or not @wants_capital
  claim if succeeds {
    declined is some(form)
      and result == form.entry
      and @reading(output) == earlier.write_declined(form, term.language)
      and output.continues(old output, buffer)
  } else {
    not (declined is some(form) and earlier.write_declined(form, term.language).is_writable())
  }

  var code = Code { bytes, at: term.start }
  row_size = Int(code.byte())
  @write(code.text(), term.language, may_want_capital, edit output, edit buffer)
  row = term.language.case_slots.get(case) else fail Damaged {}
  entry = code.near_entry(row * row_size + 2 * column)
  code.at += Int(entry >> opcodes.mark_bits)
  code.check()
  @write(code.text(), term.language, may_want_capital, edit output, edit buffer)
  entry
}

inline fn count_at(arguments: [Argument], index: Int) -> Int fails Damaged {
  some(:count(count)) = arguments.get(index) else fail Damaged {}
  count
}

inline fn number_at(arguments: [Argument], index: Int) -> Number fails Damaged {
  some(:decimal(units, places)) =
    arguments.get(index) else return Number(count_at(arguments, index))
  Number(units, Places.of(places) else fail Damaged {})
}

inline fn string_at(arguments: [Argument], index: Size) -> Str fails Damaged {
  match arguments.get(index) {
    some(:text(string)) | some(:person(string, _)) => string
    else => fail Damaged {}
  }
}

inline fn term_id(arguments: [Argument], noun: Noun) -> Size fails Damaged {
  match noun {
    :term(id) => id
    :argument(index) if arguments.get(index) is some(:item(item)) => item.id.index
    :argument(_) => fail Damaged {}
  }
}

// Returns a person's gender as a feature operand, or none if the noun isn't a person.
inline fn person_gender(arguments: [Argument], noun: Noun) -> Int? {
  :argument(index) = noun else return none
  some(:person(_, gender)) = arguments.get(index) else return none
  if gender is some(known) { known.id.index + 1 } else { opcodes.no_feature }
}

inline fn Machine.gender(edit self, bytes: [u8], noun: Noun, language: Language) -> Int {
  if person_gender(@arguments, noun) is some(gender) { return gender }
  term = @find_term(bytes, term_id(@arguments, noun), language)
  @word_gender(term.gender)
}

// A word with no gender has the same slot in a choice as a person with none. Only the word is
// reported, so that slot's entry can't have the mark.
inline fn Machine.word_gender(edit self, gender: Size) -> Size {
  if gender == opcodes.no_feature { @mark(opcodes.gender_mark) }
  gender
}

// Finds a term, as text written in `language` should have it.
inline fn Machine.find_term(edit self, bytes: [u8], id: Size, language: Language) -> Term {
  spec found = (old self).call().term(id, language.id)
  proved require bytes == @catalog.block.bytes, @catalog.has(@player), @catalog.has(language)
  claim succeeds == (found is not none)
  claim if succeeds and found is some(header) {
    header == TermHeader {
      id,
      language: result.language.id,
      gender: result.gender,
      shape: result.start,
    }
      and @catalog.has(result.language)
      and @borrowed == Reading { borrowed: old @borrowed }.note(header, language.id).borrowed
  }

  var code = @term_code(bytes, id, language)
  written_in = @term_language(id, code.operand(), language)
  gender = code.operand()
  Term { language: written_in, start: code.at, gender }
}

inline fn Machine.term_code(self, bytes: [u8], id: Size, language: Language) -> Code {
  from bytes

  // A borrowed message can be given an item that only the player's own language names.
  found = Code.find(bytes, language.terms, id) else Code.find(bytes, @player.terms, id)
  found else fail FormatError.untranslated_item(TermId { id: @catalog.id_at(id) })
}

// Returns the language that a term is written in, and notes if that isn't the one `around` it.
inline fn Machine.term_language(
  edit self,
  term: Size,
  id: Size,
  around: Language,
) -> read Language {
  if id == around.id { return around }
  if @borrowed is none { @borrowed = (term, id) }
  @catalog.languages.get(id) else fail Damaged {}
}

inline fn Catalog.lender(self, written_in: Size, player: Size) -> LanguageId? {
  if written_in == player { none } else { LanguageId { id: @id_at(written_in) } }
}

inline fn Catalog.borrowed_term(self, term: Size, lender: Size) -> (TermId, LanguageId) {
  (TermId { id: @id_at(term) }, LanguageId { id: @id_at(lender) })
}
