// What a block says, by a plain reading of block/opcodes. `Catalog.format` is proved to give this.
//
// There's no buffer here, and none of the machine's shortcuts. A function returns none where the
// block is damaged, or lacks a translation.

part of parley

// The whole text so far, and what has stood in for missing wording.
spec data Reading {
  said: Transcript = Transcript {},
  // How many times a term has been written, and a step taken. The reading itself has no limit.
  terms: Int = 0,
  steps: Int = 0,
  // What long rules have been asked, and would take no steps to be asked again.
  remembered: List<CategoryQuery> = [],
  // The ids of the first term that was borrowed, and of its language.
  borrowed: (Size, Size)? = none,
  default_plural: Bool = false,
  default_case: Bool = false,
  default_gender: Bool = false,
  // A term that was asked for with a capital is being read, and has no text yet.
  wants_capital: Bool = false,
}

// `language` is that of the translation that holds the words.
spec fn Reading.write(self, words: [u8], language: Language) -> Reading {
  if words.is_empty() { return self }
  @write_as_is(if @wants_capital { capitalized(words, language.has_dotted_i) } else { words })
}

spec fn Reading.write_as_is(self, piece: [u8]) -> Reading {
  Reading { ..self, said: @said.add(piece), wants_capital: false }
}

// A number takes no capital even if its style has letters, since it has to read back.
spec fn Reading.write_number(self, shown: [u8]) -> Reading {
  Reading { ..self, said: @said.add_number(shown), wants_capital: false }
}

spec fn Reading.write_declined(self, form: Declension, language: Language) -> Reading {
  @write(form.stem, language).write(form.ending, language)
}

spec fn Reading.count(self, terms: Int) -> Reading { Reading { ..self, terms: @terms + terms } }

spec fn Reading.step(self) -> Reading { Reading { ..self, steps: @steps + 1 } }

// Counts the steps that it takes to find a number's category.
spec fn Reading.ask(self, language: Language, kind: RuleKind, number: Number) -> Reading {
  steps = language.rules(kind).steps_for(number)
  query = CategoryQuery { language: language.id, kind, number }
  if steps == 0 or @remembered.has(query) { return self }
  remembered = @remembered[..min(@remembered.size, 63)] + [query]
  Reading { ..self, steps: @steps + steps, remembered }
}

spec fn Reading.is_within_limits(self) -> Bool { @terms <= 10_000 and @steps <= 750_000 }

spec fn Reading.is_writable(self) -> Bool { @said.is_writable and @is_within_limits() }

// Reading on never makes a text writable again, and leaves a capital wanted only if it already was
// and nothing has been written.
spec fn Reading.follows(self, earlier: Reading) -> Bool {
  (earlier.is_writable() or not @is_writable())
    and if @wants_capital { earlier.wants_capital and @said == earlier.said }
}

spec fn Reading.mark(self, entry: u64) -> Reading {
  Reading {
    ..self,
    default_plural: @default_plural or (entry & opcodes.plural_mark) != 0,
    default_case: @default_case or (entry & opcodes.case_mark) != 0,
    default_gender: @default_gender or (entry & opcodes.gender_mark) != 0,
  }
}

// Notes a term that was used in text of the language `around`.
spec fn Reading.note(self, term: TermHeader, around: Size) -> Reading {
  is_first_borrowed = term.language != around and @borrowed is none
  Reading { ..self, borrowed: if is_first_borrowed { (term.id, term.language) } else { @borrowed } }
}

// A routine that's being read. `language` is the one that it's written in, whose rules, style,
// cases and genders it uses. `depth` is how many terms may run inside it.
spec data Frame { at: Int, language: Size, count: Number, case: Int, depth: Int }

// `player` is the language that was asked for.
spec data Call { catalog: Catalog, player: Size?, arguments: [Argument] }

// What a message says to a player, and the language that it's written in.
spec data Answer { player: Size, written_in: Size, whole: Reading }

spec fn Catalog.answer(self, player: Size, message: Size, arguments: [Argument]) -> Answer? {
  if not @accepts(message, arguments) or player >= @languages.size { return none }
  start = try routine_at(@block.bytes, @languages[player].messages, message)
  (written_in, whole) = try Call { catalog: self, player, arguments }.message(start)
  Answer { player, written_in, whole }
}

spec fn is_sound(answer: Answer?) -> Bool { answer is some(found) and found.whole.is_writable() }

// The buffer, which was `original`, holds the answer's text or a cut of it that splits no number.
// The report has its full size, and just the fallbacks that it used. It took no more terms or steps
// than a call may write.
spec fn Catalog.delivers(
  self,
  answer: Answer?,
  report: Report,
  buffer: [u8],
  original: [u8],
) -> Bool {
  Answer { player, written_in, whole } = answer else return false
  checksum = @block.checksum
  fallback = Fallback {
    message_from: if written_in == player {
      none
    } else {
      LanguageId { id: Id { index: written_in, checksum } }
    },
    term_from: whole.borrowed.map(
      ((term, lender)) => (
        TermId { id: Id { index: term, checksum } },
        LanguageId { id: Id { index: lender, checksum } },
      )
    ),
    default_plural: whole.default_plural,
    default_case: whole.default_case,
    default_gender: whole.default_gender,
  }

  holds_text(buffer, original, report.written, whole.said.text)
    and whole.said.splits_no_number(report.written)
    and report.full_size == whole.said.text.size
    and report.fallback == fallback
    and whole.is_within_limits()
}

spec fn Call.message(self, start: Int) -> (Size, Reading)? {
  (language, at) = try operand_at(@catalog.block.bytes, start)
  if language >= @catalog.languages.size { return none }
  frame = Frame {
    at,
    language,
    count: Number(last_count(@arguments)),
    case: opcodes.no_feature,
    depth: opcodes.max_term_depth,
  }

  (language, try @steps(frame, Reading {}))
}

// Reads on to the end of a routine.
spec fn Call.steps(self, frame: Frame, so_far: Reading) -> Reading? {
  opaque

  decreases (max(frame.depth, 0), max(@catalog.block.bytes.size - frame.at, 0), 3)
  claim if result is not none { is_in_reach(@catalog.block.bytes, frame.at) }
  claim if result is some(whole) { whole.follows(so_far) }

  bytes = @catalog.block.bytes
  if not is_in_reach(bytes, frame.at) { return none }
  words = text_at(bytes, frame.at)
  reading = so_far.step().write(words, try @catalog.languages.get(frame.language))
  opcode = byte_at(bytes, frame.at + 1 + words.size)
  operands = Frame { ..frame, at: frame.at + 2 + words.size }
  if opcode == opcodes.end { return reading }
  (next, further) = try @instruction(opcode, operands, reading)
  @steps(Frame { ..frame, at: next.at, count: next.count }, further)
}

// The frame is at the instruction's operands.
spec fn Call.instruction(self, opcode: u8, frame: Frame, reading: Reading) -> (Frame, Reading)? {
  decreases (max(frame.depth, 0), 0, 2)
  claim if result is some((next, further)) { next.at >= frame.at and further.follows(reading) }

  bytes = @catalog.block.bytes
  language = try @catalog.languages.get(frame.language)
  match opcode {
    opcodes.next => (frame, reading)
    opcodes.write_count | opcodes.write_ungrouped => {
      is_grouped = opcode == opcodes.write_count
      (frame, reading.write_number(style_of(language).shown(frame.count, is_grouped)))
    }
    opcodes.write_string => {
      (index, at) = try operand_at(bytes, frame.at)
      match @arguments.get(index) {
        some(:text(words)) | some(:person(words, _)) =>
          (Frame { ..frame, at }, reading.write(words, language))
        else => none
      }
    }
    opcodes.write_term => @write_term(frame, reading)
    opcodes.write_capitalized => @write_capitalized(frame, reading)
    opcodes.use_count => {
      (index, at) = try operand_at(bytes, frame.at)
      count = match @arguments.get(index) {
        some(:count(units)) => Number(units)
        some(:decimal(units, places)) if 0 <= places <= 9 => Number(units, places)
        else => return none
      }

      (Frame { ..frame, at, count }, reading)
    }
    opcodes.jump => (Frame { ..frame, at: frame.at + near_word_at(bytes, frame.at) }, reading)
    opcodes.far_jump =>
      (Frame { ..frame, at: frame.at + (try far_word_at(bytes, frame.at)) }, reading)
    opcodes.by_exact_count =>
      (Frame { ..frame, at: try exact_form_at(bytes, frame.at, frame.count) }, reading)
    opcodes.by_count | opcodes.by_ordinal => {
      kind: RuleKind = if opcode == opcodes.by_ordinal { :ordinal } else { :plural }
      rules = if kind is :ordinal { language.ordinals } else { language.plurals }
      slot = try count_slot_at(bytes, frame.at, rules, frame.count)
      asked = reading.ask(language, kind, frame.count)
      follow(frame, try choice_at(bytes, frame.at + 1, slot), language, asked)
    }
    opcodes.by_case => follow(
      frame,
      try choice_at(bytes, frame.at, try language.case_slots.get(frame.case)),
      language,
      reading,
    )
    opcodes.by_gender => {
      (noun, at) = try operand_at(bytes, frame.at)
      (gender, noted) = try @gender(noun, frame.language, reading)
      follow(
        frame,
        try choice_at(bytes, at, try language.gender_slots.get(gender)),
        language,
        noted,
      )
    }
    else => none
  }
}

spec fn style_of(language: Language) -> Style {
  if language.style is some(style) { style } else { plain_style }
}

// If the term is empty, a capital is still wanted only if a term around it wanted one.
spec fn Call.write_capitalized(self, frame: Frame, reading: Reading) -> (Frame, Reading)? {
  decreases (max(frame.depth, 0), 0, 1)
  claim if result is some((next, further)) { next.at >= frame.at and further.follows(reading) }

  (next, further) = try @write_term(frame, Reading { ..reading, wants_capital: true })
  (next, Reading { ..further, wants_capital: further.wants_capital and reading.wants_capital })
}

spec fn Call.write_term(self, frame: Frame, reading: Reading) -> (Frame, Reading)? {
  opaque

  decreases (max(frame.depth, 0), 0, 0)
  claim if result is some((next, further)) { next.at >= frame.at and further.follows(reading) }

  bytes = @catalog.block.bytes
  (noun, after_noun) = try operand_at(bytes, frame.at)
  (inflection, at) = try operand_at(bytes, after_noun)
  term = try @term(try @term_id(noun), frame.language)
  noted = reading.note(term, frame.language).count(1)
  inner = frame.inside(term, inflection)
  if byte_at(bytes, term.shape) != opcodes.has_steps {
    language = try @catalog.languages.get(term.language)
    row = try language.case_slots.get(inner.case)
    column = language.plurals.plain_slot(inner.count)
    declined = try declined_at(bytes, term.shape, row, column)
    distance = language.tally_distances.get(term.id) else 0
    counted = noted.ask(language, :plural, inner.count)
      .count(try tally_at(bytes, term.shape, distance, row, column))
    return (Frame { ..frame, at }, counted.write_declined(declined, language).mark(declined.entry))
  }

  if frame.depth <= 0 { return none }
  (Frame { ..frame, at }, try @steps(inner, noted))
}

// A term has its own language, and the count and the case that it's given.
spec fn Frame.inside(self, term: TermHeader, inflection: Size) -> Frame {
  Frame {
    at: term.shape + 1,
    language: term.language,
    count: if inflection % 2 == 1 { @count } else { Number(1) },
    case: if inflection / 2 == opcodes.no_feature { @case } else { inflection / 2 },
    depth: @depth - 1,
  }
}

spec fn follow(
  frame: Frame,
  chosen: Chosen,
  language: Language,
  reading: Reading,
) -> (Frame, Reading) {
  (Frame { ..frame, at: chosen.next }, reading.write(chosen.text, language).mark(chosen.entry))
}

spec data TermHeader { id: Size, language: Size, gender: Size, shape: Int }

// Finds a term, for text that's written in the language `around`.
spec fn Call.term(self, id: Size, around: Size) -> TermHeader? {
  opaque

  bytes = @catalog.block.bytes
  (language, after_language) = try operand_at(bytes, try @term_start(id, around))
  (gender, shape) = try operand_at(bytes, after_language)
  if language >= @catalog.languages.size { return none }
  TermHeader { id, language, gender, shape }
}

// This is the only use of the player's language: to name what the text's own language can't.
spec fn Call.term_start(self, id: Size, around: Size) -> Int? {
  bytes = @catalog.block.bytes
  own = (try @catalog.languages.get(around)).terms
  if cell_at(bytes, own, id) != 0 { return routine_at(bytes, own, id) }
  routine_at(bytes, (try @catalog.languages.get(try @player)).terms, id)
}

spec fn Call.term_id(self, noun: Size) -> Size? {
  if noun % 2 == 0 { return noun / 2 }
  some(:item(item)) = @arguments.get(noun / 2) else return none
  item.id.index
}

// A word with no gender is reported, and a person with none isn't.
spec fn Call.gender(self, noun: Size, around: Size, reading: Reading) -> (Int, Reading)? {
  if noun % 2 == 1 and @arguments.get(noun / 2) is some(:person(_, gender)) {
    return (if gender is some(known) { known.id.index + 1 } else { opcodes.no_feature }, reading)
  }

  term = try @term(try @term_id(noun), around)
  default_gender = reading.default_gender or term.gender == opcodes.no_feature
  (term.gender, Reading { ..reading.note(term, around), default_gender })
}

// Where a choice leads, and the text that it writes on the way.
spec data Chosen { next: Int, text: [u8], entry: u64 }

spec fn choice_at(bytes: [u8], at: Int, slot: Int) -> Chosen? {
  opaque

  claim if result is some(chosen) { chosen.next >= at }

  style = byte_at(bytes, at)
  entry = try entry_at(bytes, at, slot)
  form = at + (entry >> opcodes.mark_bits)
  if style is opcodes.near_choice | opcodes.far_choice {
    return Chosen { next: form, text: [], entry }
  }

  if is_in_reach(bytes, form) {
    Chosen { next: at + style, text: text_at(bytes, form), entry }
  } else {
    none
  }
}

spec fn entry_at(bytes: [u8], choice: Int, slot: Int) -> u64? {
  if byte_at(bytes, choice) == opcodes.far_choice {
    far_word_at(bytes, choice + 1 + 8 * slot)
  } else {
    near_entry_at(bytes, choice + 1 + 2 * slot)
  }
}

// `at` is where the instruction's operands are. A decimal shares its value's exact form, but
// perhaps not its category. The value has an exact form just when its entry differs from its
// category's.
spec fn count_slot_at(bytes: [u8], at: Int, rules: RuleSet, number: Number) -> Int? {
  opaque

  size = Int(byte_at(bytes, at))
  if number.places == 0 {
    return opcodes.count_slot(size, number.units, rules.plain_slot(number))
  }

  if number.as_count() is some(count) and 0 <= count < size {
    of_category = try entry_at(bytes, at + 1, size + rules.plain_slot(Number(count)))
    if (try entry_at(bytes, at + 1, count)) != of_category { return count }
  }

  size + rules.plain_slot(number)
}

spec data Declension { stem: [u8], ending: [u8], entry: u64 }

// `row` and `column` are the slots of a case and a plural category.
spec fn declined_at(bytes: [u8], shape: Int, row: Int, column: Int) -> Declension? {
  opaque

  stem = text_at(bytes, shape + 1)
  table = shape + 2 + stem.size
  entry = try near_entry_at(bytes, table + row * byte_at(bytes, shape) + 2 * column)
  ending = table + (entry >> opcodes.mark_bits)
  if is_in_reach(bytes, ending) {
    Declension { stem, ending: text_at(bytes, ending), entry }
  } else {
    none
  }
}

spec fn tally_at(bytes: [u8], shape: Int, distance: Int, row: Int, column: Int) -> u8? {
  if distance == 0 { return 0 }
  bytes.get(shape + distance + row * (byte_at(bytes, shape) / 2) + column)
}

// `search_exact` has a claim of its own.
spec fn exact_form_at(bytes: [u8], at: Int, count: Number) -> Int? {
  if not is_in_reach(bytes, at) { return none }
  search_exact(bytes, at, count.as_count()) catch _ { return none }
}

// Returns where a row's routine for an id starts.
spec fn routine_at(bytes: [u8], row: Table, id: Size) -> Int? {
  start = try cell_at(bytes, row, id)
  if start != 0 and is_in_reach(bytes, start) { Int(start) } else { none }
}

spec fn cell_at(bytes: [u8], row: Table, id: Size) -> u64? {
  row.bits(bytes, id) catch _ { return none }
}

// Returns an operand, and where it ends.
spec fn operand_at(bytes: [u8], at: Int) -> (Size, Int)? {
  if byte_at(bytes, at) != opcodes.long_operand { return (byte_at(bytes, at), at + 1) }
  if not is_in_reach(bytes, at + 8) { return none }
  (Int((try far_word_at(bytes, at)) >> 8), at + 8)
}

spec fn near_entry_at(bytes: [u8], at: Int) -> u64? {
  if is_in_reach(bytes, at) { u64(near_word_at(bytes, at)) } else { none }
}

// A sound block has no code any nearer to its end, so what follows is always there to be read.
spec fn is_in_reach(bytes: [u8], at: Int) -> Bool { 0 <= at <= bytes.size - reach }

spec fn byte_at(bytes: [u8], at: Int) -> u8 { bytes.get(at) else 0 }

spec fn near_word_at(bytes: [u8], at: Int) -> u16 {
  if 0 <= at <= bytes.size - 2 { bytes.load_le16(at) } else { 0 }
}

spec fn far_word_at(bytes: [u8], at: Int) -> u64? {
  if 0 <= at <= bytes.size - 8 { bytes.load_le64(at) } else { none }
}

spec fn text_at(bytes: [u8], at: Int) -> [u8] {
  end = at + 1 + byte_at(bytes, at)
  if 0 <= at and end <= bytes.size { bytes[at + 1..end] } else { [] }
}
