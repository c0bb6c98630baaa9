// Shows that asking for a capital changes the first code point of a term's text, and nothing else.

part of parley

// The term is found or not just as it is without a capital. It writes as many terms, reports the
// same fallbacks, and leaves no capital for the text that follows it.
pub proof fn capital_changes_only_the_start(call: Call, frame: Frame, reading: Reading) {
  claim match (call.write_capitalized(frame, reading), call.write_term(frame, reading)) {
    (some((next, asked)), some((plain_next, plain))) => next == plain_next
      and Reading { ..asked, said: plain.said } == plain
      and differ_only_at(asked.said.text, plain.said.text, reading.said.text.size)
    (none, none) => true
    else => false
  }

  term_reads_alike(
    call,
    frame,
    Reading { ..reading, wants_capital: true },
    reading,
    reading.said.text.size,
  )
}

// Two texts are the same, but perhaps for the code point that each has at `start`.
spec fn differ_only_at(one: [u8], other: [u8], start: Int) -> Bool {
  opaque

  if one == other { return true }
  if not 0 <= start < min(one.size, other.size) { return false }
  (end, other_end) = (start + utf8_width(one[start]), start + utf8_width(other[start]))
  end <= one.size
    and other_end <= other.size
    and one[..start] == other[..start]
    and one[end..] == other[other_end..]
}

// Compares two readings of a term whose text begins at `start`, with and without its capital.
spec fn are_alike(asked: Reading, plain: Reading, start: Int) -> Bool {
  Reading { ..asked, said: plain.said, wants_capital: plain.wants_capital } == plain
    and 0 <= start <= plain.said.text.size
    and differ_only_at(asked.said.text, plain.said.text, start)
    and (asked.wants_capital == plain.wants_capital
      or asked.said.text.size == plain.said.text.size == start)
}

spec fn lead_alike(asked: (Frame, Reading)?, plain: (Frame, Reading)?, start: Int) -> Bool {
  (next, further) = asked else return plain is none
  plain is some((plain_next, plain_further))
    and next == plain_next
    and are_alike(further, plain_further, start)
}

proof fn words_read_alike(
  words: [u8],
  language: Language,
  asked: Reading,
  plain: Reading,
  start: Int,
) {
  require are_alike(asked, plain, start)
  claim are_alike(asked.write(words, language), plain.write(words, language), start)
}

proof fn steps_read_alike(call: Call, frame: Frame, asked: Reading, plain: Reading, start: Int) {
  require are_alike(asked, plain, start)
  decreases (max(frame.depth, 0), max(call.catalog.block.bytes.size - frame.at, 0), 2)
  claim match call.steps(frame, asked) {
    some(whole) =>
      call.steps(frame, plain) is some(plain_whole) and are_alike(whole, plain_whole, start)
    none => call.steps(frame, plain) is none
  }

  bytes = call.catalog.block.bytes
  words = text_at(bytes, frame.at)
  operands = Frame { ..frame, at: frame.at + 2 + words.size }
  opcode = byte_at(bytes, operands.at - 1)
  if is_in_reach(bytes, frame.at) and call.catalog.languages.get(frame.language) is some(language) {
    (longer, plain_longer) =
      (asked.step().write(words, language), plain.step().write(words, language))
    instruction_reads_alike(call, opcode, operands, longer, plain_longer, start)
    if call.instruction(opcode, operands, longer) is some((next, further))
        and call.instruction(opcode, operands, plain_longer) is some((_, plain_further)) {
      rest = Frame { ..frame, at: next.at, count: next.count }
      steps_read_alike(call, rest, further, plain_further, start)
    }
  }
}

proof fn instruction_reads_alike(
  call: Call,
  opcode: u8,
  frame: Frame,
  asked: Reading,
  plain: Reading,
  start: Int,
) {
  require are_alike(asked, plain, start)
  decreases (max(frame.depth, 0), 0, 1)
  claim lead_alike(
    call.instruction(opcode, frame, asked),
    call.instruction(opcode, frame, plain),
    start,
  )

  bytes = call.catalog.block.bytes
  language = call.catalog.languages.get(frame.language) else return
  match opcode {
    // These two are the induction on the depth.
    opcodes.write_term => term_reads_alike(call, frame, asked, plain, start)
    opcodes.write_capitalized => term_reads_alike(
      call,
      frame,
      Reading { ..asked, wants_capital: true },
      Reading { ..plain, wants_capital: true },
      start,
    )
    opcodes.by_gender => {
      (noun, at) = operand_at(bytes, frame.at) else return
      (gender, _) = call.gender(noun, frame.language, plain) else return
      slot = language.gender_slots.get(gender) else return
      chosen = choice_at(bytes, at, slot) else return
      words_read_alike(chosen.text, language, asked, plain, start)
    }
    else => {}
  }
}

proof fn term_reads_alike(call: Call, frame: Frame, asked: Reading, plain: Reading, start: Int) {
  require are_alike(asked, plain, start)
  decreases (max(frame.depth, 0), 0, 0)
  claim lead_alike(call.write_term(frame, asked), call.write_term(frame, plain), start)

  bytes = call.catalog.block.bytes
  (noun, after_noun) = operand_at(bytes, frame.at) else return
  (inflection, _) = operand_at(bytes, after_noun) else return
  id = call.term_id(noun) else return
  term = call.term(id, frame.language) else return
  inner = frame.inside(term, inflection)
  if byte_at(bytes, term.shape) != opcodes.has_steps {
    language = call.catalog.languages.get(term.language) else return
    row = language.case_slots.get(inner.case) else return
    form = declined_at(bytes, term.shape, row, language.plurals.plain_slot(inner.count)) else return
    words_read_alike(form.stem, language, asked, plain, start)
    words_read_alike(
      form.ending,
      language,
      asked.write(form.stem, language),
      plain.write(form.stem, language),
      start,
    )
  } else if frame.depth > 0 {
    steps_read_alike(
      call,
      inner,
      asked.note(term, frame.language).count(1),
      plain.note(term, frame.language).count(1),
      start,
    )
  }
}
