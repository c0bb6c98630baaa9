// Finds the translation of a term that a text should have, and writes it.

part of parley

// `language` is the one that it's written in, which decides what its jump tables' slots mean.
// `start` is where its shape is, and `gender` is a feature operand.
data Term { language: read Language, start: Size, gender: Size }

// Finds a term, as text written in `language` should have it.
inline fn Machine.find_term(edit self, bytes: [u8], id: Size, language: Language) -> Term {
  spec found = (old self).call().term(id, language.id)
  proved require bytes == @catalog.block.bytes, @catalog.has(@player), @catalog.has(language)
  claim succeeds == (found is not none)
  claim if succeeds and found is some(header) {
    header == TermHeader {
      id,
      language: result.language.id,
      gender: result.gender,
      shape: result.start,
    }
      and @catalog.has(result.language)
      and @borrowed == Reading { borrowed: old @borrowed }.note(header, language.id).borrowed
  }

  var code = @term_code(bytes, id, language)
  written_in = @term_language(id, code.operand(), language)
  gender = code.operand()
  Term { language: written_in, start: code.at, gender }
}

inline fn Machine.term_code(self, bytes: [u8], id: Size, language: Language) -> Code {
  from bytes

  // A borrowed message can be given an item that only the player's own language names.
  found = Code.find(bytes, language.terms, id) else Code.find(bytes, @player.terms, id)
  found else fail FormatError.untranslated_item(TermId { id: @catalog.id_at(id) })
}

// Returns the language that a term is written in, and notes if that isn't the one `around` it.
inline fn Machine.term_language(
  edit self,
  term: Size,
  id: Size,
  around: Language,
) -> read Language {
  if id == around.id { return around }
  if @borrowed is none { @borrowed = (term, id) }
  @catalog.languages.get(id) else fail Damaged {}
}

// `code` is at the instruction's operands.
inline fn Machine.write_term(
  edit self,
  edit code: Code,
  routine: Routine,
  edit output: Output,
  edit buffer: [u8],
) {
  decreases (routine.depth, 0)
  spec frame = routine.frame((old code).at)
  spec next = (old self).call().write_term(frame, (old self).reading(old output))
  proved require @knows(routine), output.is_in(buffer), code.bytes == @catalog.block.bytes
  proved require code.is_inside_step(), @can_write_in(routine)
  claim code.bytes == (old code).bytes
  claim if succeeds {
    output.continues(old output, buffer)
      and next == some((Frame { ..frame, at: code.at }, @reading(output)))
  } else {
    not is_writable(next.map(((_, further)) => further))
  }

  proof unfold @call().write_term(frame, @reading(output))
  bytes = code.bytes
  @count_terms(1)
  id = term_id(@arguments, Noun.unpack(code.operand()))
  term = @find_term(bytes, id, routine.language)
  inner = routine.passing_to(term, Inflection.unpack(code.operand()))
  if bytes[term.start] == opcodes.has_steps {
    if routine.depth == 0 { fail Damaged {} }
    deeper = Routine { ..inner, depth: routine.depth - 1 }

    // allow(deep-input): `depth` counts down from `max_term_depth`.
    output = @run_general(term.start + 1, deeper, output, edit buffer)
  } else {
    column = @category_slot(term.language, :plural, inner.count)
    if term.language.tally_distances.get(id) is some(distance) and distance != 0 {
      @count_terms(tally(bytes, term, distance, column, inner.case))
    }

    entry = @write_declined(bytes, term.start, column, inner, edit output, edit buffer)
    @mark(entry)
  }
}

// A term has its own language, this routine's count or else 1, and a named case or else this one's.
inline fn Routine.passing_to(self, term: Term, inflection: Inflection) -> Routine {
  Routine {
    ..self,
    language: term.language,
    count: if inflection.has_count { @count } else { Number(1) },
    case: if inflection.case == opcodes.no_feature { @case } else { inflection.case },
  }
}

// Returns how many other terms a declined one writes for this plural slot and case.
inline fn tally(bytes: [u8], term: Term, distance: u16, column: Size, case: Size) -> u8
    fails Damaged {
  row = term.language.case_slots.get(case) else fail Damaged {}
  cell = opcodes.tally_index(bytes[term.start], row, column)
  bytes.get(term.start + distance + cell) else fail Damaged {}
}

// Writes the term that `routine` stands for, whose shape is at `start`. Returns the entry of the
// ending that it wrote.
inline fn Machine.write_declined(
  edit self,
  bytes: [u8],
  start: Size,
  column: Size,
  routine: Routine,
  edit output: Output,
  edit buffer: [u8],
) -> u64 {
  spec declined = if routine.language.case_slots.get(routine.case) is some(row) {
    declined_at(bytes, start, row, column)
  } else {
    none
  }

  spec earlier = (old self).reading(old output)
  proved require output.is_in(buffer), @can_write_in(routine)
  claim if succeeds {
    declined is some(form)
      and result == form.entry
      and @reading(output) == earlier.write_declined(form, routine.language)
      and output.continues(old output, buffer)
  } else {
    not (declined is some(form) and earlier.write_declined(form, routine.language).is_writable())
  }

  var code = Code { bytes, at: start }
  row_size = Int(code.byte())
  @write(code.text(), routine, edit output, edit buffer)
  row = routine.language.case_slots.get(routine.case) else fail Damaged {}
  entry = code.near_entry(row * row_size + 2 * column)
  code.at += Int(entry >> opcodes.mark_bits)
  code.check()
  @write(code.text(), routine, edit output, edit buffer)
  entry
}
