// Finds the slot that a count or a gender has in a jump table, and follows it.

part of parley

// Reads a choice by count up to its style, and returns the slot to follow.
inline fn Machine.count_slot(
  edit self,
  edit code: Code,
  language: Language,
  kind: RuleKind,
  count: Number,
) -> Int {
  spec expected = count_slot_at((old code).bytes, (old code).at, language.rules(kind), count)
  proved require @catalog.has(language), code.is_inside_step()
  claim code.bytes == (old code).bytes and code.at == (old code).at + 1
  claim if succeeds { expected == result and 0 <= result < 512 }
  claim every output: Output {
    asked = (old self).reading(output).ask(language, kind, count)
    if succeeds { @reading(output) == asked } else { expected is none or not asked.is_writable() }
  }

  direct = code.byte()

  // A negative count wraps to a large one, which saves a test.
  if count.places == 0 and u64.wrap(count.units) < direct { return count.units }
  slot = direct + @category_slot(language, kind, count)
  if count.places == 0 { return slot }
  exact_slot(code, direct, language.rules(kind), count) else slot
}

// Returns the slot of a decimal's value, if that has an exact form.
//
// A count below `direct` has a slot even if it has no exact form, and then its entry is a copy of
// its category's. 1.0 can't follow that, as it may not have the category of 1. An exact form's
// entry is never such a copy, so comparing the two entries tells which it is.
fn exact_slot(take choice: Code, direct: u8, rules: RuleSet, number: Number) -> Int? fails Damaged {
  require choice.at < choice.bytes.size

  if number.as_count() is some(count) and 0 <= count < direct {
    category_slot = direct + rules.slot_of(Number(count))
    has_exact_form = choice.entry(count) != choice.entry(category_slot)
    if has_exact_form { return count }
  }

  none
}

inline fn Machine.gender(edit self, bytes: [u8], noun: Noun, language: Language) -> Int {
  if person_gender(@arguments, noun) is some(gender) { return gender }
  term = @find_term(bytes, term_id(@arguments, noun), language)
  @word_gender(term.gender)
}

// A word with no gender has the same slot in a choice as a person with none. Only the word is
// reported, so that slot's entry can't have the mark.
inline fn Machine.word_gender(edit self, gender: Size) -> Size {
  if gender == opcodes.no_feature { @mark(opcodes.gender_mark) }
  gender
}

// Follows a slot of the choice that `code` is at, and returns its entry.
inline fn Machine.choose(
  edit self,
  edit code: Code,
  slot: Int,
  routine: Routine,
  edit output: Output,
  edit buffer: [u8],
) -> u64 {
  spec chosen = choice_at((old code).bytes, (old code).at, slot)
  spec earlier = (old self).reading(old output)
  proved require output.is_in(buffer), code.is_inside_step(), 0 <= slot < 1 << 50
  proved require @can_write_in(routine)
  claim code.bytes == (old code).bytes
  claim if succeeds {
    chosen is some(form)
      and code.at == form.next
      and result == form.entry
      and @reading(output) == earlier.write(form.text, routine.language)
      and output.continues(old output, buffer)
  } else {
    not (chosen is some(form)
      and earlier.write(form.text, routine.language).is_writable()
      and is_in_reach(code.bytes, form.next))
  }

  style = code.bytes[code.at]
  if style == opcodes.far_choice {
    entry = code.bytes.le64(code.at + 1 + 8 * slot) else fail Damaged {}
    code.skip(entry >> opcodes.mark_bits)
    return entry
  }

  entry = code.near_entry(1 + 2 * slot)
  var form = Code { bytes: code.bytes, at: code.at + Int(entry >> opcodes.mark_bits) }
  if style == opcodes.near_choice {
    code.at = form.at
  } else {
    form.check()
    @write(form.text(), routine, edit output, edit buffer)
    code.at += style
  }

  entry
}
