// Writes a routine's words and its count, and gives a capital to the first words after it's asked
// for.

part of parley

// `routine` is the one that holds the words, whose language decides their capital.
inline fn Machine.write(
  edit self,
  words: [u8],
  routine: Routine,
  edit output: Output,
  edit buffer: [u8],
) {
  spec further = (old self).reading(old output).write(words, routine.language)
  proved require output.is_in(buffer), @can_write_in(routine)
  claim if succeeds {
    output.continues(old output, buffer) and further == @reading(output)
  } else {
    not further.is_writable()
  }

  if routine.is_general and @wants_capital and not words.is_empty() {
    @wants_capital = false
    output = output.with_capitalized(edit buffer, words, routine.language.has_dotted_i)
  } else {
    output.write(edit buffer, words)
  }
}

// A number uses up a capital that's wanted, and stays as it is.
inline fn Machine.write_count(
  edit self,
  routine: Routine,
  is_grouped: Bool,
  edit output: Output,
  edit buffer: [u8],
) {
  spec shown = style_of(routine.language).shown(routine.count, is_grouped)
  proved require output.is_in(buffer)
  claim if succeeds {
    output.adds_number(old output, shown) and output.is_in(buffer)
  } else {
    not (old output).given.add(shown).is_writable
  }

  if routine.is_general { @wants_capital = false }
  count = routine.count
  if routine.language.style is some(style) {
    output = output.with_styled_number(edit buffer, style, count, is_grouped)
  } else if count.places != 0 {
    output = output.with_styled_number(edit buffer, plain_style, count, is_grouped)
  } else {
    proof number_styles.plain_count_is_decimal(count, is_grouped)
    output.write_plain_count(edit buffer, count.units)
  }
}

// Does what `write_term` does, with a capital. Also returns where the next step is.
fn Machine.write_capitalized(
  edit self,
  operands: Size,
  routine: Routine,
  take output: Output,
  edit buffer: [u8],
) -> (Size, Output) {
  decreases (routine.depth, 1)
  spec frame = routine.frame(operands)
  spec next = (old self).call().write_capitalized(frame, (old self).reading(old output))
  proved require @knows(routine), output.is_in(buffer)
  require operands <= @catalog.block.bytes.size - operand_room, reach <= @catalog.block.bytes.size
  claim if succeeds {
    result.1.continues(old output, buffer)
      and next == some((Frame { ..frame, at: result.0 }, @reading(result.1)))
  } else {
    not is_writable(next.map(((_, further)) => further))
  }

  var code = Code { bytes: @catalog.block.bytes, at: operands }, longer = output
  was_wanted = replace(edit @wants_capital, true)
  @write_term(edit code, routine.as_general(), edit longer, edit buffer)

  // An empty term doesn't pass its own capital on, but a term around it may still want one.
  if not was_wanted { @wants_capital = false }
  (code.at, longer)
}
