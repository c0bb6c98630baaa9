// Runs the routines of block/opcodes. Every read is checked, so no block can make it panic.

part of parley

// What all the routines in a call of `Catalog.format` share, apart from the output.
type Machine {
  catalog: read Catalog,
  // The language that the caller asked for.
  player: read Language,
  arguments: [Argument],
  // Each entry that was followed is or-ed into this, for the sake of its marks.
  marks: u64 = 0,
  // The ids of the first term that was borrowed, and of its language.
  borrowed: (Size, Size)? = none,
  terms_left: TermCount = max_terms,
  steps_left: StepCount = max_steps,
  // A term that was asked for with a capital is running, and has written nothing yet.
  wants_capital: Bool = false,
  // Only a call that meets long rules spends time on setting this up.
  category_cache: CategoryCache? = none,
}
  claim if @category_cache is some(cache) { cache.is_true_of(@catalog) }

// The message or the term that's running.
data Routine {
  // The one that it's written in.
  language: read Language,
  count: Number,
  // The one that it was asked for, as a feature operand.
  case: Size = opcodes.no_feature,
  // How many terms may run inside it.
  depth: Size = opcodes.max_term_depth,
  // Only a general routine tests whether a number has places or a capital is wanted. This is a
  // constant wherever `run` is inlined, so the copy that runs most messages has neither test.
  is_general: Bool = false,
}

// A function that isn't inlined calls this itself, to have `is_general` as a constant. The loop
// also calls it to pass a copy, so that its own routine can stay in registers.
inline fn Routine.as_general(self) -> Routine { Routine { ..self, is_general: true } }

// Does what `Catalog.format` does, for any message.
fn Catalog.interpret(
  self,
  player: Language,
  message: Size,
  signature: Signature,
  arguments: [Argument],
  edit buffer: [u8],
) -> Report {
  proved require @has(player)
  claim if succeeds { result.describes(buffer, old buffer) }
  claim if succeeds and @signs(message, signature) { @accepts(message, arguments) }
  spec answer = @answer(player.id, message, arguments)
  claim if @signs(message, signature) and @block.version != 1 {
    if succeeds { @delivers(answer, result, buffer, old buffer) } else { not is_sound(answer) }
  }

  if @block.version == 1 {
    return @interpret_version1(player, message, arguments, edit buffer)
  }

  checked = @check_arguments(message, signature, arguments)
  var machine = Machine { catalog: self, player, arguments }, output = Output(buffer)
  var code =
    Code.find(@block.bytes, player.messages, message) else fail FormatError.untranslated_message
  id = code.operand()
  language = if id == player.id { player } else { @languages.get(id) else fail Damaged {} }
  routine = Routine { language, count: Number(checked.last_count) }
  if checked.has_decimal {
    output = machine.run_general(code.at, routine, output, edit buffer)
  } else {
    machine.run(code.at, routine, edit output, edit buffer)
  }

  machine.report(output, edit buffer, language)
}

// Holds the general copy of `run`, for a term that has steps or a message that has decimals.
fn Machine.run_general(
  edit self,
  start: Size,
  routine: Routine,
  take output: Output,
  edit buffer: [u8],
) -> Output {
  decreases (routine.depth, 3)
  spec whole = (old self).call().steps(routine.frame(start), (old self).reading(old output))
  proved require @knows(routine), output.is_in(buffer)
  claim if succeeds {
    result.continues(old output, buffer) and whole == @reading(result)
  } else {
    not is_writable(whole)
  }

  var longer = output
  @run(start, routine.as_general(), edit longer, edit buffer)
  longer
}

// Takes a routine's steps, from `start` until it ends.
inline fn Machine.run(
  edit self,
  start: Size,
  entered: Routine,
  edit output: Output,
  edit buffer: [u8],
) {
  decreases (entered.depth, 2)
  spec whole = (old self).call().steps(entered.frame(start), (old self).reading(old output))
  proved require @knows(entered), @can_write_in(entered), output.is_in(buffer)
  claim if succeeds {
    output.continues(old output, buffer) and whole == @reading(output)
  } else {
    not (is_writable(whole) and (entered.is_general or has_no_decimal(@arguments)))
  }

  spec call = @call()
  bytes = @catalog.block.bytes[..]
  language = entered.language
  var code = Code { bytes, at: start }, count = entered.count
  loop {
    // Reading on from here, after what the buffer has so far, gives the whole.
    invariant output.continues(old output, buffer), @can_write_in(entered)
    invariant whole == call.steps(Frame { ..entered.frame(code.at), count }, @reading(output))

    routine = Routine { ..entered, count }
    spec here = routine.frame(code.at)
    @count_steps(1)
    spec earlier = @reading(output)
    code.check()
    words = code.text()
    if not words.is_empty() { @write(words, routine, edit output, edit buffer) }
    spec (operands, reading) = (routine.frame(code.at + 1), @reading(output))
    spec next = call.instruction(bytes[code.at], operands, reading)
    prove words == text_at(bytes, here.at)
    prove reading == earlier.write(words, language)
    prove whole
      == if bytes[code.at] == opcodes.end { some(reading) } else { call.go_on(here, next) }

    // A choice gives a slot, and every other step goes straight on to the next.
    slot = match code.byte() {
      opcodes.by_count => @count_slot(edit code, language, :plural, count)
      opcodes.by_ordinal => @count_slot(edit code, language, :ordinal, count)
      opcodes.by_case => language.case_slots.get(routine.case) else fail Damaged {}
      opcodes.by_gender => {
        gender = @gender(bytes, Noun.unpack(code.operand()), language)
        language.gender_slots.get(gender) else fail Damaged {}
      }
      opcodes.end => return
      opcodes.next => continue
      // One arm for both of these would make a message with a count about 4% more work.
      opcodes.write_count => {
        @write_count(routine, is_grouped: true, edit output, edit buffer)
        prove next == some((routine.frame(code.at), @reading(output)))
        continue
      }
      opcodes.write_ungrouped => {
        @write_count(routine, is_grouped: false, edit output, edit buffer)
        prove next == some((routine.frame(code.at), @reading(output)))
        continue
      }
      opcodes.write_string => {
        @write(string_at(@arguments, code.operand()), routine, edit output, edit buffer)
        prove next == some((routine.frame(code.at), @reading(output)))
        continue
      }
      opcodes.write_term => {
        @write_term(edit code, routine, edit output, edit buffer)
        continue
      }
      opcodes.write_capitalized => {
        (after, longer) = @write_capitalized(code.at, routine.as_general(), output, edit buffer)
        code.at = after
        output = longer
        continue
      }
      opcodes.jump => {
        code.jump()
        continue
      }
      opcodes.far_jump => {
        code.far_jump()
        prove next == some((routine.frame(code.at), @reading(output)))
        continue
      }
      opcodes.use_count => {
        index = code.operand()
        count = if routine.is_general {
          number_at(@arguments, index)
        } else {
          Number(count_at(@arguments, index))
        }

        prove next == some((Frame { ..here, at: code.at, count }, @reading(output)))
        continue
      }
      opcodes.by_exact_count => {
        code.at = search_exact(bytes, code.at, count.as_count())
        continue
      }
      else => fail Damaged {}
    }

    prove next == choice_at(bytes, code.at, slot)
      .map(chosen => follow(operands, chosen, language, @reading(output)))
    entry = @choose(edit code, slot, routine, edit output, edit buffer)
    @mark(entry)
    prove next == some((routine.frame(code.at), @reading(output)))
  }
}
