// Runs the routines of block/opcodes. Every read is checked, so no block can make it panic.

part of parley

// What all the routines in a call of `Catalog.format` share, apart from the output.
type Machine {
  catalog: read Catalog,
  // The language that the caller asked for.
  player: read Language,
  arguments: [Argument],
  // Each entry that was followed is or-ed into this, for the sake of its marks.
  marks: u64 = 0,
  // The ids of the first term that was borrowed, and of its language.
  borrowed: (Size, Size)? = none,
  terms_left: TermCount = max_terms,
  steps_left: StepCount = max_steps,
  // A term that was asked for with a capital is running, and has written nothing yet.
  wants_capital: Bool = false,
  // Only a call that meets long rules spends time on setting this up.
  category_cache: CategoryCache? = none,
}
  claim if @category_cache is some(cache) { cache.is_true_of(@catalog) }

// Does what `Catalog.format` does, for any message.
fn Catalog.interpret(
  self,
  player: Language,
  message: Size,
  signature: Signature,
  arguments: [Argument],
  edit buffer: [u8],
) -> Report {
  proved require @has(player)
  claim if succeeds { result.describes(buffer, old buffer) }
  claim if succeeds and @signs(message, signature) { @accepts(message, arguments) }
  spec answer = @answer(player.id, message, arguments)
  claim if @signs(message, signature) and @block.version != 1 {
    if succeeds { @delivers(answer, result, buffer, old buffer) } else { not is_sound(answer) }
  }

  proof signature_decides(self, message, signature, arguments)
  var count = 1, has_decimals = false
  if @signature_given(arguments, edit count) != signature {
    count = @check_arguments(message, arguments)
    if @block.version == 1 {
      return @interpret_version1(player, message, arguments, edit buffer)
    }

    has_decimals = arguments.any(argument => argument is :decimal(_, _))
  }

  var machine = Machine { catalog: self, player, arguments }, output = Output(buffer)
  var code =
    Code.find(@block.bytes, player.messages, message) else fail FormatError.untranslated_message
  id = code.operand()
  language = if id == player.id { player } else { @languages.get(id) else fail Damaged {} }
  (first, case, depth) = (Number(count), opcodes.no_feature, opcodes.max_term_depth)
  if has_decimals {
    output = machine.run_apart(code.at, language, first, case, depth, output, edit buffer)
  } else {
    machine.run(
      code.at,
      language,
      first,
      case,
      depth,
      may_have_places: false,
      may_want_capital: false,
      edit output,
      edit buffer,
    )
  }

  machine.report(output, edit buffer, language)
}

// Only a term that has steps or a capital, or a message that has decimals, takes a call. The rest
// are run inline.
fn Machine.run_apart(
  edit self,
  start: Size,
  language: Language,
  count: Number,
  case: Size,
  depth: Size,
  take output: Output,
  edit buffer: [u8],
) -> Output {
  decreases (depth, 3)
  spec frame = Frame { at: start, language: language.id, count, case, depth }
  spec whole = (old self).call().steps(frame, (old self).reading(old output))
  proved require @catalog.has(@player), @catalog.has(language), output.is_in(buffer)
  claim if succeeds {
    result.continues(old output, buffer) and whole == @reading(result)
  } else {
    not is_writable(whole)
  }

  var longer = output
  @run(
    start,
    language,
    count,
    case,
    depth,
    may_have_places: true,
    may_want_capital: true,
    edit longer,
    edit buffer,
  )
  longer
}

// `case` is a feature operand, and `depth` is how many terms may run inside this routine.
// `may_have_places` and `may_want_capital` are always constants, so that the copy for most messages
// never tests for either.
inline fn Machine.run(
  edit self,
  start: Size,
  language: Language,
  first_count: Number,
  case: Size,
  depth: Size,
  may_have_places: Bool,
  may_want_capital: Bool,
  edit output: Output,
  edit buffer: [u8],
) {
  decreases (depth, 2)
  spec frame = Frame { at: start, language: language.id, count: first_count, case, depth }
  spec whole = (old self).call().steps(frame, (old self).reading(old output))
  proved require @catalog.has(@player), @catalog.has(language), output.is_in(buffer)
  proved require may_want_capital or not @wants_capital
  claim if succeeds {
    output.continues(old output, buffer) and whole == @reading(output)
  } else {
    not (is_writable(whole) and (may_have_places or has_no_decimal(@arguments)))
  }

  spec call = @call()
  bytes = @catalog.block.bytes[..]
  var code = Code { bytes, at: start }, count = first_count
  loop {
    // Reading on from here, after what the buffer has so far, gives the whole.
    invariant output.continues(old output, buffer), may_want_capital or not @wants_capital
    invariant whole == call.steps(Frame { ..frame, at: code.at, count }, @reading(output))

    spec here = Frame { ..frame, at: code.at, count }
    @count_steps(1)
    spec earlier = @reading(output)
    code.check()
    words = code.text()
    if not words.is_empty() {
      @write(words, language, may_want_capital, edit output, edit buffer)
    }

    spec (operands, reading) = (Frame { ..here, at: code.at + 1 }, @reading(output))
    spec next = call.instruction(bytes[code.at], operands, reading)
    prove words == text_at(bytes, here.at)
    prove reading == earlier.write(words, language)
    prove whole
      == if bytes[code.at] == opcodes.end { some(reading) } else { call.go_on(here, next) }

    // A choice gives a slot, and every other step goes straight on to the next.
    slot = match code.byte() {
      opcodes.by_count => @count_slot(edit code, language, :plural, count)
      opcodes.by_ordinal => @count_slot(edit code, language, :ordinal, count)
      opcodes.by_case => language.case_slots.get(case) else fail Damaged {}
      opcodes.by_gender => {
        gender = @gender(bytes, Noun.unpack(code.operand()), language)
        language.gender_slots.get(gender) else fail Damaged {}
      }
      opcodes.end => return
      opcodes.next => continue
      opcodes.write_count => {
        if may_want_capital { @wants_capital = false }
        write_count(language, count, is_grouped: true, edit output, edit buffer)
        prove next == some((Frame { ..frame, at: code.at, count }, @reading(output)))
        continue
      }
      opcodes.write_ungrouped => {
        if may_want_capital { @wants_capital = false }
        write_count(language, count, is_grouped: false, edit output, edit buffer)
        prove next == some((Frame { ..frame, at: code.at, count }, @reading(output)))
        continue
      }
      opcodes.write_string => {
        @write(
          string_at(@arguments, code.operand()),
          language,
          may_want_capital,
          edit output,
          edit buffer,
        )
        prove next == some((Frame { ..frame, at: code.at, count }, @reading(output)))
        continue
      }
      opcodes.write_term => {
        @write_term(
          edit code,
          language,
          count,
          case,
          depth,
          may_want_capital,
          edit output,
          edit buffer,
        )
        continue
      }
      opcodes.write_capitalized => {
        (after, longer) =
          @write_capitalized(code.at, language, count, case, depth, output, edit buffer)
        code.at = after
        output = longer
        continue
      }
      opcodes.jump => {
        code.jump()
        continue
      }
      opcodes.far_jump => {
        code.far_jump()
        prove next == some((Frame { ..frame, at: code.at, count }, @reading(output)))
        continue
      }
      opcodes.use_count => {
        index = code.operand()
        count = if may_have_places {
          number_at(@arguments, index)
        } else {
          Number(count_at(@arguments, index))
        }

        prove next == some((Frame { ..frame, at: code.at, count }, @reading(output)))
        continue
      }
      opcodes.by_exact_count => {
        code.at = search_exact(bytes, code.at, count.as_count())
        continue
      }
      else => fail Damaged {}
    }

    prove next == choice_at(bytes, code.at, slot)
      .map(chosen => follow(operands, chosen, language, @reading(output)))
    entry = @choose(edit code, slot, language, may_want_capital, edit output, edit buffer)
    @mark(entry)
    prove next == some((Frame { ..frame, at: code.at, count }, @reading(output)))
  }
}
