// Shows that a borrowed message reads just as it does in the language that it came from.

part of parley

// Two languages whose rows lead to one routine get the same text and the same defaults, whatever
// their own plural rules are. The exception is an item that the routine's language can't name.
pub proof fn borrowed_message_reads_alike(
  catalog: Catalog,
  lender: Size,
  borrower: Size,
  message: Size,
  arguments: [Argument],
) {
  require lender < catalog.languages.size, borrower < catalog.languages.size

  spec start = routine_at(catalog.block.bytes, catalog.languages[lender].messages, message)
  claim if start is some(routine)
      and routine_at(catalog.block.bytes, catalog.languages[borrower].messages, message) == start
      and Call { catalog, player: none, arguments }.message(routine) is not none {
    catalog.answer(borrower, message, arguments)
      == catalog.answer(lender, message, arguments).map(own => Answer { ..own, player: borrower })
  }

  if start is some(routine) {
    message_ignores_player(Call { catalog, player: none, arguments }, lender, routine)
    message_ignores_player(Call { catalog, player: none, arguments }, borrower, routine)
  }
}

// In each of these, `call` has no player, and what it can read is the same with any.
proof fn message_ignores_player(call: Call, player: Size, start: Int) {
  require call.player is none
  claim if call.message(start) is some(found) { Call { ..call, player }.message(start) == found }

  if operand_at(call.catalog.block.bytes, start) is some((language, at)) {
    frame = Frame {
      at,
      language,
      count: Number(last_count(call.arguments)),
      case: opcodes.no_feature,
      depth: opcodes.max_term_depth,
    }

    steps_ignore_player(call, player, frame, Reading {})
  }
}

proof fn steps_ignore_player(call: Call, player: Size, frame: Frame, so_far: Reading) {
  require call.player is none
  decreases (max(frame.depth, 0), max(call.catalog.block.bytes.size - frame.at, 0), 1)
  claim if call.steps(frame, so_far) is some(found) {
    Call { ..call, player }.steps(frame, so_far) == found
  }

  bytes = call.catalog.block.bytes
  words = text_at(bytes, frame.at)
  operands = Frame { ..frame, at: frame.at + 2 + words.size }
  opcode = byte_at(bytes, operands.at - 1)
  if is_in_reach(bytes, frame.at)
      and call.catalog.languages.get(frame.language) is some(language)
      and call.instruction(opcode, operands, so_far.step().write(words, language))
        is some((next, further)) {
    instruction_ignores_player(call, player, opcode, operands, so_far.step().write(words, language))
    steps_ignore_player(call, player, Frame { ..frame, at: next.at, count: next.count }, further)
  }
}

proof fn instruction_ignores_player(
  call: Call,
  player: Size,
  opcode: u8,
  frame: Frame,
  reading: Reading,
) {
  require call.player is none
  decreases (max(frame.depth, 0), 0, 0)
  claim if call.instruction(opcode, frame, reading) is some(found) {
    Call { ..call, player }.instruction(opcode, frame, reading) == found
  }

  prove every id: Size {
    if call.term(id, frame.language) is some(term) {
      Call { ..call, player }.term(id, frame.language) == term
    }
  }

  bytes = call.catalog.block.bytes
  if frame.depth > 0
      and operand_at(bytes, frame.at) is some((noun, after_noun))
      and operand_at(bytes, after_noun) is some((inflection, _))
      and call.term_id(noun) is some(id)
      and call.term(id, frame.language) is some(term) {
    steps_ignore_player(
      call,
      player,
      frame.inside(term, inflection),
      reading.note(term, frame.language).count(1),
    )
  }
}
