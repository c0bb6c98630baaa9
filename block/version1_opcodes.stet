// The instruction set of version 1.
//
// Its routines start as those of block/opcodes do, but each instruction is an opcode followed by
// numbers and tables (see block/packed). A choice ends with a jump table, which gives for each slot
// how many bytes to skip after the table. The default form comes first, so it's the one at
// distance 0.

// In the order of their numbers. Any higher opcode writes the bytes that follow it, from 1 up.
pub type Version1Opcode =
  | end
  | write_count
  | write_string
  | jump
  // This has a table of exact counts, as zigzag codes, whose slots follow the categories'.
  | by_count
  | call_term
  | by_case
  | by_gender

// Longer text takes several instructions, each of this size but the last.
pub const max_text_size = 248
