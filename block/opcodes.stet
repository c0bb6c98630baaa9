// The instruction set.
//
// A translation compiles to a *routine*: the id of the language that it's written in, a term's
// gender as a feature operand, and then its instructions. Each is a byte followed by its operands,
// which are numbers and tables (see packed).

// Leaves the routine.
pub const end: u8 = 0

// `write_count count` writes a count in decimal.
pub const write_count: u8 = 1

// `write_string argument` writes a text argument, or a person's name.
pub const write_string: u8 = 2

// `jump distance` skips that many bytes. No instruction goes backward.
pub const jump: u8 = 3

// A choice ends with a *jump table*, which gives for each slot how many bytes to skip after the
// table. The default form comes first, so it's the one at distance 0.
//
// `by_count count exact_counts jumps` has a slot for each of the language's plural categories (see
// plural_rules), and then one for each exact count. Those are zigzag codes, in rising order.
pub const by_count: u8 = 4

// `call_term noun count case` runs a term's routine. With no case, it passes on this routine's.
pub const call_term: u8 = 5

// `by_case jumps` has a slot for each of the language's cases.
pub const by_case: u8 = 6

// `by_gender noun jumps` has a slot for each of the language's genders. The noun may be a person.
pub const by_gender: u8 = 7

// A *feature* operand is a case's or a gender's id plus 1, or else this. Ids are the same in every
// language, so borrowed text understands a case or a gender of the same name.
pub const no_feature = 0

pub fn feature_id(operand: Size) -> Size? { Size.of(operand - 1) }

// Every opcode from here up writes the bytes that follow it, and says how many there are. Longer
// text takes several instructions.
pub const first_text: u8 = 8
pub const max_text_size = 256 - Int(first_text)

pub fn text(size: Int) -> u8 {
  require 1 <= size <= max_text_size
  claim result >= first_text and text_size(result) == size

  first_text + u8(size - 1)
}

pub fn text_size(opcode: u8) -> Size {
  require opcode >= first_text

  Int(opcode - first_text) + 1
}

// A *count* operand is the number 1, the count that this term was given, or an argument.
pub const count_of_one = 0
pub const count_of_term = 1
pub const first_count_argument = 2

// A *noun* operand is a term or an argument, told apart by its lowest bit.
pub fn term_noun(id: Size) -> Int { 2 * id }
pub fn argument_noun(index: Size) -> Int { 2 * index + 1 }

// Each running term takes a frame of the caller's stack, which this limit keeps small.
pub const max_term_depth = 64

// A message's *signature* has a byte for each parameter, which is its kind's position here.
pub type ParameterKind = count | text | item | person
