// The instruction set.
//
// A translation compiles to a *routine*: the id of the language that it's written in, a term's
// gender as a feature operand and its *shape*, and then its steps. A *step* is a text, which may be
// empty, and then an opcode with its operands. A *text* is a byte that gives its size, and that
// much UTF-8.
//
// A routine has one *count* at a time, which from version 3 may be a decimal. A term's is the one
// that it was given, and a message starts with its last argument of the kind `count`. No step leads
// backward.

// Leaves the routine.
pub const end: u8 = 0

// Does nothing, so that longer text can take several steps.
pub const next: u8 = 1

// Writes the count, in the style of the routine's language.
pub const write_count: u8 = 2

// `write_string argument` writes a text argument, or a person's name.
pub const write_string: u8 = 3

// `write_term noun inflection` runs a term's routine.
pub const write_term: u8 = 4

// `by_count size choice` has a slot for each count from 0 up to the byte `size`, and then one for
// each of the language's plural categories (see category_rules).
//
// A count with no exact form has just the entry that its category has, and one with an exact form
// never does. A decimal such as 1.0 relies on that, since it shares 1's exact form, but may have
// another category.
pub const by_count: u8 = 5

pub spec fn count_slot(size: Int, count: Int, plural_slot: Int) -> Int {
  if 0 <= count < size { count } else { size + plural_slot }
}

// `by_case choice` has the slots of a feature.
pub const by_case: u8 = 6

// `by_gender noun choice` does too. The noun may be a person.
pub const by_gender: u8 = 7

// These have a distance of 2 and of 8 bytes, which is counted from its own start.
pub const jump: u8 = 8
pub const far_jump: u8 = 9

// `use_count argument` makes that the count.
pub const use_count: u8 = 10

// `by_exact_count size` is followed by that many pairs of a count and a distance, each of 8 bytes,
// in rising order. A distance is counted from its own start. Any other count goes on to the next
// step.
pub const by_exact_count: u8 = 11
pub const exact_pair_size = 16

// Version 3 added these two. They're `write_count` with no separators, and `by_count` with the
// language's ordinal rules.
pub const write_ungrouped: u8 = 12
pub const by_ordinal: u8 = 13

// Version 4 added this, which is `write_term` with a capital at the start of the term's text.
pub const write_capitalized: u8 = 14

pub const max_text_size = 255

// An *operand* is one byte, or else this one and then 7 more, lowest first.
pub const long_operand: u8 = 255

// A *choice* is a byte that gives its style, and then a *jump table* with an entry for each slot.
// These two styles lead to steps, and have entries of 2 and of 8 bytes.
pub const near_choice: u8 = 0
pub const far_choice: u8 = 1

// Any other style is the size of the whole choice, which leads only to texts. The one that's chosen
// is written, and the next step follows the choice.
pub const max_text_choice_size = 255

// An *entry* is a distance from the start of the choice or the declined table, shifted left past
// the *marks*. A mark says that the entry leads to a default which is standing in for a form.
pub const mark_bits = 3
pub const plural_mark: u64 = 1
pub const case_mark: u64 = 2
pub const gender_mark: u64 = 4

// A term's shape is a byte. With this one, its steps follow.
pub const has_steps: u8 = 255

// Most terms are only text that depends on the case and the count, and are *declined* instead: a
// text for the stem, a jump table of 2-byte entries, and the texts of the endings that it leads to.
// The table has a row for each case slot and a column for each plural slot. The shape is then the
// size of a row in bytes, or this if one row serves every case.
//
// A declined term may have taken in the text of others. Its endings are then followed by *tallies*:
// a byte for each cell of its table, which says how many other terms that cell writes.
pub const has_one_row: u8 = 0

// Returns which of a declined term's tallies is for this cell.
pub inline fn tally_index(shape: u8, row: Slot, column: Size) -> Int {
  cells_in_row = shape / 2
  row * cells_in_row + column
}

// A *feature* operand is a case's or a gender's id plus 1, or else this. Ids are the same in every
// language, so borrowed text understands a case or a gender of the same name.
pub const no_feature = 0

// A feature's slots are one for `no_feature`, one for any that the language lacks, and then one for
// each that it declared.
pub const no_feature_slot = 0
pub const first_declared_slot = 2

// A block can't have more features than it has bytes.
pub type Slot = Int where 0 <= it <= 1 << 48

// An *inflection* operand has the case, or `no_feature` to pass on this routine's. Its lowest bit
// says whether the term is given the count, or else 1.
pub data Inflection { case: Size, has_count: Bool }

pub fn Inflection.pack(self) -> Int { 2 * @case + Int(@has_count) }

pub inline fn Inflection.unpack(operand: Size) -> Inflection {
  claim result.pack() == operand

  Inflection { case: operand / 2, has_count: operand % 2 == 1 }
}

// A *noun* operand is a term's id or an argument's index, told apart by its lowest bit.
pub type Noun = term(Size) | argument(Size)

pub fn Noun.pack(self) -> Int {
  match self {
    :term(id) => 2 * id
    :argument(index) => 2 * index + 1
  }
}

pub inline fn Noun.unpack(operand: Size) -> Noun {
  claim result.pack() == operand

  if operand % 2 == 0 { :term(operand / 2) } else { :argument(operand / 2) }
}

// Each running term takes a frame of the caller's stack, which this limit keeps small.
pub const max_term_depth = 64

// A message's *signature* has a byte for each parameter, which is its kind's position here.
pub type ParameterKind = count | text | item | person | decimal
