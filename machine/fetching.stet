// Fetches the argument that an operand names. A call's arguments have already been checked, so one
// that's missing or of another kind means that the block is damaged.

part of parley

inline fn count_at(arguments: [Argument], index: Int) -> Int fails Damaged {
  some(:count(count)) = arguments.get(index) else fail Damaged {}
  count
}

inline fn number_at(arguments: [Argument], index: Int) -> Number fails Damaged {
  some(:decimal(units, places)) =
    arguments.get(index) else return Number(count_at(arguments, index))
  Number(units, Places.of(places) else fail Damaged {})
}

inline fn string_at(arguments: [Argument], index: Size) -> Str fails Damaged {
  match arguments.get(index) {
    some(:text(string)) | some(:person(string, _)) => string
    else => fail Damaged {}
  }
}

inline fn term_id(arguments: [Argument], noun: Noun) -> Size fails Damaged {
  match noun {
    :term(id) => id
    :argument(index) if arguments.get(index) is some(:item(item)) => item.id.index
    :argument(_) => fail Damaged {}
  }
}

// Returns a person's gender as a feature operand, or none if the noun isn't a person.
inline fn person_gender(arguments: [Argument], noun: Noun) -> Int? {
  :argument(index) = noun else return none
  some(:person(_, gender)) = arguments.get(index) else return none
  if gender is some(known) { known.id.index + 1 } else { opcodes.no_feature }
}
