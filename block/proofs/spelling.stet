// Shows that a number's symbols read back as that very number, however they're grouped.

part of numbers

pub proof fn spelling_reads_back(number: Number, groups: Groups?) {
  claim heard_in(number.spelling(groups)) == Heard {
    is_negative: number.units < 0,
    digits: max(number.units, -number.units),
    places: if number.places == 0 { none } else { some(Int(number.places)) },
  }

  sign: List<Symbol> = if number.units < 0 { [minus] } else { [] }
  unsigned_reads_back(sign, max(number.units, -number.units), number.places, groups)
}

// What a reader has gathered so far. `digits` is all of them as one number, and `places` is how
// many followed the mark. Each is none until the first digit, or the mark.
spec data Heard { is_negative: Bool = false, digits: Int? = none, places: Int? = none }

// Returns none unless any sign is first, and any separators and one mark follow whole digits.
spec fn heard_in(symbols: [Symbol]) -> Heard? {
  last = symbols.last() else return Heard {}
  before = try heard_in(symbols[..symbols.size - 1])
  if last < 10 {
    digits = 10 * (before.digits else 0) + last
    places = before.places else return Heard { ..before, digits }
    return Heard { ..before, digits, places: places + 1 }
  }

  if last == minus {
    return if symbols.size == 1 { Heard { is_negative: true } } else { none }
  }

  if before.digits is none or before.places is not none { return none }
  if last == mark { Heard { ..before, places: 0 } } else { before }
}

proof fn unsigned_reads_back(sign: [Symbol], units: Int, places: Int, groups: Groups?) {
  require sign == [] or sign == [minus], units >= 0, places >= 0
  decreases places
  claim heard_in(sign + unsigned_spelling(units, places, groups)) == Heard {
    is_negative: sign.size == 1,
    digits: units,
    places: if places == 0 { none } else { some(places) },
  }

  if places > 0 {
    unsigned_reads_back(sign, units / 10, places - 1, groups)
  } else {
    whole_reads_back(sign, units, ungrouped, ungrouped)
    if groups is some(sizes) { whole_reads_back(sign, units, sizes.rightmost, sizes.others) }
  }
}

proof fn whole_reads_back(sign: [Symbol], whole: Int, room: Int, others: Int) {
  require sign == [] or sign == [minus], whole >= 0
  claim heard_in(sign + grouped(whole, room, others))
    == Heard { is_negative: sign.size == 1, digits: whole }

  if whole >= 10 {
    whole_reads_back(sign, whole / 10, if room == 1 { others } else { room - 1 }, others)
  }
}
