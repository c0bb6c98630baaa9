// Counts and decimals, and the symbols that spell them in any language.

must not panic

part proofs/spelling

pub type Places = Int where 0 <= it <= 9

// 150 units with 2 places is 1.50. A count has no places.
pub data Number { units: Int, places: Places = 0 }

pub inline fn Number.new(units: Int, places: Places = 0) -> Number { Number { units, places } }

inline fn Number.magnitude(self) -> u64 { u64(i128(@units).abs()) }

// Returns the whole part and the fraction's digits, with no sign.
pub inline fn Number.split(self) -> (u64, u64) {
  spec magnitude = max(@units, -@units)
  claim result.0 == magnitude / 10.power(@places) and result.1 == magnitude % 10.power(@places)

  // A count needs no division.
  if @places == 0 { return (@magnitude(), 0) }
  scale = powers_of_ten[@places]
  (@magnitude() / scale, @magnitude() % scale)
}

// Returns the count that has the same value, as 1 does for 1.00.
pub inline fn Number.as_count(self) -> Int? {
  claim every count: Int { (result == count) == (count * 10.power(@places) == @units) }

  if @places == 0 { return @units }
  scale = Int(powers_of_ten[@places])
  if @units % scale == 0 { @units / scale } else { none }
}

// A digit's value, or one of the three below.
pub type Symbol = u8 where it < symbol_count

pub const minus: Symbol = 10
pub const mark: Symbol = 11
pub const separator: Symbol = 12
pub const symbol_count = 13

pub type GroupSize = u8 where 1 <= it <= 9

// How a whole part of at least `starts_at` digits is grouped.
pub data Groups { rightmost: GroupSize, others: GroupSize, starts_at: GroupSize }

pub spec fn Number.spelling(self, groups: Groups?) -> List<Symbol> {
  unsigned = unsigned_spelling(max(@units, -@units), @places, groups)
  if @units < 0 { [minus] + unsigned } else { unsigned }
}

spec fn unsigned_spelling(units: Int, places: Int, groups: Groups?) -> List<Symbol> {
  if places > 0 {
    before = unsigned_spelling(units / 10, places - 1, groups)
    return if places == 1 {
      before + [mark] + [last_digit(units)]
    } else {
      before + [last_digit(units)]
    }
  }

  if groups is some(sizes) and units >= 10.power(Int(sizes.starts_at) - 1) {
    grouped(units, sizes.rightmost, sizes.others)
  } else {
    grouped(units, ungrouped, ungrouped)
  }
}

// The size of a group that's never full.
const ungrouped = 0

// `room` is how many digits the rightmost group takes.
internal spec fn grouped(whole: Int, room: Int, others: Int) -> List<Symbol> {
  if whole < 10 { return [last_digit(whole)] }
  if room == 1 {
    return grouped(whole / 10, others, others) + [separator] + [last_digit(whole)]
  }

  grouped(whole / 10, room - 1, others) + [last_digit(whole)]
}

spec fn last_digit(number: Int) -> Symbol { u8(max(number, -number) % 10) }

const max_digits = 19

// Room for each whole digit with a sign or a separator before it, a mark and the places.
pub const max_spelling_size = 2 * max_digits + 1 + 9

const powers_of_ten: [u64; max_digits + 1] = power_table()

fn power_table() -> [u64; max_digits + 1] {
  var table = [u64(1); max_digits + 1]
  for power in 1..=max_digits { table[power] = 10 * table[power - 1] }
  table
}

// Puts the number at the end of `symbols`, and returns where it starts.
pub inline fn Number.spell(
  self,
  groups: Groups?,
  edit symbols: [Symbol; max_spelling_size],
) -> Size {
  claim result <= max_spelling_size and symbols[result..] == @spelling(groups)

  spec unsigned = unsigned_spelling(@magnitude(), @places, groups)
  var rest = @magnitude(), start: Size = max_spelling_size
  for done in 0..@places {
    invariant start == max_spelling_size - done - Int(0 < done == @places)
    invariant unsigned == unsigned_spelling(rest, @places - done, groups) + symbols[start..]

    put(edit symbols, edit start, u8(rest % 10))
    rest /= 10
    if done + 1 == @places { put(edit symbols, edit start, mark) }
  }

  var room = ungrouped, others = ungrouped
  if groups is some(sizes) and rest >= powers_of_ten[sizes.starts_at - 1] {
    room = sizes.rightmost
    others = sizes.others
  }

  spec var digits_left = max_digits
  while rest >= 10 {
    invariant 1 <= digits_left <= max_digits, rest < powers_of_ten[digits_left]
    invariant 2 * digits_left <= start <= max_spelling_size, room >= digits_left - max_digits
    invariant unsigned == grouped(rest, room, others) + symbols[start..]

    put(edit symbols, edit start, u8(rest % 10))
    rest /= 10
    room -= 1
    if room == 0 {
      put(edit symbols, edit start, separator)
      room = others
    }

    spec digits_left -= 1
  }

  put(edit symbols, edit start, u8(rest))
  if @units < 0 { put(edit symbols, edit start, minus) }
  start
}

inline fn put(edit symbols: [Symbol; max_spelling_size], edit start: Size, symbol: Symbol) {
  require 0 < start <= max_spelling_size
  claim start == old start - 1 and symbols[start..] == [symbol] + (old symbols)[old start..]

  start -= 1
  symbols[start] = symbol
}
