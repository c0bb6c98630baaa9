// A language's plural rules, and the code that they compile to.
//
// The code gives a count's *slot*: the position of its category among those that the language has.
// So a jump table needs no room for the others. The code starts with a byte for each small count,
// which is its slot, worked out in advance. The rules follow, as a series of numbers:
//
//   how many rules there are, and for each: its slot and how many conditions it has,
//   and for each of those: the modulus or 0, low, high, and 1 if it's negated or else 0

must only panic explicitly

import ./packed { Damaged, Reader, put_number }

const small_count_limit = 256

pub type Category = zero | one | two | few | many | other

pub type Modulus = Size where it >= 1

// Tests whether a count, or its remainder, is from `low` to `high` inclusive.
pub data Condition { modulus: Modulus?, low: Size, high: Size, is_negated: Bool }

pub data Rule { category: Category, conditions: List<Condition> }

// Returns the category of each slot. Slot 0 is `other`, where a count goes if no rule takes it.
pub fn categories(rules: [Rule]) -> List<Category> {
  var found: List<Category> = [:other]
  for rule in rules { found.push_unique(rule.category) }
  found
}

pub fn compile(rules: [Rule]) -> List<u8> {
  code = encode(rules)
  small_slots = List.filled_by(small_count_limit, count => {
    slot = evaluate(code, 0, count) catch _ { panic("the rules were just encoded") }
    u8.of(slot) else panic("there are only six categories")
  })

  small_slots + code
}

fn encode(rules: [Rule]) -> List<u8> {
  slots = categories(rules)
  var code = List<u8>()
  put_number(edit code, rules.size)
  for rule in rules {
    put_number(edit code, slots.find(rule.category) else panic("each rule's category has a slot"))
    put_number(edit code, rule.conditions.size)
    for condition in rule.conditions {
      put_number(edit code, condition.modulus else 0)
      put_number(edit code, condition.low)
      put_number(edit code, condition.high)
      put_number(edit code, Int(condition.is_negated))
    }
  }

  code
}

// A language's rules, ready to run.
pub type Plurals {
  // Where the rules are in the bytes that this was read from, which its methods have to be given.
  rules: Size,
  small_slots: [u8; small_count_limit],
  // A larger count that fits in a u32 has the slot for its remainder by `period`, unless that's
  // `undecided`.
  period: Period,
  large_slots: [u8; max_period],
}

const max_period = 200
const undecided: u8 = 255

type Period = Int where 1 <= it <= max_period

pub fn Plurals.new(bytes: [u8], start: Size) -> Plurals fails Damaged {
  if start > bytes.size - small_count_limit { fail Damaged {} }
  var small_slots = [u8(0); small_count_limit], large_slots = [undecided; max_period]
  small_slots.copy_from(bytes[start..start + small_count_limit])
  rules = start + small_count_limit
  period = period_of(bytes, rules)
  for remainder in 0..period {
    slot = first_slot(bytes, rules, condition => is_inside_for_all(condition, remainder, period))
    large_slots[remainder] = u8.of(slot else continue) else continue
  }

  Plurals { rules, small_slots, period, large_slots }
}

// A negative count goes with its positive.
pub inline fn Plurals.slot_of(self, bytes: [u8], count: Int) -> Size fails Damaged {
  if 0 <= count < small_count_limit { return @small_slots[count] }
  if u32.of(count) is some(large) {
    slot = @large_slots[large % u32(@period)]
    if slot != undecided { return slot }
  }

  evaluate(bytes, @rules, count)
}

// Returns a multiple of as many of the moduli as possible. Of a modulus such as a million, the last
// two digits still rule out nearly every count.
fn period_of(bytes: [u8], rules: Size) -> Period fails Damaged {
  var period: Period = 1
  _ = first_slot(bytes, rules, condition => {
    if condition.modulus is some(modulus) {
      period =
        common_multiple(period, modulus) else common_multiple(period, modulus.gcd(100)) else period
    }

    condition.is_negated  // The condition fails, so the later rules are read too.
  })

  period
}

fn common_multiple(period: Period, factor: Int) -> Period? {
  small = try Period.of(factor)
  Period.of(period * small / max(1, period.gcd(small)))
}

// Says whether the condition's range has all of the large counts with this remainder, or none of
// them. Returns none if that isn't sure.
fn is_inside_for_all(condition: Condition, remainder: Int, period: Period) -> Bool? {
  require 0 <= remainder < period

  modulus = condition.modulus else {
    if condition.high < small_count_limit { return false }
    is_open = condition.low <= small_count_limit and condition.high >= u32.max_value()
    return if is_open { true } else { none }
  }

  if period % modulus == 0 {
    return condition.low <= remainder % modulus <= condition.high
  }

  // The count has the same remainder by any factor of both the period and the modulus.
  factor = max(1, period.gcd(modulus))
  nearest = condition.low + (remainder - condition.low).floor_mod(factor)
  if nearest > condition.high { false } else { none }
}

fn evaluate(bytes: [u8], rules: Size, count: Int) -> Size fails Damaged {
  magnitude = u64(i128(count).abs())
  slot = first_slot(bytes, rules, condition => {
    tested = if condition.modulus is some(modulus) { magnitude % u64(modulus) } else { magnitude }
    u64(condition.low) <= tested <= u64(condition.high)
  })

  slot else fail Damaged {}
}

// Returns the slot of the first rule that holds, or none if that depends on a condition for which
// `is_inside` returned none.
inline fn first_slot(bytes: [u8], rules: Size, is_inside: fn(Condition) -> Bool?) -> Size?
    fails Damaged {
  var code = Reader { bytes, at: rules }
  for _ in 0..code.number() {
    slot = code.number()
    var may_hold = true, is_sure = true
    for _ in 0..code.number() {
      modulus = Modulus.of(code.number())
      low = code.number()
      high = code.number()
      is_negated = code.number() == 1
      match is_inside(Condition { modulus, low, high, is_negated }) {
        some(inside) => if inside == is_negated { may_hold = false }
        none => is_sure = false
      }
    }

    if may_hold {
      return if is_sure { slot } else { none }
    }
  }

  0
}
