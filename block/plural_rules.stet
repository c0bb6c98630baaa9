// A language's plural rules, and the code that they compile to.
//
// The code gives a count's *slot*: the position of its category among those that the language has.
// So a jump table needs no room for the others. The code starts with a byte for each small count,
// which is its slot, worked out in advance. The rules follow, as a series of numbers:
//
//   how many rules there are, and for each: its slot and how many conditions it has,
//   and for each of those: the modulus or 0, low, high, and 1 if it's negated or else 0

must only panic explicitly

import ./packed { Damaged, Reader, put_number }

const small_count_limit = 256

pub type Category = zero | one | two | few | many | other

pub type Modulus = Size where it >= 1

// Tests whether a count, or its remainder, is from `low` to `high` inclusive.
pub data Condition { modulus: Modulus?, low: Size, high: Size, is_negated: Bool }

pub data Rule { category: Category, conditions: List<Condition> }

// Returns the category of each slot. Slot 0 is `other`, where a count goes if no rule takes it.
pub fn categories(rules: [Rule]) -> List<Category> {
  var found: List<Category> = [:other]
  for rule in rules { found.push_unique(rule.category) }
  found
}

pub fn compile(rules: [Rule]) -> List<u8> {
  code = encode(rules)
  small_slots = List.filled_by(small_count_limit, count => {
    slot = evaluate(code, 0, count) catch _ { panic("the rules were just encoded") }
    u8.of(slot) else panic("there are only six categories")
  })

  small_slots + code
}

fn encode(rules: [Rule]) -> List<u8> {
  slots = categories(rules)
  var code = List<u8>()
  put_number(edit code, rules.size)
  for rule in rules {
    put_number(edit code, slots.find(rule.category) else panic("each rule's category has a slot"))
    put_number(edit code, rule.conditions.size)
    for condition in rule.conditions {
      put_number(edit code, condition.modulus else 0)
      put_number(edit code, condition.low)
      put_number(edit code, condition.high)
      put_number(edit code, Int(condition.is_negated))
    }
  }

  code
}

// A language's rules, ready to run.
pub type Plurals {
  // Where the rules are in the bytes that this was read from, which its methods have to be given.
  rules: Size,
  small_slots: [u8; small_count_limit],
}

pub fn Plurals.new(bytes: [u8], start: Size) -> Plurals fails Damaged {
  if start > bytes.size - small_count_limit { fail Damaged {} }
  var small_slots = [u8(0); small_count_limit]
  small_slots.copy_from(bytes[start..start + small_count_limit])
  Plurals { rules: start + small_count_limit, small_slots }
}

// A negative count goes with its positive.
pub inline fn Plurals.slot_of(self, bytes: [u8], count: Int) -> Size fails Damaged {
  if 0 <= count < small_count_limit { return @small_slots[count] }
  evaluate(bytes, @rules, count)
}

fn evaluate(bytes: [u8], start: Size, count: Int) -> Size fails Damaged {
  magnitude = u64(i128(count).abs())
  var code = Reader { bytes, at: start }
  for _ in 0..code.number() {
    slot = code.number()
    var holds = true
    for _ in 0..code.number() {
      modulus = u64(code.number())
      low = u64(code.number())
      high = u64(code.number())
      is_negated = code.number() == 1
      tested = if modulus == 0 { magnitude } else { magnitude % modulus }
      if (low <= tested <= high) == is_negated { holds = false }
    }

    if holds { return slot }
  }

  0
}
