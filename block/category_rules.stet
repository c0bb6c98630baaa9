// A language's plural rules or its ordinal rules, and the code that they compile to.
//
// The code gives a count's *slot*: the position of its category among those that the language has.
// So a jump table needs no room for the others. The code starts with a byte for each small count,
// which is its slot, worked out in advance. The rules follow, as a series of numbers:
//
//   how many rules there are, and for each: its slot and how many conditions it has,
//   and for each of those: the modulus or 0, low, high, and twice its Subject, plus 1 if negated

must only panic explicitly

import ./numbers { Number }
import ./packed { Damaged, Reader, put_number }

// A language has a set of rules of each kind, and they work alike.
pub type RuleKind = plural | ordinal

const small_count_limit = 256

inline fn is_small_count(number: Number) -> Bool {
  // A negative count wraps to a large one, which saves a test.
  number.places == 0 and u64.wrap(number.units) < small_count_limit
}

pub type Category = zero | one | two | few | many | other

pub type Modulus = Size where it >= 1

// A number's whole part, its number of places, or its fraction's digits as a whole number. None has
// a sign.
pub type Subject = whole | places | fraction

// Tests whether the subject, or its remainder, is from `low` to `high` inclusive.
pub data Condition {
  subject: Subject = :whole,
  modulus: Modulus?,
  low: Size,
  high: Size,
  is_negated: Bool,
}

pub data Rule { category: Category, conditions: List<Condition> }

// Only a rule with such conditions can take a number that has places.
fn are_for_decimals(conditions: [Condition]) -> Bool {
  conditions.any(condition => condition.subject is not :whole)
}

// What the rules mean.
pub spec fn category_by(rules: [Rule], number: Number) -> Category {
  if rules.find_where(rule => takes(rule.conditions, number)) is some(first) {
    rules[first].category
  } else {
    :other
  }
}

pub spec fn takes(conditions: [Condition], number: Number) -> Bool {
  all_hold(conditions, number)
    and (number.places == 0
      or any condition in conditions { condition.subject is :places | :fraction })
}

pub spec fn all_hold(conditions: [Condition], number: Number) -> Bool {
  every condition in conditions { is_inside(condition, number) != condition.is_negated }
}

pub spec fn is_inside(condition: Condition, number: Number) -> Bool {
  magnitude = max(number.units, -number.units)
  subject: Int = match condition.subject {
    :whole => magnitude / 10.power(number.places)
    :places => number.places
    :fraction => magnitude % 10.power(number.places)
  }

  tested = if condition.modulus is some(modulus) { subject % modulus } else { subject }
  condition.low <= tested <= condition.high
}

// Returns the category of each slot. Slot 0 is `other`, where a count goes if no rule takes it.
pub fn categories(rules: [Rule]) -> List<Category> {
  claim result.size >= 1 and result[0] is :other
  claim every rule in rules { result.has(rule.category) }

  var found: List<Category> = [:other]
  for rule in rules { found.push_unique(rule.category) }
  found
}

// A rule with its category's slot in place of the category.
data Clause { slot: u8, conditions: List<Condition> }

spec fn slot_by(clauses: [Clause], number: Number) -> Int {
  if clauses.find_where(clause => takes(clause.conditions, number)) is some(first) {
    clauses[first].slot
  } else {
    0
  }
}

fn clauses_of(rules: [Rule]) -> List<Clause> {
  claim every number: Number {
    categories(rules).get(slot_by(result, number)) == category_by(rules, number)
  }

  slots = categories(rules)
  rules.map(rule => {
    slot = slots.find(rule.category) else panic("each rule's category has a slot")
    Clause {
      slot: u8.of(slot) else panic("there are only six categories"),
      conditions: rule.conditions,
    }
  })
}

pub fn compile(rules: [Rule]) -> List<u8> {
  claim result.size > small_count_limit
  claim every count in 0..small_count_limit {
    categories(rules).get(result[count]) == category_by(rules, Number(count))
  }

  clauses = clauses_of(rules)
  var code = List.filled_by(small_count_limit, count => evaluate(clauses, Number(count)))
  put_number(edit code, clauses.size)
  for clause in clauses {
    put_number(edit code, clause.slot)
    put_number(edit code, clause.conditions.size)
    for condition in clause.conditions {
      put_number(edit code, condition.modulus else 0)
      put_number(edit code, condition.low)
      put_number(edit code, condition.high)
      put_number(edit code, 2 * Int(condition.subject) + Int(condition.is_negated))
    }
  }

  code
}

fn read_clauses(edit code: Reader) -> List<Clause> fails Damaged {
  List.filled_by(code.item_count(least_size: 2), _ => {
    slot = code.number()
    if slot >= Category.all.size { fail Damaged {} }
    conditions = List.filled_by(code.item_count(least_size: 4), _ => {
      modulus = Modulus.of(code.number())
      low = code.number()
      high = code.number()
      kind = code.number()
      subject = Subject.all.get(kind / 2) else fail Damaged {}
      Condition { subject, modulus, low, high, is_negated: kind % 2 == 1 }
    })

    Clause { slot: u8(slot), conditions }
  })
}

// A language's rules of one kind, ready to run.
pub type RuleSet {
  clauses: List<Clause>,
  small_slots: [u8; small_count_limit],
  // How many of the machine's steps it takes to go through them.
  steps: Size = 0,
  // A larger count that fits in a u32 has the slot for its remainder by `period`, unless that's
  // `undecided`.
  period: Period = 1,
  large_slots: [u8; max_period] = [undecided; max_period],
}
  claim every count in small_count_limit..1 << 32 {
    slot = @large_slots[count % @period]
    slot == undecided or slot == slot_by(@clauses, Number(count))
  }

// A number's slot, found without the table for large ones.
pub spec fn RuleSet.plain_slot(self, number: Number) -> Int {
  claim 0 <= result < 256

  is_small = number.places == 0 and 0 <= number.units < small_count_limit
  if is_small { @small_slots[number.units] } else { slot_by(@clauses, number) }
}

const max_period = 200
const undecided: u8 = 255

type Period = Int where 1 <= it <= max_period

// With no rules, every number is `other`.
pub fn RuleSet.empty() -> RuleSet { RuleSet { clauses: [], small_slots: [0; small_count_limit] } }

// Leaves `code` after the rules.
pub fn RuleSet.read(edit code: Reader) -> RuleSet fails Damaged {
  var small_slots = [u8(0); small_count_limit]
  small_slots.copy_from(code.slice(small_count_limit))
  clauses = read_clauses(edit code)
  var size: Size = clauses.size
  for clause in clauses {
    size = Size.of(size + clause.conditions.size) else fail Damaged {}
  }

  RuleSet { clauses, small_slots, steps: size / size_per_step }
}

// Testing this many rules and conditions takes about as long as the machine's slowest step.
const size_per_step = 32

// A small count's slot is in the block, and takes none.
pub inline fn RuleSet.steps_for(self, number: Number) -> Size {
  if is_small_count(number) { 0 } else { @steps }
}

// Makes large counts quicker, by going through the rules up to `max_period` times now.
pub fn RuleSet.tabulate(edit self) {
  claim every number: Number { @plain_slot(number) == (old self).plain_slot(number) }

  period = period_of(@clauses)
  var large_slots = [undecided; max_period]
  for remainder in 0..period {
    large_slots[remainder] = slot_for_all(@clauses, remainder, period)
  }

  @period = period
  @large_slots = large_slots
}

// A negative number goes with its positive.
pub inline fn RuleSet.slot_of(self, number: Number) -> Size {
  claim result == @plain_slot(number)

  if is_small_count(number) { return @small_slots[number.units] }
  if number.places == 0 and u32.of(number.units) is some(large) {
    slot = @large_slots[large % u32(@period)]
    if slot != undecided { return slot }
  }

  evaluate(@clauses, number)
}

fn evaluate(clauses: [Clause], number: Number) -> u8 {
  claim result == slot_by(clauses, number)

  (whole, fraction) = number.split()
  subjects = [whole, u64(number.places), fraction]
  first = clauses.find_where(clause => {
    if number.places > 0 and not are_for_decimals(clause.conditions) { return false }
    clause.conditions.all(condition => {
      subject = subjects[Int(condition.subject)]
      tested = if condition.modulus is some(modulus) { subject % u64(modulus) } else { subject }
      (u64(condition.low) <= tested <= u64(condition.high)) != condition.is_negated
    })
  })

  if first is some(index) { clauses[index].slot } else { 0 }
}

// Returns a multiple of as many of the moduli as possible. Of a modulus such as a million, the last
// two digits still rule out nearly every count.
fn period_of(clauses: [Clause]) -> Period {
  var period: Period = 1
  for clause in clauses {
    for condition in clause.conditions {
      if condition.subject is not :whole { continue }
      modulus = condition.modulus else continue
      period =
        common_multiple(period, modulus) else common_multiple(period, modulus.gcd(100)) else period
    }
  }

  period
}

fn common_multiple(period: Period, factor: Int) -> Period? {
  small = try Period.of(factor)
  Period.of(period * small / max(1, period.gcd(small)))
}

// Returns the slot of all the large counts with this remainder, or `undecided` if that isn't sure.
fn slot_for_all(clauses: [Clause], remainder: Int, period: Period) -> u8 {
  require 0 <= remainder < period
  claim every count in small_count_limit..1 << 32 {
    if count % period == remainder {
      result == undecided or result == slot_by(clauses, Number(count))
    }
  }

  for clause in clauses {
    holds = holds_for_all(clause.conditions, remainder, period) else return undecided
    if holds { return clause.slot }
  }

  0
}

// Says whether the conditions hold for all of those counts, or for none of them.
fn holds_for_all(conditions: [Condition], remainder: Int, period: Period) -> Bool? {
  require 0 <= remainder < period
  claim every count in small_count_limit..1 << 32 {
    if count % period == remainder and result is some(holds) {
      holds == all_hold(conditions, Number(count))
    }
  }

  var is_sure = true
  for condition in conditions {
    match is_inside_for_all(condition, remainder, period) {
      some(inside) => if inside == condition.is_negated { return false }
      none => is_sure = false
    }
  }

  if is_sure { true } else { none }
}

// Says whether the condition's range has all of the large counts with this remainder, or none of
// them. Returns none if that isn't sure.
fn is_inside_for_all(condition: Condition, remainder: Int, period: Period) -> Bool? {
  require 0 <= remainder < period
  claim every count in small_count_limit..1 << 32 {
    if count % period == remainder and result is some(inside) {
      inside == is_inside(condition, Number(count))
    }
  }

  if condition.subject is not :whole { return condition.low == 0 }
  modulus = condition.modulus else {
    if condition.high < small_count_limit { return false }
    is_open = condition.low <= small_count_limit and condition.high >= u32.max_value()
    return if is_open { true } else { none }
  }

  if period % modulus == 0 {
    prove every count in small_count_limit..1 << 32 { count % period % modulus == count % modulus }

    return condition.low <= remainder % modulus <= condition.high
  }

  // The count has the same remainder by any factor of both the period and the modulus.
  factor = max(1, period.gcd(modulus))
  nearest = condition.low + (remainder - condition.low).floor_mod(factor)
  prove every count in small_count_limit..1 << 32 {
    if count % period == remainder and count % modulus >= condition.low {
      count % modulus >= nearest
    }
  } by {
    same_by_factor(count, period, factor)
  }

  if nearest > condition.high { false } else { none }
}

proof fn same_by_factor(count: Int, multiple: Int, factor: Int) {
  require count >= 0, multiple > 0, factor > 0, multiple % factor == 0
  claim count % multiple % factor == count % factor
}
