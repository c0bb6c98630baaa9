import random
import ./numbers { Places }

fn loaded(rules: [Rule]) -> RuleSet {
  bytes = compile(rules)
  var code = Reader { bytes, at: 0 }
  var plurals = RuleSet.read(edit code)
  expect code.at == bytes.size
  plurals.tabulate()
  plurals
}

fn category_of(rules: [Rule], units: Int, places: Places = 0) -> Category {
  categories(rules)[loaded(rules).slot_of(Number(units, places))]
}

fn ending(modulus: Modulus, low: Size, high: Size, is_negated: Bool = false) -> Condition {
  Condition { modulus, low, high, is_negated }
}

// The last digit decides, except in the teens.
fn by_last_digit(count: Int) -> Category {
  not_teen = ending(100, 11, 19, is_negated: true)
  one = Rule { category: :one, conditions: [ending(10, 1, 1), not_teen] }
  few = Rule { category: :few, conditions: [ending(10, 2, 4), not_teen] }
  category_of([one, few], count)
}

test by_last_digit {
  0               => :other
  1               => :one
  4               => :few
  5               => :other
  11              => :other
  21              => :one
  -21             => :one
  1012            => :other
  1022            => :few
  Int.min_value() => :other
}

test "the first rule that holds wins" {
  pair = Rule { category: :two, conditions: [ending(2, 0, 0)] }
  always = Rule { category: :many, conditions: [] }
  expect category_of([pair, always], 4) == :two
  expect category_of([always, pair], 4) == :many
  expect category_of([], 1) == :other
}

fn as_written(rules: [Rule], units: Int, places: Places = 0) -> Category {
  usable =
    rules.filter(rule => places == 0 or not rule.conditions.all(one => one.subject is :whole))
  first = usable.first_where(rule => rule.conditions.all(condition => {
    var tested: i128 = match condition.subject {
      :whole => i128(units).abs() / 10.pow(places)
      :places => places
      :fraction => i128(units).abs() % 10.pow(places)
    }

    if condition.modulus is some(modulus) { tested %= modulus }
    is_outside = tested < condition.low or tested > condition.high
    if condition.is_negated { is_outside } else { not is_outside }
  }))

  first?.category else :other
}

test "compiled rules agree with the rules as written" (rules: List<Rule>, drawn: Int, small: u8) {
  count = each(drawn, Int(small), -Int(small), small_count_limit + Int(small))
  for places in [0, 1, 2, 9] {
    expect category_of(rules, count, places) == as_written(rules, count, places)
  }
}

const moduli = [0, 0, 1, 3, 7, 10, 10, 12, 100, 100, 199, 250, 1000, 1_000_000]
const bounds = [0, 0, 1, 2, 4, 11, 19, 99, 255, 256, 257, 1000, (1 << 32) - 2, (1 << 32) - 1]

test "large counts agree too, under rules such as languages have" (seed: u64) {
  var rng = random.new(seed)
  rules = List.filled_by(rng.below(5), _ => {
    conditions = List.filled_by(rng.below(3), _ => {
      low = rng.below(bounds.size)
      high = min(low + rng.below(if rng.below(2) == 0 { 2 } else { bounds.size }), bounds.size - 1)
      modulus = Modulus.of(moduli[rng.below(moduli.size)])
      subject = Subject.all.get(rng.below(8)) else :whole
      Condition {
        subject,
        modulus,
        low: bounds[low],
        high: bounds[high],
        is_negated: rng.below(3) == 0,
      }
    })

    Rule { category: Category.all[rng.below(Category.all.size)], conditions }
  })

  plurals = loaded(rules)
  for start in [200, 950, 999_950, (1 << 32) - 150, rng.below(1 << 32)] {
    for count in start..start + max_period {
      expect categories(rules)[plurals.slot_of(Number(count))] == as_written(rules, count)
    }
  }
}
