fn category_of(rules: [Rule], count: Int) -> Category {
  code = compile(rules)
  categories(rules)[Plurals(code, 0).slot_of(code, count)]
}

fn ending(modulus: Modulus, low: Size, high: Size, is_negated: Bool = false) -> Condition {
  Condition { modulus, low, high, is_negated }
}

// The last digit decides, except in the teens.
fn by_last_digit(count: Int) -> Category {
  not_teen = ending(100, 11, 19, is_negated: true)
  one = Rule { category: :one, conditions: [ending(10, 1, 1), not_teen] }
  few = Rule { category: :few, conditions: [ending(10, 2, 4), not_teen] }
  category_of([one, few], count)
}

test by_last_digit {
  0               => :other
  1               => :one
  4               => :few
  5               => :other
  11              => :other
  21              => :one
  -21             => :one
  1012            => :other
  1022            => :few
  Int.min_value() => :other
}

test "the first rule that holds wins" {
  pair = Rule { category: :two, conditions: [ending(2, 0, 0)] }
  always = Rule { category: :many, conditions: [] }
  expect category_of([pair, always], 4) == :two
  expect category_of([always, pair], 4) == :many
  expect category_of([], 1) == :other
}

test "compiled rules agree with the rules as written" (rules: List<Rule>, drawn: Int, small: u8) {
  count = each(drawn, Int(small), -Int(small), small_count_limit + Int(small))
  first = rules.first_where(rule => rule.conditions.all(condition => {
    var tested = i128(count).abs()
    if condition.modulus is some(modulus) { tested %= modulus }
    is_outside = tested < condition.low or tested > condition.high
    if condition.is_negated { is_outside } else { not is_outside }
  }))

  expect category_of(rules, count) == (first?.category else :other)
}
