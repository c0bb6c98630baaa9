// Checks the numbers in a language's plural or ordinal rules, which may be any that a file held,
// and keeps what they compile to.

import ../block/category_rules { Category, Condition, Modulus, Rule, RuleKind }
import ../source
import ./mistakes { Problem }

pub fn check(kind: RuleKind, given: [source.Rule]) -> List<Rule> fails Problem {
  claim never panics

  given.map(rule => Rule {
    category: rule.category,
    conditions: rule.conditions.map(condition => check_condition(kind, condition)),
  })
}

fn check_condition(kind: RuleKind, given: source.Condition) -> Condition fails Problem {
  claim succeeds
    == (0 <= given.low <= given.high <= 1 << 56 and 1 <= (given.modulus else 1) <= 1 << 56)
  claim if succeeds {
    (result.subject, result.is_negated) == (given.subject, given.is_negated)
      and (result.low, result.high, result.modulus) == (given.low, given.high, given.modulus)
  }

  if given.low > given.high { fail :backward_range(kind, given.low, given.high) }
  Condition {
    subject: given.subject,
    low: range_end(kind, given.low),
    high: range_end(kind, given.high),
    modulus: given.modulus.map(
      divisor => Modulus.of(divisor) else fail Problem.bad_divisor(kind, divisor)
    ),
    is_negated: given.is_negated,
  }
}

fn range_end(kind: RuleKind, end: Int) -> Size fails Problem {
  Size.of(end) else fail :bad_range_end(kind, end)
}

// What the compiler needs of a language's rules of one kind. `categories` is in the order of the
// slots.
pub data CompiledRules { code: List<u8>, categories: List<Category> }

pub fn CompiledRules.of(rules: [Rule]) -> CompiledRules {
  CompiledRules {
    code: category_rules.compile(rules),
    categories: category_rules.categories(rules),
  }
}

pub inline fn CompiledRules.slot_of(self, small_count: u8) -> u8 { @code[small_count] }
