// A rule's numbers may come from a file, so a bad one has to be a Mistake.

import parley { Catalog }
import random { Rng }
import parley/source {
  Condition, RuleKind, Source, by_count, count_in, count_not_in, fraction_in, fraction_not_in,
  places_in, places_not_in, plural, rule, text,
}
import ./helpers { load, mistake_in, say }

fn each_condition(low: Int, high: Int, modulo: Int? = none) -> Condition {
  match each(0..6) {
    0 => count_in(low, high, modulo)
    1 => count_not_in(low, high, modulo)
    2 => places_in(low, high, modulo)
    3 => places_not_in(low, high, modulo)
    4 => fraction_in(low, high, modulo)
    else => fraction_not_in(low, high, modulo)
  }
}

fn with_condition(kind: RuleKind, condition: Condition) -> Source {
  rules = [rule(:one, [count_in(1, 1)]), rule(:many, [count_in(0, 9), condition])].list()
  var texts = Source()
  texts.add_language("British", fallback: "English")
  if kind is :plural {
    texts.add_language("English", rules)
  } else {
    texts.add_language("English", ordinals: rules)
  }

  texts
}

test "a bad range or divisor is a mistake that names its language" {
  (kind, word) = each((RuleKind.plural, "plural"), (RuleKind.ordinal, "ordinal"))
  (low, high, modulo, problem) = each<(Int, Int, Int?, Text)>(
    (4, 2, none, "the range 4 to 2, whose low end is above its high one"),
    (-1, 3, none, "a range that ends at -1, which isn't 0 to 2^56"),
    (5, Int.max_value(), none, "a range that ends at {Int.max_value()}, which isn't 0 to 2^56"),
    (1, 1, 0, "the divisor 0, which isn't 1 to 2^56"),
  )
  expect mistake_in(with_condition(kind, each_condition(low, high, modulo)))
    == "English: one of its {word} rules has {problem}"
}

test "a range may end at 2^56" {
  texts = with_condition(each(RuleKind.all), each_condition(5, 1 << 56))
  expect mistake_in(texts) == "no mistake"
}

fn five_or_more(count: Int) -> Text {
  var texts = Source()
  texts.add_language("English", [rule(:many, [count_not_in(0, 4)])])
  texts.declare("pile", [("n", :count)])
  texts.add_message("English", "pile", [by_count("n", [plural(:many, [text("many")])], [])])
  say(load(texts), "English", "pile", [:count(count)]).text
}

test five_or_more {
  4               => ""
  5               => "many"
  Int.max_value() => "many"
  Int.min_value() => "many"
}

const edges = [Int.min_value(), -1, 0, 1, 2, 255, 256, 1 << 56, (1 << 56) + 1, Int.max_value()]

fn any_number(edit rng: Rng, drawn: Int) -> Int { edges.get(rng.below(edges.size + 2)) else drawn }

test "a condition takes any numbers, and compiles just when they're within the limits" (
  seed: u64,
  drawn: [Int; 3],
) {
  var rng = random.new(seed)
  (low, high) = (any_number(edit rng, drawn[0]), any_number(edit rng, drawn[1]))
  modulo = if rng.below(2) == 0 { some(any_number(edit rng, drawn[2])) } else { none }
  is_good = 0 <= low <= high <= 1 << 56 and 1 <= (modulo else 1) <= 1 << 56
  texts = with_condition(each(RuleKind.all), each_condition(low, high, modulo))
  block = texts.compile() catch mistake {
    expect not is_good and mistake.language == "English"
    return
  }

  expect is_good
  _ = Catalog.load(block)
}
