// A call that would do far more than any real message fails as too long.

import parley { Argument, Catalog, FormatError }
import parley/source {
  ParameterKind, Part, Source, by_count, by_ordinal, count_in, exactly, plural, rule, show, term,
  text,
}
import ./helpers { english_plurals, english_style, load, say }

// Its message writes a term so many times, passing its count.
fn repeating(take parts: List<Part>, times: Size) -> Catalog {
  var texts = Source()
  texts.add_language("English", english_plurals(), style: english_style())
  texts.add_term("English", "long", parts)
  texts.declare("all", [("n", :count)])
  texts.add_message("English", "all", List.filled(times, term("long", count: "n")))
  load(texts)
}

fn expect_too_long(take parts: List<Part>, counts: [Int]) {
  catalog = repeating(parts, 9999)
  for count in counts {
    for room in [0, 10, 100_000] {
      expect say(catalog, "English", "all", [:count(count)], room) fails FormatError.too_long
    }
  }
}

test "a term that shows its count 100,000 times can't be written 9,999 times" {
  expect_too_long(List.filled(100_000, show("count")), [1, Int.min_value()])
}

test "nor can one of 100,000 choices that write nothing" {
  expect_too_long(List.filled(100_000, by_count("count", [exactly(0, [text("x")])], [])), [5])
}

test "nor can a text of 10 MB" { expect_too_long([text("x".repeat(10_000_000))], [1]) }

test "a call may go through 100,000 parts" {
  catalog = repeating(List.filled(9, show("count")), 10_000)
  sevens = say(catalog, "English", "all", [:count(7)], room: 10)
  expect sevens.text == "7777777777" and sevens.report.full_size == 90_000
  lowest = say(catalog, "English", "all", [:count(Int.min_value())], room: 30)
  expect lowest.text == "-9,223,372,036,854,775,808" and lowest.report.full_size == 2_340_000
}

// Each choice changes the count, searches for it, follows its slot and jumps out of the form.
test "even if each takes the most steps that a part can, beside 10 MB of text" {
  var texts = Source()
  texts.add_language("English")
  texts.declare("all", [("0", :count), ("1", :count)])
  words = "👩".repeat(10 * 1024 * 1024 / 4)
  forms = [exactly(99, []), exactly(5, [])].list()
  choices = List.filled_by(99_999, index => by_count("{index % 2}", forms, []))
  texts.add_message("English", "all", choices + [text(words)])
  expect say(load(texts), "English", "all", [:count(5), :count(5)]).report.full_size == words.size
}

// Showing a count takes a step, and so do writing a term, leaving it and leaving the message.
test "each call may take just 750,000 steps" {
  full = repeating(List.filled(1691, show("count")), 443)
  over = repeating(List.filled(7498, show("count")), 100)
  for room in [0, 10, 1_000_000] {
    expect say(full, "English", "all", [:count(7)], room).report.full_size == 1691 * 443
    expect say(over, "English", "all", [:count(7)], room) fails FormatError.too_long
  }
}

// Its rules take 1,000 steps, and give "one" to an odd count and to an even ordinal.
fn with_long_rules(parameter_count: Size, rounds: Size) -> Text {
  always = List.filled(31_998, count_in(0, 1 << 56))
  var texts = Source()
  texts.add_language(
    "English",
    [rule(:one, [count_in(1, 1, modulo: 2)].list() + always)],
    ordinals: [rule(:one, [count_in(0, 0, modulo: 2)].list() + always)],
  )

  names = List.filled_by(parameter_count, index => "{index}")
  choices = names.flat_map(
    name => [
      by_count(name, [plural(:one, [text("o")])], []),
      by_ordinal(name, [plural(:one, [text("e")])], []),
    ].list()
  )
  texts.declare("all", names.map(name => (name, ParameterKind.count)))
  texts.add_message("English", "all", List.filled(rounds, choices).flat_map(round => round))
  counts = List.filled_by(parameter_count, index => Argument.count(1000 + index))
  say(load(texts), "English", "all", counts, room: 100_000).text
}

test "long rules take their steps once for each of 64 answers" {
  expect with_long_rules(32, rounds: 1000) == "eo".repeat(16_000)
}

test "and each time for any more" {
  expect with_long_rules(40, rounds: 40) == "eo".repeat(800)
  expect with_long_rules(40, rounds: 41) fails FormatError.too_long
}
