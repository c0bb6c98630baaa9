import parley { Argument, Fallback, FormatError }
import parley/source {
  Part, Source, by_count, by_gender, count_in, exactly, fraction_in, item, places_in, plural, rule,
  show, term, text,
}
import ./helpers { Said, english_plurals, english_style, load, mistake_in, noun, say, velmic_style }

// Only `language` has the message "rating".
fn with_rating(language: Str, take parts: List<Part>) -> Source {
  var texts = Source()
  texts.add_language("English", english_plurals(), style: english_style())
  texts.add_language(
    "Velmic",
    [
      rule(:one, [count_in(1, 1, modulo: 10)]),
      rule(:few, [fraction_in(2, 4, modulo: 10)]),
      rule(:many, [count_in(0, 1), places_in(1, 9)]),
    ],
    fallback: "English",
    style: velmic_style(),
  )
  texts.add_term("English", "star", [noun("star", "stars")])
  texts.declare("rating", [("n", :decimal)])
  texts.add_message(language, "rating", parts)
  texts
}

fn rating(language: Str, take parts: List<Part>, argument: Argument) -> Said {
  say(load(with_rating(language, parts)), language, "rating", [argument])
}

fn shown(language: Str, units: Int, places: Int) -> Text {
  rating(language, [show("n")], :decimal(units, places)).with_remark()
}

test shown {
  "English", 123_456_750, 2     => "1,234,567.50"
  "English", -5, 3              => "-0.005"
  "English", 0, 2               => "0.00"
  "English", 7, 0               => "7"
  "English", Int.min_value(), 9 => "-9,223,372,036.854775808"
  "Velmic", 123_456_789, 5      => "1234,56789"
}

test "a decimal needs 0 to 9 places, and isn't a count, even if it's never shown" {
  wrong = each(Argument.decimal(1, each(10, -1, 256, Int.min_value())), Argument.count(1))
  expect rating("English", each([show("n")].list(), []), wrong) fails FormatError.wrong_argument(0)
}

test "a count isn't a decimal" {
  var texts = with_rating("English", [])
  texts.declare("score", [("n", :count)])
  texts.add_message("English", "score", [show("n")])
  expect say(load(texts), "English", "score", [
    :decimal(1, each(0, 1)),
  ]) fails FormatError.wrong_argument(0)
}

fn star_parts() -> List<Part> {
  [by_count("n", [exactly(0, [text("unrated")])], [show("n"), text(" "), term("star", count: "n")])]
}

fn stars(units: Int, places: Int) -> Text {
  rating("English", star_parts(), :decimal(units, places)).with_remark()
}

// The message has no form for "one", so its default stands in, just as it does for a count of 1.
test stars {
  1, 0  => "1 star [default plural]"
  10, 1 => "1.0 stars"
  15, 1 => "1.5 stars"
  5, 1  => "0.5 stars"
  0, 2  => "unrated"
}

fn velmic_form(units: Int, places: Int) -> Text {
  choice = by_count("n", [plural(:one, [text("A")]), plural(:few, [text("B")])], [text("Z")])
  rating("Velmic", [choice], :decimal(units, places)).with_remark()
}

test velmic_form {
  21, 0    => "A"
  -2113, 2 => "B"
  210, 1   => "Z"
  2130, 2  => "Z"
  15, 1    => "Z [default plural]"
}

fn french_days(tests_places: Bool, units: Int, places: Int) -> Text {
  var texts = Source(), conditions = [count_in(0, 1)].list()
  if tests_places { conditions.push(places_in(0, 9)) }
  texts.add_language("French", [rule(:one, conditions)])
  texts.declare("days", [("n", :decimal)])
  days = by_count("n", [plural(:one, [text(" jour")])], [text(" jours")])
  texts.add_message("French", "days", [show("n"), days])
  say(load(texts), "French", "days", [:decimal(units, places)]).with_remark()
}

test french_days {
  false, 1, 0  => "1 jour"
  false, 15, 1 => "1.5 jours"
  false, 20, 1 => "2.0 jours"
  true, 1, 0   => "1 jour"
  true, 15, 1  => "1.5 jour"
  true, 20, 1  => "2.0 jours"
}

// The form for 2 gives 1 a slot too, which leads to "one".
fn exact_form(units: Int, places: Int) -> Text {
  forms = [2, -2, 100].map(value => exactly(value, [text("={value}")]))
  choice = by_count("n", forms + [plural(:one, [text("one")])], [text("other")])
  rating("English", [choice], :decimal(units, places)).with_remark()
}

test exact_form {
  200, 2  => "=2"
  -20, 1  => "=-2"
  1000, 1 => "=100"
  1, 0    => "one"
  10, 1   => "other"
  2, 1    => "other"
  25, 1   => "other"
  -25, 1  => "other"
  1005, 1 => "other"
}

test "a borrowed message shows a decimal in its own style" {
  catalog = load(with_rating("English", star_parts()))
  said = say(catalog, "Velmic", "rating", [:decimal(123_455, 1)])
  expect said.text == "12,345.5 stars"
  expect said.report.fallback == Fallback { message_from: catalog.language("English") }
}

test "a decimal keeps its places through an item and 63 more terms" {
  var texts = with_rating("English", [])
  texts.add_term("English", "2", [
    show("count"),
    text(" "),
    term("star", count: "count"),
    text("/"),
    term("star"),
  ])
  for level in 3..=64 {
    texts.add_term("English", "{level}", [term("{level - 1}", count: "count")])
  }

  texts.declare("loot", [("n", :decimal), ("unused", :count), ("what", :item)])
  texts.add_message("English", "loot", [item("what", count: "n")])
  catalog = load(texts)
  said = say(catalog, "English", "loot", [:decimal(100, 2), :count(1), :item(catalog.term("64"))])
  expect said.text == "1.00 stars/star"
}

expect mistake_in(with_rating("English", [by_gender("n", [], [])]))
  == `English: rating: the parameter "n" isn't an item or a person`
