import parley { FormatError }
import parley/source { Source, by_count, plural, show, text }
import ./helpers { english_plurals, load, mistake_in, say, velmic_plurals }

fn three_languages() -> Source {
  var texts = Source()
  texts.add_language("Hill Velmic", fallback: "Velmic")
  texts.add_language("Velmic", velmic_plurals(), fallback: "English")
  texts.add_language("English", english_plurals())
  texts.declare("coins", [("n", :count)])
  coins = by_count("n", [plural(:one, [text(" coin")])], [text(" coins")])
  texts.add_message("English", "coins", [show("n"), coins])
  texts
}

test "a borrowed message keeps its own plural rules" {
  // Velmic would call 21 `one`, and Hill Velmic wouldn't call even 1 that.
  catalog = load(three_languages())
  language = each("Velmic", "Hill Velmic")
  expect say(catalog, language, "coins", [:count(1)]).text == "1 coin"
  said = say(catalog, language, "coins", [:count(21)])
  expect said.text == "21 coins" and said.report.used_fallback()
  expect catalog.language_name(try said.report.fallback.message_from) == "English"
}

test "the nearest language that has the message is used" {
  var texts = three_languages()
  texts.add_message("Velmic", "coins", [text("groši")])
  catalog = load(texts)
  said = say(catalog, "Hill Velmic", "coins", [:count(2)])
  expect said.text == "groši" and said.report.fallback.message_from == catalog.language("Velmic")
  expect not say(catalog, "Velmic", "coins", [:count(2)]).report.used_fallback()
}

test "a language doesn't borrow from those that fall back on it" {
  var texts = three_languages()
  texts.declare("festival")
  texts.add_message("Velmic", "festival", [text("Slava!")])
  expect say(load(texts), "English", "festival") fails FormatError.untranslated_message
}

test "a fallback has to exist, and can't lead back" {
  var unknown = Source(), circle = Source()
  unknown.add_language("a", fallback: "b")
  expect mistake_in(unknown) == `a: there's no language "b"`
  circle.add_language("a", fallback: "b")
  start = each("a", "b")
  circle.add_language("b", fallback: start)
  expect mistake_in(circle) == "{start}: its fallbacks go round in a circle"
}

test "a bad fallback isn't blamed on a language that only borrows from the one that has it" {
  (fallback, mistake) = each(
    ("Englsh", `Velmic: there's no language "Englsh"`),
    ("Velmic", "Velmic: its fallbacks go round in a circle"),
  )
  var texts = Source()
  texts.add_language("Hill Velmic", fallback: "Velmic")
  texts.add_language("Velmic", fallback: fallback)
  expect mistake_in(texts) == mistake
}
