import parley { Catalog, Fallback }
import parley/source {
  NumberStyle, Part, Source, by_case, by_count, by_gender, exactly, form, item, plural, show,
  show_ungrouped, term, text,
}
import ./helpers { Said, english_plurals, load, noun, say }

fn game() -> Source {
  var texts = Source()
  texts.add_language("English", english_plurals())
  texts.add_term("English", "axe", [noun("axe", "axes")])
  texts.add_term("English", "empty", [])
  texts.add_term("English", "royal", [text("royal")])

  texts.add_language("Velmic", fallback: "English", cases: ["accusative", "dative"], genders: [
    "moon",
  ])
  axe = by_case([form("accusative", [text("секиру")])], [text("секира")])
  texts.add_term("Velmic", "axe", [axe], gender: "moon")

  texts.declare("line", [("what", :item), ("n", :count)])
  texts
}

fn with_line(take texts: Source, language: Str, take parts: List<Part>) -> Catalog {
  texts.add_message(language, "line", parts)
  load(texts)
}

fn line(catalog: Catalog, language: Str, what: Str, count: Int = 1) -> Said {
  say(catalog, language, "line", [:item(catalog.term(what)), :count(count)])
}

// What an English item that has these parts gives, with a capital.
fn with_capital(take parts: List<Part>, count: Int = 1) -> Text {
  var texts = game()
  texts.add_term("English", "thing", parts)
  catalog = with_line(texts, "English", [item("what", count: "n", capital: true)])
  line(catalog, "English", "thing", count).with_remark()
}

test "an item has a capital only where it's asked for" {
  parts = [item("what", count: "n", capital: true), text(" broke. Buy a new "), item("what")]
  catalog = with_line(game(), "English", parts.list())
  expect line(catalog, "English", "axe").with_remark() == "Axe broke. Buy a new axe"
  expect line(catalog, "English", "axe", 2).with_remark() == "Axes broke. Buy a new axe"
}

fn velmic_axe(take parts: List<Part>) -> Said {
  line(with_line(game(), "Velmic", parts), "Velmic", "axe")
}

test "it keeps its gender and its case" {
  broke = by_gender("what", [form("moon", [text(" сломалась")])], [text(" сломался")])
  expect velmic_axe([item("what", capital: true), broke]).with_remark() == "Секира сломалась"
  expect velmic_axe([item("what", case: "accusative", capital: true)]).with_remark() == "Секиру"
  dative = velmic_axe([item("what", case: "dative", capital: true)])
  expect (dative.text, dative.report.fallback) == ("Секира", Fallback { default_case: true })
}

fn named(name: Str) -> Text { with_capital([text(name)]) }

test named {
  "élan"        => "Élan"
  "e\u{301}lan" => "E\u{301}lan"
  "old MK2 key" => "Old MK2 key"
  "\u{1c6}ep"   => "\u{1c5}ep"
  "ijzer"       => "Ijzer"
}

test "text that doesn't start with a small letter stays as it is" {
  name = each("Orb", "剣", "ხმალი", "«axe»", "3 keys", " axe", "ßa", "ⅷ keys", "")
  expect named(name) == name
  expect with_capital([text("«"), term("axe")]) == "«axe"
}

test "the capital goes to whichever part writes first" {
  start = [term("empty"), term("royal"), text(" ")].list()
  expect with_capital(start + [term("axe")]) == "Royal axe"
  expect with_capital(start + [term("axe", capital: true)]) == "Royal Axe"

  no = by_count("count", [exactly(0, [text("no ")])], [])
  expect with_capital([no, term("axe", count: "count")], 0) == "No axes"
  expect with_capital([no, term("axe", count: "count")], 2) == "Axes"
}

test "an empty term's capital goes to nothing after it, and doesn't use up an outer term's" {
  parts = [term("empty", capital: true), text("axe")].list()
  expect line(with_line(game(), "English", parts), "English", "axe").with_remark() == "axe"
  expect with_capital(parts) == "Axe"
}

test "a number stays as it is, even in a style of letters, and so does what follows it" {
  parts = [each(show("count"), show_ungrouped("count")), text("keys")].list()
  expect with_capital(parts, 3) == "3keys"

  var texts = game()
  texts.add_language("Saelic", style: NumberStyle { digits: "abcdefghij", minus: "sous " })
  texts.add_term("Saelic", "keys", parts)
  catalog = with_line(texts, "Saelic", [item("what", count: "n", capital: true)])
  expect line(catalog, "Saelic", "keys", 12).text == "bckeys"
  expect line(catalog, "Saelic", "keys", -12).text == "sous bckeys"
}

test "a capital reaches through 64 terms, whether or not each asks for one" {
  capital = each(false, true)
  var texts = game()
  texts.add_term("English", "1", [text("orb"), show("count")])
  for depth in 2..=64 {
    texts.add_term("English", "{depth}", [term("{depth - 1}", capital: capital)])
  }

  catalog = with_line(texts, "English", [item("what", capital: true)])
  expect line(catalog, "English", "64").text == "Orb1"
}

// Turvic and Orrish each have a message of their own, unless `is_borrowed`.
fn dotted_game(is_borrowed: Bool = false) -> Catalog {
  var texts = game()
  texts.add_language("Turvic", fallback: "English", has_dotted_i: true)
  texts.add_language("Orrish", fallback: "Turvic")
  texts.add_term("English", "iron", [text("iron")])
  texts.add_term("Turvic", "potion", [text("iksir")])
  texts.add_term("Turvic", "key", [term("iron"), text(" anahtar")])
  texts.add_term("Orrish", "fish", [text("isk")])
  texts.add_term("Orrish", "flask", [term("potion"), text(" isk")])
  if not is_borrowed {
    for language in ["Turvic", "Orrish"] {
      texts.add_message(language, "line", [item("what", capital: true)])
    }
  }

  with_line(texts, "English", [item("what", capital: true)])
}

fn dotted(language: Str, what: Str) -> Text {
  catalog = dotted_game()
  said = line(catalog, language, what)
  (borrowed, lender) = said.report.fallback.term_from else return said.with_remark()
  expect said.report.fallback == Fallback { term_from: (borrowed, lender) }
  "{said.text} [{catalog.term_name(borrowed)} from {catalog.language_name(lender)}]"
}

test dotted {
  "Turvic", "potion" => "İksir"
  "Turvic", "iron"   => "Iron [iron from English]"
  "Turvic", "key"    => "Iron anahtar [iron from English]"
  "Orrish", "fish"   => "Isk"
  "Orrish", "potion" => "İksir [potion from Turvic]"
  "Orrish", "flask"  => "İksir isk [potion from Turvic]"
}

test "a borrowed message gives the player's own item its dotted I" {
  expect line(dotted_game(is_borrowed: true), "Turvic", "potion").text == "İksir"
}
