// A few lines of a game, in English and two invented languages.

import parley { Argument, Catalog, Report }
import parley/source {
  Grouping, NumberStyle, Part, Source, by_case, by_count, by_gender, by_ordinal, count_in,
  count_not_in, exactly, form, item, places_in, plural, rule, show, show_ungrouped, term, text,
}

fn add_english(edit texts: Source) {
  not_teen = count_not_in(11, 13, modulo: 100)
  style = NumberStyle { grouping: Grouping { separator: "," } }
  texts.add_language("English", [rule(:one, [count_in(1, 1)])], style: style, ordinals: [
    rule(:one, [count_in(1, 1, modulo: 10), not_teen]),
    rule(:two, [count_in(2, 2, modulo: 10), not_teen]),
    rule(:few, [count_in(3, 3, modulo: 10), not_teen]),
  ])

  s = by_count("count", [plural(:one, [])], [text("s")])
  texts.add_term("English", "axe", [text("axe"), s])
  texts.add_term("English", "shield", [text("shield"), s])
  texts.add_term("English", "ingot", [text("ingot"), s])
  texts.add_term("English", "royal axe", [text("royal "), term("axe", count: "count")])

  amount = by_count("n", [exactly(0, [text("no")])], [show("n")])
  texts.add_message("English", "found", [
    show("who"),
    text(" found "),
    amount,
    text(" "),
    item("what", count: "n"),
    text("."),
  ])
  texts.add_message("English", "broke", [text("The "), item("what"), text(" broke!")])
  texts.add_message("English", "sold", [item("what", capital: true), text(" sold.")])
  days = by_count("n", [plural(:one, [text(" day")])], [text(" days")])
  texts.add_message("English", "days left", [show("n"), days, text(" left")])

  texts.add_term("English", "star", [text("star"), s])
  texts.add_message("English", "rating", [show("n"), text(" "), term("star", count: "n")])
  endings = [plural(:one, [text("st")]), plural(:two, [text("nd")]), plural(:few, [text("rd")])]
  texts.add_message(
    "English",
    "record",
    record(by_ordinal("rank", endings.list(), [text("th")]), "in"),
  )
}

fn record(take ending: Part, preposition: Str) -> List<Part> {
  [show("rank"), ending, text(" {preposition} "), show_ungrouped("year"), text(": "), show("score")]
}

// In Velmic a count's last digit decides its form, any decimal takes the form for a few, and what's
// found is in the accusative.
fn add_velmic(edit texts: Source) {
  not_teen = count_not_in(11, 19, modulo: 100)
  one = rule(:one, [count_in(1, 1, modulo: 10), not_teen])
  few = rule(:few, [count_in(2, 4, modulo: 10), not_teen])
  texts.add_language(
    "Velmic",
    [one, few, rule(:few, [places_in(1, 9)])],
    fallback: "English",
    cases: ["accusative"],
    genders: ["masculine", "feminine"],
    style: NumberStyle {
      minus: "−",
      mark: ",",
      grouping: Grouping { separator: ".", starts_at: 5 },
    },
  )

  axe = by_case([form("accusative", [velmic_ending("u", "y", "")])], [velmic_ending("a", "y", "")])
  texts.add_term("Velmic", "axe", [text("sekir"), axe], gender: "feminine")
  texts.add_term(
    "Velmic",
    "shield",
    [text("ščit"), velmic_ending("", "i", "ov")],
    gender: "masculine",
  )

  // This passes its case down to the axe.
  texts.add_term(
    "Velmic",
    "royal axe",
    [term("axe", count: "count"), text(" krala")],
    gender: "feminine",
  )

  loot = item("what", case: "accusative", count: "n")
  amount = by_count("n", [exactly(0, [text("nič")])], [show("n"), text(" "), loot])
  texts.add_message("Velmic", "found", [
    show("who"),
    text(" naš"),
    velmic_past("who"),
    text(" "),
    amount,
    text("."),
  ])
  texts.add_message("Velmic", "broke", [
    text("Puk"),
    velmic_past("what"),
    text(" "),
    item("what"),
    text("!"),
  ])

  sold = item("what", case: "accusative", capital: true)
  texts.add_message("Velmic", "sold", [sold, text(" prodali.")])

  texts.add_term("Velmic", "star", [text("zvezd"), velmic_ending("a", "y", "")], gender: "feminine")
  texts.add_message("Velmic", "rating", [show("n"), text(" "), term("star", count: "n")])
  texts.add_message("Velmic", "record", record(text("."), "v"))
}

fn velmic_ending(one: Str, few: Str, other: Str) -> Part {
  by_count("count", [plural(:one, [text(one)]), plural(:few, [text(few)])], [text(other)])
}

fn velmic_past(subject: Str) -> Part {
  by_gender(
    subject,
    [form("masculine", [text("el")]), form("feminine", [text("la")])],
    [text("lo")],
  )
}

// Sael has a form for pairs, a dotted capital I, and its own genders and digits. Its translator
// hasn't finished.
fn add_sael(edit texts: Source) {
  plurals = [rule(:one, [count_in(0, 1)]), rule(:two, [count_in(2, 2)])].list()
  style = NumberStyle { digits: "०१२३४५६७८९", grouping: Grouping { separator: ",", others: 2 } }
  texts.add_language(
    "Sael",
    plurals,
    fallback: "English",
    genders: ["sun", "moon"],
    style: style,
    has_dotted_i: true,
  )
  ending = by_count("count", [plural(:one, []), plural(:two, [text("ú")])], [text("ië")])
  texts.add_term("Sael", "axe", [text("hathal"), ending], gender: "sun")
  texts.add_term("Sael", "ingot", [text("irith"), ending], gender: "moon")
  texts.add_message("Sael", "found", [
    show("n"),
    text(" "),
    item("what", count: "n"),
    text(" túvë "),
    show("who"),
    text("."),
  ])
  article = by_gender("what", [form("sun", [text("El ")]), form("moon", [text("Ia ")])], [])
  texts.add_message("Sael", "broke", [article, item("what"), text(" rancë!")])
  texts.add_message("Sael", "sold", [item("what", capital: true), text(" vancë.")])
  texts.add_message("Sael", "record", record(text("ëa"), "mi"))
}

// A real game would run this when it's built, and ship only the block.
fn compile() -> List<u8> {
  var texts = Source()
  texts.declare("found", [("who", :person), ("n", :count), ("what", :item)])
  texts.declare("broke", [("what", :item)])
  texts.declare("sold", [("what", :item)])
  texts.declare("days left", [("n", :count)])
  texts.declare("rating", [("n", :decimal)])
  texts.declare("record", [("rank", :count), ("year", :count), ("score", :count)])
  add_english(edit texts)
  add_velmic(edit texts)
  add_sael(edit texts)
  texts.compile()
}

fn print(catalog: Catalog, language: Str, message: Str, arguments: [Argument], edit buffer: [u8]) {
  report =
    catalog.format(catalog.language(language), catalog.message(message), arguments, edit buffer)
  Console.print("  {buffer[..report.written].utf8_lossy()}{remarks(catalog, report)}")
}

fn remarks(catalog: Catalog, report: Report) -> Text {
  var notes = ""
  if report.is_cut() { notes.add("  [cut: needs {report.full_size} bytes]") }
  if report.fallback.message_from is some(language) {
    notes.add("  [message from {catalog.language_name(language)}]")
  }

  if report.fallback.term_from is some((borrowed, language)) {
    notes.add("  [{catalog.term_name(borrowed)} from {catalog.language_name(language)}]")
  }

  notes
}

fn main() {
  catalog = Catalog.load(compile())
  mira = Argument.person("Mira", catalog.gender("feminine"))
  oto = Argument.person("Oto", catalog.gender("masculine"))
  axe = Argument.item(catalog.term("axe"))
  royal_axe = Argument.item(catalog.term("royal axe"))
  ingot = Argument.item(catalog.term("ingot"))
  shield = Argument.item(catalog.term("shield"))

  var buffer = [u8(0); 64]
  for language in ["English", "Velmic", "Sael"] {
    Console.print(language)
    print(catalog, language, "found", [mira, :count(0), axe], edit buffer)
    print(catalog, language, "found", [oto, :count(2), axe], edit buffer)
    print(catalog, language, "found", [mira, :count(21), royal_axe], edit buffer)
    print(catalog, language, "broke", [axe], edit buffer)
    print(catalog, language, "sold", [royal_axe], edit buffer)
    print(catalog, language, "sold", [ingot], edit buffer)
    print(catalog, language, "days left", [:count(21)], edit buffer)
    print(catalog, language, "rating", [:decimal(45, 1)], edit buffer)
    print(catalog, language, "record", [:count(22), :count(2027), :count(1_234_567)], edit buffer)
  }

  Console.print("Velmic, in 9 bytes")
  print(catalog, "Velmic", "broke", [shield], edit buffer[..9])
}
