// A cut falls between whole characters, and never leaves just a part of a number.

import parley { Argument, Catalog, Fallback }
import parley/source { NumberStyle, ParameterKind, Part, Source, item, show, text }
import ./helpers { Said, english_plurals, english_style, load, say }

// `style` is Orrish's.
fn with_line(
  language: Str,
  kinds: [ParameterKind],
  take parts: List<Part>,
  take style: NumberStyle? = none,
) -> Catalog {
  var texts = Source()
  texts.add_language("English", english_plurals(), style: english_style())
  texts.add_language("Orrish", fallback: "English", style: style)
  texts.add_term("English", "pack", [text("pack of "), show("count")])
  texts.declare("line", List.filled_by(kinds.size, index => ("{index}", kinds[index])))
  texts.add_message(language, "line", parts)
  load(texts)
}

// Also expects the same full size and fallbacks as with room to spare.
fn cut(catalog: Catalog, language: Str, arguments: [Argument], room: Size) -> Said {
  whole = say(catalog, language, "line", arguments).report
  said = say(catalog, language, "line", arguments, room)
  expect (said.report.full_size, said.report.fallback) == (whole.full_size, whole.fallback)
  said
}

fn price(kind: ParameterKind, argument: Argument, room: Size) -> Said {
  catalog = with_line("English", [kind], [text("Price: "), show("0"), text(" gold")])
  cut(catalog, "English", [argument], room)
}

test "a count is shown whole or not at all" {
  for room in 7..=15 {
    expect price(:count, :count(1_234_567), room).text == "Price: "
  }

  expect price(:count, :count(1_234_567), 16).text == "Price: 1,234,567"
  said = price(:count, :count(1_234_567), 18)
  expect said.text == "Price: 1,234,567 g" and said.report.full_size == 21
}

test "so is a decimal, with its sign and its places" {
  for room in 8..=11 {
    expect price(:decimal, :decimal(-450, 2), room).text == "Price: "
  }

  expect price(:decimal, :decimal(-450, 2), 12).text == "Price: -4.50"
}

test "other digits are ordinary text" {
  expect price(:text, :text("1234567"), 12).text == "Price: 12345"
  expect price(:person, :person("1234567", none), 12).text == "Price: 12345"
  expect cut(with_line("English", [], [text("1234567")]), "English", [], 5).text == "12345"
}

fn packs(room: Size) -> Text {
  parts: List<Part> = [show("0"), text(": "), item("1", count: "0", capital: true)]
  catalog = with_line("Orrish", [:count, :item], parts)
  pack = catalog.term("pack")
  said = cut(catalog, "Orrish", [:count(2500), :item(pack)], room)
  expect said.report.full_size == 19
  expect said.report.fallback == Fallback { term_from: (pack, catalog.language("English")) }
  said.text
}

test packs {
  3  => ""
  4  => "2500"
  18 => "2500: Pack of "
  19 => "2500: Pack of 2,500"
}

test "a number goes with a mark that joins its last digit" {
  catalog = with_line("English", [:count], [text("No. "), show("0"), text("\u{20e3}")])
  for room in 5..=8 {
    said = cut(catalog, "English", [:count(12)], room)
    expect said.text == "No. " and said.report.full_size == 9
  }
}

test "a sign that joins a number's first digit goes with the number" {
  catalog = with_line("English", [:count], [show("0"), text("\u{600}"), show("0"), text(".")])
  for room in 2..=5 {
    expect cut(catalog, "English", [:count(12)], room).text == "12"
  }
}

// The minus sign is an accent, so one character has the end of 12 and the start of -34.
fn spanned(room: Size) -> Text {
  parts: List<Part> = [text("x "), show("0"), text(" "), show("1"), show("2")]
  catalog = with_line("Orrish", [:count, :count, :count], parts, NumberStyle { minus: "\u{301}" })
  said = cut(catalog, "Orrish", [:count(7), :count(12), :count(-34)], room)
  expect said.report.full_size == 10
  said.text
}

test "where a character that fits spans two numbers, a cut goes back to before the first of all" {
  expect spanned(3) == "x 7"
  for room in 4..=7 { expect spanned(room) == "x 7 " }
  for room in 8..=9 { expect spanned(room) == "x " }
  expect spanned(10) == "x 7 12\u{301}34"
}

test "a number is whole even if its minus sign is also its mark" {
  catalog = with_line("Orrish", [:decimal], [show("0")], NumberStyle { minus: "-", mark: "-" })
  expect cut(catalog, "Orrish", [:decimal(450, 2)], 4).text == "4-50"
  expect cut(catalog, "Orrish", [:decimal(-450, 2)], 5).text == "-4-50"
  said = cut(catalog, "Orrish", [:decimal(-450, 2)], 4)
  expect said.text == "" and said.report.full_size == 5
}

fn cut_text(words: Str, room: Size) -> Said {
  cut(with_line("Orrish", [:text], [show("0")]), "Orrish", [:text(words)], room)
}

test "a cut can leave a direction mark open" {
  said = cut_text("\u{2067}\u{5e9}\u{5dc}\u{5d5}\u{5dd}\u{2069}", 7)
  expect said.text == "\u{2067}\u{5e9}\u{5dc}" and said.report.full_size == 14
}

test "a cut can split a Sinhala conjunct, which Unicode counts as two characters" {
  (first, second) = ("\u{dc1}\u{dca}\u{200d}", "\u{dbb}\u{dd3}")
  expect cut_text(first + second, 8).text == ""
  expect cut_text(first + second, each(9, 14)).text == first
  expect cut_text(first + second, 15).text == first + second
}
