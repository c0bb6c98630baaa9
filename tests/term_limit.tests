// One call may write 10,000 terms, and no more.

import parley { Argument, Catalog, Fallback, FormatError }
import parley/source {
  ParameterKind, Part, Source, by_case, by_count, exactly, form, item, plural, show, term, text,
}
import ./helpers { english_plurals, load, say }
import ./saved_blocks { saved_block, saved_language }

fn doubling(last: Size) -> Source {
  var texts = Source()
  texts.add_language("English")
  for level in 1..last {
    texts.add_term("English", "t{level}", List.filled(2, term("t{level + 1}")))
  }

  texts.add_term("English", "t{last}", [text("x")])
  texts.declare("all")
  texts.add_message("English", "all", [term("t1")])
  texts
}

test "8,191 terms are written and measured" {
  said = say(load(doubling(13)), "English", "all", room: 10)
  expect said.text == "xxxxxxxxxx" and said.report.full_size == 4096
}

test "terms that double past the limit compile, and fail with any buffer" {
  for last in [14, 30, 64] {
    catalog = load(doubling(last))
    for room in [0, 10, 100_000] {
      expect say(catalog, "English", "all", room: room) fails FormatError.too_long
    }
  }
}

test "each call may write just 10,000 terms" {
  var texts = Source()
  texts.add_language("English")
  texts.add_term("English", "dot", [text(".")])
  texts.add_term("English", "row", List.filled(99, term("dot")))
  rows = List.filled(100, term("row"))
  texts.declare("full")
  texts.add_message("English", "full", rows)
  texts.declare("over", [("what", :item)])
  texts.add_message("English", "over", rows + [item("what")])
  catalog = load(texts)
  for _ in 0..2 {
    expect say(catalog, "English", "full").report.full_size == 9900
    expect say(catalog, "English", "over", [:item(catalog.term("dot"))]) fails FormatError.too_long
  }
}

// The compiler takes "a" into the table of "b", and that into the table of "c".
test "only the chosen forms count, in a term that's inside another" {
  (case, for_case) = each(("of", 4), ("to", 0))
  (count, for_count) = each((1, 1), (2, 2))
  var texts = Source()
  texts.add_language("English", english_plurals(), cases: ["of", "to"])
  a = term("a")
  texts.add_term("English", "a", [])
  texts.add_term("English", "b", [
    by_case([form("of", List.filled(4, a))], []),
    by_count("count", [plural(:one, [a])], [a, a]),
  ])
  texts.add_term("English", "c", [text("c"), term("b", count: "count")])
  spare = 10_000 - 2 - for_case - for_count
  for (name, padding) in [("full", spare), ("over", spare + 1)] {
    texts.declare(name, [("n", :count)])
    texts.add_message("English", name, List.filled(padding, a) + [term("c", case, "n")])
  }

  catalog = load(texts)
  expect say(catalog, "English", "full", [:count(count)]).text == "c"
  expect say(catalog, "English", "over", [:count(count)]) fails FormatError.too_long
}

// Its English message writes so many dots and then an item. Only Velmic has the item "cake".
fn dots_and_cake(dot_count: Size) -> Catalog {
  var texts = Source()
  texts.add_language("English")
  texts.add_language("Velmic", fallback: "English")
  texts.add_term("English", "dot", [text(".")])
  texts.add_term("Velmic", "cake", [text("kolac")])
  texts.declare("all", [("what", :item)])
  texts.add_message("English", "all", List.filled(dot_count, term("dot")) + [item("what")])
  load(texts)
}

test "the 10,000th term is looked up as any other is" {
  catalog = dots_and_cake(9999)
  cake = catalog.term("cake")
  expect say(catalog, "English", "all", [:item(cake)], 10) fails FormatError.untranslated_item(cake)
  said = say(catalog, "Velmic", "all", [:item(cake)], room: 10)
  expect said.text == ".........." and said.report.full_size == 10_004
  expect said.report.fallback == Fallback {
    message_from: catalog.language("English"),
    term_from: (cake, catalog.language("Velmic")),
  }
}

test "one more is too long, even if it has no translation" {
  catalog = dots_and_cake(10_000)
  (language, cake) = (each("English", "Velmic"), catalog.term("cake"))
  expect say(catalog, language, "all", [:item(cake)], room: 10) fails FormatError.too_long
}

expect "{FormatError.too_long}"
  == "the text is too long to measure, has over 10,000 terms, or takes over 750,000 steps"

const bit_count = 64

// A game whose messages write as many terms as their arguments ask for. Earlier compilers' blocks
// of it are saved, so it can't change.
//
// The terms of the message "plain" come down to a text, and those of "counted" to a count, which
// keeps any of them from being declined.
fn powers() -> Source {
  var texts = Source()
  texts.add_language(saved_language)
  add_family(edit texts, "plain", text("1"))
  add_family(edit texts, "counted", show("count"))
  texts
}

fn add_family(edit texts: Source, name: Str, leaf: Part) {
  texts.add_term(saved_language, "{name} 1", [leaf])
  for level in 2..bit_count {
    texts.add_term(saved_language, "{name} {level}", List.filled(2, term("{name} {level - 1}")))
  }

  texts.declare(name, List.filled_by(bit_count, bit => ("{bit}", ParameterKind.count)))
  texts.add_message(saved_language, name, List.filled_by(bit_count, bit => {
    var power: List<Part> = [term("{name} 1")]
    if bit > 0 { power.push(term("{name} {bit}")) }
    by_count("{bit}", [exactly(1, power)], [])
  }))
}

fn arguments_for(term_count: u64) -> List<Argument> {
  List.filled_by(bit_count, bit => Argument.count(Int((term_count >> bit) & 1)))
}

fn full_size(catalog: Catalog, message: Str, term_count: u64, room: Size = 0) -> Size {
  say(catalog, saved_language, message, arguments_for(term_count), room).report.full_size
}

test "the limit holds for blocks that were already compiled" (drawn: u16, room: u16) {
  fresh = load(powers())
  message = each("plain", "counted")
  without_tallies = saved_block("powers", version: 2)
  for block in [powers().compile(), saved_block("powers", version: 1), without_tallies] {
    // Without tallies, a term that has taken others in counts as one.
    is_undercounted = block == without_tallies and message == "plain"
    least_refused: u64 = if is_undercounted { 1 << 40 } else { 10_001 }
    catalog = Catalog.load(block)
    for within in [10_000, u64(drawn % 10_000)] {
      expect full_size(catalog, message, within, room) == full_size(fresh, message, within)
    }

    for beyond in [least_refused, least_refused + drawn, u64.max_value()] {
      expect full_size(catalog, message, beyond, room) fails FormatError.too_long
    }
  }
}
