// A call that would do far more than any real message fails as too long.

import parley { Catalog, FormatError }
import parley/source { Part, Source, by_count, exactly, show, term, text }
import ./helpers { common_plurals, english_style, load, say }

// Its message writes a term so many times, passing its count.
fn repeating(take parts: List<Part>, times: Size) -> Catalog {
  var texts = Source()
  texts.add_language("English", common_plurals(), style: english_style())
  texts.add_term("English", "long", parts)
  texts.declare("all", [("n", :count)])
  texts.add_message("English", "all", List.filled(times, term("long", count: "n")))
  load(texts)
}

fn expect_too_long(take parts: List<Part>, counts: [Int]) {
  catalog = repeating(parts, 9999)
  for count in counts {
    for room in [0, 10, 100_000] {
      expect say(catalog, "English", "all", [:count(count)], room) fails FormatError.too_long
    }
  }
}

test "a term that shows its count 100,000 times can't be written 9,999 times" {
  expect_too_long(List.filled(100_000, show("count")), [1, Int.min_value()])
}

test "nor can one of 100,000 choices that write nothing" {
  expect_too_long(List.filled(100_000, by_count("count", [exactly(0, [text("x")])], [])), [5])
}

test "nor can a text of 10 MB" { expect_too_long([text("x".repeat(10_000_000))], [1]) }

test "a call may go through 100,000 parts" {
  catalog = repeating(List.filled(9, show("count")), 10_000)
  sevens = say(catalog, "English", "all", [:count(7)], room: 10)
  expect sevens.text == "7777777777" and sevens.report.full_size == 90_000
  lowest = say(catalog, "English", "all", [:count(Int.min_value())], room: 30)
  expect lowest.text == "-9,223,372,036,854,775,808" and lowest.report.full_size == 2_340_000
}
