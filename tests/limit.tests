// One call may write 10,000 terms, and no more.

import parley { FormatError }
import parley/source { Source, item, term, text }
import ./helpers { load, say }

fn doubling(last: Size) -> Source {
  var texts = Source()
  texts.add_language("English")
  for level in 1..last {
    texts.add_term("English", "t{level}", List.filled(2, term("t{level + 1}")))
  }

  texts.add_term("English", "t{last}", [text("x")])
  texts.declare("all")
  texts.add_message("English", "all", [term("t1")])
  texts
}

test "8,191 terms are written and measured" {
  said = say(load(doubling(13)), "English", "all", room: 10)
  expect said.text == "xxxxxxxxxx" and said.report.full_size == 4096
}

test "terms that double past the limit compile, and fail with any buffer" {
  for last in [14, 30, 64] {
    catalog = load(doubling(last))
    for room in [0, 10, 100_000] {
      expect say(catalog, "English", "all", room: room) fails FormatError.too_long
    }
  }
}

test "each call may write just 10,000 terms" {
  var texts = Source()
  texts.add_language("English")
  texts.add_term("English", "dot", [text(".")])
  texts.add_term("English", "row", List.filled(99, term("dot")))
  rows = List.filled(100, term("row"))
  texts.declare("full")
  texts.add_message("English", "full", rows)
  texts.declare("over", [("what", :item)])
  texts.add_message("English", "over", rows + [item("what")])
  catalog = load(texts)
  for _ in 0..2 {
    expect say(catalog, "English", "full").report.full_size == 9900
    expect say(catalog, "English", "over", [:item(catalog.term("dot"))]) fails FormatError.too_long
  }
}
