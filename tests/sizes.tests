// Tries every size of text around those at which a choice or a term has to be compiled another way.

import parley/source { Part, Source, by_count, plural, show, term, text }
import ./helpers { english_plurals, load, say }

// A step's text and a choice of texts reach 255 bytes, an entry 8,191 and a near jump 65,535.
fn sizes_near_limits() -> List<Size> {
  var sizes = List<Size>()
  for limit in [255, 8191, 65_535] {
    // A longer text takes 2 more bytes for each step.
    nearest = limit - 2 * (limit / 257)
    for size in nearest - 24..nearest + 4 { sizes.push(size) }
  }

  sizes
}

// Expects the parts to say `one` for a count of 1 and `other` for 2, in a message and in a term.
fn check(parts: List<Part>, one: Str, other: Str, stem: Str = "") {
  var texts = Source()
  texts.add_language("English", english_plurals())
  texts.add_term("English", "inner", parts)
  texts.add_term("English", "outer", [text(stem), term("inner", count: "count")])
  for name in ["direct", "nested"] { texts.declare(name, [("count", :count)]) }
  texts.add_message("English", "direct", [text(stem)].list() + parts)
  texts.add_message("English", "nested", [term("outer", count: "count")])
  catalog = load(texts)
  for name in ["direct", "nested"] {
    expect say(catalog, "English", name, [:count(1)], room: 70_000).text == "{stem}{one}"
    expect say(catalog, "English", name, [:count(2)], room: 70_000).text == "{stem}{other}"
  }
}

test "a form of any size is chosen or passed over" {
  for size in sizes_near_limits() {
    long = "x".repeat(size)
    check(
      [by_count("count", [plural(:one, [text(long)])], [text("s")]), text(".")],
      "{long}.",
      "s.",
    )
    check(
      [by_count("count", [plural(:one, [text("a")])], [text(long)]), text(".")],
      "a.",
      "{long}.",
    )
    check(
      [by_count("count", [plural(:one, [show("count")])], [text(long)]), text(".")],
      "1.",
      "{long}.",
    )
  }
}

test "stems of any size are joined" {
  ending = by_count("count", [plural(:one, [])], [text("s")])
  outer = "o".repeat(each(0, 100, 250))
  inner = "i".repeat(each(250..260) - outer.size)
  check([text(inner), ending], inner, "{inner}s", stem: outer)
}
