import parley/source { Part, Source, by_count, exactly, plural, show, text }
import ./helpers { Said, load, mistake_in, say, velmic_plurals }

fn in_velmic(take parts: List<Part>) -> Source {
  var texts = Source()
  texts.add_language("Velmic", velmic_plurals())
  texts.declare("tally", [("a", :count), ("b", :count), ("who", :text)])
  texts.add_message("Velmic", "tally", parts)
  texts
}

fn tally(take parts: List<Part>, a: Int, b: Int = 0) -> Said {
  say(load(in_velmic(parts)), "Velmic", "tally", [:count(a), :count(b), :text("")])
}

fn chosen(count: Int) -> Text {
  forms = [
    plural(:one, [text("one")]),
    exactly(21, [text("=21")]),
    exactly(-1, [text("=-1")]),
    exactly(Int.min_value(), [text("=min")]),
    exactly(0, []),
  ]

  said = tally([by_count("a", forms.list(), [text("default")])], count)
  expect tally([by_count("a", forms.reversed(), [text("default")])], count) == said
  said.text
}

test chosen {
  21              => "=21"
  -1              => "=-1"
  Int.min_value() => "=min"
  0               => ""
  1               => "one"
  -21             => "one"
  3               => "default"
  11              => "default"
}

test "a default is reported only where it stands in for a category" {
  parts: List<Part> = [by_count("a", [plural(:one, []), exactly(2, [])], []), text(".")]
  expect tally(parts, 3).report.fallback.default_plural and tally(parts, 3).report.used_fallback()
  expect not tally(parts, each(1, 2, 5)).report.used_fallback()
}

test "a form for `other` beats the default too" {
  parts: List<Part> = [by_count("a", [plural(:other, [text("other")])], [text("default")])]
  expect tally(parts, 5).text == "other" and tally(parts, 3).text == "default"
}

test "choices nest, and the message goes on after them" {
  inner = by_count("b", [plural(:one, [text("x")]), plural(:few, [])], [show("b")])
  outer = by_count("a", [plural(:one, [inner, text("!")])], [text("?"), inner])
  parts: List<Part> = [text("<"), outer, text(">")]
  expect tally(parts, 1, 1).text == "<x!>" and tally(parts, 1, 2).text == "<!>"
  expect tally(parts, 5, 1).text == "<?x>" and tally(parts, 5, 7).text == "<?7>"
}

test "a jump clears a form of any length" {
  long = text("x".repeat(each(120, 130, 260, 70_000)))
  forms = [plural(:one, [text("a")]), plural(:few, [long]), exactly(0, [text("b")])]
  parts: List<Part> = [by_count("a", forms.list(), [long]), text(".")]
  expect tally(parts, 1).text == "a." and tally(parts, 0).text == "b."
}

test "a choice needs a count, and forms that differ" {
  expect mistake_in(in_velmic([by_count("who", [], [])]))
    == `Velmic: tally: the parameter "who" isn't a count`
  count = each(2, 0, 15, 16, -1, Int.min_value())
  expect mistake_in(in_velmic([by_count("a", [exactly(count, []), exactly(count, [])], [])]))
    == "Velmic: tally: the form \"{count}\" is given twice"
  expect mistake_in(in_velmic([by_count("a", [plural(:few, []), plural(:few, [])], [])]))
    == `Velmic: tally: the form "few" is given twice`
}

test "choices that are nested too deep for the stack are a mistake, and not a crash" {
  var part = text("x")
  for _ in 0..200_000 { part = by_count("a", [], [part]) }
  expect mistake_in(in_velmic([part])) == "Velmic: tally: choices are nested more than 256 deep"
}
