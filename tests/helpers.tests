import parley { Argument, Catalog, Fallback, Report }
import parley/source {
  Grouping, NumberStyle, Part, Rule, Source, by_count, count_in, count_not_in, plural, rule, text,
}

pub fn english_plurals() -> List<Rule> { [rule(:one, [count_in(1, 1)])] }

// The last digit decides, except in the teens.
pub fn velmic_plurals() -> List<Rule> {
  not_teen = count_not_in(11, 19, modulo: 100)
  [
    rule(:one, [count_in(1, 1, modulo: 10), not_teen]),
    rule(:few, [count_in(2, 4, modulo: 10), not_teen]),
  ]
}

pub fn english_style() -> NumberStyle { NumberStyle { grouping: Grouping { separator: "," } } }

pub fn velmic_style() -> NumberStyle {
  NumberStyle { minus: "\u{2212}", mark: ",", grouping: Grouping { separator: ".", starts_at: 5 } }
}

// A term's singular and its plural.
pub fn noun(one: Str, other: Str) -> Part {
  by_count("count", [plural(:one, [text(one)])], [text(other)])
}

pub fn load(texts: Source) -> Catalog { Catalog.load(texts.compile()) }

pub data Said { text: Text, report: Report }

// For a message that may use no other fallback than a default plural.
pub fn Said.with_remark(self) -> Text {
  if not @report.used_fallback() { return @text }
  expect @report.fallback == Fallback { default_plural: true }
  "{@text} [default plural]"
}

// No text has this byte, so any that's written shows.
const untouched: u8 = 0xff

// Formats into a buffer of `room` bytes. Also expects the rest of it to be left alone if the text
// fits, and zeroed if it doesn't.
pub fn say(
  catalog: Catalog,
  language: Str,
  message: Str,
  arguments: [Argument] = [],
  room: Size = 200,
) -> Said {
  var buffer = List.filled(room, untouched)
  report =
    catalog.format(catalog.language(language), catalog.message(message), arguments, edit buffer)
  filler = if report.full_size <= room { untouched } else { 0 }
  expect buffer[report.written..] == List.filled(room - report.written, filler)
  Said { text: buffer[..report.written].utf8() else panic("the text isn't UTF-8"), report }
}

pub fn mistake_in(texts: Source) -> Text {
  _ = texts.compile() catch mistake { return "{mistake}" }
  "no mistake"
}
