import parley { Fallback }
import parley/source {
  Part, Source, by_ordinal, count_in, count_not_in, exactly, plural, rule, show, term, text,
}
import ./helpers {
  english_plurals, english_style, load, mistake_in, say, velmic_plurals, velmic_style,
}

// Velmic has no ordinal rules, so it can only have the exact form.
fn ranked(language: Str, count: Str) -> List<Part> {
  forms = [plural(:one, [text("st")]), exactly(1, [text("st!")]), plural(:two, [text("nd")])]
  usable = forms.filter(form => language == "English" or form.key is :exactly(_))
  [show(count), by_ordinal(count, usable, [text("th")])]
}

// Only `language` has the message "rank".
fn with_rank(language: Str) -> Source {
  not_teen = count_not_in(11, 13, modulo: 100)
  var texts = Source()
  texts.add_language("English", english_plurals(), style: english_style(), ordinals: [
    rule(:one, [count_in(1, 1, modulo: 10), not_teen]),
    rule(:two, [count_in(2, 2, modulo: 10), not_teen]),
    rule(:few, [count_in(3, 3, modulo: 10), not_teen]),
  ])
  texts.add_language("Velmic", velmic_plurals(), fallback: "English", style: velmic_style())
  texts.declare("rank", [("n", :count)])
  texts.add_message(language, "rank", ranked(language, "n"))
  texts
}

fn rank(language: Str, count: Int) -> Text {
  say(load(with_rank(language)), language, "rank", [:count(count)]).with_remark()
}

test rank {
  "English", 1    => "1st!"
  "English", -1   => "-1st"
  "English", 11   => "11th"
  "English", 22   => "22nd"
  "English", 1001 => "1,001st"
  "English", 23   => "23th [default plural]"
  "Velmic", 21    => "21th"
}

test "a borrowed message keeps its own ordinal rules" {
  catalog = load(with_rank("English"))
  said = say(catalog, "Velmic", "rank", [:count(1001)])
  expect said.text == "1,001st"
  expect said.report.fallback == Fallback { message_from: catalog.language("English") }
}

// Velmic's own choice, and then that of a term that it borrows.
fn both_ranks(units: Int, places: Int) -> Text {
  var texts = with_rank("English")
  texts.add_term("English", "place", ranked("English", "count"))
  texts.declare("both", [("n", :decimal)])
  texts.add_message(
    "Velmic",
    "both",
    ranked("Velmic", "n") + [text(" "), term("place", count: "n")],
  )
  say(load(texts), "Velmic", "both", [:decimal(units, places)]).text
}

test both_ranks {
  22, 0  => "22th 22nd"
  220, 1 => "22,0th 22.0th"
  10, 1  => "1,0st! 1.0st!"
}

test "a choice by ordinal needs a number, and forms that differ" {
  (part, problem) = each(
    (by_ordinal("who", [], []), `the parameter "who" isn't a count`),
    (by_ordinal("n", [plural(:two, []), plural(:two, [])], []), `the form "two" is given twice`),
  )
  var texts = with_rank("English")
  texts.declare("won", [("n", :count), ("who", :text)])
  texts.add_message("English", "won", [part])
  expect mistake_in(texts) == "English: won: {problem}"
}
