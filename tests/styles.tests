import parley { Fallback }
import parley/source { Grouping, NumberStyle, Part, Source, show, show_ungrouped, term, text }
import ./helpers { english_style, load, mistake_in, say, velmic_style }

const languages: List<Text> = ["English", "Velmic", "Saelic", "Orrish"]

// Each language has its own "score".
fn with_score(part: Part) -> Source {
  saelic = NumberStyle { digits: "०१२३४५६७८९", grouping: Grouping { separator: ",", others: 2 } }
  var texts = Source()
  texts.add_language("English", style: english_style())
  texts.add_language("Velmic", fallback: "English", style: velmic_style())
  texts.add_language("Saelic", fallback: "English", style: saelic)
  texts.add_language("Orrish", fallback: "English")
  texts.declare("score", [("n", :count)])
  for language in languages { texts.add_message(language, "score", [part]) }
  texts
}

fn scores(part: Part, count: Int) -> List<Text> {
  catalog = load(with_score(part))
  languages.map(language => {
    said = say(catalog, language, "score", [:count(count)])
    expect not said.report.used_fallback()
    said.text
  })
}

test "each language shows a count in its own style" {
  expect scores(show("n"), 1234) == ["1,234", "1234", "१,२३४", "1234"]
  expect scores(show("n"), -1_234_567) == ["-1,234,567", "−1.234.567", "-१२,३४,५६७", "-1234567"]
  expect scores(show("n"), Int.min_value())[0] == "-9,223,372,036,854,775,808"
}

test "an ungrouped number keeps the rest of its style" {
  expect scores(show_ungrouped("n"), 2027) == ["2027", "2027", "२०२७", "2027"]
  expect scores(show_ungrouped("n"), -12_345) == ["-12345", "−12345", "-१२३४५", "-12345"]
}

test "only a number can be shown ungrouped" {
  var texts = with_score(show("n"))
  texts.declare("year", [("when", each(:text, :item, :person))])
  texts.add_message("Velmic", "year", [show_ungrouped("when")])
  expect mistake_in(texts) == `Velmic: year: the parameter "when" isn't a count`
}

test "a borrowed term shows its count in the style that it was written for" {
  var texts = with_score(show("n"))
  texts.add_term("English", "amount", [show("count")])
  texts.declare("both", [("n", :count)])
  texts.add_message("Velmic", "both", [show("n"), text(" / "), term("amount", count: "n")])
  catalog = load(texts)
  said = say(catalog, "Velmic", "both", [:count(12_345)])
  expect said.text == "12.345 / 12,345"
  expect said.report.fallback
    == Fallback { term_from: (catalog.term("amount"), catalog.language("English")) }
}

fn saelic_score(room: Size) -> Text {
  said = say(load(with_score(show("n"))), "Saelic", "score", [:count(1234)], room)
  expect said.report.full_size == 13
  said.text
}

test saelic_score {
  0  => ""
  6  => ""
  13 => "१,२३४"
  14 => "१,२३४"
}

test "the longest number that a style can give is written whole" {
  wide = "🇿🇿"
  grouping = Grouping { separator: wide, rightmost: 1, others: 1, starts_at: 1 }
  var texts = with_score(show("n"))
  texts.add_language("Wide", style: NumberStyle { digits: "𝟘𝟙𝟚𝟛𝟜𝟝𝟞𝟟𝟠𝟡", minus: wide, grouping })
  texts.add_message("Wide", "score", [show("n")])
  said = say(load(texts), "Wide", "score", [:count(-8_888_888_888_888_888_888)], room: 228)
  expect said.text == "{wide}𝟠".repeat(19)
}

fn mistake_with(style: NumberStyle) -> Text {
  var texts = Source()
  texts.add_language("Borrower", fallback: "English")
  texts.add_language("English", style: style)
  mistake_in(texts)
}

test "digits have to be ten different code points" {
  digits = each("0123456780", "", "012345678", "0123456789a", "01234567899", "0123456789\u{301}")
  expect mistake_with(NumberStyle { ..english_style(), digits })
    == "English: the digits aren't ten different code points"
}

test "a sign, a mark or a separator is 1 to 8 bytes, with no digit" {
  (bad, problem) = each(
    ("", "isn't 1 to 8 bytes"),
    ("剣剣剣", "isn't 1 to 8 bytes"),
    ("0", "holds a digit"),
    ("a9b", "holds a digit"),
  )
  expect mistake_with(NumberStyle { ..english_style(), minus: bad })
    == "English: the minus sign {problem}"
  expect mistake_with(NumberStyle { mark: bad }) == "English: the decimal mark {problem}"
  expect mistake_with(NumberStyle { grouping: Grouping { separator: bad } })
    == "English: the separator {problem}"
}

expect mistake_with(NumberStyle { digits: "०१२३४५६७८९", mark: ".९" })
  == "English: the decimal mark holds a digit"

expect mistake_with(NumberStyle { ..english_style(), mark: "," })
  == "English: the decimal mark and the separator are the same"

expect mistake_with(NumberStyle { mark: "," }) == "no mistake"

test "grouping's numbers are 1 to 9" {
  bad = each(0, 10, -1, 259, Int.min_value())
  (grouping, part) = each(
    (Grouping { separator: ",", rightmost: bad }, "the size of the rightmost group"),
    (Grouping { separator: ",", others: bad }, "the size of the other groups"),
    (Grouping { separator: ",", starts_at: bad }, "the number of digits at which grouping starts"),
  )
  expect mistake_with(NumberStyle { grouping }) == "English: {part} isn't 1 to 9"
}
