// The invented games are too small to have an id or an operand of more than one byte.

import parley { Argument }
import parley/source {
  ParameterKind, Source, by_case, by_count, by_term_gender, count_in, exactly, form, plural, rule,
  show, term, text,
}
import ./helpers { load, say }

const many = 300

fn names(count: Size) -> List<Text> { List.filled_by(count, index => "{index}") }

test "thousands of messages each find their own term" {
  var texts = Source()
  texts.add_language("English")
  for name in names(3000) {
    texts.declare(name)
    texts.add_term("English", name, [text(name)])
    texts.add_message("English", name, [text("#"), term(name)])
  }

  catalog = load(texts)
  for name in names(3000) { expect say(catalog, "English", name).text == "#{name}" }
}

test "hundreds of languages, cases, genders, exact forms and parameters" {
  var texts = Source()
  all = names(many)
  texts.add_language("English", cases: all, genders: all)
  for name in all { texts.add_language(name, fallback: "English") }
  forms = all.map(name => form(name, [text("{name} ")]))
  exact = List.filled_by(many, count => exactly(count, [text("={count} ")]))
  texts.add_term("English", "orb", [by_case(forms, [])], gender: "98")
  texts.declare("roll", all.map(name => (name, ParameterKind.count)))
  texts.add_message("English", "roll", [
    term("orb", case: "99"),
    term("orb", case: "299"),
    by_term_gender("orb", forms, []),
    by_count("298", exact, []),
    show("299"),
  ])

  catalog = load(texts)
  said = say(catalog, "99", "roll", List.filled_by(many, count => Argument.count(count)))
  expect said.text == "99 299 98 =298 299"
  expect said.report.fallback.message_from == catalog.language("English")
}

test "each language keeps its own plural rules, even when there are too many to tabulate" {
  var texts = Source()
  texts.declare("roll", [("n", :count)])
  for index, name in names(many) {
    texts.add_language(name, [rule(:one, [count_in(index, index, modulo: 400)])])
    texts.add_message(name, "roll", [by_count("n", [plural(:one, [text("one")])], [])])
  }

  catalog = load(texts)
  for index, name in names(many) {
    for count in [index, index + 400, index + 4_000_000] {
      expect say(catalog, name, "roll", [:count(count)]).text == "one"
      expect say(catalog, name, "roll", [:count(count + 200)]).text == ""
    }
  }
}
