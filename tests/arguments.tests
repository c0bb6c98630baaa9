import parley { Argument, FormatError }
import parley/source { Part, Source, show, text }
import ./helpers { load, mistake_in, say }

fn with_score(take parts: List<Part>) -> Source {
  var texts = Source()
  texts.add_language("English")
  texts.declare("score", [("team", :text), ("points", :count)])
  texts.add_message("English", "score", parts)
  texts
}

test "a translation uses the arguments in any order" (team: Text, points: Int) {
  catalog = load(with_score([show("points"), text(" to "), show("team"), show("team")]))
  said = say(catalog, "English", "score", [:text(team), :count(points)], room: 24 + 2 * team.size)
  expect said.text == "{points} to {team}{team}"
}

test "a cut doesn't part an argument from the accent that follows it" {
  catalog = load(with_score([show("team"), text("\u{301}")]))
  said = say(catalog, "English", "score", [:text("Zoe"), :count(0)], room: 3)
  expect said.text == "Zo" and said.report.full_size == 5
}

test "a wrong argument is refused, even if this translation doesn't use it" {
  catalog = load(with_score([text("Goal!")]))
  expect say(catalog, "English", "score", [:count(1), :count(1)]) fails FormatError.wrong_argument(
    0
  )
  expect say(catalog, "English", "score", [:text("a")]) fails FormatError.wrong_argument(1)
  expect say(catalog, "English", "score", [
    :text("a"),
    :count(1),
    :count(2),
  ]) fails FormatError.wrong_argument(2)
}

test "an unknown or repeated parameter is a mistake" {
  expect mistake_in(with_score([show("pints")])) == `English: score: there's no parameter "pints"`
  var texts = with_score([])
  texts.declare("duel", [("who", :text), ("who", :text)])
  expect mistake_in(texts) == `duel: the parameter "who" is given twice`
}

test "each argument is checked, however many a message has" {
  size = each(1, 30, 31, 32, 33, 70)
  var texts = Source()
  texts.add_language("English")
  texts.declare("roll", List.filled_by(size, index => ("{index}", source.ParameterKind.count)))
  texts.add_message("English", "roll", [])
  catalog = load(texts)
  sound = List.filled(size, Argument.count(0))
  expect say(catalog, "English", "roll", sound).text == ""
  expect say(catalog, "English", "roll", sound[1..]) fails FormatError.wrong_argument(_)
  expect say(
    catalog,
    "English",
    "roll",
    sound.repeat(each(2, 33)),
  ) fails FormatError.wrong_argument(_)
  var wrong = copy sound
  wrong[each(0, size - 1)] = :text("")
  expect say(catalog, "English", "roll", wrong) fails FormatError.wrong_argument(_)
}

test "no two kinds of argument pass for two others" {
  kinds = source.ParameterKind.all
  declared = [each(kinds), each(kinds)]
  var texts = Source()
  texts.add_language("English")
  texts.add_term("English", "orb", [])
  texts.declare("pair", [("a", declared[0]), ("b", declared[1])])
  texts.add_message("English", "pair", [text("ok")])
  catalog = load(texts)
  samples: List<Argument> = [
    :count(1),
    :text(""),
    :item(catalog.term("orb")),
    :person("", none),
    :decimal(1, 0),
  ]
  for first, first_kind in kinds {
    for second, second_kind in kinds {
      arguments = [samples[first], samples[second]]
      if [first_kind, second_kind] == declared {
        expect say(catalog, "English", "pair", arguments).text == "ok"
      } else {
        wrong = if first_kind == declared[0] { 1 } else { 0 }
        expect say(catalog, "English", "pair", arguments) fails FormatError.wrong_argument(wrong)
      }
    }
  }
}
