import parley/source { Part, Source, by_case, by_count, form, item, plural, show, term, text }
import ./helpers { Said, load, mistake_in, say, velmic_plurals }

fn armory(take message: List<Part>) -> Source {
  var texts = Source()
  texts.add_language("English", cases: ["genitive"])
  texts.add_language("Velmic", velmic_plurals(), "English", cases: [
    "accusative", "genitive", "dative",
  ])
  texts.add_term("English", "wolf", [text("wolf"), by_case([form("genitive", [text("'s")])], [])])
  texts.add_term("Velmic", "king", [text("kral"), by_case([form("genitive", [text("a")])], [])])
  accusative = by_count("count", [plural(:one, [text("u")])], [text("i")])
  endings = by_case([form("genitive", [text("y")]), form("accusative", [accusative])], [text("a")])
  texts.add_term("Velmic", "axe", [text("sekir"), endings])
  texts.add_term("Velmic", "king's axe", [term("king", case: "genitive"), text(" "), term("axe")])
  texts.declare("take", [("what", :item), ("n", :count)])
  texts.add_message("Velmic", "take", message)
  texts
}

fn said(take message: List<Part>, name: Str) -> Said {
  catalog = load(armory(message))
  say(catalog, "Velmic", "take", [:item(catalog.term(name)), :count(7)])
}

fn declined(name: Str, case: Str) -> (Text, Bool) {
  answer = said([item("what", case: case)], name)
  (answer.text, answer.report.fallback.default_case)
}

test declined {
  "axe", "accusative"        => ("sekiru", false)
  "axe", "genitive"          => ("sekiry", false)
  "axe", "dative"            => ("sekira", true)
  // The axe takes the case that's passed down, and the king keeps his own.
  "king's axe", "accusative" => ("krala sekiru", false)
  // A borrowed term knows a case by its name, though its language lists them differently.
  "wolf", "genitive"         => ("wolf's", false)
  "wolf", "accusative"       => ("wolf", true)
}

test "a term that's asked for no case has its default form, which is no fallback" {
  answer = said([show("what")], "axe")
  expect answer.text == "sekira" and not answer.report.used_fallback()
}

test "a case and a count last for one mention" {
  expect said([item("what", "accusative", "n"), text(" "), item("what")], "axe").text
    == "sekiri sekira"
}

test "a case has to be one of the language's, and only a term chooses by it" {
  expect mistake_in(armory([item("what", case: "vocative")]))
    == `Velmic: take: there's no case "vocative"`
  expect mistake_in(armory([by_case([], [])])) == "Velmic: take: only a term can choose by case"
  var texts = armory([])
  texts.add_term("English", "axe", [by_case([form("dative", [])], [])])
  expect mistake_in(texts) == `English: axe: there's no case "dative"`
}

test "a term is declined the same, whether or not its endings suit a table" {
  stem = "s".repeat(each(0, 255, 256))
  middle = "m".repeat(each(0, 20, 253, 254, 9000))
  var texts = armory([item("what", "accusative", "n"), text(" "), item("what", "dative")])
  adjective = by_case([form("accusative", [text("ú")])], [text("á")])
  ending = by_count("count", [plural(:one, [text("u")]), plural(:few, [])], [text("i")])
  texts.add_term("Velmic", "saw", [text(stem), adjective, text(middle), ending])
  catalog = load(texts)
  answer = say(catalog, "Velmic", "take", [:item(catalog.term("saw")), :count(7)], room: 20_000)
  expect answer.text == "{stem}ú{middle}i {stem}á{middle}u"
  expect answer.report.fallback.default_case and not answer.report.fallback.default_plural
}

test "a table of endings isn't used where it would repeat a long text for each case" {
  var texts = armory([])
  before = (copy texts).compile().size
  forms = ["accusative", "genitive", "dative"].map(case => form(case, [text(case[..1])]))
  ending = by_count("count", [plural(:one, [text("u")]), plural(:few, [])], [text("i")])
  texts.add_term("Velmic", "saw", [by_case(forms, []), text("m".repeat(200)), ending])
  expect texts.compile().size - before < 2 * 200
}
