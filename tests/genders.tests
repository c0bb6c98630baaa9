import parley { FormatError }
import parley/source { Part, Source, by_gender, by_term_gender, form, item, show, term, text }
import ./helpers { load, mistake_in, say }

fn forge() -> Source {
  var texts = Source()
  texts.add_language("sael", genders: ["sun", "moon", "stone"])
  texts.add_language("velmic", fallback: "sael", genders: ["moon", "river"])
  texts.add_term("sael", "sword", [text("iril")], gender: "sun")
  texts.add_term("sael", "harp", [text("lyssa")], gender: "moon")
  texts.add_term("sael", "anvil", [text("dorn")], gender: "stone")
  texts.add_term("sael", "mist", [text("hith")])
  texts.add_term("velmic", "sword", [text("meč")], gender: "river")
  texts.declare("shines", [("what", :item)])
  texts.declare("broke", [("what", :item)])
  texts.declare("joined", [("who", :person), ("guild", :text)])
  articles = [form("sun", [text("el ")]), form("moon", [text("ia ")])].list()
  texts.add_message("sael", "shines", [by_gender("what", articles, []), show("what")])
  texts.add_message("sael", "joined", [by_gender("who", articles, []), show("who")])
  endings = by_gender("what", [form("moon", [text("a")]), form("river", [text("o")])], [])
  texts.add_message("velmic", "broke", [show("what"), text(" pukl"), endings])
  texts
}

fn agreed(language: Str, message: Str, name: Str) -> (Text, Bool) {
  catalog = load(forge())
  said = say(catalog, language, message, [:item(catalog.term(name))])
  (said.text, said.report.fallback.default_gender)
}

test agreed {
  "sael", "shines", "sword"   => ("el iril", false)
  "sael", "shines", "harp"    => ("ia lyssa", false)
  "sael", "shines", "anvil"   => ("dorn", true)
  "sael", "shines", "mist"    => ("hith", false)
  "velmic", "broke", "sword"  => ("meč puklo", false)
  // A borrowed message sees the gender of its own language's word.
  "velmic", "shines", "sword" => ("el iril", false)
  // A borrowed term's gender is known by its name.
  "velmic", "broke", "harp"   => ("lyssa pukla", false)
  "velmic", "broke", "anvil"  => ("dorn pukl", true)
}

fn greeted(gender: Str?) -> Text {
  catalog = load(forge())
  id = gender.map(name => catalog.gender(name))
  say(catalog, "velmic", "joined", [:person("Ash", id), :text("")]).text
}

test greeted {
  "sun"   => "el Ash"
  "moon"  => "ia Ash"
  "river" => "Ash"
  none    => "Ash"
}

fn with_joined(take parts: List<Part>) -> Source {
  var texts = forge()
  texts.add_message("velmic", "joined", parts)
  texts
}

test "asking a named term's gender is enough to report that it's borrowed" {
  catalog = load(with_joined([by_term_gender("harp", [form("moon", [text("ona")])], [])]))
  said = say(catalog, "velmic", "joined", [:person("Ash", none), :text("")])
  expect said.text == "ona"
  expect said.report.fallback.term_from == (catalog.term("harp"), catalog.language("sael"))
}

test "a term can agree with a term inside it" {
  var texts = forge()
  adjective = by_term_gender("harp", [form("moon", [text("enna ")])], [text("en ")])
  texts.add_term("sael", "old harp", [adjective, term("harp")], gender: "moon")
  catalog = load(texts)
  expect say(catalog, "sael", "shines", [:item(catalog.term("old harp"))]).text == "ia enna lyssa"
}

test "a gender from another catalog is refused" {
  stale = load(forge()).gender("sun")
  expect say(load(with_joined([])), "sael", "joined", [
    :person("Ash", stale),
    :text(""),
  ]) fails FormatError.foreign_id
}

test "a gender has to be one of the language's, and belong to an item or a person" {
  expect mistake_in(with_joined([by_gender("who", [form("sun", [])], [])]))
    == `velmic: joined: there's no gender "sun"`
  expect mistake_in(with_joined([by_gender("guild", [], [])]))
    == `velmic: joined: the parameter "guild" isn't an item or a person`
  expect mistake_in(with_joined([item("who")]))
    == `velmic: joined: the parameter "who" isn't an item`
  var texts = forge()
  texts.add_term("velmic", "harp", [], gender: "sun")
  expect mistake_in(texts) == `velmic: harp: there's no gender "sun"`
}
