import parley { Catalog, Fallback, FormatError, Report }
import parley/source { Part, Source, by_gender, by_term_gender, form, item, show, term, text }
import ./helpers { Said, load, mistake_in, say }
import ./saved_blocks { saved_block }

fn forge() -> Source {
  var texts = Source()
  texts.add_language("Saelic", genders: ["sun", "moon", "stone"])
  texts.add_language("Velmic", fallback: "Saelic", genders: ["moon", "river"])
  texts.add_term("Saelic", "sword", [text("iril")], gender: "sun")
  texts.add_term("Saelic", "harp", [text("lyssa")], gender: "moon")
  texts.add_term("Saelic", "anvil", [text("dorn")], gender: "stone")
  texts.add_term("Saelic", "mist", [text("hith")])
  texts.add_term("Velmic", "sword", [text("meč")], gender: "river")
  texts.declare("shines", [("what", :item)])
  texts.declare("broke", [("what", :item)])
  texts.declare("joined", [("who", :person), ("guild", :text)])
  articles = [form("sun", [text("el ")]), form("moon", [text("ia ")])].list()
  texts.add_message("Saelic", "shines", [by_gender("what", articles, []), show("what")])
  texts.add_message("Saelic", "joined", [by_gender("who", articles, []), show("who")])
  endings = by_gender("what", [form("moon", [text("a")]), form("river", [text("o")])], [])
  texts.add_message("Velmic", "broke", [show("what"), text(" pukl"), endings])
  texts
}

fn agreed(language: Str, message: Str, name: Str) -> (Text, Bool) {
  catalog = load(forge())
  said = say(catalog, language, message, [:item(catalog.term(name))])
  (said.text, said.report.fallback.default_gender)
}

test agreed {
  "Saelic", "shines", "sword" => ("el iril", false)
  "Saelic", "shines", "harp"  => ("ia lyssa", false)
  "Saelic", "shines", "anvil" => ("dorn", true)
  "Saelic", "shines", "mist"  => ("hith", true)
  "Velmic", "broke", "sword"  => ("meč puklo", false)
  // A borrowed message sees the gender of its own language's word.
  "Velmic", "shines", "sword" => ("el iril", false)
  // A borrowed term's gender is known by its name.
  "Velmic", "broke", "harp"   => ("lyssa pukla", false)
  "Velmic", "broke", "anvil"  => ("dorn pukl", true)
}

fn greeted(gender: Str?) -> Text {
  catalog = load(forge())
  id = gender.map(name => catalog.gender(name))
  say(catalog, "Velmic", "joined", [:person("Ash", id), :text("")]).text
}

test greeted {
  "sun"   => "el Ash"
  "moon"  => "ia Ash"
  "river" => "Ash"
  none    => "Ash"
}

fn with_joined(take parts: List<Part>) -> Source {
  var texts = forge()
  texts.add_message("Velmic", "joined", parts)
  texts
}

test "asking a named term's gender is enough to report that it's borrowed" {
  catalog = load(with_joined([by_term_gender("harp", [form("moon", [text("ona")])], [])]))
  said = say(catalog, "Velmic", "joined", [:person("Ash", none), :text("")])
  expect said.text == "ona"
  expect said.report.fallback.term_from == (catalog.term("harp"), catalog.language("Saelic"))
}

test "a term can agree with a term inside it" {
  var texts = forge()
  adjective = by_term_gender("harp", [form("moon", [text("enna ")])], [text("en ")])
  texts.add_term("Saelic", "old harp", [adjective, term("harp")], gender: "moon")
  catalog = load(texts)
  expect say(catalog, "Saelic", "shines", [:item(catalog.term("old harp"))]).text == "ia enna lyssa"
}

test "a gender from another catalog is refused" {
  stale = load(forge()).gender("sun")
  expect say(load(with_joined([])), "Saelic", "joined", [
    :person("Ash", stale),
    :text(""),
  ]) fails FormatError.foreign_id
}

test "a gender has to be one of the language's, and belong to an item or a person" {
  expect mistake_in(with_joined([by_gender("who", [form("sun", [])], [])]))
    == `Velmic: joined: there's no gender "sun"`
  expect mistake_in(with_joined([by_gender("guild", [], [])]))
    == `Velmic: joined: the parameter "guild" isn't an item or a person`
  expect mistake_in(with_joined([item("who")]))
    == `Velmic: joined: the parameter "who" isn't an item`
  var texts = forge()
  texts.add_term("Velmic", "harp", [], gender: "sun")
  expect mistake_in(texts) == `Velmic: harp: there's no gender "sun"`
}

// Velmic's translator forgot the gender of "gem", and English has no genders.
fn forgetful() -> Source {
  var texts = Source()
  texts.add_language("English")
  texts.add_language("Velmic", fallback: "English", cases: ["dative"], genders: ["sun", "moon"])
  texts.add_term("Velmic", "axe", [text("sekra")], gender: "moon")
  texts.add_term("Velmic", "gem", [text("kamen")])
  texts.add_term("English", "orb", [text("orb")])
  verbs = [form("sun", [text(" brokan")]), form("moon", [text(" broka")])].list()
  neutral = [text(" broko")].list()
  texts.declare("broke", [("what", :item)])
  texts.add_message("Velmic", "broke", [item("what"), by_gender("what", verbs, neutral)])
  texts.declare("gem broke")
  texts.add_message("Velmic", "gem broke", [term("gem"), by_term_gender("gem", verbs, neutral)])
  texts.declare("fell", [("who", :person)])
  texts.add_message("Velmic", "fell", [show("who"), by_gender("who", verbs, neutral)])
  texts.declare("given", [("n", :count), ("what", :item)])
  texts.add_message("Velmic", "given", [item("what", case: "dative", count: "n")])
  texts
}

// That game, as today's compiler and two earlier ones write it.
fn each_forgetful_catalog() -> Catalog {
  Catalog.load(
    each(
      forgetful().compile(),
      saved_block("forgetful", version: 1),
      saved_block("forgetful", version: 2),
    )
  )
}

fn whole(text: Str, fallback: Fallback = Fallback {}) -> Said {
  Said { text, report: Report { written: text.size, full_size: text.size, fallback } }
}

test "asking the gender of a word that has none is reported" {
  catalog = each_forgetful_catalog()
  (gem, orb) = (catalog.term("gem"), catalog.term("orb"))
  fallback = Fallback { default_gender: true }
  said = say(catalog, "Velmic", "broke", [:item(gem)])
  expect said == whole("kamen broko", fallback) and said.report.used_fallback()
  expect say(catalog, "Velmic", "broke", [:item(gem)], room: 3)
    == Said { text: "kam", report: Report { written: 3, full_size: 11, fallback } }
  expect say(catalog, "Velmic", "broke", [:item(orb)])
    == whole("orb broko", Fallback { ..fallback, term_from: (orb, catalog.language("English")) })
  expect say(catalog, "Velmic", "gem broke") == whole("kamen broko", fallback)
}

test "a word with a gender, a person without one and a word that isn't asked report nothing" {
  catalog = each_forgetful_catalog()
  expect say(catalog, "Velmic", "broke", [:item(catalog.term("axe"))]) == whole("sekra broka")
  expect say(catalog, "Velmic", "fell", [:person("Ash", none)]) == whole("Ash broko")
  expect say(catalog, "Velmic", "given", [:count(5), :item(catalog.term("gem"))]) == whole("kamen")
}
