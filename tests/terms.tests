import parley { FormatError }
import parley/source { Part, Source, by_count, item, plural, show, term, text }
import ./helpers { Said, english_plurals, load, mistake_in, noun, say, velmic_plurals }

fn armory() -> Source {
  var texts = Source()
  texts.add_language("English", english_plurals())
  texts.add_language("Velmic", velmic_plurals(), fallback: "English")
  texts.add_term("English", "sword", [noun("sword", "swords")])
  texts.declare("loot", [("n", :count), ("what", :item)])
  texts.add_message("English", "loot", [show("n"), text(" "), item("what", count: "n")])
  texts
}

fn loot(texts: Source, language: Str, count: Int, name: Str) -> Said {
  catalog = load(texts)
  say(catalog, language, "loot", [:count(count), :item(catalog.term(name))])
}

test "a term gets the count that it's given, or else 1" {
  var texts = armory()
  texts.add_term("English", "rack", [term("sword"), text(" "), noun("rack", "racks")])
  texts.add_term("English", "iron sword", [text("iron "), term("sword", count: "count")])
  expect loot(texts, "English", 1, "sword").text == "1 sword"
  expect loot(texts, "English", 2, "rack").text == "2 sword racks"
  said = loot(texts, "English", 2, "iron sword")
  expect said.text == "2 iron swords" and not said.report.used_fallback()
}

test "a borrowed message has its own language's terms and rules throughout" {
  var texts = armory()
  texts.add_term("Velmic", "sword", [noun("meč", "mečov")])
  said = loot(texts, "Velmic", 21, "sword")
  expect said.text == "21 swords" and said.report.fallback.term_from is none
}

test "a borrowed term keeps its own plural rules, and is reported" {
  var texts = armory()
  texts.add_message("Velmic", "loot", [item("what", count: "n"), text("!")])
  said = loot(texts, "Velmic", 21, "sword")
  expect said.text == "swords!" and said.report.fallback.message_from is none
  (borrowed, language) = try said.report.fallback.term_from
  catalog = load(texts)
  expect catalog.term_name(borrowed) == "sword" and catalog.language_name(language) == "English"
}

test "an item that only one language names can be shown only to its players" {
  var texts = armory()
  texts.add_term("Velmic", "festival cake", [noun("koláč", "koláčov")])
  said = loot(texts, "Velmic", 21, "festival cake")
  expect said.text == "21 koláč" and said.report.fallback.term_from is not none
  expect loot(texts, "English", 1, "festival cake") fails FormatError.untranslated_item(_)
}

test "an item from another catalog is refused" {
  var texts = armory()
  stale = load(texts).term("sword")
  texts.add_term("English", "axe", [text("axe")])
  expect say(load(texts), "English", "loot", [:count(1), :item(stale)]) fails FormatError.foreign_id
}

fn nested(depth: Int, is_inside_out: Bool) -> Source {
  var texts = armory()
  for step in 1..depth {
    level = if is_inside_out { depth - step } else { step }
    inner = if level == depth - 1 { "sword" } else { "box {level + 1}" }
    texts.add_term("English", "box {level}", [text("["), term(inner), text("]")])
  }

  texts
}

test "whatever nesting compiles also runs" {
  is_inside_out = each(false, true)
  expect loot(nested(64, is_inside_out), "English", 1, "box 1").text
    == "1 " + "[".repeat(63) + "sword" + "]".repeat(63)
  expect mistake_in(nested(65, is_inside_out))
    == "English: box 1: terms are nested more than 64 deep"
}

fn mistake_with(take parts: List<Part>) -> Text {
  var texts = armory()
  texts.add_term("English", "egg", parts)
  texts.add_term("English", "hen", [by_count("count", [plural(:one, [term("egg")])], [])])
  texts.add_term("Velmic", "cake", [])
  mistake_in(texts)
}

test mistake_with {
  [term("egg")]   => `English: egg: the term "egg" contains itself`
  [term("hen")]   => `English: egg: the term "egg" contains itself`
  [term("swrod")] => `English: egg: there's no term "swrod"`
  [term("cake")]  => `English: egg: neither this language nor a fallback has the term "cake"`
  [item("count")] => `English: egg: the parameter "count" isn't an item`
}

test "a circle isn't blamed on a term that only leads to it" {
  var texts = armory()
  texts.add_term("Velmic", "nest", [term("egg")])
  texts.add_term("Velmic", "hen", [text("kura")])
  texts.add_term("English", "egg", [term("hen")])
  texts.add_term("English", "hen", [term("hen")])
  expect mistake_in(texts) == `English: hen: the term "hen" contains itself`
}
