// A form for a category that its language's rules never name could never be chosen.

import random
import parley/source {
  Part, Rule, RuleKind, Source, by_count, by_ordinal, count_in, exactly, item, plural, rule, show,
  text,
}
import ./games { Language, Variety }
import ./helpers { english_plurals, load, mistake_in, noun, say }

fn in_british(take plurals: List<Rule>, take own_axe: Part?) -> Source {
  var texts = Source()
  texts.add_language("English", english_plurals())
  texts.add_language("British", plurals, fallback: "English")
  texts.add_term("English", "axe", [noun("axe", "axes")])
  if own_axe is some(axe) { texts.add_term("British", "axe", [axe]) }
  texts.declare("found", [("n", :count), ("what", :item)])
  texts.add_message("British", "found", [show("n"), text(" "), item("what", count: "n")])
  texts
}

test "a language's forms can't rely on its fallback's rules" {
  expect mistake_in(in_british([], noun("axe", "axes")))
    == `British: axe: there's a form for "one", which none of this language's plural rules names`
}

test "its own rule, an exact form or a borrowed term gives the singular" {
  catalog = load(
    each(
      in_british(english_plurals(), noun("axe", "axes")),
      in_british([], by_count("count", [exactly(1, [text("axe")])], [text("axes")])),
      in_british([], none),
    )
  )
  expect say(catalog, "British", "found", [:count(1), :item(catalog.term("axe"))]).text == "1 axe"
}

// English has the plural category "one", and no ordinal rules.
fn mistake_with(choice: Part) -> Text {
  var texts = Source()
  texts.add_language("English", english_plurals())
  texts.declare("won", [("n", :count)])
  texts.add_message("English", "won", [each(choice, by_count("n", [exactly(7, [choice])], []))])
  mistake_in(texts)
}

test "a choice by count goes by the plural rules, at any depth" {
  expect mistake_with(by_count("n", [plural(:zero, [])], []))
    == `English: won: there's a form for "zero", which none of this language's plural rules names`
}

test "a choice by ordinal goes by the ordinal rules, at any depth" {
  expect mistake_with(by_ordinal("n", [plural(:one, [])], []))
    == `English: won: there's a form for "one", which none of this language's ordinal rules names`
}

test "a form for `other` needs no rule" {
  forms = [plural(:other, [])].list()
  expect mistake_with(each(by_count("n", forms, []), by_ordinal("n", forms, []))) == "no mistake"
}

test "a rule names its category even if no number meets it" {
  var texts = Source()
  texts.add_language("Velmic", [rule(:few, [count_in(10, 12, modulo: 10)])])
  texts.declare("won", [("n", :count)])
  texts.add_message("Velmic", "won", [by_count("n", [plural(:few, [text("few")])], [text("rest")])])
  expect say(load(texts), "Velmic", "won", [:count(each(10, 12, 1010))]).with_remark() == "rest"
}

// Returns what's wrong with each form, at any depth, that the language could never choose.
fn unnamed_in(parts: [Part], language: Language) -> List<Text> {
  parts.flat_map(part => match part {
    :by_count(_, choice) | :by_ordinal(_, choice) => {
      kind: RuleKind = if part is :by_ordinal(_, _) { :ordinal } else { :plural }
      own = choice.forms.filter_map(form => {
        :category(category) = form.key else return none
        if language.categories(kind).has(category) { return none }
        "there's a form for \"{category.name}\", "
          + "which none of this language's {kind.name} rules names"
      })

      own + unnamed_in(choice.forms.flat_map(form => form.parts) + choice.otherwise, language)
    }
    :by_case(choice) | :by_gender(_, choice) =>
      unnamed_in(choice.forms.flat_map(form => form.parts) + choice.otherwise, language)
    :text(_) | :show(_) | :show_ungrouped(_) | :name(_, _) => []
  })
}

test "with some rules forgotten, a game compiles just when no form needed them" (seed: u64) {
  var rng = random.new(seed)
  var game = games.invent(edit rng, each(Variety.all), has_plain_terms: each(false, true))
  edit forgetful = game.languages[rng.below(game.languages.size)]
  forgetful.plurals.retain(_ => rng.below(2) == 0)
  forgetful.ordinals.retain(_ => rng.below(2) == 0)
  faults = (game.terms + game.messages).flat_map(wording => {
    unnamed_in(wording.parts, game.language(wording.language))
      .map(problem => "{wording.language}: {wording.name}: {problem}")
  })

  found = mistake_in(game.source())
  expect if faults.is_empty() { found == "no mistake" } else { faults.has(found) }
}
