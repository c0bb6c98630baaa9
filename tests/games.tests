// Invents small games, with few enough names that their languages overlap in every way.

import random { Rng }
import parley/source { Category, Choice, Condition, CountKey, Form, Part, Rule, Source }

pub data Language {
  name: Text,
  plurals: List<Rule>,
  fallback: Text?,
  cases: List<Text>,
  genders: List<Text>,
}

pub data Wording { language: Text, name: Text, parts: List<Part>, gender: Text? = none }

pub data Game {
  languages: List<Language> = [],
  terms: List<Wording> = [],
  messages: List<Wording> = [],
}

pub const message_names: List<Text> = ["win", "lose", "draw"]

pub fn Game.language(self, name: Str) -> read Language {
  @languages.first_where(language => language.name == name) else panic("it was invented")
}

// Returns a language's own wording, or else its fallback's.
pub fn Game.find(self, wordings: [Wording], language: Str, name: Str) -> Wording? {
  if wordings.first_where(each => each.language == language and each.name == name) is some(own) {
    return own
  }

  @find(wordings, try @language(language).fallback, name)
}

pub fn Game.source(self) -> Source {
  var texts = Source()
  for name in message_names {
    texts.declare(name, [("count", :count), ("more", :count), ("what", :item), ("who", :person)])
  }

  for one in @languages {
    texts.add_language(one.name, one.plurals, one.fallback, one.cases, one.genders)
  }

  for term in @terms {
    texts.add_term(term.language, term.name, term.parts, term.gender)
  }

  for message in @messages {
    texts.add_message(message.language, message.name, message.parts)
  }

  texts
}

// With `has_plain_terms`, terms only choose text and write each other, so most can be declined.
pub fn invent(edit rng: Rng, has_plain_terms: Bool = false) -> Game {
  var game = Game {}
  for name in ["root", "east", "west", "isle"] {
    game.languages.push(Language {
      name,
      plurals: List.filled_by(rng.below(4), _ => invent_rule(edit rng)),
      fallback: maybe(edit rng, game.languages.map(language => language.name)),
      cases: some_of(edit rng, ["of", "to", "by"]),
      genders: some_of(edit rng, ["sun", "moon", "stone"]),
    })
  }

  // A term names only those before it, so there are no circles.
  var earlier = List<Text>()
  for name in ["gem", "axe", "orb", "bow"] {
    for wording in translate(edit rng, game, name, earlier, is_term: true) {
      game.terms.push(wording)
    }

    earlier.push(name)
  }

  if has_plain_terms {
    for edit term in game.terms { term.parts = made_plain(term.parts) }
  }

  for name in message_names {
    game.messages += translate(edit rng, game, name, earlier, is_term: false)
  }

  game
}

fn made_plain(parts: [Part]) -> List<Part> {
  parts.map(part => match part {
    :text(_) | :name(_, _) => part
    :show(_) => source.text("#")
    :by_gender(noun, _) => Part.name(noun, source.Inflection { count: "count" })
    :by_case(choice) => Part.by_case(plain_choice(choice.forms, choice.otherwise))
    :by_count(count, choice) => {
      forms = choice.forms.filter(form => form.key is :category(_))
      Part.by_count(count, plain_choice(forms, choice.otherwise))
    }
  })
}

fn plain_choice<K: Copy + Owned>(forms: [Form<K>], otherwise: [Part]) -> Choice<K> {
  Choice {
    forms: forms.map(form => Form { key: form.key, parts: made_plain(form.parts) }),
    otherwise: made_plain(otherwise),
  }
}

fn invent_rule(edit rng: Rng) -> Rule {
  conditions = List.filled_by(1 + rng.below(2), _ => {
    low = rng.below(4)
    modulus = if rng.below(2) == 0 { some(2 + rng.below(9)) } else { none }
    Condition { modulus, low, high: low + rng.below(3), is_negated: rng.below(3) == 0 }
  })

  Rule { category: pick(edit rng, Category.all), conditions }
}

fn translate(edit rng: Rng, game: Game, name: Str, terms: [Text], is_term: Bool) -> List<Wording> {
  game.languages.filter(_ => rng.below(3) > 0).map(language => {
    usable = terms.filter(term => game.find(game.terms, language.name, term) is not none)
    parts = Translator { language, terms: usable, is_term }.parts(edit rng, depth: 2)
    Wording { language: language.name, name, parts, gender: maybe(edit rng, language.genders) }
  })
}

type Translator { language: read Language, terms: [Text], is_term: Bool }

const words: List<Text> = [
  "a",
  "bc",
  " ",
  "剣",
  "\u{301}",
  "🇳",
  "👩\u{200d}",
  "nine more",
  "long ".repeat(9),
]

fn Translator.parts(self, edit rng: Rng, depth: Int) -> List<Part> {
  List.filled_by(rng.below(4), _ => @part(edit rng, depth) else source.text(pick(edit rng, words)))
}

// Returns none if it draws something that this translation can't have.
fn Translator.part(self, edit rng: Rng, depth: Int) -> Part? {
  counts: List<Text> = if @is_term { ["count"] } else { ["count", "more"] }
  nouns: List<Text> = if @is_term { [] } else { ["what", "who"] }
  case = maybe(edit rng, @language.cases)
  match rng.below(if depth == 0 { 5 } else { 10 }) {
    0 => source.show(pick(edit rng, counts + nouns))
    1 => source.term(try maybe(edit rng, @terms), case, maybe(edit rng, counts))
    2 if not @is_term => source.item("what", case, maybe(edit rng, counts))
    5 | 6 => {
      exact = [-1, 0, 1, 2, 300].map(count => CountKey.exactly(count))
      keys = exact + Category.all.map(category => CountKey.category(category))
      Part.by_count(pick(edit rng, counts), @choice(edit rng, keys, depth))
    }
    7 => Part.by_gender(
      :term(try maybe(edit rng, @terms)),
      @choice(edit rng, @language.genders, depth),
    )
    8 | 9 if @is_term => Part.by_case(@choice(edit rng, @language.cases, depth))
    8 | 9 =>
      Part.by_gender(:parameter(pick(edit rng, nouns)), @choice(edit rng, @language.genders, depth))
    else => none
  }
}

fn Translator.choice<K: Copy + Owned>(self, edit rng: Rng, keys: [K], depth: Int) -> Choice<K> {
  forms = some_of(edit rng, keys).map(key => Form { key, parts: @parts(edit rng, depth - 1) })
  Choice { forms, otherwise: @parts(edit rng, depth - 1) }
}

pub fn pick<T: Copy + Owned>(edit rng: Rng, items: [T]) -> T { items[rng.below(items.size)] }

pub fn maybe(edit rng: Rng, names: [Text]) -> Text? { names.get(rng.below(names.size + 1)) }

fn some_of<T: Copy + Owned>(edit rng: Rng, items: [T]) -> List<T> {
  var kept = items.filter(_ => rng.below(5) < 3)
  rng.shuffle(edit kept)
  kept
}
