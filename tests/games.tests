// Invents small games, with few enough names that their languages overlap in every way.

import random { Rng }
import parley/source {
  Category, Choice, Condition, CountKey, Form, Grouping, Modulus, NumberStyle, ParameterKind, Part,
  Rule, RuleKind, Source,
}

pub data Language {
  name: Text,
  plurals: List<Rule>,
  fallback: Text?,
  cases: List<Text>,
  genders: List<Text>,
  style: NumberStyle? = none,
  ordinals: List<Rule> = [],
  has_dotted_i: Bool = false,
}

pub data Wording { language: Text, name: Text, parts: List<Part>, gender: Text? = none }

pub type Parameter = (Text, ParameterKind)

pub data Game {
  languages: List<Language> = [],
  declarations: Map<Text, List<Parameter>> = Map(),
  terms: List<Wording> = [],
  messages: List<Wording> = [],
}

pub const message_names: List<Text> = ["win", "lose", "draw"]

pub fn Game.language(self, name: Str) -> read Language {
  @languages.first_where(language => language.name == name) else panic("it was invented")
}

// Returns those that a choice by count, or by ordinal, may have forms for.
pub fn Language.categories(self, kind: RuleKind) -> List<Category> {
  rules = if kind is :ordinal { @ordinals } else { @plurals }
  Category.all.filter(category => category is :other or rules.any(one => one.category == category))
}

// Returns a language's own wording, or else its fallback's.
pub fn Game.find(self, wordings: [Wording], language: Str, name: Str) -> Wording? {
  if wordings.first_where(each => each.language == language and each.name == name) is some(own) {
    return own
  }

  @find(wordings, try @language(language).fallback, name)
}

pub fn Game.source(self) -> Source {
  var texts = Source()
  for name, parameters in @declarations { texts.declare(name, parameters) }
  for one in @languages {
    texts.add_language(
      one.name, one.plurals, one.fallback, one.cases, one.genders, one.style, one.ordinals,
      one.has_dotted_i,
    )
  }

  for term in @terms {
    texts.add_term(term.language, term.name, term.parts, term.gender)
  }

  for message in @messages {
    texts.add_message(message.language, message.name, message.parts)
  }

  texts
}

// A `narrow` game has one signature, short words and small plural rules. Saved blocks and digests
// were made from those, so what they draw can't change. A `wide` one has all else that version 2
// can hold, and a `numeric` one adds what needs version 3. A `capitalized` one adds version 4 to
// that.
pub type Variety = narrow | wide | numeric | capitalized

fn Variety.has_numbers(self) -> Bool { self is :numeric | :capitalized }

// With `has_plain_terms`, terms only choose text and write each other, so most can be declined.
pub fn invent(edit rng: Rng, variety: Variety, has_plain_terms: Bool = false) -> Game {
  var game = Game {}
  for name in message_names {
    game.declarations[name] = invent_parameters(edit rng, variety)
  }

  for name in ["root", "east", "west", "isle"] {
    game.languages.push(Language {
      name,
      plurals: List.filled_by(rng.below(4), _ => invent_rule(edit rng, variety)),
      fallback: maybe(edit rng, game.languages.map(language => language.name)),
      cases: some_of(edit rng, ["of", "to", "by"]),
      genders: some_of(edit rng, ["sun", "moon", "stone"]),
      style: if variety.has_numbers() and rng.below(4) > 0 { invent_style(edit rng) } else { none },
      ordinals: List.filled_by(if variety.has_numbers() { rng.below(4) } else { 0 }, _ => {
        invent_rule(edit rng, variety)
      }),
      has_dotted_i: variety is :capitalized and rng.below(2) == 0,
    })
  }

  // A term names only those before it, so there are no circles.
  var earlier = List<Text>()
  for name in ["gem", "axe", "orb", "bow"] {
    for wording in translate(edit rng, game, variety, name, earlier) { game.terms.push(wording) }

    earlier.push(name)
  }

  if has_plain_terms {
    for edit term in game.terms { term.parts = made_plain(term.parts) }
  }

  for name in message_names {
    game.messages += translate(edit rng, game, variety, name, earlier)
  }

  game
}

const digit_sets: List<Text> = ["0123456789", "9876543210", "०१२३४५६७८९", "𝟘1二é\u{301}🇳-,.x"]

// Some of these start others, or are digits in other styles.
const signs: List<Text> = ["-", ".", ",", "..", ".,", "\u{2212}", "\u{202f}", "\u{300}", "7", "🇿🇿"]

pub fn invent_style(edit rng: Rng) -> NumberStyle {
  digits = pick(edit rng, digit_sets)
  usable = signs.filter(sign => not sign.chars.any(point => digits.contains("{point}")))
  mark = pick(edit rng, usable)
  grouping = Grouping {
    separator: pick(edit rng, usable.filter(sign => sign != mark)),
    rightmost: 1 + rng.below(pick(edit rng, [3, 9])),
    others: 1 + rng.below(pick(edit rng, [3, 9])),
    starts_at: 1 + rng.below(9),
  }

  minus = pick(edit rng, usable)
  NumberStyle { digits, minus, mark, grouping: if rng.below(4) > 0 { grouping } else { none } }
}

fn made_plain(parts: [Part]) -> List<Part> {
  parts.map(part => match part {
    :text(_) | :name(_, _) | :by_ordinal(_, _) => part
    :show(_) | :show_ungrouped(_) => source.text("#")
    :by_gender(noun, _) => Part.name(noun, source.Inflection { count: "count" })
    :by_case(choice) => Part.by_case(plain_choice(choice.forms, choice.otherwise))
    :by_count(count, choice) => {
      forms = choice.forms.filter(form => form.key is :category(_))
      Part.by_count(count, plain_choice(forms, choice.otherwise))
    }
  })
}

fn plain_choice<K: Copy + Owned>(forms: [Form<K>], otherwise: [Part]) -> Choice<K> {
  Choice {
    forms: forms.map(form => Form { key: form.key, parts: made_plain(form.parts) }),
    otherwise: made_plain(otherwise),
  }
}

fn invent_parameters(edit rng: Rng, variety: Variety) -> List<Parameter> {
  if variety is :narrow {
    return [("count", :count), ("more", :count), ("what", :item), ("who", :person)]
  }

  // An id can carry a signature of up to 31.
  size = pick(edit rng, [0, 0, 1, 1, 2, 3, 4, 5, 8, 31, 32, 40])
  kinds = ParameterKind.all.filter(kind => kind is not :decimal or variety.has_numbers())
  List.filled_by(size, index => ("p{index}", pick(edit rng, kinds)))
}

const moduli = [0, 0, 1, 2, 7, 10, 12, 100, 199, 201, 256, 1000, 1_000_000, 1 << 32]
const bounds = [0, 0, 0, 1, 1, 2, 3, 11, 99, 255, 256, 300, 1000, (1 << 32) - 1]

fn wide_condition(edit rng: Rng) -> Condition {
  low = pick(edit rng, bounds)
  Condition {
    modulus: Modulus.of(pick(edit rng, moduli)),
    low,
    high: low + pick(edit rng, bounds),
    is_negated: rng.below(3) == 0,
  }
}

fn invent_rule(edit rng: Rng, variety: Variety) -> Rule {
  conditions = List.filled_by(1 + rng.below(2), _ => {
    if variety.has_numbers() {
      return Condition { ..wide_condition(edit rng), subject: pick(edit rng, source.Subject.all) }
    }

    if variety is :wide { return wide_condition(edit rng) }
    low = rng.below(4)
    modulus = if rng.below(2) == 0 { some(2 + rng.below(9)) } else { none }
    Condition { modulus, low, high: low + rng.below(3), is_negated: rng.below(3) == 0 }
  })

  Rule { category: pick(edit rng, Category.all), conditions }
}

fn translate(
  edit rng: Rng,
  game: Game,
  variety: Variety,
  name: Str,
  terms: [Text],
) -> List<Wording> {
  is_term = not game.declarations.has(name)
  parameters: List<Parameter> = game.declarations.get(name) else [("count", :count)]
  game.languages.filter(_ => rng.below(3) > 0).map(language => {
    usable = terms.filter(term => game.find(game.terms, language.name, term) is not none)
    parts =
      Translator { variety, language, terms: usable, parameters, is_term }.parts(edit rng, depth: 2)
    Wording { language: language.name, name, parts, gender: maybe(edit rng, language.genders) }
  })
}

type Translator {
  variety: Variety,
  language: read Language,
  terms: [Text],
  parameters: [Parameter],
  is_term: Bool,
}

const words: List<Text> = [
  "a",
  "bc",
  " ",
  "剣",
  "\u{301}",
  "🇳",
  "👩\u{200d}",
  "nine more",
  "long ".repeat(9),
]

// Some of these have a capital of another size, and some have none.
const initials: List<Text> = ["", "", "i", "i", "i", "ı", "с", "ǆ", "ɐ", "ⱥ", "𐐨", "ß", "ⓐ"]

// The longer sizes are those at which copying, a step's text or a table of endings changes its way.
pub fn wide_words(edit rng: Rng) -> Text {
  if rng.below(6) > 0 { return pick(edit rng, words) }
  size = pick(edit rng, [0, 16, 32, 64, 120, 250, 508]) + rng.below(7)
  sentence = pick(edit rng, ["How vexingly quick daft zebras jump! ", "Мечъ剣e\u{301}🇳🇿क्ष가\r\n"])
  sentence.repeat(20).first_bytes(size)
}

fn Translator.parts(self, edit rng: Rng, depth: Int) -> List<Part> {
  List.filled_by(rng.below(4), _ => @part(edit rng, depth) else source.text(match @variety {
    :narrow => pick(edit rng, words)
    :wide | :numeric => wide_words(edit rng)
    :capitalized => pick(edit rng, initials)
      + if rng.below(2) == 0 { wide_words(edit rng) } else { "" }
  }))
}

fn Translator.names_of(self, kinds: [ParameterKind]) -> List<Text> {
  @parameters.filter(((_, kind)) => kinds.has(kind)).map(((name, _)) => name)
}

// Counts below 16 have slots in a jump table, and the rest are searched for.
fn Translator.exact_counts(self, edit rng: Rng) -> List<Int> {
  if @variety is :narrow { return [-1, 0, 1, 2, 300] }
  match rng.below(4) {
    0 => []
    1 => [0, 1, 4, 15]
    2 => [1, 16, 21, 256]
    else => [Int.min_value(), -21, -1, 0, 1 << 32, Int.max_value()]
  }
}

// Returns none if it draws something that this translation can't have.
fn Translator.part(self, edit rng: Rng, depth: Int) -> Part? {
  counts = @names_of([:count, :decimal])
  items = @names_of([:item])
  nouns = @names_of([:item, :person])
  case = maybe(edit rng, @language.cases)
  capital = @variety is :capitalized and rng.below(2) == 0
  match rng.below(if depth == 0 { 5 } else { 10 }) {
    0 if not @parameters.is_empty() => source.show(pick(edit rng, @names_of(ParameterKind.all)))
    1 => source.term(try maybe(edit rng, @terms), case, maybe(edit rng, counts), capital)
    2 if not items.is_empty() => {
      item = if items.size == 1 { items[0] } else { pick(edit rng, items) }
      source.item(item, case, maybe(edit rng, counts), capital)
    }
    3 if @variety.has_numbers() => source.show_ungrouped(try maybe(edit rng, counts))
    5 | 6 if not counts.is_empty() => {
      exact = @exact_counts(edit rng).map(count => CountKey.exactly(count))
      keys = exact + Category.all.map(category => CountKey.category(category))
      count = pick(edit rng, counts)
      var choice = @choice(edit rng, keys, depth)
      kind: RuleKind = if @variety.has_numbers() and rng.below(3) == 0 { :ordinal } else { :plural }

      // These are drawn and then dropped, since the saved blocks were compiled with them.
      named = @language.categories(kind)
      choice.forms.retain(form => not (form.key is :category(category) and not named.has(category)))
      if kind is :ordinal { Part.by_ordinal(count, choice) } else { Part.by_count(count, choice) }
    }
    7 => Part.by_gender(
      :term(try maybe(edit rng, @terms)),
      @choice(edit rng, @language.genders, depth),
    )
    8 | 9 if @is_term => Part.by_case(@choice(edit rng, @language.cases, depth))
    8 | 9 if not nouns.is_empty() =>
      Part.by_gender(:parameter(pick(edit rng, nouns)), @choice(edit rng, @language.genders, depth))
    else => none
  }
}

fn Translator.choice<K: Copy + Owned>(self, edit rng: Rng, keys: [K], depth: Int) -> Choice<K> {
  forms = some_of(edit rng, keys).map(key => Form { key, parts: @parts(edit rng, depth - 1) })
  Choice { forms, otherwise: @parts(edit rng, depth - 1) }
}

pub fn pick<T: Copy + Owned>(edit rng: Rng, items: [T]) -> T { items[rng.below(items.size)] }

pub fn maybe(edit rng: Rng, names: [Text]) -> Text? { names.get(rng.below(names.size + 1)) }

fn some_of<T: Copy + Owned>(edit rng: Rng, items: [T]) -> List<T> {
  var kept = items.filter(_ => rng.below(5) < 3)
  rng.shuffle(edit kept)
  kept
}
