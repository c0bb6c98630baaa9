// Invents a game of 5,000 messages and 1,000 items in 40 languages.

import random { Rng }
import parley/source {
  Category, CountKey, Form, Part, Rule, Source, by_case, by_count, by_gender, count_in,
  count_not_in, exactly, form, item, plural, rule, show, term, text,
}

pub const language_count = 40
pub const message_count = 5000
pub const item_count = 1000

pub const genders: List<Text> = ["feminine", "masculine", "neuter"]

const cases: List<Text> = [
  "accusative", "genitive", "dative", "instrumental", "locative", "vocative",
]

// How much grammar a message has.
pub type Shape = plain | counted | inflected

pub fn shape_of(message: Size) -> Shape {
  match message % 4 {
    0 | 1 => :plain
    2 => :counted
    else => :inflected
  }
}

// The syllables of each script.
const scripts: List<Text> = [
  "the ka lo mir an to sen u ri",
  "lë što ář ça ñe ko mi tan ül",
  "ка ло мир ще ны то вя з ю",
  "κα λό μη ρος τι να ευ ω",
  "كا لُ مي رَ ست ن بو ة",
  "का लो मि र् क्ष स्ते न हूँ",
  "ก้ ลำ มี รัก เธอ น้ำ ท ว่า",
  "剣 の 王 を 見 つ け た 🗡️",
  "검 을 찾 았 다 왕 의 한",
]

fn plural_rules(family: Size) -> List<Rule> {
  only_one = rule(:one, [count_in(1, 1)])
  not_teen = count_not_in(11, 14, modulo: 100)
  few = rule(:few, [count_in(2, 4, modulo: 10), not_teen])
  match family % 8 {
    0 | 1 => [only_one]
    2 => []
    3 => [rule(:one, [count_in(0, 1)]), rule(:many, [count_in(0, 0, modulo: 1_000_000)])]
    4 => [rule(:one, [count_in(1, 1, modulo: 10), not_teen]), few, rule(:many, [])]
    5 => [only_one, rule(:few, [count_in(2, 4)])]
    6 => [
      rule(:zero, [count_in(0, 0)]),
      only_one,
      rule(:two, [count_in(2, 2)]),
      rule(:few, [count_in(3, 10, modulo: 100)]),
      rule(:many, [count_in(11, 99, modulo: 100)]),
    ]
    else => [rule(:one, [count_in(1, 1, modulo: 12)]), rule(:two, [count_in(2, 3, modulo: 7)])]
  }
}

type Translator {
  rng: Rng,
  // Each wording is a stretch of this.
  prose: Text,
  categories: List<Category>,
  cases: List<Text>,
  genders: List<Text>,
}

fn Translator.new(language: Size) -> Translator {
  var rng = random.new(u64(language)), prose = ""
  syllables = scripts[language % scripts.size].words().list()
  while prose.size < 20_000 {
    prose.add(if rng.below(4) == 0 { " " } else { syllables[rng.below(syllables.size)] })
  }

  Translator {
    rng,
    prose,
    categories: plural_rules(language).map(rule => rule.category),
    cases: cases[..language % 7],
    genders: genders[..[0, 2, 3][language % 3]],
  }
}

// Returns text of about `shortest` to `longest` bytes.
fn Translator.words(edit self, shortest: Size, longest: Size) -> Part {
  size = shortest + @rng.below(longest - shortest + 1)
  rest = @prose.last_bytes(longest + 4 + @rng.below(@prose.size - longest - 4))
  text(rest.first_bytes(size))
}

fn Translator.plurals(edit self, wording: fn(edit Translator) -> List<Part>) -> Part {
  var forms = List<Form<CountKey>>()
  for index in 0..@categories.size { forms.push(plural(@categories[index], wording(edit self))) }
  by_count("count", forms, wording(edit self))
}

fn Translator.ending(edit self) -> Part { @plurals((edit one) => [one.words(2, 8)]) }

fn Translator.item(edit self, index: Size) -> List<Part> {
  if index % 5 == 4 {
    return [@words(6, 16), term("item {index - 1}", count: "count")]
  }

  stem = @words(4, 18)
  if @cases.is_empty() { return [stem, @ending()] }
  var forms = List<Form<Text>>()
  for case in 0..@cases.size {
    ending = @ending()
    forms.push(form(@cases[case], [ending]))
  }

  [stem, by_case(forms, [@ending()])]
}

// Translators write some plural forms as one word, and some as whole sentences.
fn Translator.counted(edit self) -> List<Part> {
  if @rng.below(2) == 0 {
    return [@words(4, 40), show("count"), @plurals((edit one) => [one.words(4, 16)]), @words(1, 30)]
  }

  [@plurals((edit one) => [one.words(4, 40), show("count"), one.words(4, 40)])]
}

fn Translator.inflected(edit self) -> List<Part> {
  var verbs = List<Form<Text>>()
  for gender in 0..@genders.size {
    verb = @words(4, 16)
    verbs.push(form(@genders[gender], [verb]))
  }

  case = if @cases.is_empty() { none } else { some(@cases[@rng.below(@cases.size)]) }
  var amount = show("count")
  if @rng.below(4) == 0 {
    amount = by_count("count", [exactly(0, [@words(3, 8)])], [amount])
  }

  [
    show("who"),
    @words(4, 24),
    by_gender("what", verbs, [@words(4, 16)]),
    amount,
    text(" "),
    item("what", case, count: "count"),
    @words(1, 30),
  ]
}

// Every language falls back on the first, which lacks nothing.
fn add_language(edit texts: Source, language: Size) {
  var translator = Translator(language)
  name = "language {language}"
  fallback: Text? = if language == 0 { none } else { "language 0" }
  texts.add_language(name, plural_rules(language), fallback, translator.cases, translator.genders)
  for index in 0..item_count {
    if language > 0 and translator.rng.below(10) == 0 { continue }
    gender = translator.genders.get(translator.rng.below(max(1, translator.genders.size)))
    texts.add_term(name, "item {index}", translator.item(index), gender)
  }

  for index in 0..message_count {
    if language > 0 and translator.rng.below(10) == 0 { continue }
    texts.add_message(name, "message {index}", match shape_of(index) {
      :plain => [translator.words(10, 200)]
      :counted => translator.counted()
      :inflected => translator.inflected()
    })
  }
}

pub fn invent() -> Source {
  var texts = Source()
  for index in 0..message_count {
    texts.declare("message {index}", match shape_of(index) {
      :plain => []
      :counted => [("count", :count)]
      :inflected => [("who", :person), ("count", :count), ("what", :item)]
    })
  }

  for language in 0..language_count { add_language(edit texts, language) }
  texts
}
