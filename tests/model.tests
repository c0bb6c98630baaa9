// A plain version of the whole package, which walks the translators' own trees and compares names.

import parley { Argument, Catalog, Fallback, FormatError }
import random { Rng }
import unicode
import parley/source { Category, Choice, CountKey, Inflection, Noun, Part }
import ./games { Game, Language, Wording, maybe, message_names, pick }
import ./helpers { load, say }

data Request { language: Text, message: Text, count: Int, more: Int, item: Text, gender: Text? }

const player = "Zoë"

// The wording that's being read, and what it was given.
data Scope { language: Text, count: Int, case: Text? }

type NoName {}

type Model {
  game: read Game,
  request: read Request,
  borrowed_terms: List<Wording> = [],
  defaults: Fallback = Fallback {},
}

fn Model.read(edit self, parts: [Part], scope: Scope) -> Text {
  parts.map(part => @read_part(part, scope)).join("")
}

fn Model.read_part(edit self, part: Part, scope: Scope) -> Text {
  match part {
    :text(words) => words
    :show("who") => player
    :show("what") => @read_part(:name(:parameter("what"), Inflection {}), scope)
    :show(count) => "{@count(count, scope)}"
    :name(noun, inflection) => {
      term = @term(noun, scope)
      count = inflection.count.map(name => @count(name, scope)) else 1
      @read(term.parts, Scope {
        language: term.language,
        count,
        case: inflection.case else scope.case,
      })
    }
    :by_count(name, choice) => {
      count = @count(name, scope)
      category = category_of(@game.language(scope.language), count)
      chosen =
        form_for(choice, CountKey.exactly(count)) else form_for(choice, CountKey.category(category))
      if chosen is none and category is not :other { @defaults.default_plural = true }
      @read(chosen else choice.otherwise, scope)
    }
    :by_case(choice) => {
      case = scope.case else return @read(choice.otherwise, scope)
      if form_for(choice, case) is none { @defaults.default_case = true }
      @read(form_for(choice, case) else choice.otherwise, scope)
    }
    :by_gender(noun, choice) => {
      known = if noun == :parameter("who") { @request.gender } else { @term(noun, scope).gender }
      gender = known else return @read(choice.otherwise, scope)
      if form_for(choice, gender) is none { @defaults.default_gender = true }
      @read(form_for(choice, gender) else choice.otherwise, scope)
    }
  }
}

fn Model.count(self, name: Str, scope: Scope) -> Int {
  if name == "count" { scope.count } else { @request.more }
}

fn Model.term(edit self, noun: Noun, scope: Scope) -> Wording {
  name = if noun is :term(named) { named } else { @request.item }
  found = @game.find(@game.terms, scope.language, name)
    else @game.find(@game.terms, @request.language, name)
  term = found else fail NoName {}
  if term.language != scope.language { @borrowed_terms.push(term) }
  term
}

fn form_for<K: Equal + Copy>(choice: Choice<K>, key: K) -> List<Part>? {
  choice.forms.first_where(form => form.key == key)?.parts
}

fn category_of(language: Language, count: Int) -> Category {
  first = language.plurals.first_where(rule => rule.conditions.all(condition => {
    tested = if condition.modulus is some(modulus) { count.abs() % modulus } else { count.abs() }
    (condition.low <= tested <= condition.high) != condition.is_negated
  }))

  first?.category else :other
}

fn cut_to(whole: Str, room: Size) -> Text {
  var kept = ""
  for character in unicode.graphemes(whole) {
    if kept.size + character.size > room { break }
    kept.add(character)
  }

  kept
}

fn compare(game: Game, catalog: Catalog, request: Request, room: Size) {
  arguments: List<Argument> = [
    :count(request.count),
    :count(request.more),
    :item(catalog.term(request.item)),
    :person(player, request.gender.map(name => catalog.gender(name))),
  ]

  message = game.find(game.messages, request.language, request.message) else {
    expect say(
      catalog, request.language, request.message, arguments,
    ) fails FormatError.untranslated_message
    return
  }

  var model = Model { game, request }
  scope = Scope { language: message.language, count: request.count, case: none }
  whole = model.read(message.parts, scope) catch _ {
    expect say(
      catalog, request.language, request.message, arguments,
    ) fails FormatError.untranslated_item(_)
    return
  }

  said = say(catalog, request.language, request.message, arguments, room)
  expect said.text == cut_to(whole, room)
  expect said.report.full_size == whole.size
  is_borrowed = message.language != request.language
  expect said.report.fallback == Fallback {
    ..model.defaults,
    message_from: if is_borrowed { catalog.language(message.language) } else { none },
    term_from: model.borrowed_terms.first()
      .map(term => (catalog.term(term.name), catalog.language(term.language))),
  }
}

const counts = [-1, 0, 1, 2, 3, 4, 11, 99, 100, 127, 128, 255, 256, 300, -1002, 12_345_678_901]

pub fn compare_many(game: Game, catalog: Catalog, edit rng: Rng) {
  if game.terms.is_empty() { return }
  for _ in 0..60 {
    request = Request {
      language: pick(edit rng, game.languages).name,
      message: pick(edit rng, message_names),
      count: pick(edit rng, counts),
      more: pick(edit rng, counts),
      item: pick(edit rng, game.terms).name,
      gender: maybe(edit rng, game.languages.flat_map(language => language.genders)),
    }

    compare(game, catalog, request, room: if rng.below(3) == 0 { rng.below(30) } else { 2000 })
  }
}

test "the machine agrees with a plain reading of the translations" (seed: u64) {
  var rng = random.new(seed)
  game = games.invent(edit rng)
  compare_many(game, load(game.source()), edit rng)
}

test "so do terms that are declined" (seed: u64) {
  var rng = random.new(seed)
  game = games.invent(edit rng, has_plain_terms: true)
  compare_many(game, load(game.source()), edit rng)
}

// Writes nothing for any count that's tried, but its first form puts the others out of near reach.
fn long_detour() -> Part {
  unused = source.exactly(7777, [source.text("x".repeat(9000))])
  source.by_count("count", [unused].list() + Category.all.map(one => source.plural(one, [])), [])
}

test "so do routines that are too long for near jumps" (seed: u64) {
  var rng = random.new(seed)
  var game = games.invent(edit rng)
  for edit term in game.terms { term.parts.insert(0, long_detour()) }
  for edit message in game.messages { message.parts.insert(0, long_detour()) }
  catalog = load(game.source())
  compare_many(game, catalog, edit rng)
}

test "the order of the calls makes no difference to the block" (seed: u64) {
  var rng = random.new(seed)
  var game = games.invent(edit rng)
  block = game.source().compile()
  rng.shuffle(edit game.languages)
  rng.shuffle(edit game.terms)
  rng.shuffle(edit game.messages)
  expect game.source().compile() == block
}
