// A plain version of the whole package, which walks the translators' own trees and compares names.

import parley { Argument, Catalog, Fallback, FormatError, Report }
import random { Rng }
import unicode
import parley/source {
  Category, Choice, CountKey, Inflection, Noun, NumberStyle, ParameterKind, Part, Rule,
}
import ./games { Game, Language, Variety, Wording, maybe, message_names, pick, wide_words }
import ./helpers { load, say }

pub data Number { units: Int, places: Size = 0 }

// An argument, with names in place of ids.
pub type Value = count(Int) | decimal(Number) | text(Text) | item(Text) | person(Text, Text?)

pub data Request { language: Text, message: Text, values: Map<Text, Value> }

// The wording that's being read, and what it was given if it's a term.
data Scope { language: Text, count: Number? = none, case: Text? = none }

type NoName { item: Text }

type Model {
  game: read Game,
  request: read Request,
  borrowed_terms: List<Wording> = [],
  defaults: Fallback = Fallback {},
  terms_written: Size = 0,
}

// `language` is that of the translation that holds the words, or none for a number or an argument.
data Piece { words: Text, language: Text? = none, is_number: Bool = false }

// A message's text, and where each of its numbers starts and ends.
data Whole { text: Text = "", numbers: List<(Size, Size)> = [] }

fn Model.read_message(edit self, message: Wording) -> Whole {
  var whole = Whole {}
  for piece in @read(message.parts, Scope { language: message.language }) {
    start = whole.text.size
    whole.text.add(piece.words)
    if piece.is_number { whole.numbers.push((start, whole.text.size)) }
  }

  whole
}

fn Model.read(edit self, parts: [Part], scope: Scope) -> List<Piece> {
  parts.flat_map(part => @read_part(part, scope))
}

fn Model.read_part(edit self, part: Part, scope: Scope) -> List<Piece> {
  match part {
    :text(words) => [Piece { words, language: scope.language }]
    :show(name) => match @value(name, scope) {
      :count(_) | :decimal(_) => [number_piece(@count(name, scope), @style(scope))]
      :text(words) | :person(words, _) => [Piece { words }]
      :item(_) => @read_part(:name(:parameter(name), Inflection {}), scope)
    }
    :show_ungrouped(name) => [
      number_piece(@count(name, scope), NumberStyle { ..@style(scope), grouping: none }),
    ]
    :name(noun, inflection) => {
      @terms_written += 1
      term = @term(noun, scope)
      count = inflection.count.map(name => @count(name, scope)) else Number { units: 1 }
      var pieces = @read(term.parts, Scope {
        language: term.language,
        count,
        case: inflection.case else scope.case,
      })

      if inflection.capital { @capitalize(edit pieces) }
      pieces
    }
    :by_count(name, choice) | :by_ordinal(name, choice) => {
      count = @count(name, scope)
      language = @game.language(scope.language)
      rules = if part is :by_count(_, _) { language.plurals } else { language.ordinals }
      category = category_of(rules, count)
      exact = choice.forms.first_where(form => {
        form.key is :exactly(value) and i128(value) * 10.pow(count.places) == count.units
      })

      chosen = exact?.parts else form_for(choice, CountKey.category(category))
      if chosen is none and category is not :other { @defaults.default_plural = true }
      @read(chosen else choice.otherwise, scope)
    }
    :by_case(choice) => {
      case = scope.case else return @read(choice.otherwise, scope)
      if form_for(choice, case) is none { @defaults.default_case = true }
      @read(form_for(choice, case) else choice.otherwise, scope)
    }
    :by_gender(noun, choice) => {
      // The game chose to give this person no gender, so nothing is missing.
      if noun is :parameter(name) and @value(name, scope) is :person(_, none) {
        return @read(choice.otherwise, scope)
      }

      chosen = if @gender(noun, scope) is some(gender) { form_for(choice, gender) } else { none }
      if chosen is none { @defaults.default_gender = true }
      @read(chosen else choice.otherwise, scope)
    }
  }
}

fn Model.capitalize(self, edit pieces: [Piece]) {
  edit start = pieces.first_where(piece => not piece.words.is_empty()) else return
  language = @game.language(start.language else return)
  first = start.words.char_list()[0]
  if not unicode.is_letter(first) { return }
  capital = if first == 'i' and language.has_dotted_i {
    '\u{130}'
  } else {
    unicode.title_char(first)
  }

  start.words = "{capital}{start.words[first.utf8_size()..]}"
}

fn Model.style(self, scope: Scope) -> NumberStyle {
  @game.language(scope.language).style else NumberStyle {}
}

// The ASCII digits before the mark, and after it.
fn Number.digits(self) -> (Text, Text) {
  all = "{i128(@units).abs()}".pad_start(@places + 1, '0')
  (all[..all.size - @places], all[all.size - @places..])
}

fn number_piece(number: Number, style: NumberStyle) -> Piece {
  (digits, fraction) = number.digits()
  var words: Text = if number.units < 0 { style.minus } else { "" }
  for index, digit in digits.bytes {
    words.push_char(style.digits.char_list()[digit - '0'])
    later = digits.size - 1 - index
    grouping = style.grouping else continue
    ends_group = later >= grouping.rightmost and (later - grouping.rightmost) % grouping.others == 0
    if ends_group and digits.size >= grouping.starts_at { words.add(grouping.separator) }
  }

  if not fraction.is_empty() { words.add(style.mark) }
  for digit in fraction.bytes { words.push_char(style.digits.char_list()[digit - '0']) }
  Piece { words, is_number: true }
}

fn Model.value(self, name: Str, scope: Scope) -> Value {
  if scope.count is some(count) { :decimal(count) } else { @request.values[name] }
}

fn Model.count(self, name: Str, scope: Scope) -> Number {
  match @value(name, scope) {
    :count(units) => Number { units }
    :decimal(number) => number
    else => panic("it was declared as a number")
  }
}

fn Model.gender(edit self, noun: Noun, scope: Scope) -> Text? {
  if noun is :parameter(name) and @value(name, scope) is :person(_, gender) { return gender }
  @term(noun, scope).gender
}

fn Model.term_name(self, noun: Noun) -> Text {
  match noun {
    :term(name) => name
    :parameter(name) if @request.values[name] is :item(item) => item
    :parameter(_) => panic("it was declared as an item")
  }
}

fn Model.term(edit self, noun: Noun, scope: Scope) -> Wording {
  name = @term_name(noun)
  found = @game.find(@game.terms, scope.language, name)
    else @game.find(@game.terms, @request.language, name)
  term = found else fail NoName { item: name }
  if term.language != scope.language { @borrowed_terms.push(term) }
  term
}

fn form_for<K: Equal + Copy>(choice: Choice<K>, key: K) -> List<Part>? {
  choice.forms.first_where(form => form.key == key)?.parts
}

fn category_of(rules: [Rule], number: Number) -> Category {
  (whole, fraction) = number.digits()
  usable = rules.filter(
    rule => fraction.is_empty() or not rule.conditions.all(one => one.subject is :whole)
  )
  first = usable.first_where(rule => rule.conditions.all(condition => {
    digits = match condition.subject {
      :whole => whole
      :places => "{fraction.size}"
      :fraction => "0{fraction}"
    }

    magnitude = i128(digits.to_u64() else panic("they're digits"))
    tested = if condition.modulus is some(modulus) { magnitude % modulus } else { magnitude }
    (condition.low <= tested <= condition.high) != condition.is_negated
  }))

  first?.category else :other
}

// Returns the last place that fits, is between whole characters and isn't inside a number.
fn Whole.last_cut(self, room: Size) -> Size {
  var kept: Size = 0, end: Size = 0
  for character in unicode.graphemes(@text) {
    end += character.size
    if end > room { break }
    if not @numbers.any(((start, stop)) => start < end < stop) { kept = end }
  }

  kept
}

fn Whole.cut_to(self, room: Size) -> Text {
  kept = @last_cut(room)

  // If that drops two numbers that the buffer reaches, a character spans them, and none is kept.
  reached = unicode.grapheme_start(@text, room)
  is_spanned =
    @numbers.count(((start, end)) => kept <= start and (start < reached or end <= room)) > 1
  @text[..if is_spanned { @last_cut(@numbers[0].0) } else { kept }]
}

// No text has this byte, so any that's written shows.
const untouched: u8 = 0xff

// What a buffer of `room` bytes should hold in the end.
fn expected_buffer(whole: Whole, room: Size) -> List<u8> {
  kept = whole.cut_to(room)
  concat([kept, List.filled(room - kept.size, if kept == whole.text { untouched } else { 0 })])
}

pub fn Request.arguments(self, catalog: Catalog) -> List<Argument> {
  var arguments = List<Argument>()
  for _, value in @values {
    arguments.push(match value {
      :count(count) => :count(count)
      :decimal(number) => :decimal(number.units, number.places)
      :text(words) => :text(words)
      :item(name) => :item(catalog.term(name))
      :person(name, gender) => :person(name, gender.map(known => catalog.gender(known)))
    })
  }

  arguments
}

fn compare(game: Game, catalog: Catalog, request: Request, edit rng: Rng) {
  arguments = request.arguments(catalog)
  (language, id) = (catalog.language(request.language), catalog.message(request.message))
  var buffer = List.filled(20, untouched)
  message = game.find(game.messages, request.language, request.message) else {
    expect catalog.format(language, id, arguments, edit buffer) fails :untranslated_message
    return
  }

  var model = Model { game, request }
  whole = model.read_message(message) catch missing {
    error = FormatError.untranslated_item(catalog.term(missing.item))
    expect catalog.format(language, id, arguments, edit buffer) fails error
    return
  }

  is_borrowed = message.language != request.language
  fallback = Fallback {
    ..model.defaults,
    message_from: if is_borrowed { catalog.language(message.language) } else { none },
    term_from: model.borrowed_terms.first()
      .map(term => (catalog.term(term.name), catalog.language(term.language))),
  }

  used_default = fallback.default_plural or fallback.default_case or fallback.default_gender
  used_fallback = is_borrowed or not model.borrowed_terms.is_empty() or used_default
  size = whole.text.size
  near_number = rng.choice(whole.numbers).map(((start, end)) => start + rng.below(end - start + 4))
  for room in [
    size + 40,
    size + rng.below(2),
    max(0, size - 1),
    rng.below(size + 1),
    near_number else 0,
  ] {
    buffer = List.filled(room, untouched)
    report = catalog.format(language, id, arguments, edit buffer)
    expect buffer == expected_buffer(whole, room)
    expect report == Report { written: whole.cut_to(room).size, full_size: size, fallback }
    expect report.used_fallback() == used_fallback
  }
}

const counts = [
  Int.min_value(),
  -1002,
  -21,
  -1,
  0,
  1,
  2,
  3,
  4,
  11,
  15,
  16,
  21,
  99,
  100,
  127,
  128,
  255,
  256,
  300,
  1000,
  3_000_000,
  99_999_999,
  100_000_000,
  (1 << 32) - 1,
  1 << 32,
  12_345_678_901,
  Int.max_value(),
]

// Most have a whole value, which an exact form may be for.
fn invent_decimal(edit rng: Rng) -> Number {
  places = pick(edit rng, [0, 1, 1, 2, 3, 9])
  value = if rng.below(2) == 0 { rng.below(6) } else { pick(edit rng, counts) }
  scale = if rng.below(3) == 0 { 1 } else { 10.pow(places) }
  Number { units: value.checked_mul(scale) else value, places }
}

fn invent_value(game: Game, kind: ParameterKind, edit rng: Rng) -> Value {
  match kind {
    :count if rng.below(3) == 0 => :count(rng.below(pick(edit rng, [20, 2000, 1 << 33])))
    :count => :count(pick(edit rng, counts))
    :decimal => :decimal(invent_decimal(edit rng))
    :text => :text(wide_words(edit rng))
    :item => :item(pick(edit rng, game.terms).name)
    :person => {
      gender = maybe(edit rng, game.languages.flat_map(language => language.genders))
      :person(if rng.below(3) == 0 { "Zoë" } else { wide_words(edit rng) }, gender)
    }
  }
}

// The game has to have a term.
pub fn invent_request(game: Game, edit rng: Rng) -> Request {
  message = pick(edit rng, message_names)
  var values = Map<Text, Value>()
  for (name, kind) in game.declarations[message] {
    values[name] = invent_value(game, kind, edit rng)
  }

  Request { language: pick(edit rng, game.languages).name, message, values }
}

pub fn compare_many(game: Game, catalog: Catalog, edit rng: Rng) {
  if game.terms.is_empty() { return }
  for _ in 0..60 {
    request = invent_request(game, edit rng)
    compare(game, catalog, request, edit rng)
  }
}

test "the machine agrees with a plain reading of the translations" (seed: u64) {
  var rng = random.new(seed)
  game = games.invent(edit rng, each(Variety.all))
  compare_many(game, load(game.source()), edit rng)
}

test "so do terms that are declined" (seed: u64) {
  var rng = random.new(seed)
  game = games.invent(edit rng, each(Variety.all), has_plain_terms: true)
  compare_many(game, load(game.source()), edit rng)
}

test "so do languages whose rules are long enough to be remembered" (seed: u64) {
  var rng = random.new(seed)
  var game = games.invent(edit rng, each(Variety.all), has_plain_terms: each(false, true))
  unmet = source.rule(:other, List.filled(40, source.count_not_in(0, 0, modulo: 1)))
  for edit language in game.languages {
    language.plurals.insert(0, unmet)
    language.ordinals.insert(0, unmet)
  }

  compare_many(game, load(game.source()), edit rng)
}

// Each of these joins the character before it or after it, in some company.
const joiners: List<Text> = ["", " ", "\u{301}", "\u{20e3}", "\u{600}", "\u{200d}", "🇳", "7"]

test "numbers among text that joins them are cut whole, at every size" (seed: u64) {
  var rng = random.new(seed)
  style = if rng.below(4) > 0 { some(games.invent_style(edit rng)) } else { none }
  parts = List.filled_by(10, _ => match rng.below(4) {
    0 => source.show("count")
    1 => source.show("decimal")
    else => source.text(pick(edit rng, joiners))
  })

  var game = Game {
    languages: [
      Language { name: "root", plurals: [], fallback: none, cases: [], genders: [], style },
    ],
    messages: [Wording { language: "root", name: "win", parts }],
  }

  game.declarations["win"] = [("count", :count), ("decimal", :decimal)]
  var values = Map<Text, Value>()
  values["count"] = :count(rng.below(120) - 20)
  values["decimal"] = :decimal(invent_decimal(edit rng))
  request = Request { language: "root", message: "win", values }
  var model = Model { game, request }
  whole = model.read_message(game.messages[0])
  catalog = load(game.source())
  for room in 0..=whole.text.size { expect request.text_in(catalog, room) == whole.cut_to(room) }
}

// Writes nothing for any count that's tried, but its first form puts the others out of near reach.
fn long_detour(language: Language, count: Str) -> Part {
  unused = source.exactly(-7777, [source.text("x".repeat(9000))])
  source.by_count(
    count,
    [unused].list() + language.categories(:plural).map(one => source.plural(one, [])),
    [],
  )
}

test "so do routines that are too long for near jumps" (seed: u64) {
  var rng = random.new(seed)
  original = games.invent(edit rng, each(Variety.all))
  var game = copy original
  for edit term in game.terms {
    term.parts.insert(0, long_detour(original.language(term.language), "count"))
  }

  for edit message in game.messages {
    (count, _) = game.declarations[message.name].first_where(
      ((_, kind)) => kind is :count | :decimal
    ) else continue
    message.parts.insert(0, long_detour(original.language(message.language), count))
  }

  catalog = load(game.source())
  compare_many(game, catalog, edit rng)
}

// Has a message write so many empty terms before its own parts.
fn padded(game: Game, message: Wording, padding: Size) -> Catalog {
  empty = source.term("empty")
  var longer = Game { ..game, messages: [] }.source()
  longer.add_term(message.language, "empty", [])
  longer.add_term(message.language, "hundred", List.filled(99, empty))
  filler = List.filled(padding / 100, source.term("hundred")) + List.filled(padding % 100, empty)
  longer.add_message(message.language, message.name, filler + message.parts)
  load(longer)
}

fn Request.text_in(self, catalog: Catalog, room: Size) -> Text {
  say(catalog, @language, @message, @arguments(catalog), room).text
}

test "any message may write 10,000 terms in all, and not one more" (seed: u64) {
  var rng = random.new(seed)
  game = games.invent(edit rng, each(Variety.all), has_plain_terms: each(false, true))
  if game.terms.is_empty() { return }
  for _ in 0..10 {
    request = invent_request(game, edit rng)
    message = game.find(game.messages, request.language, request.message) else continue
    var model = Model { game, request }
    whole = model.read_message(message) catch _ { continue }
    spare = 10_000 - model.terms_written
    room = rng.below(2 * whole.text.size + 1)
    expect request.text_in(padded(game, message, spare), room) == whole.cut_to(room)
    expect request.text_in(padded(game, message, spare + 1), room) fails FormatError.too_long
  }
}

test "the order of the calls makes no difference to the block" (seed: u64) {
  var rng = random.new(seed)
  var game = games.invent(edit rng, each(Variety.all))
  block = game.source().compile()
  rng.shuffle(edit game.languages)
  rng.shuffle(edit game.terms)
  rng.shuffle(edit game.messages)
  expect game.source().compile() == block
}
