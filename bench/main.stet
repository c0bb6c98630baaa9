// Times a game of 5,000 messages and 1,000 items, each translated into 40 languages.

import parley { Argument, Catalog, MessageId }
import random { Rng }
import parley/source {
  Part, Source, by_case, by_count, by_gender, count_in, count_not_in, exactly, form, item, plural,
  rule, show, text,
}

const language_count = 40
const message_count = 5000
const item_count = 1000

// How much grammar a message has.
type Shape = plain | counted | inflected

fn shape_of(message: Size) -> Shape { Shape.all[message % Shape.all.size] }

fn words(edit rng: Rng, syllables: Int) -> Part {
  choices = ["ka", "lë", "mir", " ", "to", "š", "en ", "剣"]
  text(List.filled_by(1 + rng.below(syllables), _ => choices[rng.below(choices.size)]).join(""))
}

fn counted(edit rng: Rng) -> Part {
  by_count(
    "count",
    [plural(:one, [words(edit rng, 3)]), plural(:few, [words(edit rng, 3)])],
    [words(edit rng, 3)],
  )
}

fn wording(edit rng: Rng, shape: Shape) -> List<Part> {
  match shape {
    :plain => [words(edit rng, 30)]
    :counted => [words(edit rng, 12), show("count"), counted(edit rng), words(edit rng, 12)]
    :inflected => {
      verb = by_gender("what", [form("moon", [words(edit rng, 6)])], [words(edit rng, 6)])
      loot = item("what", case: "accusative", count: "count")
      amount =
        by_count("count", [exactly(0, [words(edit rng, 6)])], [show("count"), text(" "), loot])
      [show("who"), verb, amount, words(edit rng, 12)]
    }
  }
}

fn add_language(edit texts: Source, edit rng: Rng, name: Str) {
  not_teen = count_not_in(11, 19, modulo: 100)
  one = rule(:one, [count_in(1, 1, modulo: 10), not_teen])
  few = rule(:few, [count_in(2, 4, modulo: 10), not_teen])
  genders: List<Text> = ["sun", "moon"]
  texts.add_language(name, [one, few], cases: ["accusative"], genders: genders)
  for index in 0..item_count {
    ending = by_case([form("accusative", [counted(edit rng)])], [counted(edit rng)])
    texts.add_term(name, "item {index}", [words(edit rng, 5), ending], genders[rng.below(2)])
  }

  for index in 0..message_count {
    texts.add_message(name, "message {index}", wording(edit rng, shape_of(index)))
  }
}

fn invent(edit rng: Rng) -> Source {
  var texts = Source()
  for index in 0..message_count {
    texts.declare("message {index}", match shape_of(index) {
      :plain => []
      :counted => [("count", :count)]
      :inflected => [("count", :count), ("what", :item), ("who", :person)]
    })
  }

  for index in 0..language_count { add_language(edit texts, edit rng, "language {index}") }
  texts
}

data Call { message: MessageId, arguments: List<Argument> }

fn draw_call(catalog: Catalog, edit rng: Rng, shape: Shape, counts_below: Int) -> Call {
  index = rng.below(message_count / Shape.all.size) * Shape.all.size + Int(shape)
  count = rng.below(counts_below)
  arguments: List<Argument> = match shape {
    :plain => []
    :counted => [:count(count)]
    :inflected => [
      :count(count),
      :item(catalog.term("item {rng.below(item_count)}")),
      :person("Mira", none),
    ]
  }

  Call { message: catalog.message("message {index}"), arguments }
}

// Returns the nanoseconds that a call takes, in the best of five rounds.
fn time_calls(catalog: Catalog, calls: [Call], room: Size) -> Int {
  language = catalog.language("language 7")
  repeats = 200_000 / calls.size
  var buffer = List.filled(room, u8(0)), best = 1h, total = 0
  for _ in 0..5 {
    start = Clock.monotonic()
    for _ in 0..repeats {
      for call in calls {
        total += catalog.format(language, call.message, call.arguments, edit buffer).written
      }
    }

    best = min(best, Clock.monotonic() - start)
  }

  if total == 0 { panic("nothing was written") }
  best.micros() * 1000 / (repeats * calls.size)
}

fn main() {
  var rng = random.new(1)
  texts = invent(edit rng)
  start = Clock.monotonic()
  block = texts.compile()
  compiled = Clock.monotonic()
  Console.print("compiled {block.size.with_commas()} bytes in {(compiled - start).ms()} ms")
  catalog = Catalog.load(block)
  Console.print("loaded in {(Clock.monotonic() - compiled).micros()} us")

  Console.print("ns a call, for a screen of 50 messages and for 20,000 drawn at random:")
  rows = [
    (Shape.plain, 1, 256),
    (:counted, 100, 256),
    (:inflected, 100, 256),
    (:inflected, 1_000_000, 256),
    (:inflected, 100, 16),
  ]
  for (shape, counts_below, room) in rows {
    calls = List.filled_by(20_000, _ => draw_call(catalog, edit rng, shape, counts_below))
    times = "{time_calls(catalog, calls[..50], room)}, {time_calls(catalog, calls, room)}"
    Console.print("  {shape.name}, counts below {counts_below}, in {room} bytes: {times}")
  }
}
