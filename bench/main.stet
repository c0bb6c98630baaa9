// Times a large game, which is compiled and loaded, and then formats 50 million messages in screens
// of 50 that are each redrawn 100 times.
//
// With the argument `parts`, it times each kind of call apart. With `digest`, it prints a checksum
// of what each screen says and reports, for comparing two builds. With a number, it plays only that
// many screens, which suits a tool that counts instructions.

import crc
import parley { Argument, Catalog, GenderId, LanguageId, MessageId, TermId }
import random { Rng }
import ./game { Shape, shape_of }

const screen_count = 10_000
const screen_size = 50
const buffer_size = 256
const label_size = 24

const players: List<Text> = ["Mira", "Oto", "Zoë", "Александра", "xX_dragon_Xx", "さくら"]

data Ids {
  languages: List<LanguageId>,
  messages: List<MessageId>,
  items: List<TermId>,
  genders: List<GenderId>,
}

fn look_up(catalog: Catalog) -> Ids {
  Ids {
    languages: List.filled_by(game.language_count, index => catalog.language("language {index}")),
    messages: List.filled_by(game.message_count, index => catalog.message("message {index}")),
    items: List.filled_by(game.item_count, index => catalog.term("item {index}")),
    genders: game.genders.map(name => catalog.gender(name)),
  }
}

// What the screens are made of.
data Mix {
  only: Shape? = none,
  large_count_percent: Int = 10,
  label_percent: Int = 5,
  redraws: Int = 100,
}

data Call { message: MessageId, arguments: List<Argument>, room: Size }

fn draw_call(ids: Ids, mix: Mix, edit rng: Rng) -> Call {
  var index = rng.below(ids.messages.size)
  while mix.only is some(shape) and shape_of(index) != shape {
    index = rng.below(ids.messages.size)
  }

  count = rng.below(if rng.below(100) < mix.large_count_percent { 1_000_001 } else { 100 })
  arguments: List<Argument> = match shape_of(index) {
    :plain => []
    :counted => [:count(count)]
    :inflected => [
      :person(players[rng.below(players.size)], ids.genders[rng.below(2)]),
      :count(count),
      :item(ids.items[rng.below(ids.items.size)]),
    ]
  }

  room = if rng.below(100) < mix.label_percent { label_size } else { buffer_size }
  Call { message: ids.messages[index], arguments, room }
}

// The player stays in each language for an equal share of the screens.
fn each_screen(ids: Ids, mix: Mix, screens: Size, draw: fn(LanguageId, [Call])) {
  var rng = random.new(1)
  for screen in 0..screens {
    calls = List.filled_by(screen_size, _ => draw_call(ids, mix, edit rng))
    draw(ids.languages[screen * ids.languages.size / screens], calls)
  }
}

data Totals { written: Int = 0, cut: Int = 0, borrowed: Int = 0 }

fn redraw(catalog: Catalog, language: LanguageId, calls: [Call], times: Int, edit totals: Totals) {
  var buffer = [u8(0); buffer_size]
  for _ in 0..times {
    for call in calls {
      report = catalog.format(language, call.message, call.arguments, edit buffer[..call.room])
      totals.written += report.written
      totals.cut += Int(report.is_cut())
      totals.borrowed += Int(report.fallback.message_from is not none)
    }
  }
}

fn play(catalog: Catalog, ids: Ids, title: Str, mix: Mix, screens: Size) {
  var totals = Totals {}, spent = 0s
  each_screen(ids, mix, screens, (language, calls) => {
    start = Clock.monotonic()
    redraw(catalog, language, calls, mix.redraws, edit totals) catch error { panic("{error}") }
    spent += Clock.monotonic() - start
  })

  each_call = F64(spent.micros()) * 1000.0 / F64(screens * screen_size * mix.redraws)
  Console.print("{title}: {spent.ms()} ms, {each_call.to_fixed(1)} ns a call, {totals}")
}

fn play_parts(catalog: Catalog, ids: Ids) {
  for shape in Shape.all {
    mix = Mix { only: shape, large_count_percent: 0, label_percent: 0 }
    play(catalog, ids, shape.name, mix, 1000)
  }

  play(catalog, ids, "large counts", Mix { only: :counted, large_count_percent: 100 }, 1000)
  play(catalog, ids, "labels", Mix { label_percent: 100 }, 1000)
  play(catalog, ids, "never redrawn", Mix { redraws: 1 }, 40_000)
}

fn digest(catalog: Catalog, ids: Ids) -> u32 {
  var sum: u32 = 0, buffer = [u8(0); buffer_size]
  each_screen(ids, Mix { label_percent: 30 }, screen_count, (language, calls) => {
    for call in calls {
      report = catalog.format(
        language,
        call.message,
        call.arguments,
        edit buffer[..call.room],
      ) catch error {
        panic("{error}")
      }

      fallback = report.fallback
      defaults = (fallback.default_plural, fallback.default_case, fallback.default_gender)
      lender = fallback.message_from.map(from => ids.languages.find(from) else -1) else -2
      term = fallback.term_from.map(((item, _)) => ids.items.find(item) else -1) else -2
      sum = crc.crc32(sum, buffer)
      sum = crc.crc32(sum, "{report.written} {report.full_size} {defaults} {lender} {term}")
    }
  })

  sum
}

fn main() {
  start = Clock.monotonic()
  texts = game.invent()
  described = Clock.monotonic()
  block = texts.compile()
  compiled = Clock.monotonic()
  size = block.size
  catalog = Catalog.load(block)
  ids = look_up(catalog)
  Console.print("described in {(described - start).ms()} ms")
  Console.print("compiled to {size.with_commas()} bytes in {(compiled - described).ms()} ms")
  Console.print("loaded and looked up in {(Clock.monotonic() - compiled).ms()} ms")
  match Env.args() {
    ["parts"] => play_parts(catalog, ids)
    ["digest"] => Console.print("digest {digest(catalog, ids)}")
    [word] if word.to_int() is some(screens) and 1 <= screens <= screen_count =>
      play(catalog, ids, "played", Mix {}, screens)
    else => play(catalog, ids, "played", Mix {}, screen_count)
  }
}
