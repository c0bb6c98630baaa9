// The checksum stops accidents at the door. These blocks have theirs mended, to reach the machine.

import crc
import parley { Catalog }
import random { Rng }
import parley/source { Source, text }
import ./games { Game, Variety, pick }
import ./model

fn reseal(edit block: [u8]) {
  end = block.size - 4
  block.store_le32(end, crc.crc32(0, block[..end]))
}

fn format_some(catalog: Catalog, game: Game, edit rng: Rng) {
  for _ in 0..12 {
    request = model.invent_request(game, edit rng)
    var buffer = List.filled(rng.below(80), u8('.'))
    report = {
      (language, message) = (catalog.language(request.language), catalog.message(request.message))
      catalog.format(language, message, request.arguments(catalog), edit buffer)
    } catch _ {
      continue
    }

    expect report.written <= min(buffer.size, report.full_size)
    expect buffer[report.written..].all(byte => byte == if report.is_cut() { 0 } else { '.' })
  }
}

// Half of the changes are to the directory, which is small but says where everything else is.
fn forge(edit block: List<u8>, directory: Size, edit rng: Rng) {
  at = if rng.below(2) == 0 {
    rng.below(block.size)
  } else {
    directory + rng.below(block.size - directory)
  }

  end = min(block.size, at + 1 + rng.below(pick(edit rng, [8, 300])))
  match rng.below(6) {
    0 => block[at..end].fill(pick(edit rng, [0, 1, 0x80, 0xff]))
    1 => {
      from = rng.below(block.size - (end - at) + 1)
      stretch = copy block[from..from + end - at]
      block[at..end].copy_from(stretch)
    }
    else => block[at] = u8(rng.below(pick(edit rng, [12, 256])))
  }
}

pub fn forge_many(game: Game, sound: List<u8>, edit rng: Rng) {
  if game.terms.is_empty() { return }
  directory = Int(sound.load_le64(sound.size - 12))
  for _ in 0..100 {
    var block = copy sound
    for _ in 0..=rng.below(4) { forge(edit block, directory, edit rng) }
    reseal(edit block)
    catalog = Catalog.load(block) catch _ { continue }
    format_some(catalog, game, edit rng)
  }
}

test "a forged block may be refused or misread, but doesn't panic" (seed: u64) {
  var rng = random.new(seed)
  game = games.invent(edit rng, each(Variety.all))
  forge_many(game, game.source().compile(), edit rng)
}

test "text that isn't UTF-8 is written if it fits, and is found damaged only by a cut" {
  var texts = Source()
  texts.add_language("English")
  texts.declare("greeting")
  texts.add_message("English", "greeting", [text("hello")])
  var block = texts.compile(), buffer = [u8(0); 5]
  block[(try block.find_bytes("hello")) + 2] = 0xff
  reseal(edit block)
  catalog = Catalog.load(block)
  (english, greeting) = (catalog.language("English"), catalog.message("greeting"))
  expect catalog.format(english, greeting, [], edit buffer).written == 5
  expect buffer == ['h', 'e', 0xff, 'l', 'o']
  expect catalog.format(english, greeting, [], edit buffer[..4]) fails :damaged
}
