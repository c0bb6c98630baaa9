// The checksum stops accidents at the door. These blocks have theirs mended, to reach the machine.

import crc
import parley { Argument, Catalog }
import random { Rng }
import ./games { Game, message_names }

fn reseal(edit block: [u8]) {
  end = block.size - 4
  block.store_le32(end, crc.crc32(0, block[..end]))
}

fn format_everything(game: Game, catalog: Catalog, room: Size) {
  item = catalog.term(game.terms[0].name) catch _ { return }
  arguments: List<Argument> = [:count(1), :count(-1002), :item(item), :person("Zoë", none)]
  var buffer = List.filled(room, u8(0))
  for language in game.languages {
    for name in message_names {
      report = catalog.format(
        catalog.language(language.name),
        catalog.message(name),
        arguments,
        edit buffer,
      ) catch _ {
        continue
      }

      expect report.written <= min(room, report.full_size)
    }
  }
}

pub fn forge_many(game: Game, sound: List<u8>, edit rng: Rng) {
  if game.terms.is_empty() { return }
  for _ in 0..50 {
    var block = copy sound
    for _ in 0..=rng.below(4) {
      block[rng.below(block.size)] = u8(rng.below(games.pick(edit rng, [9, 256])))
    }

    reseal(edit block)
    catalog = Catalog.load(block) catch _ { continue }
    format_everything(game, catalog, room: rng.below(80))
  }
}

test "a forged block may be refused or misread, but doesn't panic" (seed: u64) {
  var rng = random.new(seed)
  game = games.invent(edit rng, :narrow)
  forge_many(game, game.source().compile(), edit rng)
}
