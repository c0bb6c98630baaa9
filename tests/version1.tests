// Games have shipped blocks of version 1. Those in version1/ were written by its compiler, and each
// that has a number is the narrow game that `games.invent` makes from that seed.

import parley { Catalog }
import random
import ./forged
import ./games { Game }
import ./helpers { say }
import ./model

const blocks = embed "version1/"
const game_count = 12

fn block_named(name: Str) -> List<u8> {
  (_, bytes) = blocks.first_where(((file, _)) => file == "{name}.block") else panic("it was saved")
  copy bytes
}

fn game_from(seed: Size) -> Game {
  var rng = random.new(u64(seed))
  games.invent(edit rng, :narrow)
}

test "an old block agrees with a plain reading of the translations" (seed: u64) {
  var rng = random.new(seed)
  number = rng.below(game_count)
  model.compare_many(game_from(number), Catalog.load(block_named("{number}")), edit rng)
}

test "a forged old block doesn't panic" (seed: u64) {
  var rng = random.new(seed)
  number = rng.below(game_count)
  forged.forge_many(game_from(number), block_named("{number}"), edit rng)
}

test "an old block's long text, which is split inside characters, is cut between them" {
  catalog = Catalog.load(block_named("saga"))
  for room in 0..=550 {
    said = say(catalog, "common", "saga", room: room)
    expect said.text == "剣\u{301}".repeat(room / 5) and said.report.full_size == 550
  }
}

// Its message writes a chain of 64 terms, each of which shows its count.
test "an old block's terms nest as deep as its compiler allowed" {
  expect say(Catalog.load(block_named("deep")), "common", "deep").text == "1".repeat(64)
}
