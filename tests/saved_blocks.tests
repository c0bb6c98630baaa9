// Games have shipped blocks that earlier compilers wrote, and these are some of them. Those in
// version2/ are from before tallies. Each that has a number is the narrow game that `games.invent`
// makes from that seed.

import parley { Catalog }
import random
import ./forged
import ./games { Game }
import ./helpers { say }
import ./model

const version1_blocks = embed "version1/"
const version2_blocks = embed "version2/"
const game_count = 12

// The blocks "deep", "powers" and "saga" have one language, and this name is saved in them.
pub const saved_language = "common"

pub fn saved_block(name: Str, version: Int) -> List<u8> {
  require version is 1 | 2

  blocks = if version == 1 { version1_blocks[..] } else { version2_blocks[..] }
  (_, bytes) = blocks.first_where(((file, _)) => file == "{name}.block") else panic("it was saved")
  copy bytes
}

fn game_from(seed: Size) -> Game {
  var rng = random.new(u64(seed))
  games.invent(edit rng, :narrow)
}

test "a block of version 1 agrees with a plain reading of the translations" (seed: u64) {
  var rng = random.new(seed)
  number = rng.below(game_count)
  model.compare_many(game_from(number), Catalog.load(saved_block("{number}", version: 1)), edit rng)
}

test "a forged block of version 1 doesn't panic" (seed: u64) {
  var rng = random.new(seed)
  number = rng.below(game_count)
  forged.forge_many(game_from(number), saved_block("{number}", version: 1), edit rng)
}

test "version 1's long text, which is split inside characters, is cut between them" {
  catalog = Catalog.load(saved_block("saga", version: 1))
  for room in 0..=550 {
    said = say(catalog, saved_language, "saga", room: room)
    expect said.text == "剣\u{301}".repeat(room / 5) and said.report.full_size == 550
  }
}

// Its message writes a chain of 64 terms, each of which shows its count.
test "version 1's terms nest as deep as its compiler allowed" {
  expect say(Catalog.load(saved_block("deep", version: 1)), saved_language, "deep").text
    == "1".repeat(64)
}
