// A block has the earliest version that can hold its source, and a game refuses one that's too late
// for it.

import parley { Catalog }
import random
import parley/source {
  NumberStyle, Source, by_count, fraction_not_in, item, places_in, plural, rule, term,
}
import ./games
import ./helpers { english_plurals }

fn game() -> Source {
  var texts = Source()
  texts.add_language("English", english_plurals())
  texts.add_term("English", "empty", [])
  texts.declare("line", [("what", :item), ("n", :count)])
  texts
}

fn version_of(texts: Source) -> u8 { texts.compile()[4] }

test "a block with no styles, decimals, ordinals or capitals is of version 2" (seed: u64) {
  var rng = random.new(seed)
  expect version_of(games.invent(edit rng, each(:narrow, :wide)).source()) == 2
}

type Novelty = style | ungrouped | condition | decimal | ordinal_rule | ordinal_choice

test "any use of a style, a decimal or an ordinal makes it version 3, even if nothing reaches it" {
  var texts = Source()
  texts.add_language("English")
  match each(Novelty.all) {
    :style => texts.add_language("new", style: NumberStyle {})
    :condition =>
      texts.add_language("new", [rule(:one, [each(places_in(0, 0), fraction_not_in(1, 1))])])
    :decimal => texts.declare("rating", [("stars", :decimal)])
    :ordinal_rule => texts.add_language("new", ordinals: [rule(:one, [])])
    :ordinal_choice => texts.add_term("English", "rank", [source.by_ordinal("count", [], [])])
    :ungrouped => texts.add_term("English", "year", [source.show_ungrouped("count")])
  }

  expect version_of(texts) == 3
}

test "a capital makes a block version 4, even if nothing reaches it" {
  var texts = game()
  expect version_of(texts) == 2
  if each(false, true) {
    texts.add_term("English", "unused", [term("empty", capital: true)])
  } else {
    texts.add_message("English", "line", [
      by_count("n", [plural(:one, []), plural(:other, [])], [item("what", capital: true)]),
    ])
  }

  expect version_of(texts) == 4
}

test "so does a dotted I, even with no capital" {
  var texts = Source()
  texts.add_language("Turvic", has_dotted_i: true)
  expect version_of(texts) == 4
}

test "a block of a later version is refused" {
  var block = game().compile()
  block[4] = 5
  expect Catalog.load(block) fails :unknown_version(5)
}
