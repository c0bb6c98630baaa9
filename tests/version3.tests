// A game built before styles, decimals and ordinals loads only versions 1 and 2.

import random
import parley/source { NumberStyle, Source, fraction_not_in, places_in, rule }
import ./games

fn version_of(texts: Source) -> u8 { texts.compile()[4] }

test "a block that uses none of them is still of version 2" (seed: u64) {
  var rng = random.new(seed)
  expect version_of(games.invent(edit rng, each(:narrow, :wide)).source()) == 2
}

type Novelty = style | ungrouped | condition | decimal | ordinal_rule | ordinal_choice

test "any one of them makes it version 3, even if nothing reaches it" {
  var texts = Source()
  texts.add_language("common")
  match each(Novelty.all) {
    :style => texts.add_language("new", style: NumberStyle {})
    :condition =>
      texts.add_language("new", [rule(:one, [each(places_in(0, 0), fraction_not_in(1, 1))])])
    :decimal => texts.declare("rating", [("stars", :decimal)])
    :ordinal_rule => texts.add_language("new", ordinals: [rule(:one, [])])
    :ordinal_choice => texts.add_term("common", "rank", [source.by_ordinal("count", [], [])])
    :ungrouped => texts.add_term("common", "year", [source.show_ungrouped("count")])
  }

  expect version_of(texts) == 3
}
