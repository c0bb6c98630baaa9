// Reads a number as a player would, knowing only its style.

import random
import parley/source { NumberStyle, Source, show, show_ungrouped }
import ./games
import ./helpers { load, say }

// Returns its units and its places.
fn read_back(shown: Str, style: NumberStyle) -> (i128, Int) {
  // `gaps` has what's before each digit.
  var units: i128 = 0, gaps = List<Text>(), gap = ""
  for point in shown.chars {
    if style.digits.char_list().find(point) is some(digit) {
      units = 10 * units + digit
      gaps.push(replace(edit gap, ""))
    } else {
      gap.push_char(point)
    }
  }

  (sign, between) = (gaps[0], gaps[1..])
  expect gap == "" and (sign == "" or (sign == style.minus and units != 0))
  mark = between.find(style.mark) else between.size
  for at, found in between {
    expect found == "" or at == mark or (at < mark and found == style.grouping?.separator)
  }

  (if sign == "" { units } else { -units }, between.size - mark)
}

test "a number reads back as just what the game passed" (seed: u64, drawn: Int) {
  var rng = random.new(seed), texts = Source()
  style = games.invent_style(edit rng)
  texts.add_language("English", style: style)
  texts.declare("number", [("n", :decimal)])
  texts.add_message("English", "number", [each(show("n"), show_ungrouped("n"))])
  catalog = load(texts)
  power = 10.pow(rng.below(19))
  for units in [
    drawn,
    0,
    power,
    -power,
    power - 1,
    -rng.below(power),
    Int.min_value(),
    Int.max_value(),
  ] {
    for places in 0..=9 {
      said = say(catalog, "English", "number", [:decimal(units, places)], room: 256)
      expect read_back(said.text, style) == (i128(units), places)
    }
  }
}
