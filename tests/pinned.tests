// Pins which of several mistakes is reported, where the model has no answer to compare with.

import crc
import random { Rng }
import parley/source { Part, by_case, by_count, by_gender, by_term_gender, exactly, form, plural }
import ./games { Game, Wording, maybe, message_names, pick }
import ./helpers { mistake_in }

const terms: List<Text> = ["gem", "axe", "orb", "bow", "hat"]
const features: List<Text> = ["of", "to", "sun", "moon"]
const parameters: List<Text> = ["count", "count", "more", "what", "who", "whom"]

// Returns parts with no regard for what the translation may have.
fn careless_parts(edit rng: Rng, depth: Int) -> List<Part> {
  List.filled_by(rng.below(3), _ => {
    parameter = pick(edit rng, parameters)
    case = maybe(edit rng, ["of", "to"])
    match rng.below(if depth == 0 { 5 } else { 9 }) {
      0 => source.show(parameter)
      1 => source.item(parameter, case, maybe(edit rng, parameters))
      2..=4 => source.term(pick(edit rng, terms), case, maybe(edit rng, ["count"]))
      5 => {
        forms = List.filled_by(rng.below(4), _ => {
          parts = careless_parts(edit rng, depth - 1)
          if rng.below(2) == 0 { exactly(rng.below(3), parts) } else { plural(:few, parts) }
        })

        by_count(parameter, forms, careless_parts(edit rng, depth - 1))
      }
      else => {
        forms = List.filled_by(rng.below(3), _ => {
          form(pick(edit rng, features), careless_parts(edit rng, depth - 1))
        })

        otherwise = careless_parts(edit rng, depth - 1)
        match rng.below(3) {
          0 => by_case(forms, otherwise)
          1 => by_gender(parameter, forms, otherwise)
          else => by_term_gender(pick(edit rng, terms), forms, otherwise)
        }
      }
    }
  })
}

fn spoil(edit rng: Rng, edit wordings: List<Wording>) {
  if wordings.is_empty() { return }
  for _ in 0..rng.below(3) {
    edit wording = wordings[rng.below(wordings.size)]
    match rng.below(30) {
      0 => wording.language = pick(edit rng, ["root", "west", "north"])
      1 => wording.name = pick(edit rng, terms + message_names)
      2 => wording.gender = "sun"
      3..=12 => wording.parts.push(source.term(pick(edit rng, terms)))
      else => wording.parts += careless_parts(edit rng, depth: 2)
    }
  }

  rng.shuffle(edit wordings)
}

fn careless_game(edit rng: Rng) -> Game {
  var game = games.invent(edit rng, :narrow)
  spoil(edit rng, edit game.terms)
  spoil(edit rng, edit game.messages)
  game
}

test "of several mistakes, the same one is found first" {
  set_time_limit(120s)
  var rng = random.new(1), sum: u32 = 0
  for _ in 0..1000 {
    sum = crc.crc32(sum, mistake_in(careless_game(edit rng).source()))
  }

  expect sum == 2_015_701_135
}
