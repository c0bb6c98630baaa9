// Tangles fallbacks and terms at random, and checks that a Mistake says where the problem is.

import random { Rng }
import parley/source { Mistake, Part, by_case, by_count, by_ordinal, plural }
import ./games { Game, Language, Wording, maybe, pick }

const language_names: List<Text> = ["east", "isle", "root", "west"]
const term_names: List<Text> = ["axe", "bow", "gem", "orb"]

fn language(name: Str, take fallback: Text?) -> Language {
  Language { name, plurals: [], fallback, cases: [], genders: [] }
}

// The game has to compile if there are no faults, and otherwise fail with one of them.
fn expect_one_of(faults: [Mistake], game: Game) {
  _ = game.source().compile() catch mistake {
    expect faults.has(mistake)
    return
  }

  expect faults == []
}

fn fault_in_fallback(game: Game, start: Language) -> Mistake? {
  var next = try start.fallback
  if not language_names.has(next) {
    return Mistake { language: start.name, problem: :unknown(:language, next) }
  }

  for _ in game.languages {
    if next == start.name {
      return Mistake { language: start.name, problem: :circular_fallback }
    }

    next = try game.languages.first_where(other => other.name == next)?.fallback
  }

  none
}

test "a bad fallback is blamed on a language that has it" (seed: u64) {
  var rng = random.new(seed)
  game = Game {
    languages: language_names.map(name => language(name, maybe(edit rng, language_names + ["?"]))),
  }

  expect_one_of(game.languages.filter_map(one => fault_in_fallback(game, one)), game)
}

// Each term here writes at most one other, perhaps from inside a choice.
fn mention(edit rng: Rng, name: Str) -> Part {
  match rng.below(6) {
    0 => by_case([], [mention(edit rng, name)])
    1 => by_count("count", [plural(:other, [mention(edit rng, name)])], [])
    2 => by_ordinal("count", [plural(:other, [mention(edit rng, name)])], [])
    else => source.term(name)
  }
}

// `writes` gives the term that each language's term writes, if any.
fn fault_in_term(game: Game, writes: Map<(Text, Text), Text>, start: Wording) -> Mistake? {
  (language, name) = (start.language, start.name)
  inner = try writes.get((language, name))
  if game.find(game.terms, language, inner) is none {
    is_known = game.terms.any(term => term.name == inner)
    return Mistake {
      language,
      name,
      problem: if is_known { :untranslated_term(inner) } else { :unknown(:term, inner) },
    }
  }

  var next = start
  for _ in game.terms {
    next = try game.find(game.terms, next.language, try writes.get((next.language, next.name)))
    if next == start {
      return Mistake { language, name, problem: :circular_term(name) }
    }
  }

  none
}

test "a missing term is blamed on one that writes it, and a circle on one that's in it" (
  seed: u64,
) {
  var rng = random.new(seed), game = Game {}, writes = Map<(Text, Text), Text>()
  for index, home in language_names {
    game.languages.push(language(home, maybe(edit rng, language_names[..index])))
    for name in term_names {
      if rng.below(4) == 0 { continue }
      var parts = List<Part>()
      if rng.below(3) == 0 {
        inner = pick(edit rng, term_names)
        parts.push(mention(edit rng, inner))
        writes[(home, name)] = inner
      }

      game.terms.push(Wording { language: home, name, parts })
    }
  }

  rng.shuffle(edit game.terms)
  expect_one_of(game.terms.filter_map(term => fault_in_term(game, writes, term)), game)
}
