// However deep a translation nests, it either compiles and runs or is refused as a mistake.

import parley/source {
  Part, Source, by_case, by_count, by_ordinal, by_term_gender, exactly, form, plural, show, term,
}
import ./helpers { english_plurals, load, mistake_in, say }

// Where in a choice the next one is.
type Place =
  | exact_form
  | plural_form
  | unused_form
  | count_default
  | ordinal_form
  | ordinal_default
  | gender_form
  | gender_default
  | case_form
  | case_default

fn wrapped(take parts: List<Part>, place: Place) -> Part {
  match place {
    :exact_form => by_count("count", [exactly(1, parts)], [])
    :plural_form => by_count("count", [exactly(99, []), plural(:one, parts)], [])
    :unused_form => by_count("count", [plural(:other, parts)], [show("count")])
    :count_default => by_count("count", [], parts)
    :ordinal_form => by_ordinal("count", [plural(:other, parts)], [])
    :ordinal_default => by_ordinal("count", [], parts)
    :gender_form => by_term_gender("orb", [form("sun", parts)], [])
    :gender_default => by_term_gender("orb", [], parts)
    :case_form => by_case([form("of", parts)], [])
    :case_default => by_case([], parts)
  }
}

fn with_choices(depth: Size, place: Place, is_term: Bool) -> Source {
  var parts: List<Part> = [show("count")]
  for _ in 0..depth { parts = [term("orb"), wrapped(parts, place)] }

  var texts = Source()
  texts.add_language("English", english_plurals(), cases: ["of"], genders: ["sun"])
  texts.add_term("English", "orb", [], gender: "sun")
  texts.declare("deep", [("count", :count)])
  if is_term {
    texts.add_term("English", "deep", parts)
    texts.add_message("English", "deep", [term("deep", case: "of")])
  } else {
    texts.add_message("English", "deep", parts)
  }

  texts
}

test "choices of any kind nest 256 deep, and no deeper" {
  place = each(Place.all)
  is_term = place is :case_form | :case_default or each(false, true)
  expect say(load(with_choices(256, place, is_term)), "English", "deep", [:count(1)]).text == "1"
  for depth in [200_000, 257] {
    expect mistake_in(with_choices(depth, place, is_term))
      == "English: deep: choices are nested more than 256 deep"
  }
}

// A term that shows its count keeps its steps, so each of these takes a frame.
test "terms nest 64 deep, even if none of them can be declined" {
  var texts = Source()
  texts.add_language("English")
  texts.add_term("English", "1", [show("count")])
  for level in 2..=64 {
    texts.add_term("English", "{level}", [show("count"), term("{level - 1}")])
  }

  texts.declare("deep")
  texts.add_message("English", "deep", [term("64")])
  expect say(load(texts), "English", "deep").text == "1".repeat(64)
}
