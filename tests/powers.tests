// A game whose messages write as many terms as their arguments ask for. Earlier compilers' blocks
// of it are saved, so it can't change.

import parley { Argument }
import parley/source { ParameterKind, Part, Source, by_count, exactly, show, term, text }

const bit_count = 64

// The terms of the message "plain" come down to a text, and those of "counted" to a count, which
// keeps any of them from being declined.
pub fn game() -> Source {
  var texts = Source()
  texts.add_language("common")
  add_family(edit texts, "plain", text("1"))
  add_family(edit texts, "counted", show("count"))
  texts
}

fn add_family(edit texts: Source, name: Str, leaf: Part) {
  texts.add_term("common", "{name} 1", [leaf])
  for level in 2..bit_count {
    texts.add_term("common", "{name} {level}", List.filled(2, term("{name} {level - 1}")))
  }

  texts.declare(name, List.filled_by(bit_count, bit => ("{bit}", ParameterKind.count)))
  texts.add_message("common", name, List.filled_by(bit_count, bit => {
    var power: List<Part> = [term("{name} 1")]
    if bit > 0 { power.push(term("{name} {bit}")) }
    by_count("{bit}", [exactly(1, power)], [])
  }))
}

pub fn arguments_for(term_count: u64) -> List<Argument> {
  List.filled_by(bit_count, bit => Argument.count(Int((term_count >> bit) & 1)))
}
