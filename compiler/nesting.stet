// Checks that no term names itself, and that terms nest no deeper than the machine can run them.

import ../block/opcodes { max_term_depth }
import ../source { Choice, Part, Translation }
import ./mistakes { Mistake, Problem }
import ./symbols { Symbols, mistake_in }

pub fn check_terms(symbols: Symbols, terms: [Translation]) fails Mistake {
  var search = Search { symbols, terms }
  for index, term in terms {
    _ = search.depth(index) catch failure {
      fail mistake_in(term, match failure {
        Problem(problem) => problem
        TooDeep(_) => :terms_too_deep
      })
    }
  }
}

// A term is known here by its translation's index in `terms`.
type Search {
  symbols: read Symbols,
  terms: [Translation],
  path: List<Size> = [],
  depths: Map<Size, Int> = Map(),
}

// Returns the most terms that can be running at once, from this one down.
fn Search.depth(edit self, index: Size) -> Int fails Problem | TooDeep {
  max_depth max_term_depth

  if @depths.get(index) is some(known) { return known }
  term = @terms[index]
  if @path.has(index) { fail Problem.circular_term(term.name) }

  @path.push(index)
  language = @symbols.language_names.id(term.language)
  var deepest = 1
  for name in named_terms(term.parts) {
    deepest = max(deepest, 1 + @depth(@symbols.term_translation(language, name)))
  }

  _ = @path.pop()
  if deepest > max_term_depth { fail TooDeep {} }
  @depths[index] = deepest
  deepest
}

fn named_terms(parts: [Part]) -> List<Text> {
  parts.flat_map(part => match part {
    :name(:term(name), _) => [name].list()
    :by_count(_, choice) => named_in_choice(choice)
    :by_case(choice) | :by_gender(_, choice) => named_in_choice(choice)
    :text(_) | :show(_) | :name(:parameter(_), _) => []
  })
}

fn named_in_choice<K>(choice: Choice<K>) -> List<Text> {
  named_terms(choice.otherwise) + choice.forms.flat_map(form => named_terms(form.parts))
}
