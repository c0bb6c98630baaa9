// Checks that no term names itself, and that terms nest no deeper than the machine can run them.

import ../block/opcodes { max_term_depth }
import ./drafts { Cursor, Header, Shelf, each_draft }
import ./mistakes { Mistake, Problem }
import ./symbols { Symbols }

// `shelves` is indexed by a language's id.
pub fn check_terms(symbols: Symbols, shelves: [Shelf]) fails Mistake {
  var search = Search { symbols, shelves }, outer = List<(Header, Term)>()
  for language, shelf in shelves {
    each_draft(shelf.terms, (start, header) => {
      if header.writes_terms(shelf.terms) { outer.push((header, Term { language, start })) }
    })
  }

  outer.sort_by_int(((header, _)) => header.order)
  for (header, term) in outer {
    _ = search.depth(term) catch TooDeep(_) {
      fail symbols.mistake(term.language, header.name, :terms_too_deep)
    }
  }
}

// Where a term's draft is.
data Term { language: Size, start: Size }

type Search {
  symbols: read Symbols,
  shelves: [Shelf],
  path: List<Term> = [],
  depths: Map<Term, Int> = Map(),
}

// Returns the most terms that can be running at once, from this one down.
fn Search.depth(edit self, term: Term) -> Int fails Mistake | TooDeep {
  max_depth max_term_depth

  var names = Cursor { bytes: @shelves[term.language].terms, at: term.start }
  header = names.header()
  if not header.writes_terms(names.bytes) { return 1 }
  if @depths.get(term) is some(known) { return known }
  if @path.has(term) {
    problem = Problem.circular_term(@symbols.meanings[header.name].name)
    fail @symbols.mistake(term.language, header.name, problem)
  }

  @path.push(term)
  var deepest = 1
  while names.optional() is some(name) {
    (id, language) = @symbols.find_term(term.language, name) catch problem {
      fail @symbols.mistake(term.language, header.name, problem)
    }

    inner = Term { language, start: Int(@symbols.terms[language][id]) - 1 }
    deepest = max(deepest, 1 + @depth(inner))
  }

  _ = @path.pop()
  if deepest > max_term_depth { fail TooDeep {} }
  @depths[term] = deepest
  deepest
}
