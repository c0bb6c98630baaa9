// Gives each name in a Source its id, and works out which translations each language uses.

import ../block/number_styles { Style }
import ../source { Language, ParameterKind, RuleKind, Source }
import ./drafts { Drafts, each_draft }
import ./mistakes { Earliest, Mistake, NameKind, Problem }
import ./rules { CompiledRules }
import ./styles

// A name's id is its position in sorted order.
pub type Names { pub readonly kind: NameKind, pub readonly ids: Map<Text, Size> }

pub fn Names.new(kind: NameKind, names: [Text]) -> Names fails Problem {
  check_distinct(kind, names)
  var ids = Map<Text, Size>()
  for id, name in names.sorted() { ids[name] = id }
  Names { kind, ids }
}

// For names that several languages may each give.
fn Names.merging(kind: NameKind, names: [Text]) -> Names fails Problem {
  Names(kind, Set.of(names).keys())
}

pub fn Names.id(self, name: Str) -> Size fails Problem {
  @ids.get(name) else fail :unknown(@kind, name)
}

fn check_distinct(kind: NameKind, names: [Text]) fails Problem {
  var seen = Set<Text>()
  for name in names {
    if seen.has(name) { fail :repeated(kind, name) }
    seen.add(name)
  }
}

// For each language and name, 1 more than where its draft starts on the language's shelf, or 0 if
// it has none.
pub type Grid = List<List<u64>>

// What the drafts' names stand for. A name that no draft uses has no number.
pub data Meaning { name: Text, message: Size?, term: Size? }
pub data Parameter { name: Size?, kind: ParameterKind }
pub data Feature { name: Size?, id: Size }

pub data Grammar {
  name: Text,
  // The ids of the languages to look in, starting with its own.
  chain: List<Size>,
  plurals: CompiledRules,
  ordinals: CompiledRules,
  // Each of these is in the order of its slots.
  cases: List<Feature>,
  genders: List<Feature>,
  style: Style?,
  has_dotted_i: Bool,
}

pub fn Grammar.rules(self, kind: RuleKind) -> read CompiledRules {
  if kind is :plural { @plurals } else { @ordinals }
}

// Each list is indexed by id, apart from `meanings`, which is by a name's number.
pub data Symbols {
  language_names: Names,
  message_names: Names,
  term_names: Names,
  case_names: Names,
  gender_names: Names,
  meanings: List<Meaning>,
  languages: List<Grammar>,
  parameters: List<List<Parameter>>,
  term_parameters: List<Parameter>,
  terms: Grid,
}

pub fn Symbols.new(source: Source) -> Symbols fails Mistake | Problem {
  check_lists(source)
  numbers = source.drafts.names()
  language_names = Names(:language, source.languages.map(language => language.name))
  message_names = Names(:message, source.declarations.map(declaration => declaration.name))
  term_names = Names(:term, drafted_terms(source.drafts))
  case_names = Names.merging(:case, source.languages.flat_map(language => language.cases))
  gender_names = Names.merging(:gender, source.languages.flat_map(language => language.genders))
  sorted = source.languages.sorted_by(language => language.name)
  languages = sorted.map(language => {
    plurals = rules_of(language, :plural)
    ordinals = rules_of(language, :ordinal)
    Grammar {
      name: language.name,
      chain: fallback_chain(language_names.id(language.name), sorted, language_names),
      plurals,
      ordinals,
      cases: language.cases.map(name => Feature {
        name: numbers.get(name),
        id: case_names.id(name),
      }),
      genders: language.genders.map(name => Feature {
        name: numbers.get(name),
        id: gender_names.id(name),
      }),
      style: style_of(language),
      has_dotted_i: language.has_dotted_i,
    }
  })

  var parameters = List.filled(message_names.ids.size, List<Parameter>())
  for declaration in source.declarations {
    parameters[message_names.id(declaration.name)] =
      declaration.parameters.map(((name, kind)) => Parameter { name: numbers.get(name), kind })
  }

  meanings = numbers.map((name, _) => {
    Meaning { name, message: message_names.ids.get(name), term: term_names.ids.get(name) }
  })

  var symbols = Symbols {
    language_names,
    message_names,
    term_names,
    case_names,
    gender_names,
    meanings,
    languages,
    parameters,
    term_parameters: [Parameter { name: numbers.get("count"), kind: :count }],
    terms: [],
  }

  symbols.check_places(source.drafts, :message)
  symbols.check_places(source.drafts, :term)
  symbols.terms = symbols.languages.map(language => {
    symbols.row(:term, source.drafts.shelves.get(language.name)?.terms[..] else [])
  })

  symbols
}

fn drafted_terms(drafts: Drafts) -> List<Text> {
  var is_term = List.filled(drafts.names().size, false)
  for _, shelf in drafts.shelves {
    each_draft(shelf.terms, (_, header) => is_term[header.name] = true)
  }

  drafts.names().filter_map((name, number) => if is_term[number] { some(name) } else { none })
}

inline fn Symbols.id_of(self, kind: NameKind, name: Size) -> Size? {
  if kind is :term { @meanings[name].term } else { @meanings[name].message }
}

// Checks that each message, or each term, is for a known language and name, and is the only one.
fn Symbols.check_places(self, drafts: Drafts, kind: NameKind) fails Mistake {
  var earliest = Earliest(), is_taken = List.filled(@meanings.size, false)
  for language, shelf in drafts.shelves {
    is_known = @language_names.ids.has(language)
    is_taken.fill(false)
    each_draft(if kind is :term { shelf.terms[..] } else { shelf.messages[..] }, (_, header) => {
      name = @meanings[header.name].name[..]
      problem: Problem = if not is_known {
        :unknown(:language, language)
      } else if @id_of(kind, header.name) is none {
        :unknown(kind, name)
      } else if replace(edit is_taken[header.name], true) {
        :repeated(kind, name)
      } else {
        return
      }

      earliest.note(header.order, Mistake { language, name, problem })
    })
  }

  earliest.check()
}

// Returns a language's row of a Grid, given its drafts of messages or of terms.
pub fn Symbols.row(self, kind: NameKind, shelf: [u8]) -> List<u64> {
  names = if kind is :term { @term_names } else { @message_names }
  var row = List.filled(names.ids.size, u64(0))
  each_draft(shelf, (start, header) => {
    row[@id_of(kind, header.name) else panic("its place was checked")] = u64(start + 1)
  })

  row
}

// Returns a term's id, and that of the language whose translation of it `language` uses.
pub fn Symbols.find_term(self, language: Size, name: Size) -> (Size, Size) fails Problem {
  meaning = @meanings[name]
  id = meaning.term else fail :unknown(:term, meaning.name)
  lender = @languages[language].chain.first_where(other => @terms[other][id] != 0)
  (id, lender else fail :untranslated_term(meaning.name))
}

pub fn Symbols.mistake(self, language: Size, name: Size, take problem: Problem) -> Mistake {
  Mistake { language: @languages[language].name, name: @meanings[name].name, problem }
}

fn check_lists(source: Source) fails Mistake {
  for declaration in source.declarations {
    check_distinct(:parameter, declaration.parameters.map(((name, _)) => name)) catch problem {
      fail Mistake { name: declaration.name, problem }
    }
  }

  for language in source.languages {
    {
      check_distinct(:case, language.cases)
      check_distinct(:gender, language.genders)
    } catch problem {
      fail Mistake { language: language.name, problem }
    }
  }
}

fn rules_of(language: Language, kind: RuleKind) -> CompiledRules fails Mistake {
  given = if kind is :plural { language.plurals[..] } else { language.ordinals[..] }
  checked = rules.check(kind, given) catch problem {
    fail Mistake { language: language.name, problem }
  }

  CompiledRules.of(checked)
}

fn style_of(language: Language) -> Style? fails Mistake {
  given = try language.style
  styles.check(given) catch problem { fail Mistake { language: language.name, problem } }
}

// Returns the ids of the languages to look in, starting with `first`.
fn fallback_chain(first: Size, languages: [Language], names: Names) -> List<Size> fails Mistake {
  // Each is followed by its fallback, up to one that has none.
  claim if succeeds {
    result.first() == first and every at, lender in result {
      match languages.get(lender)?.fallback {
        some(fallback) => at + 1 < result.size and names.ids.get(fallback) == result[at + 1]
        none => at + 1 == result.size
      }
    }
  }

  var id = first, chain: List<Size> = [id]
  while languages[id].fallback is some(fallback) {
    decreases languages.size - chain.size

    // The chain is right as far as `id`.
    invariant chain.first() == first, chain.last() == id

    // Each so far is the fallback of the one before it.
    invariant every at in 1..chain.size {
      languages.get(chain[at - 1])?.fallback is some(name) and names.ids.get(name) == chain[at]
    }

    // A mistake is this language's, and not that of those which borrow from it.
    id = names.id(fallback) catch problem { fail Mistake { language: languages[id].name, problem } }

    // Only a circle can make a chain longer than the list of languages, and `id` is then in it.
    if chain.size >= languages.size {
      fail Mistake { language: languages[id].name, problem: :circular_fallback }
    }

    chain.push(id)
  }

  chain
}
