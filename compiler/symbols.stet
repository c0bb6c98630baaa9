// Gives each name in a Source its id, and works out which translations each language uses.

import ../block/plural_rules
import ../source { Declaration, Language, Source, Translation }
import ./mistakes { Mistake, NameKind, Problem }

// A name's id is its position in sorted order.
pub type Names { pub readonly kind: NameKind, pub readonly ids: Map<Text, Size> }

pub fn Names.new(kind: NameKind, names: [Text]) -> Names fails Problem {
  check_distinct(kind, names)
  var ids = Map<Text, Size>()
  for id, name in names.sorted() { ids[name] = id }
  Names { kind, ids }
}

// For names that several languages may each give.
fn Names.merging(kind: NameKind, names: [Text]) -> Names fails Problem {
  Names(kind, Set.of(names).keys())
}

pub fn Names.id(self, name: Str) -> Size fails Problem {
  @ids.get(name) else fail :unknown(@kind, name)
}

pub fn check_distinct(kind: NameKind, names: [Text]) fails Problem {
  var seen = Set<Text>()
  for name in names {
    if seen.has(name) { fail :repeated(kind, name) }
    seen.add(name)
  }
}

// For each language and name, the index in the Source of the translation that's used, if any.
pub type Grid = List<List<Size?>>

// Each list is indexed by id.
pub data Symbols {
  language_names: Names,
  message_names: Names,
  term_names: Names,
  case_names: Names,
  gender_names: Names,
  languages: List<Language>,
  plural_code: List<List<u8>>,
  declarations: List<Declaration>,
  messages: Grid,
  terms: Grid,
}

pub fn Symbols.new(source: Source) -> Symbols fails Mistake | Problem {
  check_lists(source)
  language_names = Names(:language, source.languages.map(language => language.name))
  message_names = Names(:message, source.declarations.map(declaration => declaration.name))
  term_names = Names.merging(:term, source.terms.map(term => term.name))
  case_names = Names.merging(:case, source.languages.flat_map(language => language.cases))
  gender_names = Names.merging(:gender, source.languages.flat_map(language => language.genders))
  languages = source.languages.sorted_by(language => language.name)
  chains = languages.map(language => {
    fallback_chain(language.name, languages, language_names) catch problem {
      fail Mistake { language: language.name, problem }
    }
  })

  Symbols {
    messages: grid(source.messages, message_names, language_names, chains),
    terms: grid(source.terms, term_names, language_names, chains),
    declarations: source.declarations.sorted_by(declaration => declaration.name),
    plural_code: languages.map(language => plural_rules.compile(language.plurals)),
    language_names,
    message_names,
    term_names,
    case_names,
    gender_names,
    languages,
  }
}

// Returns the index in the Source of the translation that a language uses for a term.
pub fn Symbols.term_translation(self, language: Size, name: Str) -> Size fails Problem {
  @terms[language][@term_names.id(name)] else fail :untranslated_term(name)
}

fn check_lists(source: Source) fails Mistake {
  for declaration in source.declarations {
    check_distinct(:parameter, declaration.parameters.map(((name, _)) => name)) catch problem {
      fail Mistake { name: declaration.name, problem }
    }
  }

  for language in source.languages {
    {
      check_distinct(:case, language.cases)
      check_distinct(:gender, language.genders)
    } catch problem {
      fail Mistake { language: language.name, problem }
    }
  }
}

// Returns the ids of the languages to look in, starting with the named one.
fn fallback_chain(name: Str, languages: [Language], names: Names) -> List<Size> fails Problem {
  var id = names.id(name), chain: List<Size> = [id]
  while languages[id].fallback is some(fallback) {
    decreases languages.size - chain.size

    id = names.id(fallback)

    // Only a circle can make a chain longer than the list of languages.
    if chain.size >= languages.size { fail :circular_fallback }
    chain.push(id)
  }

  chain
}

fn grid(translations: [Translation], names: Names, languages: Names, chains: [List<Size>]) -> Grid
    fails Mistake {
  var own: Grid = List.filled(languages.ids.size, List<Size?>.filled(names.ids.size, none))
  for index, translation in translations {
    {
      edit cell = own[languages.id(translation.language)][names.id(translation.name)]
      if cell is not none { fail Problem.repeated(names.kind, translation.name) }
      cell = index
    } catch problem {
      fail mistake_in(translation, problem)
    }
  }

  chains.map(chain => List.filled_by(names.ids.size, id => {
    own[try chain.first_where(language => own[language][id] is not none)][id]
  }))
}

pub fn mistake_in(translation: Translation, take problem: Problem) -> Mistake {
  Mistake { language: translation.language, name: translation.name, problem }
}
