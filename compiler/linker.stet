// Compiles a whole Source, and gathers its routines and names into one block.
//
// It works a language at a time, and frees each one's drafts as the block grows. That also keeps a
// language's routines together, and a game reads only one language.

import ../block/layout { Section, Version, Writer }
import ../source { Declaration, Language, Source }
import ./declension { Declined, Decliner }
import ./drafts { Cursor, Header, Shelf }
import ./emitter { Emitter }
import ./fallbacks { with_fallbacks }
import ./mistakes { Earliest, Mistake, Problem }
import ./nesting
import ./symbols { Feature, Grammar, Names, Symbols }

pub fn link(take source: Source) -> List<u8> fails Mistake {
  source.drafts.refused.check()
  symbols = Symbols(source) catch Problem(problem) { fail Mistake { problem } }
  version = version_for(source)
  shelves = into_shelves(source, symbols.languages)

  // A mistake in a translation comes before one in how terms nest.
  var nesting_mistake = Earliest()
  nesting.check_terms(symbols, shelves) catch mistake { nesting_mistake.note(0, mistake) }

  draft_size = shelves.sum(shelf => shelf.messages.size + shelf.terms.size)
  var linker = Linker { symbols, writer: Writer(version, likely_size: draft_size + draft_size / 4) }
  linker.messages.reserve(shelves.size * symbols.message_names.ids.size)
  linker.terms.reserve(shelves.size * symbols.term_names.ids.size)
  var tables = linker.add_symbols()
  for language, shelf in take shelves {
    linker.writer.forget_pieces()
    linker.add_messages(language, shelf.messages)
    linker.add_terms(language, shelf.terms)
  }

  linker.message_mistake.check()
  linker.term_mistake.check()
  nesting_mistake.check()
  chains = symbols.languages.map(language => language.chain)
  tables[:message_code] =
    with_fallbacks(take linker.messages, symbols.message_names.ids.size, chains)
  tables[:term_code] = with_fallbacks(take linker.terms, symbols.term_names.ids.size, chains)
  tables[:tallies] = take linker.tally_distances
  linker.writer.finish(tables)
}

// The earliest that can hold the source, so that as many games as possible can load it.
fn version_for(source: Source) -> Version {
  var version = source.drafts.version()
  for language in source.languages { version = max(version, language_version(language)) }
  for declaration in source.declarations {
    version = max(version, declaration_version(declaration))
  }

  version
}

fn language_version(language: Language) -> Version {
  if language.has_dotted_i { return 4 }
  tests_decimals =
    language.plurals.any(rule => rule.conditions.any(one => one.subject is not :whole))
  if language.style is not none or tests_decimals or not language.ordinals.is_empty() {
    3
  } else {
    2
  }
}

fn declaration_version(declaration: Declaration) -> Version {
  if declaration.parameters.any(((_, kind)) => kind is :decimal) { 3 } else { 2 }
}

// Returns the drafts by their language's id, and frees the rest.
fn into_shelves(take source: Source, languages: [Grammar]) -> List<Shelf> {
  var shelves = take source.drafts.shelves
  languages.map(language => shelves.swap_remove(language.name) else Shelf {})
}

type Linker {
  symbols: read Symbols,
  writer: Writer,
  // A row for each language so far, with the position of each of its own routines, or 0.
  messages: List<u64> = [],
  terms: List<u64> = [],
  // One for each of `terms`.
  tally_distances: List<u64> = [],
  message_mistake: Earliest = Earliest(),
  term_mistake: Earliest = Earliest(),
}

fn Linker.add_symbols(edit self) -> Map<Section, List<u64>> {
  symbols = @symbols
  var tables = Map<Section, List<u64>>()
  tables[:language_names] = add_names(edit @writer, symbols.language_names)
  tables[:message_names] = add_names(edit @writer, symbols.message_names)
  tables[:term_names] = add_names(edit @writer, symbols.term_names)
  tables[:case_names] = add_names(edit @writer, symbols.case_names)
  tables[:gender_names] = add_names(edit @writer, symbols.gender_names)
  tables[:plural_rules] = symbols.languages.map(language => @writer.add(language.plurals.code))
  tables[:styles] = symbols.languages.map(language => {
    if language.style is some(style) { @writer.add(style.compile()) } else { 0 }
  })

  tables[:ordinal_rules] = symbols.languages.map(language => {
    if language.ordinals.categories == [:other] { 0 } else { @writer.add(language.ordinals.code) }
  })

  tables[:dotted_i] = symbols.languages.map(language => u64(Int(language.has_dotted_i)))
  tables[:case_slots] =
    symbols.languages.flat_map(language => slots(symbols.case_names, language.cases))
  tables[:gender_slots] =
    symbols.languages.flat_map(language => slots(symbols.gender_names, language.genders))
  tables[:signatures] = symbols.parameters.map(parameters => {
    @writer.add_string(parameters.map(parameter => u8(Int(parameter.kind))))
  })

  tables
}

fn add_names(edit writer: Writer, names: Names) -> List<u64> {
  names.ids.map((name, _) => writer.add_string(name))
}

fn slots(names: Names, declared: [Feature]) -> List<u64> {
  var row = List.filled(names.ids.size, u64(0))
  for slot, feature in declared { row[feature.id] = u64(slot + 1) }
  row
}

fn Linker.add_messages(edit self, language: Size, shelf: [u8]) {
  var emitter = Emitter(@symbols, language, shelf)
  for id, cell in @symbols.row(:message, shelf) {
    header = header_for(shelf, cell) else {
      @messages.push(0)
      continue
    }

    emitter.message(id, header.body) catch problem {
      @message_mistake.note(header.order, @symbols.mistake(language, header.name, problem))
    }

    @messages.push(@writer.add(emitter.out.code))
  }
}

fn Linker.add_terms(edit self, language: Size, shelf: [u8]) {
  cells = @symbols.terms[language][..]
  var emitter = Emitter(@symbols, language, shelf), table = List<u8>(), tallies = List<u8>()
  var row = List.filled(cells.size, u64(0)), declined = List<Declined?>.filled(cells.size, none)

  // Those that write other terms come second, so that they can take those in.
  for is_outer in [false, true] {
    for id, cell in cells {
      header = header_for(shelf, cell) else continue
      if header.writes_terms(shelf) != is_outer { continue }
      emitter.term(header.body) catch problem {
        @term_mistake.note(header.order, @symbols.mistake(language, header.name, problem))
        continue
      }

      routine = emitter.out.code[..]
      decliner = Decliner { grammar: @symbols.languages[language], pool: @writer.bytes, declined }
      if emitter.out.is_far
          or not decliner.write(
            edit table,
            edit tallies,
            routine,
            emitter.first_step,
            emitter.asks_case,
          ) {
        row[id] = @writer.add(routine)
        continue
      }

      shape = emitter.first_step - 1
      size = table.size - shape
      if is_outer { table.extend(tallies) }
      row[id] = @writer.add(table)
      declined[id] = Declined { start: Int(row[id]) + shape, size, has_tallies: is_outer }
    }
  }

  @terms.append(row)
  for found in declined {
    @tally_distances.push(if found is some(term) and term.has_tallies { u64(term.size) } else { 0 })
  }
}

// Reads the header of the draft that a Grid's cell leads to, if any.
inline fn header_for(shelf: [u8], cell: u64) -> Header? {
  if cell == 0 { return none }
  var cursor = Cursor { bytes: shelf, at: Int(cell) - 1 }
  cursor.header()
}
