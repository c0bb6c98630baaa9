// Compiles a whole Source, and gathers its routines and names into one block.

import ../block/layout { Section, Writer }
import ../source { Declaration, Source, Translation }
import ./emitter
import ./mistakes { Mistake, Problem }
import ./nesting
import ./symbols { Grid, Names, Symbols, mistake_in }

pub fn link(source: Source) -> List<u8> fails Mistake {
  symbols = Symbols(source) catch Problem(problem) { fail Mistake { problem } }
  messages = compile_each(source.messages, message => emitter.message(symbols, message))
  terms = compile_each(source.terms, term => emitter.term(symbols, term))
  nesting.check_terms(symbols, source.terms)

  var writer = Writer.new(), tables = Map<Section, List<u64>>()
  tables[:language_names] = add_names(edit writer, symbols.language_names)
  tables[:message_names] = add_names(edit writer, symbols.message_names)
  tables[:term_names] = add_names(edit writer, symbols.term_names)
  tables[:case_names] = add_names(edit writer, symbols.case_names)
  tables[:gender_names] = add_names(edit writer, symbols.gender_names)
  tables[:plural_rules] = symbols.plural_code.map(code => writer.add(code))
  tables[:case_slots] =
    symbols.languages.flat_map(language => slots(symbols.case_names, language.cases))
  tables[:gender_slots] =
    symbols.languages.flat_map(language => slots(symbols.gender_names, language.genders))
  tables[:signatures] = symbols.declarations.map(declared => writer.add_string(signature(declared)))
  tables[:message_code] = add_routines(edit writer, symbols.messages, messages)
  tables[:term_code] = add_routines(edit writer, symbols.terms, terms)
  writer.finish(tables)
}

fn compile_each<T>(
  translations: [Translation],
  compile: fn(Translation) -> T fails Problem,
) -> List<T> fails Mistake {
  translations.map(translation => {
    compile(translation) catch problem { fail mistake_in(translation, problem) }
  })
}

fn add_names(edit writer: Writer, names: Names) -> List<u64> {
  names.ids.map((name, _) => writer.add_string(name))
}

fn slots(names: Names, declared: [Text]) -> List<u64> {
  names.ids.map((name, _) => if declared.find(name) is some(slot) { u64(slot + 1) } else { 0 })
}

fn signature(declaration: Declaration) -> List<u8> {
  declaration.parameters.map(((_, kind)) => u8(Int(kind)))
}

// Going row by row keeps a language's routines together, since a game reads only one language.
fn add_routines(edit writer: Writer, grid: Grid, routines: [List<u8>]) -> List<u64> {
  grid.flatten().map(cell => if cell is some(index) { writer.add(routines[index]) } else { 0 })
}
