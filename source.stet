// The calls that describe a game's languages and messages, and compile them into a block.
//
// Things refer to each other by name, and may be added in any order. `compile` checks them all.

pub module

import ./block/opcodes
import ./compiler/linker
import ./compiler/mistakes

pub type ParameterKind = opcodes.ParameterKind
pub type Mistake = mistakes.Mistake
pub type Problem = mistakes.Problem
pub type NameKind = mistakes.NameKind

pub type Source {
  internal languages: List<Language> = [],
  internal declarations: List<Declaration> = [],
  internal messages: List<Translation> = [],
}

internal data Language { name: Text }
internal data Declaration { name: Text, parameters: List<(Text, ParameterKind)> }
internal data Translation { language: Text, name: Text, parts: List<Part> }

pub fn Source.new() -> Source { Source {} }

pub fn Source.add_language(edit self, name: Str) { @languages.push(Language { name }) }

// Declares a message that the game can ask for. Translations refer to its parameters by name, and
// the game passes its arguments in this order.
pub fn Source.declare(edit self, name: Str, take parameters: List<(Text, ParameterKind)> = []) {
  @declarations.push(Declaration { name, parameters })
}

// Adds one language's wording of a declared message.
pub fn Source.add_message(edit self, language: Str, name: Str, take parts: List<Part>) {
  @messages.push(Translation { language, name, parts })
}

// Returns the block for `parley.Catalog.load`, or fails with the first mistake that it finds. The
// order in which things were added makes no difference to the block.
pub fn Source.compile(self) -> List<u8> fails Mistake { linker.link(self) }

// A piece of a translation. Make one with the functions below.
pub type Part = text(Text) | show(Text)

pub fn text(words: Str) -> Part { :text(words) }

// Writes an argument.
pub fn show(parameter: Str) -> Part { :show(parameter) }
