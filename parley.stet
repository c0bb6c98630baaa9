// Formats a game's translated messages into the caller's buffer, from a block of bytecode that
// parley/source compiled.

pub module

must only panic explicitly

part machine/arguments, machine/categories, machine/choices, machine/code, machine/fetching
part machine/interpreter, machine/limits, machine/reading, machine/report, machine/terms
part machine/version1, machine/writing
part machine/proofs/borrowing, machine/proofs/capitalizing, machine/proofs/running
part machine/proofs/signatures

import leb128
import ./block/layout { Block, Section, reach }
import ./block/number_styles { Style, plain_style }
import ./block/numbers { Number, Places }
import ./block/opcodes { Inflection, Noun, ParameterKind, Slot }
import ./block/packed { Damaged, Reader, Table }
import ./block/category_rules { RuleKind, RuleSet }
import ./block/version1_opcodes { Version1Opcode }
import ./machine/capitals { capitalized }
import ./machine/cutting
import ./machine/languages { Language }
import ./machine/output { Output, TooLong, Transcript, holds_text }

pub type LoadError = layout.LoadError

// A loaded block. Formatting only reads it.
pub type Catalog { block: Block, languages: List<Language> }
  claim every id, language in @languages { language.id == id }

pub fn Catalog.load(take block: List<u8>) -> Catalog fails LoadError {
  claim never panics

  opened = Block.open(block)
  Catalog { languages: languages.read_all(opened) catch _ { fail :damaged }, block: opened }
}

// Look an id up once, and keep it. It carries its block's checksum, so that after an update a stale
// id is refused instead of naming something else.
data Id { index: Size, checksum: u32 }

pub type LanguageId { id: Id }
pub type MessageId { id: Id, signature: Signature }
pub type TermId { id: Id }
pub type GenderId { id: Id }

pub LanguageId is Equal
pub MessageId is Equal
pub TermId is Equal
pub GenderId is Equal

pub fn Catalog.language(self, name: Str) -> LanguageId fails LookupError {
  claim never panics
  claim if succeeds { @is_named(:language_names, result.id, name) }

  LanguageId { id: @find(:language_names, name) }
}

pub fn Catalog.message(self, name: Str) -> MessageId fails LookupError {
  claim never panics
  claim if succeeds { @is_named(:message_names, result.id, name) }
  claim if succeeds { @gave(result) }

  id = @find(:message_names, name)
  kinds = @block.string(:signatures, id.index) catch _ { fail :damaged }

  // The empty signature would lead `format` to its shortcut for plain text, which can't read
  // version 1.
  MessageId { id, signature: if @block.version == 1 { no_signature } else { signature_of(kinds) } }
}

// The id is as this catalog would give it, and not just one with the same checksum.
pub spec fn Catalog.gave(self, message: MessageId) -> Bool {
  message.id.checksum == @block.checksum and @signs(message.id.index, message.signature)
}

pub fn Catalog.term(self, name: Str) -> TermId fails LookupError {
  claim never panics
  claim if succeeds { @is_named(:term_names, result.id, name) }

  TermId { id: @find(:term_names, name) }
}

// A gender's id stands for that name in every language.
pub fn Catalog.gender(self, name: Str) -> GenderId fails LookupError {
  claim never panics
  claim if succeeds { @is_named(:gender_names, result.id, name) }

  GenderId { id: @find(:gender_names, name) }
}

pub fn Catalog.language_name(self, language: LanguageId) -> Str fails LookupError {
  claim never panics
  claim if succeeds { @is_named(:language_names, language.id, result) }

  @name_of(:language_names, language.id)
}

pub fn Catalog.term_name(self, term: TermId) -> Str fails LookupError {
  claim never panics
  claim if succeeds { @is_named(:term_names, term.id, result) }

  @name_of(:term_names, term.id)
}

// The id has this block's checksum, and the block lists that name for it.
spec fn Catalog.is_named(self, names: Section, id: Id, name: Str) -> Bool {
  listed = @block.string(names, id.index) catch _ { return false }
  id.checksum == @block.checksum and listed == name.bytes
}

pub type LookupError = unknown_name(Text) | foreign_id | damaged

pub LookupError is Shown {
  fn text(self) -> Text {
    match self {
      :unknown_name(name) => "the catalog has no \"{name}\""
      :foreign_id => "an id is from another catalog"
      :damaged => "the block is damaged"
    }
  }
}

fn Catalog.find(self, names: Section, name: Str) -> Id fails LookupError {
  found = @block.find(names, name) catch _ { fail :damaged }
  @id_at(found else fail :unknown_name(name))
}

fn Catalog.name_of(self, names: Section, id: Id) -> Str fails LookupError {
  if not @owns(id) { fail :foreign_id }
  name = @block.string(names, id.index) catch _ { fail :damaged }
  name.utf8() else fail :damaged
}

fn Catalog.id_at(self, index: Size) -> Id { Id { index, checksum: @block.checksum } }

fn Catalog.owns(self, id: Id) -> Bool { id.checksum == @block.checksum }

pub type Argument =
  | count(Int)
  | text(Str)
  | item(TermId)
  | person(Str, GenderId?)
  // A whole number, and 0 to 9 places. So 150 with 2 places is 1.50.
  | decimal(Int, Int)

pub data Report {
  // The text is `buffer[..written]`. It's UTF-8 if `compile` wrote the block, but a forged block
  // can give other bytes.
  written: Size,
  // The size of buffer that the whole text needs.
  full_size: Size,
  fallback: Fallback,
}

// What stood in for wording that's missing. It covers the whole text, even a part that was cut.
pub data Fallback {
  // The language that the message was borrowed from.
  message_from: LanguageId? = none,
  // The first term that wasn't in the language of the text around it, and where it came from.
  term_from: (TermId, LanguageId)? = none,
  // A default form stood in for a plural category, apart from `other`.
  default_plural: Bool = false,
  // A default form stood in for a case that was asked for.
  default_case: Bool = false,
  // A default form stood in for a gender, or was chosen by an item or a term that has none.
  default_gender: Bool = false,
}

pub fn Report.is_cut(self) -> Bool { @written < @full_size }

// Text that fits leaves the rest of the buffer as it was. A cut splits no code point, and zeroes
// the rest.
pub spec fn Report.describes(self, buffer: [u8], original: [u8]) -> Bool {
  if buffer.size != original.size or @written > buffer.size { return false }
  if @full_size <= buffer.size {
    return @written == @full_size and buffer[@written..] == original[@written..]
  }

  is_utf8(buffer[..@written]) and every at in @written..buffer.size { buffer[at] == 0 }
}

pub fn Report.used_fallback(self) -> Bool { @fallback != Fallback {} }

pub type FormatError =
  | foreign_id
  // The position of the first argument that's missing, extra or of the wrong kind, or is a decimal
  // whose places aren't 0 to 9.
  | wrong_argument(Size)
  | untranslated_message
  | untranslated_item(TermId)
  | too_long
  | damaged

pub FormatError is Shown {
  fn text(self) -> Text {
    match self {
      :foreign_id => "an id is from another catalog"
      :wrong_argument(index) => "argument {index} doesn't match the message's declaration"
      :untranslated_message => "the message has no translation that this language can use"
      :untranslated_item(_) => "an item has no name that this language can use"
      :too_long => "the text is too long to measure, has over {max_terms.with_commas()} terms, "
        + "or takes over {max_steps.with_commas()} steps"
      :damaged => "the block is damaged"
    }
  }
}

// Writes a message at the start of `buffer`. If it fits, the rest of the buffer is left alone.
// Otherwise it's cut between whole characters and outside any number, and the rest is zeroed. After
// a failure the buffer may hold part of the text. It fails with `too_long` on coming to write more
// than 10,000 terms or take more than 750,000 steps, whatever the buffer's size.
//
// This is inlined, so that plain text takes no call.
pub inline fn Catalog.format(
  self,
  language: LanguageId,
  message: MessageId,
  arguments: [Argument],
  edit buffer: [u8],
) -> Report fails FormatError {
  claim never allocates

  // Terms recurse, to a depth of `max_term_depth` at most.
  claim never panics except ["deep recursion"]
  claim terminates
  claim if succeeds { result.written <= min(result.full_size, buffer.size) }
  claim if succeeds { result.is_cut() == (result.full_size > buffer.size) }
  claim if succeeds { result.describes(buffer, old buffer) }
  claim if succeeds and @gave(message) { @accepts(message.id.index, arguments) }

  // After an update, a stale id never shows some other language or message.
  claim if language.id.checksum != @block.checksum or message.id.checksum != @block.checksum {
    fails :foreign_id
  }

  // It gives what a plain reading of the block does, and fails only if that finds no sound text.
  spec answer = @answer(language.id.index, message.id.index, arguments)
  claim if @gave(message) and language.id.checksum == @block.checksum and @block.version != 1 {
    if succeeds { @delivers(answer, result, buffer, old buffer) } else { not is_sound(answer) }
  }

  if not (@owns(language.id) and @owns(message.id)) { fail :foreign_id }
  player = @languages.get(language.id.index) else fail :damaged
  if message.signature == empty_signature
      and arguments.is_empty()
      and @plain_text(player, message.id.index) is some((written_in, words)) {
    kept = if words.size <= buffer.size {
      output.copy_text(edit buffer[..words.size], words)
      words.size
    } else {
      cutting.fit_characters(edit buffer, 0, words) catch _ { fail :damaged }
    }

    fallback = Fallback { message_from: @lender(written_in, player.id) }
    return Report { written: kept, full_size: words.size, fallback }
  }

  @interpret(player, message.id.index, message.signature, arguments, edit buffer) catch failure {
    fail match failure {
      FormatError(error) => error
      TooLong(_) => FormatError.too_long
      Damaged(_) | TooDeep(_) => FormatError.damaged
    }
  }
}

// If a message is a single text, returns the id of the language that it's written in, and the text.
inline fn Catalog.plain_text(self, player: Language, message: Size) -> (Size, [u8])? {
  proved require @has(player)
  claim if result is some((written_in, words)) and @accepts(message, []) {
    @answer(player.id, message, [])
      == Answer { player: player.id, written_in, whole: Reading {}.step().write_as_is(words) }
  }

  var code = try (Code.find(@block.bytes, player.messages, message) catch _ { return none })
  language = code.operand() catch _ { return none }
  if language != player.id and language >= @languages.size { return none }
  code.check() catch _ { return none }
  words = code.text()
  if code.byte() == opcodes.end { (language, words) } else { none }
}
