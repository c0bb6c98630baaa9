// Keeps translations as bytes until they're compiled, which takes a tenth of the memory of their
// Parts. No name is checked here, since what a translation refers to may not have been added yet.
//
// All numbers are varints, a name is its number in `Drafts.names`, and one that's optional is 0 for
// none and otherwise 1 more. A number that may be *flagged* has one more bit, at its low end.
//
//   draft     how many were added before it, the size of the rest, and its name. A term's then has
//             the optional names of the terms that it writes, up to a none, and its gender. Each
//             ends with a sequence.
//   sequence  parts, up to one of the kind `end`
//   part      a Kind and a number in one varint, and then what that kind has
//   noun      a name, flagged if it's a parameter's
//   choice    how many forms it has, flagged if it ends its sequence, their optional `text_size`,
//             each one's key, each one's sequence, and the default's

import leb128
import ../block/layout { Version }
import ../source { Category, Choice, CountKey, Noun, Part, RuleKind }
import ./mistakes { Earliest, Mistake, max_choice_depth }

type Kind =
  | end
  // Its number is a size, and that many bytes follow.
  | text
  // Its number is a parameter, flagged if that's ungrouped.
  | show
  // Its number is a noun, flagged if that has a capital. The optional names of a count and a case
  // follow.
  | name
  // These are followed by a choice. Their numbers are a parameter for the first two, nothing and a
  // noun.
  | by_count
  | by_ordinal
  | by_case
  | by_gender

const kind_bits = 3

inline fn with_flag(number: Int, is_flagged: Bool) -> Int { 2 * number + Int(is_flagged) }

inline fn split_flag(packed: Size) -> (Size, Bool) { (packed / 2, packed % 2 == 1) }

// A key is a category's position, or else this and then a zigzag code.
const exact_key = Category.all.size

pub type Drafts {
  // One for each language that a translation has named.
  pub shelves: Map<Text, Shelf> = Map(),
  // The first translation that was too deep to draft.
  pub readonly refused: Earliest = Earliest(),
  count: Size = 0,
  writer: Writer = Writer {},
}

// Each has drafts end to end, in the order that they were added.
pub data Shelf { messages: List<u8> = [], terms: List<u8> = [] }

pub fn Drafts.new() -> Drafts { Drafts {} }

// Returns every name that a translation has used, of any kind, and its number.
pub fn Drafts.names(self) -> read Map<Text, Size> { @writer.names }

// The earliest that can hold all of their parts.
pub fn Drafts.version(self) -> Version { @writer.version }

pub fn Drafts.add_message(edit self, language: Str, name: Str, parts: [Part]) {
  if not nests_within(parts, max_choice_depth) { return @refuse(language, name) }
  @writer.start(name)
  @writer.sequence(parts)
  @writer.copy_to(edit @shelves.get_or_insert(language, Shelf {}).messages, @count)
  @count += 1
}

pub fn Drafts.add_term(edit self, language: Str, name: Str, parts: [Part], gender: Text?) {
  if not nests_within(parts, max_choice_depth) { return @refuse(language, name) }
  @writer.start(name)
  @writer.written_terms(parts)
  @writer.optional_name(none)
  @writer.optional_name(gender)
  @writer.sequence(parts)
  @writer.copy_to(edit @shelves.get_or_insert(language, Shelf {}).terms, @count)
  @count += 1
}

fn Drafts.refuse(edit self, language: Str, name: Str) {
  @refused.note(@count, Mistake { language, name, problem: :choices_too_deep })
  @count += 1
}

fn nests_within(parts: [Part], depth: Size) -> Bool {
  parts.all(part => match part {
    :by_count(_, choice) | :by_ordinal(_, choice) => choice_nests_within(choice, depth)
    :by_case(choice) | :by_gender(_, choice) => choice_nests_within(choice, depth)
    :text(_) | :show(_) | :show_ungrouped(_) | :name(_, _) => true
  })
}

fn choice_nests_within<K>(choice: Choice<K>, depth: Size) -> Bool {
  depth > 0
    and nests_within(choice.otherwise, depth - 1)
    and choice.forms.all(form => nests_within(form.parts, depth - 1))
}

type Writer { names: Map<Text, Size> = Map(), bytes: List<u8> = [], version: Version = 2 }

fn Writer.need_version(edit self, version: Version) { @version = max(@version, version) }

fn Writer.start(edit self, name: Str) {
  @bytes.clear()
  @number(@name(name))
}

fn Writer.copy_to(self, edit shelf: List<u8>, order: Size) {
  leb128.put(edit shelf, u64(order))
  leb128.put(edit shelf, u64(@bytes.size))
  shelf.extend(@bytes)
}

inline fn Writer.number(edit self, number: Int) {
  if number < 0x80 { @bytes.push(u8(number)) } else { leb128.put(edit @bytes, u64(number)) }
}

fn Writer.name(edit self, name: Str) -> Size { @names.get_or_insert(name, @names.size) }

fn Writer.optional_name(edit self, name: Text?) {
  @number(if name is some(given) { @name(given) + 1 } else { 0 })
}

fn Writer.noun(edit self, noun: Noun) -> Int {
  match noun {
    :term(name) => with_flag(@name(name), false)
    :parameter(name) => with_flag(@name(name), true)
  }
}

inline fn Writer.start_part(edit self, kind: Kind, number: Int) {
  @number((number << kind_bits) | Int(kind))
}

fn Writer.sequence(edit self, parts: [Part]) {
  for index, part in parts {
    is_last = index == parts.size - 1
    match part {
      :text(words) => @text(words)
      :show(parameter) => @start_part(:show, with_flag(@name(parameter), false))
      :show_ungrouped(parameter) => {
        @need_version(3)
        @start_part(:show, with_flag(@name(parameter), true))
      }
      :name(noun, inflection) => {
        if inflection.capital { @need_version(4) }
        @start_part(:name, with_flag(@noun(noun), inflection.capital))
        @optional_name(inflection.count)
        @optional_name(inflection.case)
      }
      :by_count(count, choice) => {
        @start_part(:by_count, @name(count))
        @count_choice(choice, is_last)
      }
      :by_ordinal(count, choice) => {
        @need_version(3)
        @start_part(:by_ordinal, @name(count))
        @count_choice(choice, is_last)
      }
      :by_case(choice) => {
        @start_part(:by_case, 0)
        @feature_choice(choice, is_last)
      }
      :by_gender(noun, choice) => {
        @start_part(:by_gender, @noun(noun))
        @feature_choice(choice, is_last)
      }
    }
  }

  @start_part(:end, 0)
}

fn Writer.count_choice(edit self, choice: Choice<CountKey>, is_last: Bool) {
  @start_choice(choice, is_last)
  for form in choice.forms { @count_key(form.key) }
  @forms(choice)
}

fn Writer.count_key(edit self, key: CountKey) {
  match key {
    :category(category) => @number(Int(category))
    :exactly(count) => {
      @number(exact_key)
      leb128.put_zigzag(edit @bytes, count)
    }
  }
}

fn Writer.feature_choice(edit self, choice: Choice<Text>, is_last: Bool) {
  @start_choice(choice, is_last)
  for form in choice.forms { @number(@name(form.key)) }
  @forms(choice)
}

fn Writer.start_choice<K>(edit self, choice: Choice<K>, is_last: Bool) {
  @number(with_flag(choice.forms.size, is_last))
  @number(if text_size(choice) is some(size) { size + 1 } else { 0 })
}

fn Writer.forms<K>(edit self, choice: Choice<K>) {
  for form in choice.forms { @form(form.parts) }
  @form(choice.otherwise)
}

// Most forms are one text, which needs no recursion.
inline fn Writer.form(edit self, parts: [Part]) {
  [:text(words)] = parts else return @sequence(parts)
  @text(words)
  @start_part(:end, 0)
}

inline fn Writer.text(edit self, words: Str) {
  @start_part(:text, words.size)
  @bytes.extend(words)
}

// If a choice's forms are all text, returns their size in all, with a byte more for each.
fn text_size<K>(choice: Choice<K>) -> Int? {
  var size = try text_size_of(choice.otherwise)
  for form in choice.forms { size += try text_size_of(form.parts) }
  size
}

fn text_size_of(parts: [Part]) -> Int? {
  var size = 1
  for part in parts {
    :text(words) = part else return none
    size += words.size
  }

  size
}

fn Writer.written_terms(edit self, parts: [Part]) {
  for part in parts {
    match part {
      :name(:term(name), _) => @number(@name(name) + 1)
      :by_count(_, choice) | :by_ordinal(_, choice) => @written_terms_in(choice)
      :by_case(choice) | :by_gender(_, choice) => @written_terms_in(choice)
      :text(_) | :show(_) | :show_ungrouped(_) | :name(:parameter(_), _) => {}
    }
  }
}

fn Writer.written_terms_in<K>(edit self, choice: Choice<K>) {
  @written_terms(choice.otherwise)
  for form in choice.forms { @written_terms(form.parts) }
}

// Reads what was written above.
pub data Cursor { bytes: [u8], at: Size }

// `body` is where the draft goes on after its name.
pub data Header { order: Size, name: Size, body: Size, next_draft: Size }

// For a term's draft. A list of names that's empty is just a none.
pub fn Header.writes_terms(self, shelf: [u8]) -> Bool { shelf[@body] != 0 }

pub inline fn Cursor.header(edit self) -> Header {
  order = @number()
  size = @number()
  next_draft = @at + size
  name = @number()
  Header { order, name, body: @at, next_draft }
}

pub inline fn Cursor.number(edit self) -> Size {
  first = @bytes[@at]
  if first < 0x80 {
    @at += 1
    return first
  }

  second = @bytes[@at + 1]
  if second >= 0x80 { return Int(@long_number()) }
  @at += 2
  Int(first & 0x7f) | (Int(second) << 7)
}

fn Cursor.long_number(edit self) -> u64 {
  var end: Int = @at
  number = leb128.read(@bytes, edit end) else panic("a draft has only whole varints")
  @at = end
  number
}

pub inline fn Cursor.optional(edit self) -> Size? { Size.of(@number() - 1) }

// These are a Part and a Noun, with numbers in place of names.
pub type DraftPart =
  | end
  | text([u8])
  | show(Size)
  | show_ungrouped(Size)
  | name(Mention)
  | by_count(Size, RuleKind)
  | by_case
  | by_gender(DraftNoun)

pub type DraftNoun = term(Size) | parameter(Size)

pub data Mention { noun: DraftNoun, count: Size?, case: Size?, has_capital: Bool }

// If the part is a choice, this leaves the cursor at that.
pub inline fn Cursor.part(edit self) -> DraftPart {
  (kind, number) = @part_start()
  match kind {
    :end => :end
    :text => :text(@text(number))
    :show => {
      (parameter, is_ungrouped) = split_flag(number)
      if is_ungrouped { :show_ungrouped(parameter) } else { :show(parameter) }
    }
    :name => {
      (noun, has_capital) = split_flag(number)
      count = @optional()
      case = @optional()
      :name(Mention { noun: noun_from(noun), count, case, has_capital })
    }
    :by_count => :by_count(number, :plural)
    :by_ordinal => :by_count(number, :ordinal)
    :by_case => :by_case
    :by_gender => :by_gender(noun_from(number))
  }
}

// Reads a part of a sequence that's all text, or returns none at its end.
pub inline fn Cursor.text_part(edit self) -> [u8]? {
  if @part_start() is (:text, size) { @text(size) } else { none }
}

inline fn Cursor.part_start(edit self) -> (Kind, Size) {
  number = @number()
  (Kind.all[number % (1 << kind_bits)], number >> kind_bits)
}

inline fn noun_from(number: Size) -> DraftNoun {
  (name, is_parameter) = split_flag(number)
  if is_parameter { :parameter(name) } else { :term(name) }
}

// `keys` is where the forms' keys start, which is also where this leaves the cursor.
pub data ChoiceHeader { form_count: Size, ends_sequence: Bool, text_size: Size?, keys: Size }

pub inline fn Cursor.choice(edit self) -> ChoiceHeader {
  (form_count, ends_sequence) = split_flag(@number())
  size = @optional()
  ChoiceHeader { form_count, ends_sequence, text_size: size, keys: @at }
}

inline fn Cursor.text(edit self, size: Size) -> [u8] {
  @at += size
  @bytes[@at - size..@at]
}

pub inline fn Cursor.count_key(edit self) -> CountKey {
  key = @number()
  if key == exact_key {
    :exactly(leb128.from_zigzag(@long_number()))
  } else {
    :category(Category.all[key])
  }
}

// Calls `visit` with where each draft starts, and its header.
pub inline fn each_draft(shelf: [u8], visit: fn(Size, Header)) {
  var cursor = Cursor { bytes: shelf, at: 0 }
  while cursor.at < shelf.size {
    start = cursor.at
    header = cursor.header()
    visit(start, header)
    cursor.at = header.next_draft
  }
}
