// Runs the routines of block/opcodes. Every read is checked, so no block can make it panic.

part of parley

// The state of one call of `Catalog.format`.
type Machine {
  catalog: read Catalog,
  // The language that the caller asked for.
  player: read Language,
  arguments: [Argument],
  output: Output = Output.new(),
  // Each entry that was followed is or-ed into this, for the sake of its marks.
  marks: u64 = 0,
  // The ids of the first term that was borrowed, and of its language.
  borrowed: (Size, Size)? = none,
}

// `language` is the one that it's written in, which decides what its jump tables' slots mean.
// `gender` is a feature operand.
data Term { language: read Language, start: Size, gender: Size }

// Runs a message's steps. Returns how many bytes it wrote, and its full size.
fn Machine.format(
  edit self,
  start: Size,
  language_id: Size,
  count: Int,
  edit buffer: [u8],
) -> (Size, Size) fails FormatError {
  with_format_errors(() => {
    language = @language_at(language_id, @player)
    full_size = @run(start, language, count, opcodes.no_feature, edit buffer, 0)
    (@output.finish(edit buffer, full_size) else fail Damaged {}, full_size)
  })
}

inline fn Machine.fallback(self, message_from: LanguageId?) -> Fallback {
  Fallback {
    message_from,
    term_from: @borrowed.map(((term, lender)) => @catalog.borrowed_term(term, lender)),
    default_plural: (@marks & opcodes.plural_mark) != 0,
    default_case: (@marks & opcodes.case_mark) != 0,
    default_gender: (@marks & opcodes.gender_mark) != 0,
  }
}

inline fn Machine.language_at(self, id: Size, likely: Language) -> read Language {
  if id == likely.id { return likely }
  @catalog.languages.get(id) else fail Damaged {}
}

// A message's steps are run inline, so only a term that has steps takes a call.
fn Machine.run_term(
  edit self,
  start: Size,
  language: Language,
  count: Int,
  case: Size,
  edit buffer: [u8],
  size: Size,
) -> Size {
  max_depth opcodes.max_term_depth

  @run(start, language, count, case, edit buffer, size)
}

// Adds to a text of `first_size` bytes, and returns its new size. `case` is a feature operand.
inline fn Machine.run(
  edit self,
  start: Size,
  language: Language,
  first_count: Int,
  case: Size,
  edit buffer: [u8],
  first_size: Size,
) -> Size {
  bytes = @catalog.block.bytes[..]
  var code = Code { bytes, at: start }, count = first_count, size = first_size
  loop {
    code.check()
    size = @output.write(edit buffer, size, code.text())
    slot = match code.byte() {
      opcodes.end => return size
      opcodes.next => continue
      opcodes.write_count => {
        size = @output.write_number(edit buffer, size, count)
        continue
      }
      opcodes.write_string => {
        size = @output.write(edit buffer, size, string_at(@arguments, code.operand()))
        continue
      }
      opcodes.write_term => {
        term = @find_term(bytes, term_id(@arguments, code.operand()), language)
        inflection = code.operand()
        term_case = if inflection / 2 == opcodes.no_feature { case } else { inflection / 2 }
        term_count = if inflection % 2 == 1 { count } else { 1 }
        var body = Code { bytes, at: term.start }
        shape = body.byte()
        if shape == opcodes.has_steps {
          size = @run_term(body.at, term.language, term_count, term_case, edit buffer, size)
          continue
        }

        size = @output.write(edit buffer, size, body.text())
        row = term.language.case_slots.get(term_case) else fail Damaged {}
        column = term.language.plurals.slot_of(bytes, term_count)
        entry = u64(bytes.le16(body.at + row * shape + 2 * column) else fail Damaged {})
        @marks |= entry
        body.at += Int(entry >> opcodes.mark_bits)
        body.check()
        size = @output.write(edit buffer, size, body.text())
        continue
      }
      opcodes.by_count => {
        direct = Int(code.byte())
        if 0 <= count < direct { count } else { direct + language.plurals.slot_of(bytes, count) }
      }
      opcodes.by_case => language.case_slots.get(case) else fail Damaged {}
      opcodes.by_gender => language.gender_slots.get(@gender(bytes, code.operand(), language))
        else fail Damaged {}
      opcodes.jump => {
        code.jump()
        continue
      }
      opcodes.far_jump => {
        code.far_jump()
        continue
      }
      opcodes.use_count => {
        count = count_at(@arguments, code.operand())
        continue
      }
      opcodes.by_exact_count => {
        code.at = search_exact(bytes, code.at, count)
        continue
      }
      else => fail Damaged {}
    }

    style = bytes[code.at]
    if style == opcodes.far_choice {
      entry = bytes.le64(code.at + 1 + 8 * slot) else fail Damaged {}
      @marks |= entry
      code.skip(entry >> opcodes.mark_bits)
      continue
    }

    entry = u64(bytes.le16(code.at + 1 + 2 * slot) else fail Damaged {})
    @marks |= entry
    var form = Code { bytes, at: code.at + Int(entry >> opcodes.mark_bits) }
    if style == opcodes.near_choice {
      code.at = form.at
    } else {
      form.check()
      size = @output.write(edit buffer, size, form.text())
      code.at += style
    }
  }
}

inline fn count_at(arguments: [Argument], index: Int) -> Int fails Damaged {
  some(:count(count)) = arguments.get(index) else fail Damaged {}
  count
}

inline fn string_at(arguments: [Argument], index: Size) -> Str fails Damaged {
  match arguments.get(index) {
    some(:text(string)) | some(:person(string, _)) => string
    else => fail Damaged {}
  }
}

inline fn term_id(arguments: [Argument], noun: Size) -> Size fails Damaged {
  if noun % 2 == 0 { return noun / 2 }
  some(:item(item)) = arguments.get(noun / 2) else fail Damaged {}
  item.id.index
}

// Returns a person's gender as a feature operand, or none if the noun isn't a person.
inline fn person_gender(arguments: [Argument], noun: Size) -> Int? {
  if noun % 2 == 0 { return none }
  some(:person(_, gender)) = arguments.get(noun / 2) else return none
  if gender is some(known) { known.id.index + 1 } else { opcodes.no_feature }
}

inline fn Machine.gender(edit self, bytes: [u8], noun: Size, language: Language) -> Int {
  person_gender(@arguments, noun) else @find_term(bytes, term_id(@arguments, noun), language).gender
}

// Finds a term, as text written in `language` should have it.
inline fn Machine.find_term(edit self, bytes: [u8], id: Size, language: Language) -> Term {
  var code = @catalog.term_code(bytes, id, language, @player)
  written_in = @language_at(code.operand(), language)
  if written_in.id != language.id and @borrowed is none { @borrowed = (id, written_in.id) }
  gender = code.operand()
  Term { language: written_in, start: code.at, gender }
}

inline fn Catalog.term_code(
  self,
  bytes: [u8],
  id: Size,
  language: Language,
  player: Language,
) -> Code {
  // A borrowed message can be given an item that only the player's own language names.
  found = Code.find(bytes, language.terms, id) else Code.find(bytes, player.terms, id)
  found else fail FormatError.untranslated_item(TermId { id: @id_at(id) })
}

inline fn Catalog.lender(self, written_in: Size, player: Size) -> LanguageId? {
  if written_in == player { none } else { LanguageId { id: @id_at(written_in) } }
}

inline fn Catalog.borrowed_term(self, term: Size, lender: Size) -> (TermId, LanguageId) {
  (TermId { id: @id_at(term) }, LanguageId { id: @id_at(lender) })
}
