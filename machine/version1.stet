// Runs blocks of version 1, which games have shipped and the compiler no longer writes.

part of parley

fn Catalog.interpret_version1(
  self,
  player: Language,
  message: Size,
  arguments: [Argument],
  edit buffer: [u8],
) -> Report {
  claim if succeeds { result.describes(buffer, old buffer) }
  claim if succeeds { @accepts(message, arguments) }

  _ = @check_each_argument(message, arguments)
  start = player.messages.get(@block.bytes, message)
  if start == 0 { fail FormatError.untranslated_message }
  var header = Reader { bytes: @block.bytes, at: start }
  language = @languages.get(header.number()) else fail Damaged {}
  var machine = Machine { catalog: self, player, arguments }, output = Output(buffer)
  machine.run_version1(header.at, language, 1, opcodes.no_feature, edit output, edit buffer)
  machine.report(output, edit buffer, language)
}

fn Machine.run_version1(
  edit self,
  start: Size,
  language: Language,
  count: Int,
  case: Size,
  edit output: Output,
  edit buffer: [u8],
) {
  max_depth opcodes.max_term_depth + 1
  proved require @catalog.has(language)
  claim if succeeds and (old output).is_in(old buffer) { output.continues(old output, buffer) }

  var code = Reader { bytes: @catalog.block.bytes, at: start }
  loop {
    @count_steps(1)
    byte = Int(code.byte())
    opcode = Version1Opcode.all.get(byte) else {
      write_version1_text(edit code, byte - Version1Opcode.all.size + 1, edit output, edit buffer)
      continue
    }

    match opcode {
      :end => return
      :write_count => output.write_plain_count(edit buffer, @version1_count(code.number(), count))
      :write_string => output.write(edit buffer, string_at(@arguments, code.number()))
      :jump => {
        distance = code.number()
        code.skip(distance)
      }
      :by_count => {
        chosen_by = @version1_count(code.number(), count)
        if @skip_by_count(edit code, language, chosen_by) { @marks |= opcodes.plural_mark }
      }
      :call_term => {
        @count_terms(1)
        term = @version1_term(Noun.unpack(code.number()), language)
        term_count = @version1_count(code.number(), count)
        given = code.number()
        term_case = if given == opcodes.no_feature { case } else { given }
        @run_version1(term.start, term.language, term_count, term_case, edit output, edit buffer)
      }
      :by_case => {
        if skip_by_feature(edit code, language.case_slots, case) { @marks |= opcodes.case_mark }
      }
      :by_gender => {
        gender = @version1_gender(Noun.unpack(code.number()), language)
        is_missing = skip_by_feature(edit code, language.gender_slots, gender)
        if is_missing { @marks |= opcodes.gender_mark }
      }
    }
  }
}

// A long text's instructions can split a code point, and Output needs it whole. So the ends of the
// two are joined, and the start of the next is passed over.
inline fn write_version1_text(
  edit code: Reader,
  size: Size,
  edit output: Output,
  edit buffer: [u8],
) {
  var words = code.slice(size)
  while words.size > 0 and words[0] is 0x80..=0xbf { words = words[1..] }
  whole = if size == version1_opcodes.max_text_size { words.trim_partial_char() } else { words }
  output.write(edit buffer, whole)
  if whole.size == words.size { return }

  head = words[whole.size..].first_items(3)
  tail = code.bytes.slice(code.at + 1, code.at + 5) else fail Damaged {}
  var joined = [u8(0); 7]
  joined[..head.size].copy_from(head)
  joined[head.size..head.size + 4].copy_from(tail)
  (_, point_size) = joined.decode_char(0) else fail Damaged {}
  output.write(edit buffer, joined[..point_size])
}

// Returns true if the default had to stand in for a category.
inline fn Machine.skip_by_count(
  edit self,
  edit code: Reader,
  language: Language,
  count: Int,
) -> Bool {
  proved require @catalog.has(language)

  exact_counts = code.table()
  jumps = code.table()
  slot = if exact_counts.find(code.bytes, leb128.zigzag(count)) is some(index) {
    jumps.size - exact_counts.size + index
  } else {
    @category_slot(language, :plural, Number(count))
  }

  distance = jumps.get(code.bytes, slot)
  code.skip(distance)
  distance == 0 and slot != 0
}

// Returns true if the default had to stand in for the feature. Only those that the language
// declared have slots.
inline fn skip_by_feature(edit code: Reader, slots: [Slot], feature: Int) -> Bool {
  jumps = code.table()
  slot = slots.get(feature) else fail Damaged {}
  if slot < opcodes.first_declared_slot { return slot != opcodes.no_feature_slot }
  distance = jumps.get(code.bytes, slot - opcodes.first_declared_slot)
  code.skip(distance)
  distance == 0
}

inline fn Machine.version1_count(self, operand: Size, term_count: Int) -> Int fails Damaged {
  match operand {
    0 => 1
    1 => term_count
    else => count_at(@arguments, operand - 2)
  }
}

fn Machine.version1_gender(edit self, noun: Noun, language: Language) -> Int {
  proved require @catalog.has(language)

  if person_gender(@arguments, noun) is some(gender) { return gender }
  term = @version1_term(noun, language)
  @word_gender(term.gender)
}

fn Machine.version1_term(edit self, noun: Noun, language: Language) -> Term {
  proved require @catalog.has(language)
  claim if succeeds { @catalog.has(result.language) }

  bytes = @catalog.block.bytes[..]
  id = term_id(@arguments, noun)
  var header = Reader { bytes, at: @term_code(bytes, id, language).at }
  written_in = @term_language(id, header.number(), language)
  gender = header.number()
  Term { language: written_in, start: header.at, gender }
}
