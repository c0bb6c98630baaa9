// Fills the caller's buffer, and measures what doesn't fit.
//
// Writing fits in as many whole characters as it can. That can't wait for the end, since it needs
// the piece that overflowed. `Output.finish` then decides how much is kept, once it's known where
// the numbers are.

must not panic

import ../block/number_styles { Style }
import ../block/numbers { Number }
import ../block/packed { Damaged }
import ./ascii_digits { digit_pairs, put_any_number, put_short_number, small_decimal }
import ./capitals { capital_of, capitalized, put_code_point }
import ./cutting { fit_characters, holds_cut }
import ./number_spans { NumberSpans, Span }

pub type TooLong {}

// The buffer, which was `original`, holds a text whole and is otherwise unchanged, or else holds a
// cut of it.
pub spec fn holds_text(buffer: [u8], original: [u8], written: Int, text: [u8]) -> Bool {
  if buffer.size != original.size { return false }
  if text.size > buffer.size { return holds_cut(buffer, written, text) }
  written == text.size and buffer == text + original[text.size..]
}

// A whole text, as if there were always room. It `is_writable` if each piece of it was UTF-8, and
// it isn't too long to measure.
pub spec data Transcript {
  text: List<u8> = [],
  is_writable: Bool = true,
  // Where each number in it starts and ends.
  numbers: List<(Int, Int)> = [],
}

pub spec fn Transcript.add(self, piece: [u8]) -> Transcript {
  if piece.is_empty() { return self }
  text = @text + piece
  Transcript { ..self, text, is_writable: @is_writable and is_utf8(piece) and text.size <= 1 << 56 }
}

pub spec fn Transcript.add_number(self, shown: [u8]) -> Transcript {
  @add(shown).ending_in_number(@text.size)
}

spec fn Transcript.ending_in_number(self, start: Int) -> Transcript {
  Transcript { ..self, numbers: @numbers + [(start, @text.size)] }
}

// So many bytes from the start have each number whole, or none of it.
pub spec fn Transcript.splits_no_number(self, size: Int) -> Bool {
  every number in @numbers { not number.0 < size < number.1 }
}

// The buffer isn't held here, so each call has to be given the same one. On the quick path, what
// isn't inlined takes an Output by value, so that it can stay in registers.
pub type Output {
  // The size of all the text so far, whether or not it fitted.
  pub readonly full_size: Size = 0,
  // If that's more than the buffer's size, the size of the whole characters that fitted.
  fitted_size: Size = 0,
  // Those that start in what fitted.
  numbers: NumberSpans = NumberSpans(),
  pub readonly original: ProofOnly<List<u8>>,
  pub readonly given: ProofOnly<Transcript> = proof_only(Transcript {}),
}

pub inline fn Output.new(buffer: [u8]) -> Output {
  claim result.is_in(buffer) and result.original == buffer and result.given == Transcript {}

  Output { original: proof_only(buffer) }
}

// The buffer holds all that was given, as far as it can.
pub spec fn Output.is_in(self, buffer: [u8]) -> Bool {
  opaque

  @full_size == @given.text.size
    and holds_text(
      buffer,
      @original,
      if @full_size <= buffer.size { @full_size } else { @fitted_size },
      @given.text,
    )
    and (is_utf8(@given.text) or not @given.is_writable)
    and @numbers.are_within(@full_size)
    and every number in @given.numbers {
      @numbers.covers(number.0, number.1) or (@full_size > buffer.size and @fitted_size <= number.0)
    }
}

// This is `earlier`, perhaps with more text, and the buffer holds it.
pub spec fn Output.continues(self, earlier: Output, buffer: [u8]) -> Bool {
  @original == earlier.original and @is_in(buffer)
}

// This is `earlier` with one more piece.
pub spec fn Output.adds(self, earlier: Output, piece: [u8]) -> Bool {
  @original == earlier.original and @given == earlier.given.add(piece)
}

pub spec fn Output.adds_number(self, earlier: Output, shown: [u8]) -> Bool {
  @original == earlier.original and @given == earlier.given.add_number(shown)
}

// Adds whole code points. The first that overflow leave the buffer with the whole characters that
// fit, and then zeros. That fails if the text isn't UTF-8.
pub inline fn Output.write(edit self, edit buffer: [u8], bytes: [u8]) fails TooLong | Damaged {
  claim if succeeds { @full_size == old @full_size + bytes.size }
  claim if succeeds { @adds(old self, bytes) }
  claim if (old self).is_in(old buffer) {
    if succeeds { @is_in(buffer) } else { not (old @given).add(bytes).is_writable }
  }

  proof if is_utf8(@given.text) and is_utf8(bytes) { utf8_join(@given.text, bytes) }
  @given = proof_only(@given.add(bytes))
  start = @full_size
  end = start + bytes.size
  if end <= buffer.size {
    copy_text(edit buffer[start..end], bytes)
    @full_size = end
  } else {
    if start <= buffer.size { @fitted_size = fit_characters(edit buffer, start, bytes) }
    @full_size = Size.of(end) else fail TooLong {}
  }
}

// Writes a count for a language that has no style.
pub inline fn Output.write_plain_count(edit self, edit buffer: [u8], number: Int)
    fails TooLong | Damaged {
  claim if (old self).is_in(old buffer) {
    if succeeds {
      @adds_number(old self, signed_decimal(number)) and @is_in(buffer)
    } else {
      not (old @given).add(signed_decimal(number)).is_writable
    }
  }

  // Most counts have one or two digits, which go straight into the buffer with no call.
  if 0 <= number < 100 and @full_size + 2 <= buffer.size {
    start = @full_size
    proof small_decimal(number)
    proof if is_utf8(@given.text) { utf8_join(@given.text, signed_decimal(number)) }
    @given = proof_only(@given.add(signed_decimal(number)))
    if number < 10 {
      buffer[@full_size] = '0' + u8(number)
      @full_size += 1
    } else {
      buffer.store_le16(@full_size, digit_pairs[number])
      @full_size += 2
    }

    @mark_number(start, buffer)
  } else {
    self = @with_plain_count(edit buffer, number)
  }
}

fn Output.with_plain_count(take self, edit buffer: [u8], number: Int) -> Output
    fails TooLong | Damaged {
  spec shown = signed_decimal(number)
  claim if succeeds {
    result.original == @original and result.given == @given.add(shown).ending_in_number(@full_size)
  }

  claim if @is_in(old buffer) {
    if succeeds { result.is_in(buffer) } else { not @given.add(shown).is_writable }
  }

  var longer = self
  if 0 < number < 100_000_000 {
    var digits = [u8(0); 8]
    start = put_short_number(edit digits, u32(number))
    longer.write(edit buffer, digits[start..])
  } else {
    var digits = [u8(0); 20]
    start = put_any_number(edit digits, number)
    longer.write(edit buffer, digits[start..])
  }

  longer.mark_number(@full_size, buffer)
  longer
}

pub fn Output.with_styled_number(
  take self,
  edit buffer: [u8],
  style: Style,
  number: Number,
  is_grouped: Bool,
) -> Output fails TooLong | Damaged {
  spec shown = style.shown(number, is_grouped)
  claim if @is_in(old buffer) {
    if succeeds {
      result.adds_number(self, shown) and result.is_in(buffer)
    } else {
      not @given.add(shown).is_writable
    }
  }

  var longer = self, text = [u8(0); number_styles.max_text_size]
  size = style.put(edit text, number, is_grouped)
  longer.write(edit buffer, text[..size])
  longer.mark_number(@full_size, buffer)
  longer
}

// What's been written since `start` is a number, which a cut will keep whole or not at all.
inline fn Output.mark_number(edit self, start: Size, buffer: [u8]) {
  claim @original == old @original and @given == (old @given).ending_in_number(start)
  claim if (old self).is_in(buffer) { @is_in(buffer) }

  @given = proof_only(@given.ending_in_number(start))
  if @full_size <= buffer.size or start < @fitted_size {
    @numbers.add(Span { start, end: @full_size })
  }
}

// Writes words with a capital. That's chosen first, since it may not be the size of the small
// letter.
pub fn Output.with_capitalized(
  take self,
  edit buffer: [u8],
  words: [u8],
  has_dotted_i: Bool,
) -> Output fails TooLong | Damaged {
  spec shown = capitalized(words, has_dotted_i)
  claim if succeeds { result.adds(self, shown) }
  claim if @is_in(old buffer) {
    if succeeds { result.is_in(buffer) } else { not @given.add(shown).is_writable }
  }

  var longer = self, capital = [u8(0); 4]
  (first, first_size) = words.decode_char(0) else {
    longer.write(edit buffer, words)
    return longer
  }

  size = put_code_point(edit capital, capital_of(first, has_dotted_i))
  longer.write(edit buffer, capital[..size])
  longer.write(edit buffer, words[first_size..])
  longer
}

// Ends the text, cuts it if it didn't all fit, and returns how much of it is kept.
pub inline fn Output.finish(self, edit buffer: [u8]) -> Size {
  proved require @is_in(buffer)
  claim @full_size == @given.text.size and holds_text(buffer, @original, result, @given.text)
  claim @given.splits_no_number(result)

  if @full_size <= buffer.size { @full_size } else { @numbers.cut(edit buffer[..@fitted_size]) }
}

// `copy_from`, with no call, and with fewer tests on the way to the size of a word or two.
pub inline fn copy_text(edit to: [u8], from: [u8]) {
  require to.size == from.size
  claim to == from

  if from.size >= 8 {
    if from.size > 16 { return copy_long(edit to, from) }
    to.store_le64(0, from.load_le64(0))
    to.store_le64(from.size - 8, from.load_le64(from.size - 8))
  } else if from.size >= 4 {
    to.store_le32(0, from.load_le32(0))
    to.store_le32(from.size - 4, from.load_le32(from.size - 4))
  } else if from.size >= 2 {
    to.store_le16(0, from.load_le16(0))
    to.store_le16(from.size - 2, from.load_le16(from.size - 2))
  } else if from.size == 1 {
    to[0] = from[0]
  }
}

inline fn copy_long(edit to: [u8], from: [u8]) {
  require to.size == from.size, from.size > 16
  claim to == from

  if from.size <= 32 { return to.copy_from(from) }
  last = from.size - 32
  for at in 0..last by 32 { to[at..at + 32].copy_from(from[at..at + 32]) }
  to[last..last + 32].copy_from(from[last..last + 32])
}
