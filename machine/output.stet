// Fills the caller's buffer, measures what doesn't fit, and cuts between whole characters.

must not panic

import unicode

const max_code_point_size = 4

// The longest character that can be kept as the last one before a cut. Telling whether it's
// complete takes a copy on the stack. The longest emoji has 35 bytes.
const max_last_character_size = 252

pub type TooLong {}

// The buffer isn't held here, so each call has to be given the same one.
pub type Output {
  // The size of all the text so far, whether or not it fitted.
  pub readonly full_size: Size = 0,
  // The first bytes that didn't fit, lowest first. They tell whether the buffer ends inside a
  // character.
  spill: u32 = 0,
}

pub fn Output.new() -> Output { Output {} }

pub inline fn Output.write(edit self, edit buffer: [u8], bytes: [u8]) fails TooLong {
  tested claim if succeeds { @full_size == old @full_size + bytes.size }

  end = @full_size + bytes.size
  if end <= buffer.size {
    buffer[@full_size..end].copy_from(bytes)
  } else {
    if Size.of(end) is none { fail TooLong {} }
    if @full_size < buffer.size + max_code_point_size {
      @spill = overflow(edit buffer, @full_size, bytes, @spill)
    }
  }

  @full_size = end
}

// This doesn't take the Output, so that it can stay in registers.
fn overflow(edit buffer: [u8], start: Size, bytes: [u8], spill: u32) -> u32 {
  if start < buffer.size {
    fitting = bytes.first_items(buffer.size - start)
    buffer[start..start + fitting.size].copy_from(fitting)
  }

  var spilled = spill
  for at in max(start, buffer.size)..min(start + bytes.size, buffer.size + max_code_point_size) {
    spilled |= u32(bytes[at - start]) << (8 * (at - buffer.size))
  }

  spilled
}

pub inline fn Output.write_number(edit self, edit buffer: [u8], number: Int) fails TooLong {
  self = with_number(self, edit buffer, number)
}

fn with_number(take output: Output, edit buffer: [u8], number: Int) -> Output fails TooLong {
  var longer = output
  number.write_digits(10, digit => longer.write(edit buffer, [u8(digit)]))
  longer
}

// Returns how many bytes of the buffer hold whole characters, and zeroes any part of one that
// follows them. Returns none if the text had to be cut and isn't UTF-8.
pub inline fn Output.finish(self, edit buffer: [u8]) -> Size? {
  claim if @full_size <= buffer.size { result == @full_size and buffer == old buffer }
  claim if result is some(kept) { kept <= buffer.size }
  claim if result is some(kept) and @full_size > buffer.size {
    every at in kept..buffer.size { buffer[at] == 0 }
  }

  if @full_size <= buffer.size { return @full_size }
  kept = try whole_size(buffer, @spill.le_bytes().first_items(@full_size - buffer.size))
  buffer[kept..].fill(0)
  kept
}

// Returns the last boundary between characters in `fitted`, a text that goes on with `spill`.
fn whole_size(fitted: [u8], spill: [u8]) -> Size? {
  require spill.size <= max_code_point_size

  text = try fitted.trim_partial_char().utf8()
  if text.is_empty() { return 0 }
  last_start = unicode.grapheme_start(text, text.size - 1)
  last_size = text.size - last_start
  if last_size > max_last_character_size { return last_start }

  // The last character is whole unless the next code point belongs to it.
  var window = [u8(0); max_last_character_size + 2 * max_code_point_size]
  tail = fitted[last_start..]
  window[..tail.size].copy_from(tail)
  window[tail.size..tail.size + spill.size].copy_from(spill)
  joined = try window[..tail.size + spill.size].trim_partial_char().utf8()
  if unicode.grapheme_start(joined, last_size) == last_size { text.size } else { last_start }
}
