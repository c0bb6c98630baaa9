// Fills the caller's buffer, measures what doesn't fit, and cuts between whole characters.

must not panic

import arrays
import unicode

const max_code_point_size = 4

// The longest character that can be kept as the last one before a cut. Telling whether it's
// complete takes a copy on the stack. The longest emoji has 35 bytes.
const max_last_character_size = 252

pub type TooLong {}

// What didn't fit in the buffer.
//
// Neither the buffer nor the size of the text so far is held here, so that they can stay in
// registers. Each call has to be given the same buffer, and the size that the last one returned.
pub type Output {
  // The first bytes that didn't fit, lowest first. They tell whether the buffer ends inside a
  // character.
  spill: u32 = 0,
}

pub fn Output.new() -> Output { Output {} }

// Adds to a text of `size` bytes, and returns its new size, whether or not it fits.
pub inline fn Output.write(edit self, edit buffer: [u8], size: Size, bytes: [u8]) -> Size
    fails TooLong {
  tested claim if succeeds { result == size + bytes.size }

  end = size + bytes.size
  if end <= buffer.size {
    buffer[size..end].copy_from(bytes)
    return end
  }

  if size < buffer.size + max_code_point_size { @overflow(edit buffer, size, bytes) }
  Size.of(end) else fail TooLong {}
}

// `simd` keeps this from being inlined, which would slow the text that fits.
simd fn Output.overflow(edit self, edit buffer: [u8], size: Size, bytes: [u8]) {
  require buffer.size - bytes.size < size < buffer.size + max_code_point_size

  room = buffer.size - size
  if room >= 0 {
    buffer[size..].copy_from(bytes[..room])
    @spill = u32.wrap(bytes[room..].load_le64_padded())
  } else {
    @spill |= u32.wrap(bytes.load_le64_padded()) <<% (8 * -room)
  }
}

const digit_pairs: [u16; 100] =
  arrays.filled_by(pair => u16('0' + pair / 10) | (u16('0' + pair % 10) << 8))

pub inline fn Output.write_number(edit self, edit buffer: [u8], size: Size, number: Int) -> Size
    fails TooLong {
  if 0 <= number < 100 and size + 2 <= buffer.size {
    if number < 10 {
      buffer[size] = '0' + u8(number)
      return size + 1
    }

    buffer.store_le16(size, digit_pairs[number])
    return size + 2
  }

  @write_any_number(edit buffer, size, number)
}

fn Output.write_any_number(edit self, edit buffer: [u8], size: Size, number: Int) -> Size
    fails TooLong {
  if not 0 < number < 100_000_000 {
    var end = size
    number.write_digits(10, digit => end = @write(edit buffer, end, [u8(digit)]))
    return end
  }

  high = u32(number) / 10_000
  digits = four_digits(high) | (four_digits(u32(number) % 10_000) << 32)
  zeros = (digits & 0x0f0f_0f0f_0f0f_0f0f).trailing_zeros() / 8
  @write(edit buffer, size, digits.le_bytes()[zeros..])
}

inline fn four_digits(number: u32) -> u64 {
  u64(digit_pairs[number / 100]) | (u64(digit_pairs[number % 100]) << 16)
}

// Returns how many bytes of the buffer hold whole characters, and zeroes any part of one that
// follows them. Returns none if the text had to be cut and isn't UTF-8.
pub inline fn Output.finish(self, edit buffer: [u8], full_size: Size) -> Size? {
  tested claim if full_size <= buffer.size { result == full_size and buffer == old buffer }
  tested claim if result is some(kept) { kept <= buffer.size }
  tested claim if result is some(kept) and full_size > buffer.size {
    every at in kept..buffer.size { buffer[at] == 0 }
  }

  if full_size <= buffer.size { full_size } else { @cut(edit buffer, full_size - buffer.size) }
}

fn Output.cut(self, edit buffer: [u8], excess: Size) -> Size? {
  kept = try whole_size(buffer, @spill.le_bytes().first_items(excess))
  buffer[kept..].fill(0)
  kept
}

// Returns the last boundary between characters in `fitted`, a text that goes on with `spill`.
fn whole_size(fitted: [u8], spill: [u8]) -> Size? {
  require spill.size <= max_code_point_size

  text = try fitted.trim_partial_char().utf8()
  if text.is_empty() { return 0 }
  last_start = unicode.grapheme_start(text, text.size - 1)
  last_size = text.size - last_start
  if last_size > max_last_character_size { return last_start }

  // The last character is whole unless the next code point belongs to it.
  var window = [u8(0); max_last_character_size + 2 * max_code_point_size]
  tail = fitted[last_start..]
  window[..tail.size].copy_from(tail)
  window[tail.size..tail.size + spill.size].copy_from(spill)
  joined = try window[..tail.size + spill.size].trim_partial_char().utf8()
  if unicode.grapheme_start(joined, last_size) == last_size { text.size } else { last_start }
}
