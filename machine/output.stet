// Fills the caller's buffer, and measures what doesn't fit.

must not panic

import ../block/packed { Damaged }
import ./cutting { fill_and_cut }

pub type TooLong {}

// The buffer isn't held here, so each call has to be given the same one. On the quick path, what
// isn't inlined takes an Output by value, so that it can stay in registers.
pub type Output {
  // The size of all the text so far, whether or not it fitted.
  pub readonly full_size: Size = 0,
  // If that's more than the buffer's size, how much of it was kept.
  pub readonly kept: Size = 0,
}

pub inline fn Output.new() -> Output { Output {} }

pub inline fn Output.written(self, buffer: [u8]) -> Size {
  if @full_size <= buffer.size { @full_size } else { @kept }
}

// Adds whole code points. The first that don't fit cut the text, and zero the rest of the buffer.
// That fails if it isn't UTF-8.
pub inline fn Output.write(edit self, edit buffer: [u8], bytes: [u8]) fails TooLong | Damaged {
  claim if succeeds { @full_size == old @full_size + bytes.size }

  start = @full_size
  end = start + bytes.size
  if end <= buffer.size {
    copy_text(edit buffer[start..end], bytes)
    @full_size = end
  } else {
    if start <= buffer.size { @kept = fill_and_cut(edit buffer, start, bytes) }
    @full_size = Size.of(end) else fail TooLong {}
  }
}

// `copy_from`, with no call, and with fewer tests on the way to the size of a word or two.
pub inline fn copy_text(edit to: [u8], from: [u8]) {
  require to.size == from.size

  if from.size >= 8 {
    if from.size > 16 { return copy_long(edit to, from) }
    to.store_le64(0, from.load_le64(0))
    to.store_le64(from.size - 8, from.load_le64(from.size - 8))
  } else if from.size >= 4 {
    to.store_le32(0, from.load_le32(0))
    to.store_le32(from.size - 4, from.load_le32(from.size - 4))
  } else if from.size >= 2 {
    to.store_le16(0, from.load_le16(0))
    to.store_le16(from.size - 2, from.load_le16(from.size - 2))
  } else if from.size == 1 {
    to[0] = from[0]
  }
}

inline fn copy_long(edit to: [u8], from: [u8]) {
  require to.size == from.size, from.size > 16

  if from.size <= 32 { return to.copy_from(from) }
  last = from.size - 32
  for at in 0..last by 32 { to[at..at + 32].copy_from(from[at..at + 32]) }
  to[last..last + 32].copy_from(from[last..last + 32])
}

// The two digits of each number below 100, with the first in the low byte.
const digit_pairs = digit_pair_table()

fn digit_pair_table() -> [u16; 100] {
  var table = [u16(0); 100]
  for pair in 0..100 {
    table[pair] = u16('0' + pair / 10) | (u16('0' + pair % 10) << 8)
  }

  table
}

pub inline fn Output.write_number(edit self, edit buffer: [u8], number: Int)
    fails TooLong | Damaged {
  if 0 <= number < 100 and @full_size + 2 <= buffer.size {
    if number < 10 {
      buffer[@full_size] = '0' + u8(number)
      @full_size += 1
    } else {
      buffer.store_le16(@full_size, digit_pairs[number])
      @full_size += 2
    }
  } else {
    self = with_any_number(self, edit buffer, number)
  }
}

fn with_any_number(take output: Output, edit buffer: [u8], number: Int) -> Output
    fails TooLong | Damaged {
  claim if succeeds and output.kept <= buffer.size { result.kept <= buffer.size }

  var longer = output
  if 0 < number < 100_000_000 {
    digits = four_digits(u32(number) / 10_000) | (four_digits(u32(number) % 10_000) << 32)
    zeros = (digits & 0x0f0f_0f0f_0f0f_0f0f).trailing_zeros() / 8
    var bytes = [u8(0); 8]
    bytes.store_le64(0, digits)
    longer.write(edit buffer, bytes[zeros..])
  } else {
    number.write_digits(10, digit => longer.write(edit buffer, [u8(digit)]))
  }

  longer
}

inline fn four_digits(number: u32) -> u64 {
  u64(digit_pairs[number / 100]) | (u64(digit_pairs[number % 100]) << 16)
}
