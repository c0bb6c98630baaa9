// Turns a count into ASCII digits, for a language that has no style.

must not panic

part proofs/digits

// The two digits of each number below 100, with the first in the low byte.
pub const digit_pairs: [u16; 100] = digit_pair_table()

fn digit_pair_table() -> [u16; 100] {
  var table = [u16(0); 100]
  for pair in 0..100 {
    table[pair] = u16('0' + pair / 10) | (u16('0' + pair % 10) << 8)
  }

  table
}

// Each of these puts a number at the end of `digits`, and returns where it starts.
pub inline fn put_short_number(edit digits: [u8; 8], number: u32) -> Size {
  require 0 < number < 100_000_000
  claim result <= 8 and digits[result..] == signed_decimal(number)

  word = four_digits(number / 10_000) | (four_digits(number % 10_000) << 32)
  digits.store_le64(0, word)
  start = (word & 0x0f0f_0f0f_0f0f_0f0f).trailing_zeros() / 8
  proof padded_decimal(number, digits, start)
  start
}

pub fn put_any_number(edit digits: [u8; 20], number: Int) -> Size {
  claim result <= 20 and digits[result..] == signed_decimal(number)

  spec magnitude = max(number, -number)
  var rest = u64(i128(number).abs()), start: Size = 20
  while rest >= 10 and start > 2 {
    invariant decimal(magnitude) == decimal(rest) + digits[start..]

    start -= 1
    digits[start] = '0' + u8(rest % 10)
    rest /= 10
  }

  start -= 1
  digits[start] = '0' + u8(rest % 10)
  if number >= 0 { return start }
  digits[start - 1] = '-'
  start - 1
}

inline fn four_digits(number: u32) -> u64 {
  require number < 10_000
  claim result
    == digit(number / 1000)
      + (digit(number / 100) << 8)
      + (digit(number / 10) << 16)
      + (digit(number) << 24)

  u64(digit_pairs[number / 100]) | (u64(digit_pairs[number % 100]) << 16)
}
