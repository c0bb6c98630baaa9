// Relates the quick ways of writing a number to its decimal digits.

part of ascii_digits

// The last digit of a number, in ASCII.
pub spec fn digit(number: Int) -> Int { 48 + number % 10 }

pub proof fn small_decimal(number: Int) {
  require 0 <= number < 100
  claim is_utf8(signed_decimal(number))
  claim if number < 10 {
    signed_decimal(number).size == 1 and signed_decimal(number)[0] == digit(number)
  } else {
    signed_decimal(number).size == 2
      and signed_decimal(number)[0] == digit(number / 10)
      and signed_decimal(number)[1] == digit(number)
  }
}

// Eight digits, without the zeros before them.
proof fn padded_decimal(number: Int, digits: [u8], start: Int) {
  require 0 < number < 100_000_000, digits.size == 8, 0 <= start < 8
  require digits[0] == digit(number / 10_000_000), digits[1] == digit(number / 1_000_000)
  require digits[2] == digit(number / 100_000), digits[3] == digit(number / 10_000)
  require digits[4] == digit(number / 1000), digits[5] == digit(number / 100)
  require digits[6] == digit(number / 10), digits[7] == digit(number)
  require digits[start] != '0', every at in 0..start { digits[at] == '0' }
  claim digits[start..] == decimal(number) by { unfold decimal(number) 8 }
}
