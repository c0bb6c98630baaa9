// Shows that the table of `utf8.after` accepts only UTF-8.

part of utf8

spec fn expected_after(text: [u8]) -> Expected {
  last = text.last() else return :first_byte
  after(expected_after(text[..text.size - 1]), last)
}

proof fn transitions_follow_table(state: u64, byte: u8, expected: Expected) {
  require state & 63 == state_of(expected)
  claim (transitions[byte] >> Int(state & 63)) & 63 == state_of(after(expected, byte))
}

// How many bytes of an unfinished code point are at the end.
spec fn unfinished_size(text: [u8]) -> Int {
  claim 0 <= result <= text.size

  if expected_after(text) is :first_byte { 0 } else { unfinished_size(text[..text.size - 1]) + 1 }
}

// What's expected after the start of a code point.
spec fn expected_within(start: [u8]) -> Expected {
  match start {
    [] => :first_byte
    [a] => after(:first_byte, a)
    [a, b] => after(after(:first_byte, a), b)
    [a, b, c] => after(after(after(:first_byte, a), b), c)
    else => :nothing_more
  }
}

proof fn table_reads_utf8(text: [u8]) {
  spec whole = text.size - unfinished_size(text)
  claim if expected_after(text) is not :nothing_more {
    is_utf8(text[..whole]) and expected_after(text) == expected_within(text[whole..])
  }

  if text.last() is some(last) {
    shorter = text[..text.size - 1]
    table_reads_utf8(shorter)
  }
}

// Every byte is part of a code point that starts at most 3 bytes before it.
pub proof fn start_is_near(text: [u8], at: Int) {
  require is_utf8(text), 0 <= at < text.size
  claim any start in max(0, at - 3)..=at { not is_continuation_byte(text, start) }

  width = utf8_width(text[0])
  if at >= width { start_is_near(text[width..], at - width) }
}
