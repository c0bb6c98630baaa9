// Tells UTF-8 from other bytes.

must not panic

part proofs/validating

pub inline fn is_continuation(byte: u8) -> Bool { (byte & 0xc0) == 0x80 }

// What a reader of UTF-8 needs next. After some first bytes, only part of the usual range may
// follow.
type Expected =
  | nothing_more
  | first_byte
  | one
  | two
  | three
  | after_e0
  | after_ed
  | after_f0
  | after_f4

table after(expected: Expected, byte: u8) -> Expected {
  :first_byte | 0x00..=0x7f => :first_byte
  :first_byte | 0xc2..=0xdf => :one
  :first_byte | 0xe0        => :after_e0
  :first_byte | 0xed        => :after_ed
  :first_byte | 0xe1..=0xef => :two
  :first_byte | 0xf0        => :after_f0
  :first_byte | 0xf1..=0xf3 => :three
  :first_byte | 0xf4        => :after_f4
  :one        | 0x80..=0xbf => :first_byte
  :two        | 0x80..=0xbf => :one
  :three      | 0x80..=0xbf => :two
  :after_e0   | 0xa0..=0xbf => :one
  :after_ed   | 0x80..=0x9f => :one
  :after_f0   | 0x90..=0xbf => :two
  :after_f4   | 0x80..=0x8f => :two
  _           | _           => :nothing_more
}

// A state is the position of its own 6 bits in a byte's word, and those hold the next state.
fn state_of(expected: Expected) -> Int { 6 * Int(expected) }

const transitions = transition_table()

fn transition_table() -> [u64; 256] {
  var table = [u64(0); 256]
  for byte in 0..256 {
    for expected in Expected.all {
      table[byte] |= u64(state_of(after(expected, u8(byte)))) << state_of(expected)
    }
  }

  table
}

const max_short_size = 64

// `utf8`, but quicker on a label that's just been written. Wider loads would have to wait for the
// stores.
pub inline fn passes_as_utf8(text: [u8]) -> Bool {
  claim if result { is_utf8(text) }

  if text.size > max_short_size { return text.utf8() is not none }
  start = u64(state_of(:first_byte))
  var state = start
  for done, byte in text {
    // The low bits hold what the table of `after` expects next.
    invariant state & 63 == state_of(expected_after(text[..done]))

    proof transitions_follow_table(state, byte, expected_after(text[..done]))
    state = transitions[byte] >> Int(state & 63)
  }

  proof table_reads_utf8(text)
  (state & 63) == start
}
