// Cuts text between whole characters.
//
// Nearly all text is letters with marks on them, and there a small table finds the boundary.
// Wherever it can't be sure, Unicode's own rules do.

must not panic

import unicode
import ../block/packed { Damaged }
import ./utf8 { is_continuation, passes_as_utf8, start_is_near }

const max_code_point_size = 4

// The longest character that can be kept as the last one before a cut. Telling whether it's
// complete takes a copy on the stack. The longest emoji has 35 bytes.
const max_last_character_size = 252

// The buffer has the first `kept` bytes of a text that's too long for it, and then zeros. No code
// point is split.
pub spec fn holds_cut(buffer: [u8], kept: Int, text: [u8]) -> Bool {
  0 <= kept <= buffer.size < text.size
    and buffer[..kept] == text[..kept]
    and is_utf8(text[..kept])
    and every at in kept..buffer.size { buffer[at] == 0 }
}

// Fills the buffer from `start` with what fits of `bytes`, which are whole code points. Returns how
// much of it then holds whole characters, and zeroes the rest. Fails if the text isn't UTF-8.
//
// It's `simd` for the sake of newer processors' shifts, and so that it's never inlined.
pub simd fn fit_characters(edit buffer: [u8], start: Size, bytes: [u8]) -> Size fails Damaged {
  require start <= buffer.size < start + bytes.size
  spec before = (old buffer)[..start]
  claim if succeeds { holds_cut(buffer, result, before + bytes) }
  claim if is_utf8(before) and is_utf8(bytes) { succeeds }

  // `unicode` claims too little of its rules for a proof that this is between characters.
  tested claim if succeeds and (before + bytes).utf8() is some(text) {
    unicode.grapheme_start(text, result) == result
  }

  var fitting = buffer.size - start
  for passes in 1..max_code_point_size {
    invariant fitting == buffer.size - start - (passes - 1)
    invariant every at in fitting + 1..=buffer.size - start { is_continuation_byte(bytes, at) }

    if fitting == 0 or not is_continuation(bytes[fitting]) { break }
    fitting -= 1
  }

  proof if is_utf8(bytes) { start_is_near(bytes, buffer.size - start) }

  end = start + fitting
  buffer[start..end].copy_from(bytes[..fitting])
  (next, next_size) = bytes.decode_char(fitting) else fail Damaged {}
  kept = quick_whole_size(buffer[..end], next)
    else whole_size(buffer[..end], bytes[fitting..fitting + next_size])
    else fail Damaged {}
  buffer[kept..].fill(0)
  kept
}

// Returns the last boundary between characters in `fitted`, a text that goes on with the code point
// `next`.
fn whole_size(fitted: [u8], next: [u8]) -> Size? {
  require next.size <= max_code_point_size
  claim if result is some(size) { size <= fitted.size and is_utf8(fitted[..size]) }
  claim if is_utf8(fitted) and is_utf8(next) { result is not none }

  text = try fitted.utf8()
  if text.is_empty() { return 0 }
  last_start = unicode.grapheme_start(text, text.size - 1)
  last_size = text.size - last_start
  if last_size > max_last_character_size { return last_start }

  // The last character is whole unless the next code point belongs to it.
  var window = [u8(0); max_last_character_size + max_code_point_size]
  window[..last_size].copy_from(fitted[last_start..])
  window[last_size..last_size + next.size].copy_from(next)
  joined = try window[..last_size + next.size].utf8()
  if unicode.grapheme_start(joined, last_size) == last_size { text.size } else { last_start }
}

// Returns what `whole_size` would, or else none.
inline fn quick_whole_size(fitted: [u8], next: Char) -> Size? {
  claim if result is some(size) { size <= fitted.size and is_utf8(fitted[..size]) }
  tested claim if result is some(size) { whole_size(fitted, "{next}") == size }

  if not passes_as_utf8(fitted) { return none }
  role = role_of(Int(next))
  if role == special { return none }
  last_start = try last_base(fitted)
  if role == base and fitted.size <= max_last_character_size { return fitted.size }

  // It matters where the last character starts. That's at its base, if another base is before it.
  _ = try last_base(fitted[..last_start])
  is_whole = role == base and fitted.size - last_start <= max_last_character_size
  if is_whole { fitted.size } else { last_start }
}

// Passes back over marks, and returns where the base before them starts, or 0 if nothing is before
// them. Returns none if it meets a special code point.
inline fn last_base(text: [u8]) -> Size? {
  claim if result is some(start) and is_utf8(text) {
    start <= text.size and not is_continuation_byte(text, start)
  }

  var at = text.size
  while at > 0 {
    at -= 1
    proof if is_utf8(text) { start_is_near(text, at) }
    var code = Int(text[at])
    if code >= 0x80 {
      // In valid UTF-8, the bytes before a continuation are always there.
      if at < 1 { return none }
      at -= 1
      code = (code & 0x3f) | (Int(text[at] & 0x3f) << 6)
      if is_continuation(text[at]) {
        if at < 1 { return none }
        at -= 1
        code |= Int(text[at] & 0x3f) << 12
        if is_continuation(text[at]) {
          if at < 1 { return none }
          at -= 1
          code |= Int(text[at] & 0x07) << 18
        } else {
          code &= 0xffff
        }
      }
    }

    role = role_of(code)
    if role == base { return at }
    if role == special { return none }
  }

  0
}

// A code point's *role* takes two bits. In text that has only bases and marks, each base starts a
// character and no mark does. Any other code point is special.
const base: u8 = 0
const mark: u8 = 1
const special: u8 = 2

const table_end = 0x10000
const roles = role_table()

inline fn role_of(code: Int) -> u8 {
  if 0 <= code < table_end { return (roles[code / 4] >> (2 * (code % 4))) & 3 }

  // These are the emoji, apart from flags and skin tones.
  if code is 0x1f300..=0x1f3fa | 0x1f400..=0x1faff { base } else { special }
}

// Only the code points that might not be bases are looked at, since asking about them all would add
// seconds to a build. The tests do ask about them all.
fn role_table() -> [u8; table_end / 4] {
  var table = [base; table_end / 4]
  thai_and_lao_am = [0xe33, 0xe33, 0xeb3, 0xeb3]
  for code in codes_in(ranges_of(["Mark", "Grapheme_Extend"]) + thai_and_lao_am) {
    point = Char.of(u32.wrap(code)) else continue
    set_role(edit table, code, if unicode.grapheme_count("a{point}") == 1 { mark } else { special })
  }

  jamo_and_reph = [0x1100, 0x11ff, 0xa960, 0xa97f, 0xd7b0, 0xd7ff, 0xd4e, 0xd4e]
  joiners_and_controls = ranges_of(["Grapheme_Link", "Cc", "Cf", "Zl", "Zp", "Cn"])
  for code in codes_in(joiners_and_controls + jamo_and_reph) { set_role(edit table, code, special) }
  table
}

fn ranges_of(properties: [Str]) -> List<Int> {
  properties.flat_map(name => unicode.property_ranges(name) else [0, table_end - 1])
}

// `ranges` has the first and the last of each.
fn codes_in(ranges: [Int]) -> List<Int> {
  var codes = List<Int>()
  for range in ranges.chunks(2) {
    [first, last] = range else continue
    for code in first..=min(last, table_end - 1) { codes.push(code) }
  }

  codes
}

fn set_role(edit table: [u8; table_end / 4], code: Int, role: u8) {
  if not 0 <= code < table_end { return }
  shift = 2 * (code % 4)
  table[code / 4] = (table[code / 4] & ~(u8(3) << shift)) | ((role & 3) << shift)
}
