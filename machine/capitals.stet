// Gives the first letter of a text its capital.

must not panic

import unicode

// The text, with the capital of its first code point. Bytes that don't start with one are kept.
pub spec fn capitalized(text: [u8], has_dotted_i: Bool) -> [u8] {
  opaque

  (first, size) = text.decode_char(0) else return text
  utf8_of(Int(capital_of(first, has_dotted_i))) + text[size..]
}

// Unicode also gives titlecase forms to some numerals and signs, such as ⅷ and ⓐ, which are kept.
pub fn capital_of(point: Char, has_dotted_i: Bool) -> Char {
  if point == 'i' and has_dotted_i { return 'İ' }
  if unicode.is_letter(point) { unicode.title_char(point) } else { point }
}

// Puts a code point's UTF-8 at the start of `bytes`, and returns its size. A Text would allocate.
pub fn put_code_point(edit bytes: [u8; 4], point: Char) -> Size {
  claim result <= 4 and bytes[..result] == utf8_of(Int(point))

  code = Int(point)
  size = point.utf8_size()
  bytes = match size {
    1 => [u8(code), 0, 0, 0]
    2 => [u8(0xc0 + code / 0x40), continuation(code), 0, 0]
    3 => [u8(0xe0 + code / 0x1000), continuation(code / 0x40), continuation(code), 0]
    else => [
      u8(0xf0 + code / 0x4_0000),
      continuation(code / 0x1000),
      continuation(code / 0x40),
      continuation(code),
    ]
  }

  size
}

fn continuation(bits: Size) -> u8 { u8(0x80 + bits % 0x40) }
