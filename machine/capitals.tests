test capital_of {
  'a', false       => 'A'
  'ǆ', false       => 'ǅ'
  'Ǆ', false       => 'ǅ'
  'ᾳ', false       => 'ᾼ'
  '𐐨', false       => '𐐀'
  'ß', false       => 'ß'
  'ﬁ', false       => 'ﬁ'
  'ხ', false       => 'ხ'
  'ⅷ', false       => 'ⅷ'
  'ⓐ', false       => 'ⓐ'
  '\u{345}', false => '\u{345}'
  'i', false       => 'I'
  'i', true        => '\u{130}'
  'ı', true        => 'I'
  'I', true        => 'I'
  'î', true        => 'Î'
}

test "a code point is put as UTF-8" (drawn: Char) {
  point = each(drawn, '\u{7f}', '\u{80}', '\u{7ff}', '\u{800}', '\u{ffff}', '\u{10000}')
  var bytes = [u8(0); 4]
  size = put_code_point(edit bytes, point)
  expect bytes[..size] == "{point}".bytes
}
