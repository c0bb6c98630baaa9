// Each of these neighbors would join to some code point that isn't a base.
fn is_base(point: Char) -> Bool {
  ["a", "\r", "가", "🇳", "क"].all(before => unicode.grapheme_count("{before}{point}") == 2)
    and ["a", "\n", "가", "🇳", "👩"].all(after => unicode.grapheme_count("{point}{after}") == 2)
    and unicode.grapheme_count("{point}{point}\u{301}") == 2
}

fn is_mark(point: Char) -> Bool {
  unicode.grapheme_count("a{point}{point}") == 1
    and unicode.grapheme_count("क{point}क") == 2
    and unicode.grapheme_count("👩{point}👩") == 2
}

test "every base and every mark behaves as one" {
  set_time_limit(120s)
  var misfits = List<Int>()
  for code in 0..0x110000 {
    role = role_of(code)
    if role == special { continue }
    point = Char.of(u32(code)) else continue
    if not (if role == base { is_base(point) } else { is_mark(point) }) { misfits.push(code) }
  }

  expect misfits == []
}

test "the quick way reads every code point back, whatever its size" {
  set_time_limit(120s)
  var misread = List<Int>()
  for code in 0..0x110000 {
    point = Char.of(u32(code)) else continue
    role = role_of(code)
    expected: Size? = if role == base { 3 } else if role == mark { 1 } else { none }
    if last_base("aж{point}") != expected { misread.push(code) }
  }

  expect misread == []
}

test "the letters of living scripts take the quick way" {
  for word in ["axe", "šťit", "меч", "سَيف", "हूँ", "น้ำ", "剣の", "검을", "🗡️"] {
    expect quick_whole_size(word, ' ') == word.size
  }
}

const points: List<Char> = [
  'a', 'ж', '剣', '가', 'क', '👩', '\u{301}', '\u{93e}', '\u{e33}', '\u{fe0f}', '\u{94d}',
  '\u{200d}', '🏽', '🇳', '\r', '\n', '\u{1100}', '\u{1161}', '\u{600}',
]

test "the quick way agrees with Unicode's rules" (picks: List<u8>, is_long: Bool) {
  var text = if is_long { "é" + "\u{301}".repeat(122) } else { "" }
  for pick in picks.first_items(40) {
    // Half of the picks are from the bases and marks alone.
    next = points[Int(pick / 2) % if pick % 2 == 0 { 10 } else { points.size }]
    if quick_whole_size(text, next) is some(size) { expect whole_size(text, "{next}") == size }
    text.push_char(next)
  }
}

test "text that isn't UTF-8 can't be cut" {
  var buffer = [u8(0); 3]
  bytes: [u8] = each([0xff, 'a', 'b', 'c'], ['a', 'b', 'c', 0xff], [0x80, 0x80, 0x80, 0x80])
  expect fit_characters(edit buffer, 0, bytes) fails Damaged {}
}
