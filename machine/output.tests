import unicode

fn cut(pieces: [Str], room: Size) -> Text {
  var buffer = List.filled(room, u8(0)), output = Output(buffer)
  for piece in pieces { output.write(edit buffer, piece) }
  kept = output.finish(edit buffer)
  expect output.full_size == pieces.sum(piece => piece.size)
  expect buffer[kept..].all(byte => byte == 0)
  buffer[..kept].utf8() else panic("a code point was split")
}

test cut {
  ["ab", "cd"], 4           => "abcd"
  ["ab", "cd"], 3           => "abc"
  ["ab", "cd"], 0           => ""
  ["a剣"], 3                => "a"
  ["a剣b"], 4               => "a剣"
  ["cafe", "\u{301}"], 4    => "caf"
  ["🇳🇿🇮🇸"], 15              => "🇳🇿"
  ["a👩\u{200d}", "🚀"], 11 => "a"
}

// Each of Unicode's ways of joining code points is here.
const code_points: List<Text> = [
  "a",
  "é",
  "剣",
  "\u{301}",
  "\u{200d}",
  "👩",
  "🏽",
  "🇳",
  "\r",
  "\n",
  "\u{1100}",
  "\u{1161}",
  "क",
  "\u{94d}",
  "\u{600}",
]

test "a cut keeps as many whole characters as fit" (picks: List<u8>) {
  pieces = picks.first_items(16).map(pick => code_points[Int(pick) % code_points.size][..])
  whole = pieces.join("")
  for room in 0..=whole.size + 1 {
    var expected = ""
    for character in unicode.graphemes(whole) {
      if expected.size + character.size > room { break }
      expected.add(character)
    }

    expect cut(pieces, room) == expected
    expect cut([whole], room) == expected
  }
}

test "a character too long to examine is left out rather than split" {
  longest = "é" + "\u{301}".repeat(125)
  expect cut(["a", longest, "剣"], longest.size + 3) == "a" + longest
  expect cut(["a", longest, "\u{301}", "z"], longest.size + 3) == "a"
  expect cut(["a", longest, "\u{301}", "yz"], longest.size + 4) == "a{longest}\u{301}y"
}

test "so is one that only Unicode's own rules can measure" {
  joined = "👩" + "\u{200d}👩".repeat(36)
  expect cut(["a", joined, "\u{200d}👩"], joined.size + 1) == "a"
  expect cut(["a", joined, "yz"], joined.size + 2) == "a{joined}y"
}

test "a number is written in decimal, whole or not at all" (drawn: Int) {
  power = 10.pow(each(0..10))
  number = each(drawn, drawn % power, power - 1, power, -1, Int.min_value(), Int.max_value())
  digits = "{number}"
  for room in 0..=21 {
    var buffer = List.filled(room, u8('.')), output = Output(buffer)
    output.write_plain_count(edit buffer, number)
    expect output.full_size == digits.size
    written = output.finish(edit buffer)
    if room < digits.size {
      expect written == 0 and buffer == List.filled(room, u8(0))
    } else {
      expect written == digits.size and buffer == digits.pad_end(room, '.').bytes
    }
  }
}

test "a capital is measured and cut by its own size" {
  (small, capital) = each(("ı", "I"), ("i", "İ"), ("ɐ", "Ɐ"), ("ⱥ", "Ⱥ"), ("𐐨", "𐐀"))
  rest = each("", "x", "\u{301}x")
  for room in 0..=8 {
    var buffer = List.filled(room, u8('.')), expected = List.filled(room, u8('.'))
    var plain = Output(expected)
    plain.write(edit expected, capital + rest)
    output = Output(buffer).with_capitalized(edit buffer, small + rest, has_dotted_i: true)
    expect output.finish(edit buffer) == plain.finish(edit expected)
    expect buffer == expected and output.full_size == plain.full_size
  }
}
