test "UTF-8 is told from other bytes" {
  edges: List<u8> = [
    0, 0x7f, 0x80, 0x8f, 0x90, 0x9f, 0xa0, 0xbf, 0xc0, 0xc1, 0xc2, 0xdf, 0xe0, 0xe1, 0xed, 0xef,
    0xf0, 0xf1, 0xf4, 0xf5, 0xff,
  ]

  start = "a".repeat(each(0, max_short_size - 4, max_short_size))
  rest = each("".bytes, [0x80], [0x80, 0xbf], [0x80, 0x80, 0x80], "a".bytes, [0x80, 'a'])
  for first in edges {
    for second in edges {
      bytes = concat([start, [first, second], rest])
      expect passes_as_utf8(bytes) == (bytes.utf8() is not none)
    }
  }
}
