fn packed(items: [u64]) -> List<u8> {
  var bytes = List<u8>()
  put_table(edit bytes, items)
  bytes
}

test packed {
  []       => [0]
  [7, 255] => [16, 7, 255]
  [7, 256] => [17, 7, 0, 0, 1]
}

test "a table of any width reads back, and has no other items" (drawn: List<u64>) {
  shift = 8 * each(0..8)
  items = drawn.map(item => item >> shift) + [u64.max_value() >> shift]
  bytes = packed(items) + List.filled(padding, u8(0xff))
  var reader = Reader { bytes, at: 0 }
  found = reader.table()
  expect found.size == items.size and reader.at == bytes.size - padding
  for index, item in items { expect found.bits(bytes, index) == item }
  expect found.bits(bytes, -1) fails Damaged {}
  expect found.bits(bytes, items.size) fails Damaged {}
}

test "a number reads back" (number: Size) {
  var bytes = List<u8>()
  put_number(edit bytes, number)
  var reader = Reader { bytes, at: 0 }
  expect reader.number() == number
  expect reader.byte() fails Damaged {}
}

test "a table that's cut short is refused" {
  bytes = packed(List.filled(20, u64(300)))
  var reader = Reader { bytes: bytes[..each(0..bytes.size)], at: 0 }
  expect reader.table() fails Damaged {}
}
