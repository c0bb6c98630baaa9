fn block_of(names: [Text]) -> List<u8> {
  var writer = Writer.new()
  var tables = Map.of(Section.all, section => (section, List<u64>()))
  tables[:message_names] = names.sorted().map(name => writer.add_string(name))
  writer.finish(tables)
}

test "a name is found at its place in sorted order" (drawn: Set<Text>, other: Text) {
  names = drawn.keys().sorted()
  block = Block.open(block_of(names))
  for name in names + [other] { expect block.find(:message_names, name) == names.find(name) }
  expect block.find(:language_names, other) is none
}

test "a repeated piece is stored once" {
  var writer = Writer.new()
  expect [writer.add("ab"), writer.add("c"), writer.add("ab"), writer.add("d")] == [5, 7, 5, 8]
}

test "a block that's cut short or has a flipped bit is refused" {
  bytes = block_of(["hello", "quit"])
  for at in 0..bytes.size {
    expect Block.open(copy bytes[..at]) fails _
    for bit in 0..8 {
      var flipped = copy bytes
      flipped[at] ^= u8(1) << bit
      match at {
        0..=3 => expect Block.open(flipped) fails :not_a_block
        // Version 3 is a bit away from 2, and there it's the checksum that's wrong.
        4 if bit != 0 => expect Block.open(flipped) fails :unknown_version(_)
        else => expect Block.open(flipped) fails :damaged
      }
    }
  }
}

test "pieces that only have the same checksum are kept apart" {
  (first, second) = ("zepefiva", "feripuro")
  expect crc.crc32c(0, first) == crc.crc32c(0, second)
  var writer = Writer.new()
  expect [writer.add(first), writer.add(second), writer.add(first)] == [5, 13, 5]
}
