import ../source { Source, count_in, rule }

test "rules get a table for large counts only until they add up to 64 KB" {
  has_ordinals = each(false, true)
  var texts = Source()
  for index in 0..300 {
    plurals = [rule(:one, [count_in(0, 1000 + index, modulo: 10)])].list()

    // These don't count toward the plural rules' 64 KB.
    ordinals = [rule(:one, [count_in(0, 2000 + index)])].list()
    texts.add_language(
      index.zero_pad(3),
      plurals,
      ordinals: if has_ordinals { ordinals } else { [] },
    )
  }

  block = Block.open(texts.compile())
  var size = 0
  for language in read_all(block) {
    start = block.item(:plural_rules, language.id)
    var code = Reader { bytes: block.bytes, at: start }
    has_table = language.plurals != Frozen.of(RuleSet.read(edit code))
    size += code.at - start
    expect has_table == (size <= 65_536)
  }

  expect size > 65_536
}
