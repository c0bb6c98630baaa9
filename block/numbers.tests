fn spelled(units: Int, places: Places, sizes: (GroupSize, GroupSize, GroupSize)?) -> Text {
  groups = sizes.map(((rightmost, others, starts_at)) => Groups { rightmost, others, starts_at })
  var symbols = [minus; max_spelling_size]
  start = Number { units, places }.spell(groups, edit symbols)
  symbols[start..].map(symbol => "0123456789-.,"[symbol]).utf8_lossy()
}

test spelled {
  0, 0, none                    => "0"
  0, 2, (1, 1, 1)               => "0.00"
  -5, 3, none                   => "-0.005"
  999, 0, (3, 3, 1)             => "999"
  -1000, 0, (3, 3, 4)           => "-1,000"
  9999, 0, (3, 3, 5)            => "9999"
  10_000, 0, (3, 3, 5)          => "10,000"
  1_234_567, 0, (3, 2, 4)       => "12,34,567"
  123_456_789, 5, (3, 3, 5)     => "1234.56789"
  Int.max_value(), 9, (9, 9, 9) => "9,223372036.854775807"
  Int.min_value(), 0, none      => "-9223372036854775808"
  Int.min_value(), 0, (1, 1, 1) => "-9,2,2,3,3,7,2,0,3,6,8,5,4,7,7,5,8,0,8"
}
