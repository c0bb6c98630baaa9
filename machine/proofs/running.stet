// The machine's state, in the terms of machine/reading.

part of parley

spec fn Machine.call(self) -> Call {
  Call { catalog: @catalog, player: @player.id, arguments: @arguments }
}

spec fn Machine.reading(self, output: Output) -> Reading {
  Reading {
    said: output.given,
    terms: max_terms - @terms_left,
    steps: max_steps - @steps_left,
    remembered: if @category_cache is some(cache) { cache.queries[..cache.size] } else { [] },
    borrowed: @borrowed,
    wants_capital: @wants_capital,
  }.mark(@marks)
}

spec fn Catalog.has(self, language: Language) -> Bool {
  language.id < @languages.size and identical(@languages[language.id], language)
}

// The rest of a routine, after an instruction has led to `next`.
spec fn Call.go_on(self, frame: Frame, next: (Frame, Reading)?) -> Reading? {
  (then, reading) = try next
  @steps(Frame { ..frame, at: then.at, count: then.count }, reading)
}

// The machine may fail only where this is false.
spec fn is_writable(reading: Reading?) -> Bool { reading is some(found) and found.is_writable() }
