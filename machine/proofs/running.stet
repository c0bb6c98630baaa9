// The machine's state, in the terms of machine/reading.

part of parley

spec fn Machine.call(self) -> Call {
  Call { catalog: @catalog, player: @player.id, arguments: @arguments }
}

spec fn Machine.reading(self, output: Output) -> Reading {
  Reading {
    said: output.given,
    terms: max_terms - @terms_left,
    steps: max_steps - @steps_left,
    remembered: if @category_cache is some(cache) { cache.queries[..cache.size] } else { [] },
    borrowed: @borrowed,
    wants_capital: @wants_capital,
  }.mark(@marks)
}

spec fn Catalog.has(self, language: Language) -> Bool {
  language.id < @languages.size and identical(@languages[language.id], language)
}

spec fn Routine.frame(self, at: Int) -> Frame {
  Frame { at, language: @language.id, count: @count, case: @case, depth: @depth }
}

// The player's language and the routine's are both the catalog's.
spec fn Machine.knows(self, routine: Routine) -> Bool {
  @catalog.has(@player) and @catalog.has(routine.language)
}

// Only a general routine would notice that a capital is wanted.
spec fn Machine.can_write_in(self, routine: Routine) -> Bool {
  routine.is_general or not @wants_capital
}

// The rest of a routine, after an instruction has led to `next`.
spec fn Call.go_on(self, frame: Frame, next: (Frame, Reading)?) -> Reading? {
  (then, reading) = try next
  @steps(Frame { ..frame, at: then.at, count: then.count }, reading)
}

// The machine may fail only where this is false.
spec fn is_writable(reading: Reading?) -> Bool { reading is some(found) and found.is_writable() }
