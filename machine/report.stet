// Gathers the fallbacks that a call used into its Report.

part of parley

inline fn Machine.report(self, output: Output, edit buffer: [u8], language: Language) -> Report {
  spec answer = Answer { player: @player.id, written_in: language.id, whole: @reading(output) }
  proved require output.is_in(buffer)
  claim result.describes(buffer, output.original)
  claim @catalog.delivers(answer, result, buffer, output.original)

  written = output.finish(edit buffer)
  if (@marks % (1 << opcodes.mark_bits)) == 0 and @borrowed is none and language.id == @player.id {
    return Report { written, full_size: output.full_size, fallback: Fallback {} }
  }

  fallback = Fallback {
    message_from: @catalog.lender(language.id, @player.id),
    term_from: @borrowed.map(((term, lender)) => @catalog.borrowed_term(term, lender)),
    default_plural: (@marks & opcodes.plural_mark) != 0,
    default_case: (@marks & opcodes.case_mark) != 0,
    default_gender: (@marks & opcodes.gender_mark) != 0,
  }

  Report { written, full_size: output.full_size, fallback }
}

inline fn Machine.mark(edit self, entry: u64) {
  claim every output: Output { @reading(output) == (old self).reading(output).mark(entry) }

  @marks |= entry
}

inline fn Catalog.lender(self, written_in: Size, player: Size) -> LanguageId? {
  if written_in == player { none } else { LanguageId { id: @id_at(written_in) } }
}

inline fn Catalog.borrowed_term(self, term: Size, lender: Size) -> (TermId, LanguageId) {
  (TermId { id: @id_at(term) }, LanguageId { id: @id_at(lender) })
}
