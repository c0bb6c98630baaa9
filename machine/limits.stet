// Limits how many terms one call writes, and how many steps it takes.

part of parley

// Terms that each repeat the next could otherwise keep one call busy for months.
const max_terms = 10_000

type TermCount = Int where 0 <= it <= max_terms

// This keeps a call to a tenth or two of a second. A part takes at most 4 steps, and text one more
// for each 252 bytes, so 100,000 parts and 10 MB take under 442,000. The rest is for long rules.
const max_steps = 750_000

type StepCount = Int where 0 <= it <= max_steps

// Comes before so many terms are written.
inline fn Machine.count_terms(edit self, count: u8) fails FormatError {
  if count > @terms_left { fail :too_long }
  @terms_left -= count
}

// Comes before so many steps are taken.
inline fn Machine.count_steps(edit self, count: Size) fails FormatError {
  if count > @steps_left { fail :too_long }
  @steps_left -= count
}
