// Remembers where a text's numbers are, so that a cut leaves each one whole or not at all.

must not panic

import unicode

// From `start` up to `end`, in bytes of the text.
pub data Span { start: Size, end: Size }

inline fn Span.is_split_at(self, at: Size) -> Bool { @start < at < @end }

// No text is longer, so a span that starts here is empty until a number moves its start back.
const max_text_size: Size = 1 << 56

// Formatting can't allocate, so all but the last number share one span.
pub type NumberSpans {
  earlier: Span = Span { start: max_text_size, end: 0 },
  last: Span = Span { start: 0, end: 0 },
}

pub inline fn NumberSpans.new() -> NumberSpans { NumberSpans {} }

// A cut that's outside both spans is outside this stretch too.
pub spec fn NumberSpans.covers(self, start: Int, end: Int) -> Bool {
  end <= start
    or (@earlier.start <= start and end <= @earlier.end)
    or (@last.start == start and end == @last.end)
}

// The numbers are in order, and end by `size`.
pub spec fn NumberSpans.are_within(self, size: Int) -> Bool {
  @earlier.end <= @last.end <= size and (@last.end == 0 or @earlier.start <= @last.start)
}

pub inline fn NumberSpans.add(edit self, number: Span) {
  @earlier = Span { start: min(@earlier.start, number.start), end: @last.end }
  @last = number
}

// `fitted` is the whole characters that the buffer had room for. Returns how much of that to keep
// so that no number is split, and zeroes the rest.
pub inline fn NumberSpans.cut(self, edit fitted: [u8]) -> Size {
  proved require is_utf8(fitted), @are_within(max_text_size)
  claim @is_cut_around(old fitted, fitted, result)

  if fitted.size >= @last.end { return fitted.size }
  cut_before_number(self, edit fitted)
}

pub spec fn NumberSpans.is_cut_around(self, before: [u8], after: [u8], size: Int) -> Bool {
  0 <= size <= before.size
    and after.size == before.size
    and after[..size] == before[..size]
    and is_utf8(before[..size])
    and (every at in size..after.size { after[at] == 0 })
    and not @earlier.start < size < @earlier.end
    and not @last.start < size < @last.end
}

// This is apart so that only the test above is inlined.
fn cut_before_number(numbers: NumberSpans, edit fitted: [u8]) -> Size {
  proved require is_utf8(fitted), numbers.are_within(max_text_size)
  claim numbers.is_cut_around(old fitted, fitted, result)

  text = fitted.utf8() else panic("what fitted is UTF-8")
  var size = text.size
  if numbers.last.is_split_at(size) { size = unicode.grapheme_start(text, numbers.last.start) }

  // This takes a character that spans two numbers, as when a style's digits are accents.
  if numbers.earlier.is_split_at(size) {
    size = unicode.grapheme_start(text, numbers.earlier.start)
  }

  fitted[size..].fill(0)
  size
}
