// Remembers where a text's numbers are, so that a cut leaves each one whole or not at all.

must not panic

import unicode

// From `start` up to `end`, in bytes of the text.
pub data Span { start: Size, end: Size }

inline fn Span.is_split_at(self, at: Size) -> Bool { @start < at < @end }

// Formatting can't allocate, so all but the last number share one span.
pub type NumberSpans {
  earlier: Span = Span { start: 1 << 56, end: 0 },
  last: Span = Span { start: 0, end: 0 },
}

pub inline fn NumberSpans.new() -> NumberSpans { NumberSpans {} }

// A cut that's outside both spans is outside this stretch too.
pub spec fn NumberSpans.covers(self, start: Int, end: Int) -> Bool {
  end <= start
    or (@earlier.start <= start and end <= @earlier.end)
    or (@last.start == start and end == @last.end)
}

// The numbers are in order, and end by `size`.
pub spec fn NumberSpans.are_within(self, size: Int) -> Bool {
  @earlier.end <= @last.end <= size and (@last.end == 0 or @earlier.start <= @last.start)
}

pub inline fn NumberSpans.add(edit self, number: Span) {
  @earlier = Span { start: min(@earlier.start, number.start), end: @last.end }
  @last = number
}

// `kept` is text that was cut between characters. Returns how much of it splits no number either,
// and zeroes the rest.
pub inline fn NumberSpans.trim(self, edit kept: [u8]) -> Size {
  proved require is_utf8(kept), @are_within(1 << 56)
  claim @trims(old kept, kept, result)

  if kept.size >= @last.end { return kept.size }
  trim_before(self, edit kept)
}

pub spec fn NumberSpans.trims(self, before: [u8], after: [u8], size: Int) -> Bool {
  0 <= size <= before.size
    and after.size == before.size
    and after[..size] == before[..size]
    and is_utf8(before[..size])
    and (every at in size..after.size { after[at] == 0 })
    and not @earlier.start < size < @earlier.end
    and not @last.start < size < @last.end
}

fn trim_before(numbers: NumberSpans, edit kept: [u8]) -> Size {
  proved require is_utf8(kept), numbers.are_within(1 << 56)
  claim numbers.trims(old kept, kept, result)

  text = kept.utf8() else panic("a cut is UTF-8")
  var size = text.size
  if numbers.last.is_split_at(size) { size = unicode.grapheme_start(text, numbers.last.start) }

  // This takes a character that spans two numbers, as when a style's digits are accents.
  if numbers.earlier.is_split_at(size) {
    size = unicode.grapheme_start(text, numbers.earlier.start)
  }

  kept[size..].fill(0)
  size
}
