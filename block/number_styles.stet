// A language's way of writing numbers, and the code that it compiles to:
//
//   for each of block/numbers' symbols, a byte that gives a size, and that much UTF-8
//   0 if there's no grouping, or else a byte for each of its three numbers

must only panic explicitly

import ./numbers { GroupSize, Groups, Number, Symbol, symbol_count }
import ./packed { Damaged, Reader }

pub data NumberStyle {
  // From 0 to 9, with one code point for each.
  digits: Text = "0123456789",
  minus: Text = "-",
  mark: Text = ".",
  grouping: Grouping? = none,
}

pub data Grouping {
  separator: Text,
  // The sizes of the rightmost group and of the others.
  rightmost: Int = 3,
  others: Int = 3,
  // The fewest digits that a whole part needs to be grouped.
  starts_at: Int = 4,
}

pub const max_glyph_size = 8

// What a symbol is written as.
pub type Glyph { bytes: [u8; max_glyph_size], size: u8 } where size <= max_glyph_size
  claim is_utf8(@bytes[..@size])

pub fn Glyph.of(text: Str) -> Glyph? {
  claim if result is some(glyph) { glyph.text() == text.bytes }

  if not 1 <= text.size <= max_glyph_size { return none }
  var bytes = [u8(0); max_glyph_size]
  bytes[..text.size].copy_from(text)
  Glyph { bytes, size: u8(text.size) }
}

pub inline fn Glyph.text(self) -> [u8] { @bytes[..@size] }

// A style that's been checked, and is ready to use.
pub data Style { glyphs: [Glyph; symbol_count], groups: Groups? }

// For a language that was given none. It never writes its separator.
pub const plain_style = Style { glyphs: ascii_glyphs(), groups: none }

fn ascii_glyphs() -> [Glyph; symbol_count] {
  var glyphs = [Glyph { bytes: [0; max_glyph_size], size: 0 }; symbol_count]
  for symbol, text in ["0", "1", "2", "3", "4", "5", "6", "7", "8", "9", "-", ".", ","] {
    glyphs[symbol] = Glyph.of(text) else panic("it's one byte")
  }

  glyphs
}

pub spec fn Style.shown(self, number: Number, is_grouped: Bool) -> List<u8> {
  @text_of(number.spelling(if is_grouped { @groups } else { none }))
}

pub spec fn Style.text_of(self, symbols: [Symbol]) -> List<u8> {
  symbols.flat_map(symbol => @glyphs[symbol].text())
}

pub proof fn plain_count_is_decimal(count: Number, is_grouped: Bool) {
  require count.places == 0
  claim plain_style.shown(count, is_grouped) == signed_decimal(count.units)

  plain_digits_are_decimal(max(count.units, -count.units), 0)
}

proof fn plain_digits_are_decimal(whole: Int, room: Int) {
  require whole >= 0, room <= 0
  claim plain_style.text_of(numbers.grouped(whole, room, 0)) == decimal(whole)

  if whole >= 10 { plain_digits_are_decimal(whole / 10, room - 1) }
}

pub fn Style.compile(self) -> List<u8> {
  var code = List<u8>()
  for glyph in @glyphs {
    code.push(glyph.size)
    code.extend(glyph.text())
  }

  match @groups {
    some(sizes) => code.extend([sizes.rightmost, sizes.others, sizes.starts_at])
    none => code.push(0)
  }

  code
}

pub fn Style.read(take code: Reader) -> Style fails Damaged {
  var style = plain_style
  for edit glyph in style.glyphs {
    size = code.byte()
    text = code.slice(size).utf8() else fail Damaged {}
    glyph = Glyph.of(text) else fail Damaged {}
  }

  first = code.byte()
  if first != 0 {
    style.groups = Groups {
      rightmost: group_size(first),
      others: group_size(code.byte()),
      starts_at: group_size(code.byte()),
    }
  }

  style
}

fn group_size(byte: u8) -> GroupSize fails Damaged { GroupSize.of(byte) else fail Damaged {} }

pub const max_text_size = numbers.max_spelling_size * max_glyph_size

// Puts a number at the start of `text`, and returns its size.
pub inline fn Style.put(
  self,
  edit text: [u8; max_text_size],
  number: Number,
  is_grouped: Bool,
) -> Size {
  claim result <= max_text_size and text[..result] == @shown(number, is_grouped)

  var symbols = [numbers.minus; numbers.max_spelling_size], size: Size = 0
  start = number.spell(if is_grouped { @groups } else { none }, edit symbols)
  spelling = symbols[start..]
  for done, symbol in spelling {
    invariant size <= done * max_glyph_size, text[..size] == @text_of(spelling[..done])

    // A copy of a fixed size is quicker, and the next glyph covers what's spare.
    text[size..size + max_glyph_size].copy_from(@glyphs[symbol].bytes)
    size += @glyphs[symbol].size
  }

  size
}
