// Checks a language's number style, so that its numbers can only be read one way.

import ../block/number_styles { Glyph, NumberStyle, Style, plain_style }
import ../block/numbers { GroupSize, Groups }
import ./mistakes { Problem, StylePart }

pub fn check(given: NumberStyle) -> Style fails Problem {
  digits = given.digits.char_list()
  if digits.size != 10 or Set.of(digits).size != 10 { fail :bad_digits }
  var style = plain_style
  for value, digit in digits {
    style.glyphs[value] = Glyph.of("{digit}") else panic("a code point is 1 to 4 bytes")
  }

  style.glyphs[numbers.minus] = glyph(:minus, given.minus, digits)
  style.glyphs[numbers.mark] = glyph(:mark, given.mark, digits)
  grouping = given.grouping else return style
  style.glyphs[numbers.separator] = glyph(:separator, grouping.separator, digits)
  if grouping.separator == given.mark { fail :mark_is_separator }
  style.groups = Groups {
    rightmost: group_size(:rightmost, grouping.rightmost),
    others: group_size(:others, grouping.others),
    starts_at: group_size(:starts_at, grouping.starts_at),
  }

  style
}

fn glyph(part: StylePart, text: Str, digits: [Char]) -> Glyph fails Problem {
  found = Glyph.of(text) else fail :bad_symbol_size(part)
  if text.chars.any(point => digits.has(point)) { fail :symbol_holds_digit(part) }
  found
}

fn group_size(part: StylePart, size: Int) -> GroupSize fails Problem {
  GroupSize.of(size) else fail :bad_grouping(part)
}
