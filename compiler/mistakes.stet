// What the compiler refuses, in words for a translator.

import ../block/number_styles { max_glyph_size }
import ../block/opcodes { max_term_depth }
import ../block/category_rules { Category, RuleKind }

// The compiler takes some stack for each, and JavaScript and Wasm can run out before 1,000.
pub const max_choice_depth = 256

pub type NameKind = language | message | term | case | gender | parameter | form

pub table StylePart | words: Str {
  minus             | "the minus sign"
  mark              | "the decimal mark"
  separator         | "the separator"
  rightmost         | "the size of the rightmost group"
  others            | "the size of the other groups"
  starts_at         | "the number of digits at which grouping starts"
}

pub type Problem =
  | unknown(NameKind, Text)
  | repeated(NameKind, Text)
  | not_a_count(Text)
  | not_an_item(Text)
  | has_no_gender(Text)
  | untranslated_term(Text)
  | unnamed_category(RuleKind, Category)
  | case_outside_term
  | circular_fallback
  | circular_term(Text)
  | terms_too_deep
  | choices_too_deep
  | bad_digits
  | bad_symbol_size(StylePart)
  | symbol_holds_digit(StylePart)
  | mark_is_separator
  | bad_grouping(StylePart)
  | backward_range(RuleKind, Int, Int)
  | bad_range_end(RuleKind, Int)
  | bad_divisor(RuleKind, Int)

// `language` and `name` say where the problem is, as far as they apply.
pub data Mistake { language: Text? = none, name: Text? = none, problem: Problem }

// Translations are checked a language at a time, and this picks out the mistake that was added
// first.
pub type Earliest { found: (Size, Mistake)? = none }

pub fn Earliest.new() -> Earliest { Earliest {} }

pub fn Earliest.note(edit self, order: Size, take mistake: Mistake) {
  if @found is some((earlier, _)) and earlier < order { return }
  @found = (order, mistake)
}

pub fn Earliest.check(self) fails Mistake {
  if @found is some((_, mistake)) { fail mistake }
}

pub Problem is Shown {
  fn text(self) -> Text {
    match self {
      :unknown(kind, name) => "there's no {kind.name} \"{name}\""
      :repeated(kind, name) => "the {kind.name} \"{name}\" is given twice"
      :not_a_count(name) => "the parameter \"{name}\" isn't a count"
      :not_an_item(name) => "the parameter \"{name}\" isn't an item"
      :has_no_gender(name) => "the parameter \"{name}\" isn't an item or a person"
      :untranslated_term(name) => "neither this language nor a fallback has the term \"{name}\""
      :unnamed_category(kind, category) => "there's a form for \"{category.name}\", "
        + "which none of this language's {kind.name} rules names"
      :case_outside_term => "only a term can choose by case"
      :circular_fallback => "its fallbacks go round in a circle"
      :circular_term(name) => "the term \"{name}\" contains itself"
      :terms_too_deep => "terms are nested more than {max_term_depth} deep"
      :choices_too_deep => "choices are nested more than {max_choice_depth} deep"
      :bad_digits => "the digits aren't ten different code points"
      :bad_symbol_size(part) => "{part.words} isn't 1 to {max_glyph_size} bytes"
      :symbol_holds_digit(part) => "{part.words} holds a digit"
      :mark_is_separator => "the decimal mark and the separator are the same"
      :bad_grouping(part) => "{part.words} isn't 1 to 9"
      :backward_range(kind, low, high) =>
        "one of its {kind.name} rules has the range {low} to {high}, "
          + "whose low end is above its high one"
      :bad_range_end(kind, end) =>
        "one of its {kind.name} rules has a range that ends at {end}, which isn't 0 to 2^56"
      :bad_divisor(kind, divisor) =>
        "one of its {kind.name} rules has the divisor {divisor}, which isn't 1 to 2^56"
    }
  }
}

pub Mistake is Shown {
  fn text(self) -> Text {
    var place = ""
    if @language is some(language) { place.add("{language}: ") }
    if @name is some(name) { place.add("{name}: ") }
    "{place}{@problem}"
  }
}
