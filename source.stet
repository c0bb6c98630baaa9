// The calls that describe a game's languages and messages, and compile them into a block.
//
// Things refer to each other by name, and may be added in any order. `compile` checks them all.

pub module

import ./block/number_styles
import ./block/opcodes
import ./block/category_rules
import ./compiler/drafts { Drafts }
import ./compiler/linker
import ./compiler/mistakes

pub type RuleKind = category_rules.RuleKind
pub type Category = category_rules.Category
pub type Subject = category_rules.Subject
pub type Modulus = category_rules.Modulus
pub type NumberStyle = number_styles.NumberStyle
pub type Grouping = number_styles.Grouping
pub type ParameterKind = opcodes.ParameterKind
pub type Mistake = mistakes.Mistake
pub type Problem = mistakes.Problem
pub type NameKind = mistakes.NameKind
pub type StylePart = mistakes.StylePart

pub type Source {
  internal languages: List<Language> = [],
  internal declarations: List<Declaration> = [],
  internal drafts: Drafts = Drafts(),
}

internal data Language {
  name: Text,
  plurals: List<Rule>,
  fallback: Text?,
  cases: List<Text>,
  genders: List<Text>,
  style: NumberStyle?,
  ordinals: List<Rule>,
  has_dotted_i: Bool,
}

internal data Declaration { name: Text, parameters: List<(Text, ParameterKind)> }

pub fn Source.new() -> Source { Source {} }

// A number has the category of the first of `plurals` that holds, or else `:other`, and `ordinals`
// work the same way. A translation that a language lacks is borrowed from `fallback`, then from
// that language's fallback, and so on. Rules and styles aren't borrowed: without a `style`, numbers
// have ASCII digits, "-", "." and no grouping. With `has_dotted_i`, the capital of an "i" in this
// language's own translations is "İ".
pub fn Source.add_language(
  edit self,
  name: Str,
  take plurals: List<Rule> = [],
  take fallback: Text? = none,
  take cases: List<Text> = [],
  take genders: List<Text> = [],
  take style: NumberStyle? = none,
  take ordinals: List<Rule> = [],
  has_dotted_i: Bool = false,
) {
  @languages.push(Language {
    name,
    plurals,
    fallback,
    cases,
    genders,
    style,
    ordinals,
    has_dotted_i,
  })
}

// Declares a message that the game can ask for. Translations refer to its parameters by name, and
// the game passes its arguments in this order.
pub fn Source.declare(edit self, name: Str, take parameters: List<(Text, ParameterKind)> = []) {
  @declarations.push(Declaration { name, parameters })
}

// Adds one language's wording of a declared message.
pub fn Source.add_message(edit self, language: Str, name: Str, take parts: List<Part>) {
  @drafts.add_message(language, name, parts)
}

// Adds one language's wording of a term: an item's name, or any phrase that messages share. A term
// has one parameter, "count".
pub fn Source.add_term(
  edit self,
  language: Str,
  name: Str,
  take parts: List<Part>,
  take gender: Text? = none,
) {
  @drafts.add_term(language, name, parts, gender)
}

// Returns the block for `parley.Catalog.load`, or fails with the first mistake that it finds. The
// order in which things were added makes no difference to the block.
//
// It frees the translations as it goes. To keep the Source, write `(copy texts).compile()`.
pub fn Source.compile(take self) -> List<u8> fails Mistake { linker.link(self) }

pub data Rule { category: Category, conditions: List<Condition> }

// It may hold any numbers. `compile` refuses it unless `low` and `high` are in order and 0 to 2^56,
// and any modulus is 1 to 2^56.
pub data Condition {
  subject: Subject = :whole,
  modulus: Int?,
  low: Int,
  high: Int,
  is_negated: Bool,
}

// A rule holds when all of its conditions do. For "or", give a category several rules. One that
// tests neither the places nor the fraction never takes a number that has places.
pub fn rule(category: Category, take conditions: List<Condition>) -> Rule {
  Rule { category, conditions }
}

// Holds if the count or a decimal's whole part, without its sign, is from `low` to `high`
// inclusive. With `modulo`, it tests the remainder instead.
pub fn count_in(low: Int, high: Int, modulo: Int? = none) -> Condition {
  Condition { modulus: modulo, low, high, is_negated: false }
}

pub fn count_not_in(low: Int, high: Int, modulo: Int? = none) -> Condition {
  Condition { modulus: modulo, low, high, is_negated: true }
}

// These test the number of places, which is 2 for 1.50 and 0 for a count.
pub fn places_in(low: Int, high: Int, modulo: Int? = none) -> Condition {
  Condition { ..count_in(low, high, modulo), subject: :places }
}

pub fn places_not_in(low: Int, high: Int, modulo: Int? = none) -> Condition {
  Condition { ..count_not_in(low, high, modulo), subject: :places }
}

// These test the fraction's digits as a whole number, which is 50 for 1.50 and 0 for a count.
pub fn fraction_in(low: Int, high: Int, modulo: Int? = none) -> Condition {
  Condition { ..count_in(low, high, modulo), subject: :fraction }
}

pub fn fraction_not_in(low: Int, high: Int, modulo: Int? = none) -> Condition {
  Condition { ..count_not_in(low, high, modulo), subject: :fraction }
}

// A piece of a translation. Make one with the functions below.
pub type Part =
  | text(Text)
  | show(Text)
  | show_ungrouped(Text)
  | name(Noun, Inflection)
  | by_count(Text, Choice<CountKey>)
  | by_ordinal(Text, Choice<CountKey>)
  | by_case(Choice<Text>)
  | by_gender(Noun, Choice<Text>)

pub type Noun = term(Text) | parameter(Text)
pub data Inflection { case: Text? = none, count: Text? = none, capital: Bool = false }
pub data Choice<K> { forms: List<Form<K>>, otherwise: List<Part> }
pub data Form<K> { key: K, parts: List<Part> }
pub type CountKey = exactly(Int) | category(Category)

pub fn text(words: Str) -> Part { :text(words) }

// Writes an argument. A number has the style of the language that this translation is written in.
pub fn show(parameter: Str) -> Part { :show(parameter) }

// Writes a number with no separators, as for a year. The rest of the style still applies.
pub fn show_ungrouped(parameter: Str) -> Part { :show_ungrouped(parameter) }

// Writes a term in `case`. Inside a term, leaving that out passes down the case that it was asked
// for. The term's count is the value of the parameter that `count` names, or else 1. With
// `capital`, a letter at the very start of the term's text takes its titlecase form.
pub fn term(
  name: Str,
  take case: Text? = none,
  take count: Text? = none,
  capital: Bool = false,
) -> Part {
  :name(:term(name), Inflection { case, count, capital })
}

// Like `term`, for the term that the game passed as an item.
pub fn item(
  parameter: Str,
  take case: Text? = none,
  take count: Text? = none,
  capital: Bool = false,
) -> Part {
  :name(:parameter(parameter), Inflection { case, count, capital })
}

// Chooses by a count or a decimal. A form for its exact value beats one for its category, which
// beats `otherwise`, whatever order they're in.
pub fn by_count(count: Str, take forms: List<Form<CountKey>>, take otherwise: List<Part>) -> Part {
  :by_count(count, Choice { forms, otherwise })
}

// Like `by_count`, with the categories of the language's ordinal rules.
pub fn by_ordinal(
  count: Str,
  take forms: List<Form<CountKey>>,
  take otherwise: List<Part>,
) -> Part {
  :by_ordinal(count, Choice { forms, otherwise })
}

pub fn exactly(count: Int, take parts: List<Part>) -> Form<CountKey> {
  Form { key: :exactly(count), parts }
}

// Apart from `:other`, one of the language's own rules for that kind of choice has to name it.
pub fn plural(category: Category, take parts: List<Part>) -> Form<CountKey> {
  Form { key: :category(category), parts }
}

// In a term, chooses by the case that it was asked for.
pub fn by_case(take forms: List<Form<Text>>, take otherwise: List<Part>) -> Part {
  :by_case(Choice { forms, otherwise })
}

// Chooses by the gender of an item or a person.
pub fn by_gender(parameter: Str, take forms: List<Form<Text>>, take otherwise: List<Part>) -> Part {
  :by_gender(:parameter(parameter), Choice { forms, otherwise })
}

pub fn by_term_gender(name: Str, take forms: List<Form<Text>>, take otherwise: List<Part>) -> Part {
  :by_gender(:term(name), Choice { forms, otherwise })
}

// The form for a case or a gender.
pub fn form(name: Str, take parts: List<Part>) -> Form<Text> { Form { key: name, parts } }
