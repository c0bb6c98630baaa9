// Repeats each costly kind of part, in languages whose rules are from short to very long. A call of
// 100,000 parts has to succeed, one of far more has to fail, and neither may take long.

import parley { Argument, Catalog }
import parley/source {
  Grouping, NumberStyle, ParameterKind, Part, Rule, Source, by_count, by_ordinal, by_term_gender,
  count_in, exactly, fraction_in, plural, rule, show, term, text,
}
import ../block/layout { Section, Writer }
import ../block/packed
import ../block/category_rules
import ../block/version1_opcodes { Version1Opcode }
import ./support/usage { Usage }

// Each takes about a fifth of this at most.
const max_cpu_time = 1s

// Every condition has to be tested, and the rule then fails at its last.
fn slow_rules(size: Size) -> List<Rule> {
  holding = List.filled_by(size - 1, index => count_in(0, 1 << 56, modulo: 1_000_003 + index))
  [rule(:one, holding + [fraction_in(99, 99)])]
}

fn add_language(edit texts: Source, name: Str, rule_size: Size, take fallback: Text? = none) {
  grouping = Grouping { separator: "🇿🇿", rightmost: 1, others: 1, starts_at: 1 }
  style = NumberStyle { digits: "𝟘𝟙𝟚𝟛𝟜𝟝𝟞𝟟𝟠𝟡", minus: "🇳🇳", grouping }
  rules = slow_rules(rule_size)
  texts.add_language(name, rules, fallback, style: style, ordinals: rules)
}

type Kind = words | number | plural_choice | ordinal_choice | exact_choice | gender_choice

fn part_of(kind: Kind, parameter: Str) -> Part {
  match kind {
    :words => text("x".repeat(100))
    :number => show(parameter)
    :plural_choice => by_count(parameter, [plural(:one, [])], [])
    :ordinal_choice => by_ordinal(parameter, [plural(:one, [])], [])
    :exact_choice => by_count(parameter, List.filled_by(8, at => exactly(100 + at, [])), [])
    :gender_choice => by_term_gender("noun", [], [])
  }
}

// Its message takes a count and a decimal, and may write the terms "noun" and "inner".
fn game(rule_size: Size, take parts: List<Part>, take inner: List<Part> = []) -> List<u8> {
  var texts = Source()
  add_language(edit texts, "English", rule_size)
  texts.add_term("English", "noun", [by_count("count", [plural(:one, [])], [text("s")])])
  texts.add_term("English", "inner", inner)
  texts.declare("all", [("0", :count), ("1", :decimal)])
  texts.add_message("English", "all", parts)
  texts.compile()
}

fn by_turns(size: Size, part: fn(Str) -> Part) -> List<Part> {
  List.filled_by(size, index => part("{index % 2}"))
}

// Each language of a chain has one term, and the message gives them all each of its counts in turn.
fn chain(language_count: Size, rule_size: Size, parameter_count: Size) -> List<u8> {
  var texts = Source()
  for index in 0..language_count {
    add_language(edit texts, "{index}", rule_size, if index > 0 { "{index - 1}" } else { none })
    texts.add_term("{index}", "{index}", [part_of(:plural_choice, "count")])
  }

  add_language(edit texts, "English", 1, "{language_count - 1}")
  texts.declare("all", List.filled_by(parameter_count, index => ("{index}", ParameterKind.count)))
  texts.add_message("English", "all", List.filled_by(10_000, index => {
    term("{index % language_count}", count: "{index / language_count % parameter_count}")
  }))

  texts.compile()
}

// Each of its choices takes as many steps as one can, and is by the next of its counts.
fn forgetful(rule_size: Size, parameter_count: Size) -> List<u8> {
  var texts = Source()
  add_language(edit texts, "English", rule_size)
  texts.declare("all", List.filled_by(parameter_count, index => ("{index}", ParameterKind.count)))
  choices = List.filled_by(99_999, index => {
    by_count("{index % parameter_count}", [exactly(99, []), plural(:other, [])], [])
  })

  texts.add_message("English", "all", choices + [text("x".repeat(10_000_000))])
  texts.compile()
}

fn encode(opcode: Version1Opcode, operands: [u8] = []) -> List<u8> {
  concat([[u8(Int(opcode))], operands])
}

// These are operands of version 1. The block below has one language and one term.
const only_language: u8 = 0
const only_term: u8 = 0
const no_feature: u8 = 0
const own_count: u8 = 1
const first_argument: u8 = 2

// Its message gives its count to a term so many times. The term is one instruction, repeated.
fn version1(rule_size: Size, instruction: [u8], repeats: Size, times: Size) -> List<u8> {
  never_holds = category_rules.Condition { modulus: 1_000_003, low: 0, high: 0, is_negated: false }
  rules = List.filled(rule_size, category_rules.Rule { category: :one, conditions: [never_holds] })
  call_term = encode(:call_term, [only_term, first_argument, no_feature])
  message_code = concat([[only_language], call_term.repeat(times), encode(:end)])
  term_code = concat([[only_language, no_feature], instruction.repeat(repeats), encode(:end)])
  var writer = Writer(version: 1), tables = Map.of(Section.all, section => (section, List<u64>()))
  tables[:language_names] = [writer.add_string("English")]
  tables[:message_names] = [writer.add_string("all")]
  tables[:term_names] = [writer.add_string("inner")]
  tables[:plural_rules] = [writer.add(category_rules.compile(rules))]
  tables[:signatures] = [writer.add_string([u8(Int(ParameterKind.count))])]
  tables[:message_code] = [writer.add(message_code)]
  tables[:term_code] = [writer.add(term_code)]
  writer.finish(tables)
}

// Returns a name for each, and its bytes. The text is the longest that there can be, and all
// damaged.
fn version1_instructions() -> List<(Text, List<u8>)> {
  var choice = encode(:by_count, [own_count])
  packed.put_table(edit choice, [])
  packed.put_table(edit choice, [0, 0])
  longest_text_opcode = u8.max_value()
  words = concat([[longest_text_opcode], List.filled(version1_opcodes.max_text_size, u8(0x80))])
  [("number", encode(:write_count, [own_count])), ("plural_choice", choice), ("words", words)]
}

fn check(title: Str, is_within_limit: Bool, take block: List<u8>, arguments: [Argument]) {
  catalog = Catalog.load(block)
  (language, message) = (catalog.language("English"), catalog.message("all"))
  for room in [0, 10, 100_000] {
    var buffer = List.filled(room, u8(0)), has_succeeded = true
    start = Usage.so_far().cpu_time
    _ = catalog.format(language, message, arguments, edit buffer) catch :too_long {
      has_succeeded = false
    }

    spent = Usage.so_far().cpu_time - start
    Console.print("{title}, in {room} bytes: succeeds is {has_succeeded}, in {spent}")
    if spent > max_cpu_time { panic("that's too slow") }
    if has_succeeded != is_within_limit { panic("that's the wrong answer") }
  }
}

fn main() {
  // No table gives their categories, and the decimal has the longest text that a number can.
  both: [Argument; 2] = [:count(Int.max_value()), :decimal(Int.min_value(), 1)]
  for rule_size in [1, 30, 62, 1000, 100_000] {
    for kind in Kind.all {
      title = "{kind.name} with {rule_size} conditions"
      parts = by_turns(100_000, name => part_of(kind, name))
      check("100,000 of {title}", true, game(rule_size, parts), both)

      // Showing the count keeps the compiler from turning the term into a table.
      inner = List.filled(100_000, part_of(kind, "count")) + [show("count")]
      outer = List.filled(9999, term("inner", count: "1", capital: true))
      check("a billion of {title}", false, game(rule_size, outer, inner), both)
    }

    nouns = by_turns(10_000, name => term("noun", count: name))
    check("10,000 terms with {rule_size} conditions", true, game(rule_size, nouns), both)
    for (name, instruction) in version1_instructions() {
      title = "version 1's {name} with {rule_size} rules"
      check("100,000 of {title}", true, version1(rule_size, instruction, 9, 10_000), both[..1])
      check(
        "a billion of {title}",
        false,
        version1(rule_size, instruction, 100_000, 9999),
        both[..1],
      )
    }
  }

  counts = List.filled_by(16, index => Argument.count(Int.max_value() - index))
  check("4 languages with long rules", true, chain(4, 20_000, counts.size), counts)
  check("200 languages with short rules", true, chain(200, 126, counts.size), counts)

  // These are the longest rules that no 100,000 parts are stopped by.
  many = List.filled_by(200, index => Argument.count(Int.max_value() - index))
  check("too many answers to remember", true, forgetful(126, many.size), many)

  // This has few parts, but would take seconds.
  check("20 languages with long rules", false, chain(20, 100_000, counts.size), counts)
}
