// Loads blocks of about a megabyte that were forged to be costly, and limits the time and memory
// that they take. Each has a good checksum.

import parley { Catalog }
import ../block/layout { Section, Writer }
import ../block/number_styles { plain_style }
import ../block/category_rules { Condition, Rule }
import ./support/usage { Usage }

// Each takes under a tenth of this, and one whose cost grew with the square of its size would take
// minutes.
const max_cpu_time = 2s
const max_peak_memory = 150_000_000

// Has a language for each of `names`, whose rules are at the same index of `rules`. In version 3,
// those are its ordinal rules too.
fn finish(
  take writer: Writer,
  take names: List<u64>,
  take rules: List<u64>,
  case_count: Size = 0,
  style: u64 = 0,
) -> List<u8> {
  var tables = Map.of(Section.all, section => (section, List<u64>()))
  tables[:case_names] = List.filled(case_count, u64(0))
  tables[:case_slots] = List.filled(case_count * names.size, u64(0))
  tables[:styles] = List.filled(names.size, style)
  tables[:ordinal_rules] = rules
  tables[:language_names] = names
  tables[:plural_rules] = rules
  writer.finish(tables)
}

fn short_names(edit writer: Writer, count: Size) -> List<u64> {
  List.filled_by(count, index => writer.add_string(u32(index).be_bytes()[1..]))
}

// None of these ever holds, and they have the longest period that a table can.
fn slow_rules(count: Size, seed: Size = 0) -> List<u8> {
  conditions = [200, 199].map(modulus => Condition {
    modulus,
    low: 200 + seed,
    high: 200 + seed,
    is_negated: false,
  })

  category_rules.compile(List.filled(count, Rule { category: :one, conditions }))
}

fn sharing_rules(language_count: Size, code: [u8], case_count: Size = 0) -> List<u8> {
  var writer = Writer()
  rules = List.filled(language_count, writer.add(code))
  names = short_names(edit writer, language_count)
  finish(writer, names, rules, case_count)
}

fn with_styles_and_ordinals(language_count: Size, code: [u8]) -> List<u8> {
  var writer = Writer(version: 3)
  style = writer.add(plain_style.compile())
  rules = List.filled(language_count, writer.add(code))
  names = short_names(edit writer, language_count)
  finish(writer, names, rules, style: style)
}

fn with_one_name(language_count: Size) -> List<u8> {
  var writer = Writer()
  names = List.filled(language_count, writer.add_string("a"))
  rules = List.filled(language_count, writer.add(slow_rules(0)))
  finish(writer, names, rules)
}

// Each name is the size of half the block, and they rise.
fn with_overlapping_names(language_count: Size) -> List<u8> {
  var writer = Writer()
  rules = List.filled(language_count, writer.add(slow_rules(0)))
  size_of_name: List<u8> = [0x80, 0x80, 0x20]
  start = writer.add(size_of_name.repeat(170_000) + [u8(0xff)].repeat(525_000))
  names = List.filled_by(language_count, index => start + u64(3 * index))
  finish(writer, names, rules)
}

fn with_own_rules(language_count: Size, rule_count: Size) -> List<u8> {
  var writer = Writer()
  rules = List.filled_by(language_count, index => writer.add(slow_rules(rule_count, index)))
  names = short_names(edit writer, language_count)
  finish(writer, names, rules)
}

// Wherever in the pattern a language's rules start, they read alike.
fn with_overlapping_rules(language_count: Size, pattern: [u8]) -> List<u8> {
  var writer = Writer()
  start = writer.add(pattern.repeat(600_000 / pattern.size))
  rules = List.filled_by(language_count, index => start + u64(index * pattern.size))
  names = short_names(edit writer, language_count)
  finish(writer, names, rules)
}

fn check(title: Str, expected: Str, take block: List<u8>) {
  size = block.size
  start = Usage.so_far().cpu_time
  var outcome = "it loads"
  _ = Catalog.load(block) catch error { outcome = "{error}" }
  spent = Usage.so_far().cpu_time - start
  peak = Usage.so_far().peak_memory
  Console.print("{title}, in {size} bytes: {outcome}, in {spent}, and the peak is now {peak} bytes")
  if outcome != expected { panic("expected: {expected}") }
  if spent > max_cpu_time or peak > max_peak_memory { panic("that's too costly") }
}

fn main() {
  (loads, refused) = ("it loads", "the block is damaged")
  check("500,000 languages of one name", refused, with_one_name(500_000))
  check("names that overlap", refused, with_overlapping_names(100_000))
  check("a language for each 8 bytes", loads, sharing_rules(125_000, slow_rules(0)))
  check("a case for each byte", loads, sharing_rules(1000, slow_rules(0), case_count: 1000))
  check("20,000 languages share 4,000 rules", loads, sharing_rules(20_000, slow_rules(4000)))
  check("20,000 share 50,000", loads, sharing_rules(20_000, slow_rules(50_000)))
  check("each has its own rules", loads, with_own_rules(1000, 50))
  check("short rules that overlap", refused, with_overlapping_rules(60_000, [0]))
  check("long rules that overlap", refused, with_overlapping_rules(50_000, [1, 0, 0xff, 0x7f]))
  check("many rules that overlap", refused, with_overlapping_rules(50_000, [
    0, 0, 1, 0, 0xff, 0x7f, 0,
  ]))

  small_slots = List.filled(256, u8(0))
  empty_rules = small_slots + [0xa0, 0xc2, 0x1e] + List.filled(1_000_000, u8(0))
  check("500,000 empty rules", loads, sharing_rules(1, empty_rules))
  check("the same as ordinal rules too", loads, with_styles_and_ordinals(1, empty_rules))
  check("a style for each 10 bytes", loads, with_styles_and_ordinals(100_000, slow_rules(4000)))
  check(
    "more rules than bytes",
    refused,
    sharing_rules(1, small_slots + [0xff, 0xff, 0xff, 0xff, 0x7f]),
  )
}
