# parley
A small machine that formats a game's translated messages. You describe languages, messages and shared terms by calls, and compile them into one block of bytecode. Formatting chooses plural, ordinal, gender and case forms through jump tables, shows numbers as each language does, and writes straight into your buffer.

Add it with `stet add DIR games/parley`, where DIR is this folder.

```stet
import games/parley { Catalog }
import games/parley/source {
  Grouping, NumberStyle, Source, by_count, by_ordinal, count_in, count_not_in, exactly, item,
  plural, rule, show, text,
}

fn compile() -> List<u8> {
  var texts = Source()
  style = NumberStyle { grouping: Grouping { separator: "," } }
  not_teen = count_not_in(11, 13, modulo: 100)
  texts.add_language("English", [rule(:one, [count_in(1, 1)])], style: style, ordinals: [
    rule(:one, [count_in(1, 1, modulo: 10), not_teen]),
    rule(:two, [count_in(2, 2, modulo: 10), not_teen]),
    rule(:few, [count_in(3, 3, modulo: 10), not_teen]),
  ])
  texts.add_language("Velmic", [rule(:one, [count_in(1, 1, modulo: 10)])], fallback: "English")

  axe = by_count("count", [plural(:one, [text("axe")])], otherwise: [text("axes")])
  texts.add_term("English", "axe", [axe])

  texts.declare("found", [("n", :count), ("what", :item)])
  amount = by_count("n", [exactly(0, [text("no")])], otherwise: [show("n")])
  loot = item("what", count: "n")
  texts.add_message("English", "found", [text("You found "), amount, text(" "), loot])

  texts.declare("broke", [("what", :item)])
  texts.add_message("English", "broke", [item("what", capital: true), text(" broke")])

  texts.declare("result", [("rank", :count), ("score", :decimal)])
  endings = [plural(:one, [text("st")]), plural(:two, [text("nd")]), plural(:few, [text("rd")])]
  nth = by_ordinal("rank", endings.list(), otherwise: [text("th")])
  texts.add_message("English", "result", [show("rank"), nth, text(" with "), show("score")])
  texts.compile()
}

fn main() {
  // A game can ship the block as a file. Look each id up once, and keep it.
  catalog = Catalog.load(compile())
  velmic = catalog.language("Velmic")
  found = catalog.message("found")
  axe = catalog.term("axe")

  var buffer = [u8(0); 64]
  report = catalog.format(velmic, found, [:count(21), :item(axe)], edit buffer)
  Console.print(buffer[..report.written].utf8_lossy())  // You found 21 axes

  if report.is_cut() { Console.print("It needs {report.full_size} bytes") }
  if report.fallback.message_from is some(language) {
    Console.print("Borrowed from {catalog.language_name(language)}")  // Borrowed from English
  }

  broke = catalog.format(velmic, catalog.message("broke"), [:item(axe)], edit buffer)
  Console.print(buffer[..broke.written].utf8_lossy())  // Axe broke

  result = catalog.message("result")
  ranked = catalog.format(velmic, result, [:count(22), :decimal(123_450, 2)], edit buffer)
  Console.print(buffer[..ranked.written].utf8_lossy())  // 22nd with 1,234.50
}
```

demo/main.stet adds genders, cases, a dotted capital I and other number styles, in two invented languages.

## Writing translations
A message's parameters are each a `:count` (a whole number), a `:decimal`, `:text`, an `:item` (any term) or a `:person` (a name, and perhaps a gender). A term has one parameter, `"count"`, and may have a `gender`. Each language lists its own `cases` and `genders`. A translation is a list of these parts:

| Part | What it does |
|-|-|
| `text(words)` | Writes the words. |
| `show(parameter)` | Writes an argument. |
| `show_ungrouped(parameter)` | Writes a number with no separators, as for a year. The rest of its style applies. |
| `term(name, case:, count:, capital:)` | Writes a term. Without `case`, it passes down the case that this term was asked for. Without `count`, the count is 1. With `capital: true`, it starts with a capital. |
| `item(parameter, case:, count:, capital:)` | The same, for the item that the game passed. |
| `by_count(parameter, forms, otherwise)` | Chooses `exactly(7, …)`, or else `plural(:few, …)`, or else `otherwise`. |
| `by_ordinal(parameter, forms, otherwise)` | The same, by the language's ordinal rules. |
| `by_gender(parameter, forms, otherwise)` | Chooses `form("moon", …)` by an item's or a person's gender. `by_term_gender` asks a named term. |
| `by_case(forms, otherwise)` | In a term, chooses `form("dative", …)` by the case that it was asked for. |

Rules aren't taken from a fallback. So a form for a category is a mistake unless one of its own language's rules names it: a plural rule in `by_count`, and an ordinal rule in `by_ordinal`. A form for `:other` or an exact number is always allowed.

`compile` fails with the first mistake that it finds, such as `Velmic: found: there's no case "vocative"`. It uses the `Source` up, freeing it as it goes, so write `(copy texts).compile()` to keep it.

It writes a block of version 4 if the source has a capital or a dotted I anywhere, or else of version 3 if it uses styles, decimals or ordinals in any way, or else of version 2. A game built before a version refuses it. Blocks of version 1 still load, and run about as fast as they used to. Compile them again to get the speed below.

## Capitals
A message or a term can ask for `capital: true` on any term or item that it writes, along with any case and count. So "секира" and "секиру" are written once, and also give "Секира" and "Секиру".

- Only the start of that term's text changes, whichever part writes it, at any depth. A letter there becomes its simple titlecase form in Unicode, one code point for one. That may take more or fewer bytes, and a cut and `full_size` go by the capital.
- Text that starts with a digit, a sign, or a letter that has no such form stays as it is, and no later letter gets the capital instead. If the text is empty, nothing changes.
- `add_language(…, has_dotted_i: true)` makes the capital of that language's "i" an "İ", as in Turkish. That goes by the language of the translation that holds the letter, and isn't taken from a fallback. So an "iron" that's borrowed from English is still "Iron".

**There are no other special rules.** Dutch "ij" becomes "Ij", and a name in quotation marks gets no capital.

## Numbers
**Styles.** A number is shown in the `style` of the language whose message or term shows it, borrowed or not. A language with none has ASCII digits, "-", "." and no grouping, whatever its fallback has.

| Field | Default | What `compile` accepts |
|-|-|-|
| `digits` | `"0123456789"` | Ten different code points. |
| `minus`, `mark` | `"-"`, `"."` | 1 to 8 bytes, with none of the digits. |
| `grouping` | none | A `Grouping`, which applies to the whole part and has the fields below. |
| `separator` | | 1 to 8 bytes, with none of the digits, and not the same as the mark. |
| `rightmost`, `others` | 3, 3 | The sizes of the groups, from 1 to 9. `others: 2` gives 12,34,567. |
| `starts_at` | 4 | The fewest digits that are grouped, from 1 to 9. |

**Decimals.** The game passes `:decimal(150, 2)` for 1.50, and just those places are shown. Anything but 0 to 9 places is a wrong argument. A translation can use a decimal wherever it can a count. An exact form goes by value, so 1.00 takes `exactly(1, …)` and 1.5 takes none. A rule's conditions each take a range and perhaps a `modulo`:

| Conditions | What they test | For -1.50 | For a count of 7 |
|-|-|-|-|
| `count_in`, `count_not_in` | The whole part, without its sign | 1 | 7 |
| `places_in`, `places_not_in` | The number of places | 2 | 0 |
| `fraction_in`, `fraction_not_in` | The fraction's digits | 50 | 0 |

A range's ends are 0 to 2^56, with the low one first, and a `modulo` is 1 to 2^56. A condition takes any numbers, and `compile` fails if they're outside these limits. Write "5 or more" as "not 0 to 4", which is `count_not_in(0, 4)`, so that it takes even the largest count.

A rule that tests neither the places nor the fraction never takes a number that has places. So English's rule above gives "1 axe", but "1.0 axes".

**Cuts.** A count or a decimal is shown whole or not at all, with its sign and its places. So "Price: 1,234,567" in 12 bytes is "Price: ". A cut falls at the last place that fits, is between whole characters and isn't inside a number. It may keep less in a style whose digits or signs join the character before them, as accents do. Digits in a translation's own words, a text argument or a name are ordinary text.

**Ordinals.** A language's `ordinals` are written and work as its plural rules do. With none, every number is `:other`.

## What `format` reports
| Field | Meaning |
|-|-|
| `written`, `full_size` | The bytes of text in the buffer, and in the whole message. A cut never splits a number, or what a player sees as one character. An empty buffer just measures. |
| `fallback.message_from` | The language that the message was borrowed from. It then uses that language's rules, number style and terms. |
| `fallback.term_from` | The first term that was borrowed, and its language. |
| `fallback.default_plural`, `default_gender`, `default_case` | `otherwise` stood in for a plural or ordinal category (apart from `:other`), a gender or a case. |

A choice that has only exact forms does report `default_plural`. With just `exactly(0, …)`, English's count of 1 is reported, since `otherwise` stands in for `:one`.

`default_gender` is also reported when a choice asks an item or a named term that has no gender, even a borrowed one. A person passed with no gender isn't reported.

It fails if the arguments don't match the declaration, an id is from another block, or no language that it may use has the message or the item. Blocks are told apart by a 32-bit checksum.

**One call may write at most 10,000 terms,** and fails with `too_long` on coming to write one more. Each time that a term or an item is written counts as one, at any depth, even if it's borrowed, empty or written by `show`. Asking a gender doesn't count, and nor does a form that isn't chosen. The buffer's size makes no difference, and `compile` accepts a translation that goes over.

**One call may take at most 750,000 steps,** and fails with `too_long` on coming to take one more. That keeps any call to about a tenth of a second at most. A step is one instruction of the bytecode. A part takes at most 4 each time that it's reached, and text one more for every 252 bytes, so 100,000 parts with a full size of 10 MB are within the limit. Here too, the buffer's size makes no difference, and `compile` accepts a translation that goes over.

Very long plural or ordinal rules take steps too: one for every 32 rules and conditions, to find the category of a decimal or of a count outside 0 to 255. A call remembers 64 such answers, and finding one again takes no steps. So this can stop a call of 100,000 parts or fewer only if a language has 128 or more rules and conditions of one kind.

Both limits hold for every block. But in one of version 2 from before the limit on terms, a term whose text the compiler copied into another can't be seen, and isn't counted. Compile it again for an exact count.

## Speed
bench/main.stet plays a game of 5,000 messages and 1,000 items in 40 languages, and formats 50 million messages in screens that are each redrawn 100 times. On one x86-64 core that takes 1.2 s and 33 MB in all, and up to twice as long when the machine is busy.

| Part | Time |
|-|-|
| Describing the game, and compiling it to 24 MB | 90 ms and 75 ms |
| Loading it, and looking up each id | 2 ms |
| A plain message | 6 ns |
| One with a count and its plural forms | 18 ns |
| One with a name, a count, a gender and a declined item | 40 ns |
| A number in a style | About 10 ns more |
| A decimal | About 25 ns more |
| A capital | About 10 to 15 ns more |
| A cut | About 15 ns more |
| A message that hasn't been drawn lately | About 70 ns |

Build it with `stet build bench/main.stet`, and pass it `parts` for the times of each kind. Styles, decimals and capitals aren't in it, and were timed by hand. The files in block/ describe the format.

`format` is inlined, so if thousands of lines call it, have them share a function of your own. package.counts is a profile that's worth about 3%. After changing the machine, take it again with `stet build bench/main.stet --profile --for-package -- tmp/main 2000`.

## What's proved
The proofs cover formatting from a loaded block, and six parts of the compiler. That a block says what its translators wrote is only tested. So is loading it correctly, including its version and its checksum.

**For any block, even a damaged one:**
- Loading, a lookup and formatting never panic, given stack room for 64 nested terms.
- Formatting never allocates in a native build, and always ends. How long it takes is only tested.
- When `format` succeeds, text that fits leaves the rest of the buffer unchanged. Text that doesn't is reported as cut, what's kept of it is valid UTF-8, and the rest is zeroed.
- A lookup that succeeds gives an id and a name that the block lists together. That it finds every name that's there is only tested.
- `format` refuses a language's or a message's id whose checksum isn't this block's, and `language_name` and `term_name` give no name for such an id.
- With a message id that this catalog gave, `format` never accepts arguments that differ from the block's declaration, or a decimal whose places aren't 0 to 9.

**For a block of version 2, 3 or 4, `format` gives what the block says.** That's defined by machine/reading.stet, a plain interpreter with no buffer and none of the machine's shortcuts. With ids that this catalog gave:
- The buffer holds the message's text, or a start of it if that doesn't fit. A cut never falls inside a count or a decimal. `full_size` is the whole text's size, and the report has just the fallbacks that the block calls for.
- It succeeds only if the message writes at most 10,000 terms and takes at most 750,000 steps. Terms that the compiler copied into another count as the block records them.
- Within those limits it succeeds, unless an argument is wrong, a translation is missing, the block is damaged or the text is too long to measure.
- A number is written in the style of the translation that shows it. With any grouping, it keeps its sign, every digit and its places.
- Asking for a capital changes at most the first code point of that term's text. The term reports the same fallbacks and writes as many terms as it does without one, and an empty one doesn't pass its capital on to later text.
- A message that two languages share has the same text and default forms in both, whatever the player's rules and style are. The exception is a message with an item that its own language can't name.

**Six parts of the compiler are proved,** each assuming that the rest of the compiler gives it the right input:
- In a choice by count or by ordinal, an exact form beats the category's, which beats the default. A default that stands in for a category is marked, so that it's reported. This relies on two things. Each exact form needs its own entry in the jump table, which is checked on every compile. Exact counts outside 0 to 15 have to be stored in order, which is only tested.
- A rule's condition is accepted just when its numbers are within the limits, and it keeps them. Checking them never panics.
- Each count from 0 to 255 gets the category that the plural or ordinal rules give it. For other numbers, storing the rules and loading them again is only tested.
- A language's list of places to look has itself, then its fallback, and so on to one that has none.
- A language gets each translation from the first in that list that has one.
- When a term is compiled to a table of endings, each cell has the text, the defaults and the count of terms that the term's bytecode gives. This proof has its own definition of the bytecode (compiler/term_reading.stet), and that it matches the machine's is only tested.

## What's only tested
- **That the compiler as a whole writes what the translators meant.** That includes turning parts into bytecode, cases, genders and capitals, writing rules, styles and the dotted I and reading them back, choosing the block's version, and whether a term's table needs a row for each case. Generated games are compared with a plain model that walks the translators' own parts (tests/model.tests), as well as with examples.
- **That a number's bytes can be read only one way** in a style that `compile` accepts. The proof stops at the series of digits and signs. tests/reading_back.tests reads the text itself, in generated styles.
- **That a cut falls between whole characters, and keeps as many as it may,** apart from a last one of over 252 bytes. The proof stops at code points and numbers, and would allow keeping nothing. Two `tested claim`s in machine/cutting.stet check the cuts that tests make against Unicode's rules, and the shortcut for cuts, which isn't proved either, is tried on every code point.
- That each letter gets the right capital, and that any other first character stays as it is. The machine and the plain interpreter share `capital_of`, which uses Stet's Unicode tables (machine/capitals.tests and tests/capitals.tests).
- Fetching an entry from one of the block's tables (block/packed.stet), which the machine and the plain interpreter also share.
- Which error a failure gives, and `used_fallback`.
- That the limit of 10,000 terms is exact from the translators' parts on, that a call stops as soon as it's over, and that both limits, whole numbers and `default_gender` hold in version 1 (tests/limit.tests, tests/genders.tests, tests/model.tests and test/hostile_calls.stet).
- That a part takes at most 4 steps, how many long rules take, which the machine and the plain interpreter also share, and how long a step takes (tests/steps.tests and test/hostile_calls.stet). The slowest call there takes about 90 ms.
- That loading takes time and memory in proportion to a block's size. The worst forged megabyte in test/hostile_blocks.stet takes under 50 ms and about 50 MB.
- That blocks of version 1 read as they did (tests/version1.tests), and that the benchmark's game says and reports what it's pinned to (test/large_game.sh).
- That the compiler ends, has stack enough, catches mistakes such as a form that no rule names and says where they are, and that `load` refuses a block that's truncated or has a flipped bit. The compiler's indexes and sums are checked at run time.
- That the example above builds and runs in a project that adds this package (test/readme_example.sh).
