# parley
parley formats a game's translated messages, whose wording depends on counts, names and items. It chooses the right plural form, names an item in the grammatical case that the sentence needs, and makes the words around it agree with its gender.

You describe languages and messages by calls, and compile them into one compact block of bytes. The game loads that block, and formats each message straight into its own buffer, without allocating.

## A first message
Add the package with `stet add DIR games/parley`, where DIR is this folder. Each example here is a whole program.

```stet
import games/parley { Catalog }
import games/parley/source { Source, by_count, count_in, plural, rule, show, text }

fn main() {
  var texts = Source()
  texts.add_language("English", [rule(:one, [count_in(1, 1)])])
  texts.declare("found", [("n", :count)])
  coins = by_count("n", [plural(:one, [text(" coin")])], otherwise: [text(" coins")])
  texts.add_message("English", "found", [text("You found "), show("n"), coins])

  catalog = Catalog.load(texts.compile())
  (english, found) = (catalog.language("English"), catalog.message("found"))
  var buffer = [u8(0); 64]
  report = catalog.format(english, found, [:count(3)], edit buffer)
  Console.print(buffer[..report.written].utf8_lossy())  // You found 3 coins
}
```

English's one rule puts a count of 1 in the plural category `:one`. A message is declared once, with its parameters, and each language then gives its own wording. `compile` returns the block, which a game can ship as a file. After loading it, look up each language and message once, and keep its id.

## Case and gender
A *term* is an item's name, or any phrase that messages share. In Velmic, an invented language, each item has a gender, and its name changes with its case. A message asks for both, without knowing which item the game will pass.

```stet
import games/parley { Catalog }
import games/parley/source { Source, by_case, by_gender, form, item, text }

fn velmic_texts() -> Source {
  var texts = Source()
  texts.add_language("Velmic", cases: ["accusative"], genders: ["sun", "moon"])
  axe = by_case([form("accusative", [text("sekiru")])], otherwise: [text("sekira")])
  texts.add_term("Velmic", "axe", [axe], gender: "moon")
  texts.add_term("Velmic", "sword", [text("mech")], gender: "sun")

  // This says "Take the new axe", and the word for "new" agrees with the item.
  texts.declare("take", [("what", :item)])
  new = by_gender("what", [form("sun", [text("novy ")]), form("moon", [text("novu ")])], [])
  texts.add_message("Velmic", "take", [text("Vezmi "), new, item("what", case: "accusative")])
  texts
}

fn offer(catalog: Catalog, name: Str) -> Text {
  (velmic, message) = (catalog.language("Velmic"), catalog.message("take"))
  var buffer = [u8(0); 64]
  report = catalog.format(velmic, message, [:item(catalog.term(name))], edit buffer)
  buffer[..report.written].utf8_lossy()
}

fn main() {
  catalog = Catalog.load(velmic_texts().compile())
  Console.print(offer(catalog, "axe"))  // Vezmi novu sekiru
  Console.print(offer(catalog, "sword"))  // Vezmi novy mech
}
```

demo/main.stet is a longer example, in three languages.

## Writing translations
A message's parameters are each a `:count` (a whole number), a `:decimal`, `:text`, an `:item` (any term) or a `:person` (a name, and perhaps a gender). A term has one parameter, `"count"`, and may have a `gender`. Each language lists its own `cases` and `genders`. A translation is a list of these parts:

| Part | What it does |
|-|-|
| `text(words)` | Writes the words. |
| `show(parameter)` | Writes an argument. |
| `show_ungrouped(parameter)` | Writes a number with no separators, as for a year. The rest of its style applies. |
| `term(name, case:, count:, capital:)` | Writes a term. Without `case`, it passes down the case that this term was asked for. Without `count`, the count is 1. With `capital: true`, it starts with a capital. |
| `item(parameter, case:, count:, capital:)` | The same, for the item that the game passed. |
| `by_count(parameter, forms, otherwise)` | Chooses `exactly(7, …)`, or else `plural(:few, …)`, or else `otherwise`. |
| `by_ordinal(parameter, forms, otherwise)` | The same, by the language's ordinal rules. |
| `by_gender(parameter, forms, otherwise)` | Chooses `form("moon", …)` by an item's or a person's gender. `by_term_gender` asks a named term. |
| `by_case(forms, otherwise)` | In a term, chooses `form("dative", …)` by the case that it was asked for. |

A term passes its case down by itself, but passes its count on only with `count:`. So write "iron axe" as `[text("iron "), term("axe", count: "count")]`, or five of them will be "5 iron axe".

Rules aren't taken from a fallback. So a form for a category is a mistake unless one of its own language's rules names it: a plural rule in `by_count`, and an ordinal rule in `by_ordinal`. A form for `:other` or an exact number is always allowed.

`compile` fails with the first mistake that it finds, such as `Velmic: found: there's no case "vocative"`. It uses the `Source` up, freeing it as it goes, so write `(copy texts).compile()` to keep it.

## Fallbacks
A language that's added with `fallback: "English"` borrows any message or term that it lacks from English, then from English's own fallback, and so on. Borrowed text keeps the rules and the number style of the language that it was written in, and `format` reports the borrowing.

A borrowed message looks for an item in its own language and that one's fallbacks, and only then in the player's. So it passes over a regional word: a British player gets "armor" in a message that's borrowed from English, even if British has "armour".

## Capitals
A message or a term can ask for `capital: true` on any term or item that it writes, along with any case and count. So "секира" and "секиру" are written once, and also give "Секира" and "Секиру".

- Only the start of that term's text changes, whichever part writes it, at any depth. A letter there becomes its simple titlecase form in Unicode, one code point for one. That may take more or fewer bytes, and a cut and `full_size` go by the capital.
- Text that starts with a digit, a sign, or a letter that has no such form stays as it is, and no later letter gets the capital instead. If the text is empty, nothing changes.
- `add_language(…, has_dotted_i: true)` makes the capital of that language's "i" an "İ", as in Turkish. That goes by the language of the translation that holds the letter, and isn't taken from a fallback. So an "iron" that's borrowed from English is still "Iron".

**There are no other special rules.** Dutch "ij" becomes "Ij", and a name that starts with a quotation mark or with markup, such as `<b>axe</b>`, gets no capital.

## Numbers
This program has a number style, an ordinal and a decimal, in a message that also asks for a capital and is borrowed.

```stet
import games/parley { Catalog }
import games/parley/source {
  Grouping, NumberStyle, Source, by_ordinal, count_in, plural, rule, show, term, text,
}

fn main() {
  var texts = Source()
  style = NumberStyle { mark: ",", grouping: Grouping { separator: " " } }
  texts.add_language("French", style: style, ordinals: [rule(:one, [count_in(1, 1)])])
  texts.add_language("Velmic", fallback: "French")
  texts.add_term("French", "score", [text("score")])
  texts.declare("result", [("rank", :count), ("points", :decimal)])
  ending = by_ordinal("rank", [plural(:one, [text("er. ")])], otherwise: [text("e. ")])
  score = term("score", capital: true)
  texts.add_message("French", "result", [show("rank"), ending, score, text(" "), show("points")])

  catalog = Catalog.load(texts.compile())
  (velmic, message) = (catalog.language("Velmic"), catalog.message("result"))
  var buffer = [u8(0); 64]
  report = catalog.format(velmic, message, [:count(1), :decimal(123_450, 2)], edit buffer)
  Console.print(buffer[..report.written].utf8_lossy())  // 1er. Score 1 234,50
  if report.is_cut() { Console.print("It needs {report.full_size} bytes") }
  if report.fallback.message_from is some(language) {
    Console.print("Borrowed from {catalog.language_name(language)}")  // Borrowed from French
  }
}
```

**Styles.** A number is shown in the `style` of the language whose message or term shows it, borrowed or not. A language with none has ASCII digits, "-", "." and no grouping, whatever its fallback has.

| Field | Default | What `compile` accepts |
|-|-|-|
| `digits` | `"0123456789"` | Ten different code points. |
| `minus`, `mark` | `"-"`, `"."` | 1 to 8 bytes, with none of the digits. |
| `grouping` | none | A `Grouping`, which applies to the whole part and has the fields below. |
| `separator` | | 1 to 8 bytes, with none of the digits, and not the same as the mark. |
| `rightmost`, `others` | 3, 3 | The sizes of the groups, from 1 to 9. `others: 2` gives 12,34,567. |
| `starts_at` | 4 | The fewest digits that are grouped, from 1 to 9. |

**Decimals.** The game passes `:decimal(150, 2)` for 1.50, and just those places are shown. Anything but 0 to 9 places is a wrong argument. A translation can use a decimal wherever it can a count. An exact form goes by value, so 1.00 takes `exactly(1, …)` and 1.5 takes none. A rule's conditions each take a range and perhaps a `modulo`:

| Conditions | What they test | For -1.50 | For a count of 7 |
|-|-|-|-|
| `count_in`, `count_not_in` | The whole part, without its sign | 1 | 7 |
| `places_in`, `places_not_in` | The number of places | 2 | 0 |
| `fraction_in`, `fraction_not_in` | The fraction's digits | 50 | 0 |

A range's ends are 0 to 2^56, with the low one first, and a `modulo` is 1 to 2^56. A condition takes any numbers, and `compile` fails if they're outside these limits. Write "5 or more" as "not 0 to 4", which is `count_not_in(0, 4)`, so that it takes even the largest count.

A rule that tests neither the places nor the fraction never takes a number that has places. So English's rule above gives "1 coin", but "1.0 coins". French's "one" covers 1.5, so it needs `places_in(0, 9)` beside `count_in(0, 1)`.

**Ordinals.** A language's `ordinals` are written and work as its plural rules do. With none, every number is `:other`.

## Text that won't fit
If the text fits, `format` leaves the rest of the buffer alone. Otherwise it cuts the text, zeroes the rest of the buffer and reports the full size. A cut falls at the last place that fits, is between whole characters and isn't inside a number.

A character is a Unicode grapheme, so a letter keeps its accents and a flag keeps both halves. But a cut can leave a direction mark such as U+2067 open, or split a Sinhala conjunct, which is drawn as one character and is two graphemes.

A count or a decimal is shown whole or not at all, with its sign and its places. So "Price: 1,234,567" in 12 bytes is "Price: ". A cut may keep less in a style whose digits or signs join the character before them, as accents do. Digits in a translation's own words, a text argument or a name are ordinary text.

## What `format` reports
| Field | Meaning |
|-|-|
| `written`, `full_size` | The bytes of text in the buffer, and in the whole message. An empty buffer just measures. |
| `fallback.message_from` | The language that the message was borrowed from. It then uses that language's rules, number style and terms. |
| `fallback.term_from` | The first term that was borrowed, and its language. |
| `fallback.default_plural`, `default_gender`, `default_case` | `otherwise` stood in for a plural or ordinal category (apart from `:other`), a gender or a case. |

A choice that has only exact forms does report `default_plural`. With just `exactly(0, …)`, English's count of 1 is reported, since `otherwise` stands in for `:one`.

`default_gender` is also reported when a choice asks an item or a named term that has no gender, even a borrowed one. A person passed with no gender isn't reported.

`format` fails if the arguments don't match the declaration, an id is from another block, or no language that it may use has the message or the item. Blocks are told apart by a 32-bit checksum.

The text is UTF-8 if `compile` wrote the block. A forged block with a mended checksum can give text that isn't, so check the text if you load players' blocks.

## Limits on a call
**One call may write at most 10,000 terms,** and fails with `too_long` on coming to write one more. Each time that a term or an item is written counts as one, at any depth, even if it's borrowed, empty or written by `show`. Asking a gender doesn't count, and nor does a form that isn't chosen. The buffer's size makes no difference, and `compile` accepts a translation that goes over.

**One call may take at most 750,000 steps,** and fails with `too_long` on coming to take one more. That keeps any call to a tenth or two of a second. A step is one instruction of the bytecode. A part takes at most 4 each time that it's reached, and text one more for every 252 bytes, so 100,000 parts with a full size of 10 MB are within the limit. Here too, the buffer's size makes no difference, and `compile` accepts a translation that goes over.

Very long plural or ordinal rules take steps too: one for every 32 rules and conditions, to find the category of a decimal or of a count outside 0 to 255. A call remembers 64 such answers, and finding one again takes no steps. So this can stop a call of 100,000 parts or fewer only if a language has 128 or more rules and conditions of one kind.

## Versions of the block
`compile` writes the earliest version, from 2 on, that can hold the source, so that as many games as possible can load it. Anything in the source counts, even if no message ever reaches it. This package loads all four versions. A game refuses a later one than it knows, with `unknown_version`.

| Version | When `compile` writes it |
|-|-|
| 1 | It never does. Such a block runs more slowly, so compile it again if you can. |
| 2 | The source has nothing that's listed below. |
| 3 | The source has a style, a decimal parameter, a condition on places or the fraction, an ordinal rule, `by_ordinal` or `show_ungrouped`. |
| 4 | The source has a capital or a dotted capital I. |

Both limits on a call hold in every version. But some blocks of version 2 don't record the terms whose text the compiler copied into others, so those terms aren't counted. Compile such a block again for an exact count.

That `format` gives what a block says is proved for versions 2 to 4. For version 1, the text, the report, whole numbers and both limits are only tested, mostly on saved blocks (tests/saved_blocks.tests).

## Speed
bench/main.stet plays a game of 5,000 messages and 1,000 items in 40 languages, and formats 50 million messages in screens that are each redrawn 100 times. That takes 2.4 s and 34 MB in all. These figures are from typical runs on one x86-64 core of a busy, shared machine, and a quiet one can be twice as fast.

| Part | Time |
|-|-|
| Describing the game, and compiling it to 24 MB | 210 ms and 150 ms |
| Loading it, and looking up each id | 3 ms |
| A plain message | 17 ns |
| One with a count and its plural forms | 45 ns |
| One with a name, a count, a gender and a declined item | 100 ns |
| A message that hasn't been drawn lately | 130 ns |
| A number in a style | About 30 ns more |
| A decimal | About 70 ns more |
| A capital | About 35 ns more |
| A cut | About 25 ns more, or 50 inside a number |
| The slowest call in test/hostile_calls.stet | About 200 ms |
| Loading the worst forged megabyte in test/hostile_blocks.stet | 60 to 70 ms, and the whole script peaks at 61 MB |

Build the benchmark with `stet build bench/main.stet`, and pass it `parts` for the times of each kind. Styles, decimals, capitals and single cuts were timed by hand.

`format` is inlined, so if thousands of lines call it, have them share a function of your own. package.counts is a profile that's worth about 3%. After changing the machine, take it again with `stet build bench/main.stet --profile --for-package -- tmp/main 2000`.

## What's proved
The proofs cover formatting from a loaded block, and six parts of the compiler. That a block says what its translators wrote is only tested. So is loading it correctly, including its version and its checksum.

**For any block, even a damaged one:**
- Loading, a lookup and formatting never panic, given stack room for 64 nested terms.
- Formatting never allocates in a native build, and always ends. How long it takes is only tested.
- When `format` succeeds, text that fits leaves the rest of the buffer unchanged. Text that doesn't is reported as cut, what's kept of it is valid UTF-8, and the rest is zeroed.
- A lookup that succeeds gives an id and a name that the block lists together. That it finds every name that's there is only tested.
- `format` refuses a language's or a message's id whose checksum isn't this block's, and `language_name` and `term_name` give no name for such an id.
- With a message id that this catalog gave, `format` never accepts arguments that differ from the block's declaration, or a decimal whose places aren't 0 to 9.

**`format` gives what the block says,** in each version that `compile` writes. That's defined by machine/reading.stet, a plain interpreter with no buffer and none of the machine's shortcuts. With ids that this catalog gave:
- The buffer holds the message's text, or a start of it if that doesn't fit. A cut never falls inside a count or a decimal. `full_size` is the whole text's size, and the report has just the fallbacks that the block calls for.
- It succeeds only if the message writes at most 10,000 terms and takes at most 750,000 steps. Terms that the compiler copied into another count as the block records them.
- Within those limits it succeeds, unless an argument is wrong, a translation is missing, the block is damaged or the text is too long to measure.
- A number is written in the style of the translation that shows it. With any grouping, it keeps its sign, every digit and its places.
- Asking for a capital changes at most the first code point of that term's text. The term reports the same fallbacks and writes as many terms as it does without one, and an empty one doesn't pass its capital on to later text.
- A message that two languages share has the same text and default forms in both, whatever the player's rules and style are. The exception is a message with an item that its own language can't name.

**Six parts of the compiler are proved,** each assuming that the rest of the compiler gives it the right input:
- In a choice by count or by ordinal, an exact form beats the category's, which beats the default. A default that stands in for a category is marked, so that it's reported. This relies on two things. Each exact form needs its own entry in the jump table, which is checked on every compile. Exact counts outside 0 to 15 have to be stored in order, which is only tested.
- A rule's condition is accepted just when its numbers are within the limits, and it keeps them. Checking them never panics.
- Each count from 0 to 255 gets the category that the plural or ordinal rules give it. For other numbers, storing the rules and loading them again is only tested.
- A language's list of places to look has itself, then its fallback, and so on to one that has none.
- A language gets each translation from the first in that list that has one.
- When a term is compiled to a table of endings, each cell has the text, the defaults and the count of terms that the term's bytecode gives. This proof has its own definition of the bytecode (compiler/term_reading.stet), and that it matches the machine's is only tested.

## What's only tested
- **The compiler as a whole writes what the translators meant.** That includes turning parts into bytecode, cases, genders and capitals, writing rules, styles and the dotted I and reading them back, choosing the block's version, and whether a term's table needs a row for each case. Generated games are compared with a plain model that walks the translators' own parts (tests/model.tests), as well as with examples.
- **A number's bytes can be read only one way** in a style that `compile` accepts. The proof stops at the series of digits and signs. tests/reading_back.tests reads the text itself, in generated styles.
- **A cut falls between whole characters, and keeps as many as it may,** apart from a last one of over 252 bytes. The proof stops at code points and numbers, and would allow keeping nothing. Two `tested claim`s in machine/cutting.stet check the cuts that tests make against Unicode's rules, and the shortcut for cuts, which isn't proved either, is tried on every code point.
- Each letter gets the right capital, and any other first character stays as it is. The machine and the plain interpreter share `capital_of`, which uses Stet's Unicode tables (machine/capitals.tests and tests/capitals.tests).
- An entry is fetched correctly from one of the block's tables. The machine and the plain interpreter share that code too (block/packed.stet).
- A failure gives the right error, and `used_fallback` agrees with the rest of the report.
- The limit of 10,000 terms is exact from the translators' parts on, and a call stops as soon as it's over (tests/term_limit.tests, tests/model.tests and test/hostile_calls.stet).
- A part takes at most 4 steps, long rules take as many as is said above, and no step takes long (tests/step_limit.tests and test/hostile_calls.stet). The machine and the plain interpreter share the count for long rules.
- Loading takes time and memory in proportion to a block's size (test/hostile_blocks.stet), and `load` refuses a block that's truncated or has a flipped bit.
- The compiler ends, has stack enough, catches mistakes such as a form that no rule names, and says where they are. Its indexes and sums are checked at run time.
- The benchmark's game says and reports what it's pinned to (test/large_game.sh).
- The examples above build and run in a project that adds this package (test/readme_examples.sh).

## Where the code is
| Place | What it holds |
|-|-|
| parley.stet and source.stet | These have all that a game calls. |
| block/ | This defines the format. Start with layout.stet and opcodes.stet. |
| compiler/ | This turns a `Source` into a block. Start with linker.stet. |
| machine/ | This formats a message from a block. Start with interpreter.stet. |
| tests/ and test/ | These have the tests, by subject, and the scripts that run built programs. |
