# parley
A small machine that formats a game's translated messages. You describe languages, messages and shared terms by calls, and compile them into one block of bytecode. Formatting chooses plural, gender and case forms through jump tables, and writes straight into your buffer.

Add it with `stet add DIR games/parley`, where DIR is this folder.

```stet
import games/parley { Catalog }
import games/parley/source { Source, by_count, count_in, exactly, item, plural, rule, show, text }

fn compile() -> List<u8> {
  var texts = Source()
  texts.add_language("English", [rule(:one, [count_in(1, 1)])])
  texts.add_language("Velmic", [rule(:one, [count_in(1, 1, modulo: 10)])], fallback: "English")

  axe = by_count("count", [plural(:one, [text("axe")])], otherwise: [text("axes")])
  texts.add_term("English", "axe", [axe])

  texts.declare("found", [("n", :count), ("what", :item)])
  amount = by_count("n", [exactly(0, [text("no")])], otherwise: [show("n")])
  loot = item("what", count: "n")
  texts.add_message("English", "found", [text("You found "), amount, text(" "), loot])
  texts.compile()
}

fn main() {
  // A game can ship the block as a file. Look each id up once, and keep it.
  catalog = Catalog.load(compile())
  velmic = catalog.language("Velmic")
  found = catalog.message("found")
  axe = catalog.term("axe")

  var buffer = [u8(0); 64]
  report = catalog.format(velmic, found, [:count(21), :item(axe)], edit buffer)
  Console.print(buffer[..report.written].utf8_lossy())  // You found 21 axes

  if report.is_cut() { Console.print("It needs {report.full_size} bytes") }
  if report.fallback.message_from is some(language) {
    Console.print("Borrowed from {catalog.language_name(language)}")  // Borrowed from English
  }
}
```

demo/main.stet adds genders and cases, in two invented languages.

## Writing translations
A message's parameters are each a `:count` (a whole number), `:text`, an `:item` (any term) or a `:person` (a name, and perhaps a gender). A term has one parameter, `"count"`, and may have a `gender`. Each language lists its own `cases` and `genders`. A translation is a list of these parts:

| Part | What it does |
|-|-|
| `text(words)` | Writes the words. |
| `show(parameter)` | Writes an argument. |
| `term(name, case:, count:)` | Writes a term. Without `case`, it passes down the case that this term was asked for. Without `count`, the count is 1. |
| `item(parameter, case:, count:)` | The same, for the item that the game passed. |
| `by_count(parameter, forms, otherwise)` | Chooses `exactly(7, …)`, or else `plural(:few, …)`, or else `otherwise`. |
| `by_gender(parameter, forms, otherwise)` | Chooses `form("moon", …)` by an item's or a person's gender. `by_term_gender` asks a named term. |
| `by_case(forms, otherwise)` | In a term, chooses `form("dative", …)` by the case that it was asked for. |

`compile` fails with the first mistake that it finds, such as `Velmic: found: there's no case "vocative"`. It uses the `Source` up, freeing it as it goes, so write `(copy texts).compile()` to keep it.

It writes blocks of version 2. Those of version 1 still load, and run about as fast as they used to. Compile them again to get the speed below.

## What `format` reports
| Field | Meaning |
|-|-|
| `written`, `full_size` | The bytes of text in the buffer, and in the whole message. A cut never splits what a player sees as one character. An empty buffer just measures. |
| `fallback.message_from` | The language that the message was borrowed from. It then uses that language's plural rules and terms. |
| `fallback.term_from` | The first term that was borrowed, and its language. |
| `fallback.default_plural`, `default_gender`, `default_case` | `otherwise` stood in for a category (apart from `:other`), a gender or a case. |

`default_gender` is also reported when a choice asks an item or a named term that has no gender, even a borrowed one. A person passed with no gender isn't reported.

It fails if the arguments don't match the declaration, an id is from another block, or no language that it may use has the message or the item. Blocks are told apart by a 32-bit checksum.

**One call may write at most 10,000 terms,** and fails with `too_long` on coming to write one more. Each time that a term or an item is written counts as one, at any depth, even if it's borrowed, empty or written by `show`. Asking a gender doesn't count, and nor does a form that isn't chosen. The buffer's size makes no difference, and `compile` accepts a translation that goes over.

The limit holds for every block. But in one of version 2 from before the limit, a term whose text the compiler copied into another can't be seen, and isn't counted. Compile it again for an exact count.

## Speed
bench/main.stet plays a game of 5,000 messages and 1,000 items in 40 languages, and formats 50 million messages in screens that are each redrawn 100 times. On one x86-64 core that takes 1.1 s and 33 MB in all, and up to twice as long when the machine is busy.

| Part | Time |
|-|-|
| Describing the game, and compiling it to 24 MB | 90 ms and 75 ms |
| Loading it, and looking up each id | 2 ms |
| A plain message | 6 ns |
| One with a count and its plural forms | 16 ns |
| One with a name, a count, a gender and a declined item | 37 ns |
| A cut | About 15 ns more |
| A message that hasn't been drawn lately | About 70 ns |

Build it with `stet build bench/main.stet`, and pass it `parts` for the times of each kind. The files in block/ describe the format.

`format` is inlined, so if thousands of lines call it, have them share a function of your own. package.counts is a profile that's worth about 3%. After changing the machine, take it again with `stet build bench/main.stet --profile --for-package -- tmp/main 2000`.

## What's proved
**For any block, even a damaged one:**
- Loading, a lookup and formatting never panic, given stack room for 64 nested terms.
- Formatting never allocates in a native build, and always ends. No limit on its time is proved: each of a call's 10,000 terms may have any number of parts, so a large and hostile translation can still take seconds.
- When `format` succeeds, text that fits leaves the rest of the buffer unchanged. Text that doesn't is reported as cut, what's kept of it is valid UTF-8, and the rest is zeroed.
- A lookup that succeeds gives an id and a name that the block lists together. That it finds every name that's there is only tested.
- `format` refuses a language's or a message's id whose checksum isn't this block's, and `language_name` and `term_name` give no name for such an id.
- With a message id that this catalog gave, `format` never accepts arguments that differ from the declaration.

**For a block of version 2, `format` gives what a plain reading of its bytecode does.** That reading is machine/reading.stet, which has no buffer, no path for plain text, no signature in an id and no table for large counts. With ids that this catalog gave:
- The buffer holds the reading's text, or a start of it if that doesn't fit. `full_size` is the whole text's size, and the fallbacks that are reported are just those that the reading met.
- It succeeds only if the reading writes at most 10,000 terms. That includes those that the block says were taken into a table of endings.
- It succeeds whenever the reading finds a text within that limit, whose pieces are UTF-8, and that isn't too long to measure.
- Where two languages lead to one routine for a message, it has the same text and defaults in both, whatever the player's plural rules are. The exception is an item that the message's language can't name. That a borrower does lead to its lender's routine is up to the compiler.

The reading starts from each language's tables as they were loaded. Loading them, fetching an item or a declaration from a table (block/packed.stet), which error a failure gives, and `used_fallback` are only tested. A shortcut is proved right wherever it's taken, but only the benchmark shows how often that is.

**Five parts of the compiler are proved,** each from what the rest of it hands them:
- In a choice's jump table, every count leads to its exact form, or else to its category's, or else to the default, which is marked if it stands in for a category. Exact counts outside 0 to 15 are searched for instead, and the machine finds them if they were written in order.
- The table for counts from 0 to 255 gives the category of the plural rules as written.
- A language's chain has itself, then its fallback, and so on to one that has none.
- A language is given the routine of the nearest in its chain that has one, if it's handed the right chains.
- Each cell of a term's table of endings has the text and the defaults that its steps give, and a tally of just the terms that they write.

## What's only tested
- **That the compiler as a whole writes what the translators meant.** That includes turning parts into steps, cases and genders, writing plural rules and reading them back, and whether a term's table needs a row for each case. Generated games are compared with a plain model that walks the translators' own parts (tests/model.tests), as well as with examples.
- **That a cut falls between whole characters, and keeps as many as fit,** apart from a last one of over 252 bytes. The proof stops at code points, and would allow keeping nothing. Two `tested claim`s in machine/cutting.stet check the cuts that tests make against Unicode's rules, and the quick way is tried on every code point.
- That the limit of 10,000 terms is exact from the translators' parts on, that a call stops as soon as it's over, and that the limit and `default_gender` hold in version 1 (tests/limit.tests, tests/genders.tests and tests/model.tests).
- That loading takes time and memory in proportion to a block's size. The worst forged megabyte in test/hostile_blocks.stet takes under 10 ms and about 30 MB.
- That blocks of version 1 read as they did (tests/version1.tests), and that the benchmark's game says and reports what it's pinned to (test/large_game.sh).
- That the compiler ends, has stack enough, catches mistakes and says where they are, and that `load` refuses a block that's truncated or has a flipped bit. The compiler's indexes and sums are checked at run time.
- That the example above builds and runs in a project that adds this package (test/readme_example.sh).
