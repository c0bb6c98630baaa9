# parley
A small machine that formats a game's translated messages. You describe languages, messages and shared terms by calls, and compile them into one block of bytecode. Formatting chooses plural, gender and case forms through jump tables, and writes straight into your buffer.

Add it with `stet add DIR games/parley`, where DIR is this folder.

```stet
import games/parley { Catalog }
import games/parley/source { Source, by_count, count_in, exactly, item, plural, rule, show, text }

fn compile() -> List<u8> {
  var texts = Source()
  texts.add_language("English", [rule(:one, [count_in(1, 1)])])
  texts.add_language("Velmic", [rule(:one, [count_in(1, 1, modulo: 10)])], fallback: "English")

  axe = by_count("count", [plural(:one, [text("axe")])], otherwise: [text("axes")])
  texts.add_term("English", "axe", [axe])

  texts.declare("found", [("n", :count), ("what", :item)])
  amount = by_count("n", [exactly(0, [text("no")])], otherwise: [show("n")])
  loot = item("what", count: "n")
  texts.add_message("English", "found", [text("You found "), amount, text(" "), loot])
  texts.compile()
}

fn main() {
  // A game can ship the block as a file. Look each id up once, and keep it.
  catalog = Catalog.load(compile())
  velmic = catalog.language("Velmic")
  found = catalog.message("found")
  axe = catalog.term("axe")

  var buffer = [u8(0); 64]
  report = catalog.format(velmic, found, [:count(21), :item(axe)], edit buffer)
  Console.print(buffer[..report.written].utf8_lossy())  // You found 21 axes

  if report.is_cut() { Console.print("It needs {report.full_size} bytes") }
  if report.fallback.message_from is some(language) {
    Console.print("Borrowed from {catalog.language_name(language)}")  // Borrowed from English
  }
}
```

demo/main.stet adds genders and cases, in two invented languages.

## Writing translations
A message's parameters are each a `:count` (a whole number), `:text`, an `:item` (any term) or a `:person` (a name, and perhaps a gender). A term has one parameter, `"count"`, and may have a `gender`. Each language lists its own `cases` and `genders`. A translation is a list of these parts:

| Part | What it does |
|-|-|
| `text(words)` | Writes the words. |
| `show(parameter)` | Writes an argument. |
| `term(name, case:, count:)` | Writes a term. Without `case`, it passes down the case that this term was asked for. Without `count`, the count is 1. |
| `item(parameter, case:, count:)` | The same, for the item that the game passed. |
| `by_count(parameter, forms, otherwise)` | Chooses `exactly(7, …)`, or else `plural(:few, …)`, or else `otherwise`. |
| `by_gender(parameter, forms, otherwise)` | Chooses `form("moon", …)` by an item's or a person's gender. `by_term_gender` asks a named term. |
| `by_case(forms, otherwise)` | In a term, chooses `form("dative", …)` by the case that it was asked for. |

`compile` fails with the first mistake that it finds, such as `Velmic: found: there's no case "vocative"`. It uses the `Source` up, freeing it as it goes, so write `(copy texts).compile()` to keep it.

It writes blocks of version 2. Those of version 1 still load, and run about as fast as they used to. Compile them again to get the speed below.

## What `format` reports
| Field | Meaning |
|-|-|
| `written`, `full_size` | The bytes of text in the buffer, and in the whole message. A cut never splits what a player sees as one character. An empty buffer just measures. |
| `fallback.message_from` | The language that the message was borrowed from. It then uses that language's plural rules and terms. |
| `fallback.term_from` | The first term that was borrowed, and its language. |
| `fallback.default_plural`, `default_gender`, `default_case` | `otherwise` stood in for a category (apart from `:other`), a gender or a case. |

It fails if the arguments don't match the declaration, an id is from another block, or no language that it may use has the message or the item.

## Speed
bench/main.stet plays a game of 5,000 messages and 1,000 items in 40 languages, and formats 50 million messages in screens that are each redrawn 100 times. On one x86-64 core that takes 1.1 s and 33 MB in all, and up to twice as long when the machine is busy.

| Part | Time |
|-|-|
| Describing the game, and compiling it to 24 MB | 90 ms and 75 ms |
| Loading it, and looking up each id | 2 ms |
| A plain message | 6 ns |
| One with a count and its plural forms | 16 ns |
| One with a name, a count, a gender and a declined item | 37 ns |
| A cut | About 15 ns more |
| A message that hasn't been drawn lately | About 70 ns |

Build it with `stet build bench/main.stet`, and pass it `parts` for the times of each kind. The files in block/ describe the format.

`format` is inlined, so if thousands of lines call it, have them share a function of your own. package.counts is a profile that's worth about 3%. After changing the machine, take it again with `stet build bench/main.stet --profile --for-package -- tmp/main 2000`.

## What's proved
- Formatting never allocates in a native build, and always ends. That sets no limit on its time: terms that each repeat the next can make an enormous text. So load only blocks that you trust.
- No block, argument or buffer makes loading, a lookup or formatting panic, given stack room for 64 nested terms.
- The report says that text was cut exactly when the full size that it gives is more than the buffer's, and never counts more bytes written than the buffer has.

## What's only tested
- That a sound call succeeds, which form is chosen, what's borrowed and reported, where a cut falls, and that the full size is right. They're compared with a plain model on generated games (tests/model.tests), as well as with examples.
- That blocks of version 1 read as they did (tests/version1.tests), and that the benchmark's game says what it did before it was tuned (test/large_game.sh).
- That the shortcuts for cuts and for large counts agree with Unicode's rules and the plural rules as written.
- That loading takes time and memory in proportion to a block's size. The worst forged megabyte in test/hostile_blocks.stet takes under 10 ms and 30 MB.
- That the compiler ends and catches mistakes, and that `load` refuses a block that's truncated or has a flipped bit.
