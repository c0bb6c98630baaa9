# Reviews
Known gaps 1, 2, 8 and 11 below have since been mended.

## 2027-01-08, at 18160b9
**No bug found.**

### What was tried
Unless it says otherwise, each ran through a separate program that added the package with `stet add`. That program also passes `stet release`.

- **1,500 invented games,** compared with a model that was written for this review. About 730,000 texts agreed in their bytes, sizes and reports, each at four buffer sizes. Some games had 300 languages, terms, cases, genders or parameters, or forms too long for near jumps. Counts and decimals went to both ends of Int.
- **Old blocks.** Four earlier compilers each compiled 400 such games, to versions 1, 2 (from before and after the limit on terms) and 3. Today's machine agreed with the model on all of them. The build from before capitals refuses a block with a capital, and one with only a dotted I.
- **Capitals** for the code points up to U+1FFFF, compared with Perl's tables. Only 55 differ: 51 that Perl's Unicode 14 doesn't have, and 4 that have gained a capital since.
- **350,000 cuts** of flags, joined emoji, Hangul, Thai, accents and CR LF, split across arguments, compared with Perl's graphemes.
- **Edges and sizes.** Empty names, wrong arguments, and terms 64 and 65 deep with capitals and a decimal. 200,000 messages, 200,000 exact forms, a 40 MB term, 2,000 fallbacks in a chain and a cut 3 MB into a run of flags each took under 0.3 s.
- The project's own tests of depth, capitals and decimals pass as JavaScript and as Wasm.

### Known gaps, for the owner to decide
Each is as the README, the notes or a ticket has it, but could hurt a player. The worst is first.

1. **A translation can still freeze the game.** A term shows its count 100,000 times, and a message writes it 9,999 times. The block is 240 KB, and one call with a buffer of 10 bytes took 6.7 s. You ruled out a second limit, so this matters if players' translations are loaded.
2. **A cut number reads as a smaller one.** "Price: " and 1,234,567 in 12 bytes gives "Price: 1,234". Only `is_cut` tells.
3. **A term whose cases were forgotten isn't reported.** "gem" is only "kamen". Asked for 5 of it in the dative, `format` gives "kamen", and no fallback. A tester can't tell it from a word that never changes.
4. **A capital can be lost with no report.** Besides quotation marks, it's stopped by markup ("\<b>axe\</b>"), by "¿", and by a direction mark that can't be seen (U+200F).
5. **A borrowed message can mix two languages' plural rules.** English's message has an item that only Velmic names, and Velmic counts 21 as "one". That gives "21 are sekra", with a plural verb and a singular noun. Both borrowings are reported, but SPEC.md says that a borrowed message uses its language's rules "throughout".
6. **A Unicode grapheme isn't always what a player sees as one character.** The Sinhala "ශ්‍රී" is drawn as one, but is cut to "ශ්" and a joiner in 9 bytes.
7. **A stale id passes if two blocks have the same checksum.** With an update that was worded to keep it, the old id of "buy" gave "Quit". By chance, that's one update in 4 billion.

## 2027-01-08, at 23b775e
**No bug found.** This review looked where the one above didn't.

### What was tried
All but the last ran through a separate program that added the package.

- **The compiler's own edges.** 5,032 games had texts near 255, 8,192 and 65,536 bytes, terms that write about 255 others, and up to 33 parameters. About 151,000 calls agreed with a new model in their bytes, reports and errors. 1,043 of them went over 10,000 terms.
- **The order of adding.** Each of those games gave the same block when its calls were shuffled.
- **Translators' mistakes.** 968 more games had unknown or repeated names, wrong kinds or circles. Each was refused, naming a place that did have a mistake. A language, a declaration or a translation that's given twice is refused too.
- **JavaScript and Wasm** gave the same blocks, mistakes and answers as the native build on all 6,000 games.
- **Real languages, against ICU 78.** The number styles of 24 locales and the plural rules of 8 languages agreed, with decimals. So did 679,000 cuts, around each assigned code point below U+20000 that isn't Han or private, and around each mark among its own script's letters.
- **Damaged blocks.** One that's cut at any length, padded or given twice over is refused. Of 24,000 with changed bytes and a mended checksum, 17,301 loaded. None panicked, and the three builds agreed on them.
- **Depth and size.** 64 nested terms that each nest 256 choices work in all three builds, and choices a million deep are refused. 200,000 compound terms, 400,000 mistakes, 20,000 cases, and a cut in one character of 2.7 MB each took under a second.
- **Eight Python threads,** with stacks of 128 KB, shared one catalog for 400,000 calls of 64 nested terms. Every answer was right.
- The demo reads correctly. The benchmark took 1.7 s and 33 MB, which is within what README.md says.

### More known gaps, for the owner to decide
Each was seen, and is as README.md, NOTES.md or source.stet has it. The worst is first, and the numbers go on from the list above.

8. **Forgotten plural rules give wrong grammar, and no report.** British falls back to English, and is given no rules of its own. Its "axe" has a form for `:one`, which is accepted and never chosen. Its own message gives "1 axes", and `used_fallback` is false.
9. **A term passes its case down, but not its count.** "iron axe" is `[text("iron "), term("axe")]`, with no `count: "count"`. Five of it give "5 iron axe", and no fallback is reported.
10. **A regional word is passed over in a borrowed message.** British has only the item "armour", and borrows its messages from English, which has "armor". A British player gets "1 armor". The message is reported as borrowed, but to change one word a translator has to copy every message that may use it.
11. **A bad range in a plural rule panics,** where a bad style gives a `Mistake` that names the language. `count_in(4, 2)` and `count_in(5, Int.max_value())` each ended the caller, which had read the numbers from a file. README.md doesn't say that a range must rise and ends at 2^56, so "5 or more" can't cover larger counts.
12. **A rule that's copied from Unicode's CLDR can miss decimals.** French's "one" is "i = 0,1". Written as `count_in(0, 1)`, it gives 1.5 the plural, with no report. It needs `places_in(0, 9)` too.
13. **A cut can leave a direction mark open.** A Hebrew name between U+2067 and U+2069, cut to 7 bytes, keeps the first and loses the second. That could reorder what the game draws after it.
14. **A forged block can give text that isn't UTF-8.** With a byte of "hello" changed to 0xFF and the checksum mended, `format` succeeds and writes that byte. Only text that's cut is checked, though the comment on `Report.written` says that the text is UTF-8. This matters if players' blocks are loaded.
