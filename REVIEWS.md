# Reviews

## 2027-01-08, at 18160b9
**No bug found.**

### What was tried
Unless it says otherwise, each ran through a separate program that added the package with `stet add`. That program also passes `stet release`.

- **1,500 invented games,** compared with a model that was written for this review. About 730,000 texts agreed in their bytes, sizes and reports, each at four buffer sizes. Some games had 300 languages, terms, cases, genders or parameters, or forms too long for near jumps. Counts and decimals went to both ends of Int.
- **Old blocks.** Four earlier compilers each compiled 400 such games, to versions 1, 2 (from before and after the limit on terms) and 3. Today's machine agreed with the model on all of them. The build from before capitals refuses a block with a capital, and one with only a dotted I.
- **Capitals** for the code points up to U+1FFFF, compared with Perl's tables. Only 55 differ: 51 that Perl's Unicode 14 doesn't have, and 4 that have gained a capital since.
- **350,000 cuts** of flags, joined emoji, Hangul, Thai, accents and CR LF, split across arguments, compared with Perl's graphemes.
- **Edges and sizes.** Empty names, wrong arguments, and terms 64 and 65 deep with capitals and a decimal. 200,000 messages, 200,000 exact forms, a 40 MB term, 2,000 fallbacks in a chain and a cut 3 MB into a run of flags each took under 0.3 s.
- The project's own tests of depth, capitals and decimals pass as JavaScript and as Wasm.

### Known gaps, for the owner to decide
Each is as the README, the notes or a ticket has it, but could hurt a player. The worst is first.

1. **A translation can still freeze the game.** A term shows its count 100,000 times, and a message writes it 9,999 times. The block is 240 KB, and one call with a buffer of 10 bytes took 6.7 s. You ruled out a second limit, so this matters if players' translations are loaded.
2. **A cut number reads as a smaller one.** "Price: " and 1,234,567 in 12 bytes gives "Price: 1,234". Only `is_cut` tells.
3. **A term whose cases were forgotten isn't reported.** "gem" is only "kamen". Asked for 5 of it in the dative, `format` gives "kamen", and no fallback. A tester can't tell it from a word that never changes.
4. **A capital can be lost with no report.** Besides quotation marks, it's stopped by markup ("\<b>axe\</b>"), by "¿", and by a direction mark that can't be seen (U+200F).
5. **A borrowed message can mix two languages' plural rules.** English's message has an item that only Velmic names, and Velmic counts 21 as "one". That gives "21 are sekra", with a plural verb and a singular noun. Both borrowings are reported, but SPEC.md says that a borrowed message uses its language's rules "throughout".
6. **A Unicode grapheme isn't always what a player sees as one character.** The Sinhala "ශ්‍රී" is drawn as one, but is cut to "ශ්" and a joiner in 9 bytes.
7. **A stale id passes if two blocks have the same checksum.** With an update that was worded to keep it, the old id of "buy" gave "Quit". By chance, that's one update in 4 billion.
