# Notes

## Open questions about the spec
- **May a block of version 2 that was compiled before the limit count too few terms?** That compiler copied some terms' text into the term that writes them, and left no trace, so there they count as one. Such a call still stops promptly, and never fails within the limit, but it may succeed beyond it until the block is compiled again. The alternative is to refuse those blocks.
- **Should a call's work be limited by more than its terms?** A term of 100,000 parts that's written 9,999 times is within the limit, and takes about 5 seconds. It's allowed, since the ticket limits only terms. A limit on steps would stop it.

## Rules that must always hold
1. A form for the exact number beats one for its plural category, which beats the default.
2. A borrowed message reads just as it does in the language that it came from, with that language's plural rules.
3. An item is named in the case that was asked for, and the words around it agree with its gender.
4. Text that won't fit is cut only between whole characters, and its full length is reported.
5. No fallback is silent. Whenever a default form stands in for an item's or a term's gender, the report says so, even if the word has none.
6. Formatting never allocates.
7. A damaged block or a wrong argument never crashes the game. Loading takes time and memory in proportion to the block's size.
8. Text that fits leaves the rest of the buffer alone. After a cut, the rest is zeroed.
9. No call of `format` writes more than 10,000 terms, whatever the block, and none fails for this limit while it's within it.

## Other rules
- A whole character is what a player sees as one (a Unicode grapheme), so a letter keeps its accents and a flag keeps both halves.
- A last character of over 252 bytes may be left out of a cut, even if it just fits. It's never split.
- A term that a borrowed message's language lacks too is borrowed in its turn. A borrowed term keeps the plural rules of the language that it was written in.
- Both kinds of fallback are reported, apart: text that came from another language, and a default that stood in for a category, a gender or a case.
- A word with no gender is reported only when a choice asks for it. A person passed with no gender isn't reported, and nor is a term that never chooses by the case or the count that it's given.
- A count is written in ASCII digits, with no separators. For another style, pass it as text as well.
- A negative count has the plural category of its positive, but an exact form has to match its sign.
- A form for a category that the language never gives is accepted, and never chosen.
- Cases and genders are matched between languages by name. One that the text's language lacks gets the default form.
- A borrowed message looks for an item in its own language and that one's fallbacks, and only then in the player's.
- A message or an item may be missing from a language and all of its fallbacks, as regional content is. That fails when it's formatted, and not when it's compiled.
- The limit on terms is tested before a term is looked up, so a 10,001st that has no translation gives `too_long`.
- Terms nest at most 64 deep, which bounds the stack that formatting needs. The compiler refuses more, and refuses circles.
- Choices nest at most 256 deep in one translation, which bounds the stack that compiling needs. The compiler refuses more.
- `load` refuses as damaged a block whose language names are out of order, or whose language names or plural rules add up to more than the block. The compiler never writes one.
- Once a block's different plural rules pass 64 KB, which takes over 200 sets, later languages are slower with counts above 255.
- A game built before blocks of version 2 refuses one, with `unknown_version`.
