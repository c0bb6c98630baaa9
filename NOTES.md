# Notes

## Open questions about the spec
**Should `compile` limit the size of a language's rules?** The limit on steps is meant never to stop a call of at most 100,000 parts and 10 MB, and no call may take over about a tenth of a second. Rules may be of any length, so both can't always hold, and for now rule 14 wins. Such a call can fail only if its rules take over 300,000 steps. That needs 10 million conditions for one number, 150,000 for 64 numbers, or over 125 with more answers than the 64 that a call remembers.

## Rules that must always hold
1. A form for the exact number beats one for its plural or ordinal category, which beats the default. An exact form goes by value, so 1.00 takes the one for 1.
2. A borrowed message reads just as it does in the language that it came from, with that language's plural rules, ordinal rules and number style.
3. An item is named in the case that was asked for, and the words around it agree with its gender.
4. Text that won't fit is cut only between whole characters and never inside a number, and its full length is reported.
5. No fallback is silent. Whenever a default form stands in for an item's or a term's gender, the report says so, even if the word has none.
6. Formatting never allocates.
7. A damaged block or a wrong argument never crashes the game. Loading takes time and memory in proportion to the block's size.
8. Text that fits leaves the rest of the buffer alone. After a cut, the rest is zeroed.
9. No call of `format` writes more than 10,000 terms, and none fails for this limit while it's within it. A block of version 2 from before the limit may count too few terms, until it's compiled again.
10. A number that's shown reads back, by its style, as exactly what the game passed: its sign, every digit and its places.
11. A game built before styles, decimals and ordinals refuses a block that uses any of them.
12. Asking for a capital changes one letter at most, the first of that term's or item's text. The same forms are chosen, and the same fallbacks are reported.
13. A game built before capitals refuses a block that asks for one, or has a language with a dotted capital I.
14. No translation can hold up the game for long: no call of `format` takes more than 750,000 steps, whatever the buffer's size.

## Other rules
- A whole character is what a player sees as one (a Unicode grapheme), so a letter keeps its accents and a flag keeps both halves.
- A last character of over 252 bytes may be left out of a cut, even if it just fits. It's never split.
- One character can span two numbers, in a style whose digits or signs join their neighbors. A cut that would drop both goes back to before the text's first number.
- A term that a borrowed message's language lacks too is borrowed in its turn. A borrowed term keeps the plural rules, ordinal rules and number style of the language that it was written in.
- Both kinds of fallback are reported, apart: text that came from another language, and a default that stood in for a category, a gender or a case.
- A word with no gender is reported only when a choice asks for it. A person passed with no gender isn't reported, and nor is a term that never chooses by the case or the count that it's given.
- A capital never changes a number that a term shows, even if its style has letters for digits or for the minus sign. Those count as a digit and a sign, and rule 10 holds.
- For a capital, a letter is a code point of Unicode's category L. So "ⅷ" and "ⓐ" stay as they are, though Unicode gives them titlecase forms.
- A style's minus sign may be the same as its mark or its separator, since only the sign comes before the first digit.
- A negative number has the plural and ordinal category of its positive, but an exact form has to match its sign.
- A rule names its category even if no number can meet it, so a form for that category compiles, and is never chosen.
- Cases and genders are matched between languages by name. One that the text's language lacks gets the default form.
- A borrowed message looks for an item in its own language and that one's fallbacks, and only then in the player's.
- A message or an item may be missing from a language and all of its fallbacks, as regional content is. That fails when it's formatted, and not when it's compiled.
- The limit on terms is tested before a term is looked up, so a 10,001st that has no translation gives `too_long`.
- Terms nest at most 64 deep, which bounds the stack that formatting needs. The compiler refuses more, and refuses circles.
- Choices nest at most 256 deep in one translation, which bounds the stack that compiling needs. The compiler refuses more.
- `load` refuses as damaged a block whose language names are out of order, or whose language names, plural rules or ordinal rules add up to more than the block. The compiler never writes one.
- Once a block's different plural rules pass 64 KB, which takes over 200 sets, later languages are slower with counts above 255. Ordinal rules have 64 KB of their own.
- A game refuses a block of a later version than it knows, with `unknown_version`.
- A style, a decimal parameter, a condition on places or the fraction, an ordinal rule, `by_ordinal` or `show_ungrouped` makes a block version 3, even if no message ever reaches it.
- A capital or a dotted capital I makes it version 4 in the same way.
