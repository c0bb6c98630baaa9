# Notes

## Rules that must always hold
1. A form for the exact number beats one for its plural or ordinal category, which beats the default. An exact form goes by value, so 1.00 takes the one for 1.
2. A borrowed message or term reads just as it does in the language that it came from, with that language's plural rules, ordinal rules and number style.
3. An item is named in the case that was asked for, and the words around it agree with its gender.
4. Text that fits leaves the rest of the buffer alone. Text that won't is cut only between whole characters and never inside a number, the rest of the buffer is zeroed, and the full length is reported.
5. No fallback is silent. Whenever a default form stands in for an item's or a term's gender, the report says so, even if the word has none.
6. Formatting never allocates.
7. A damaged block or a wrong argument never crashes the game. Loading takes time and memory in proportion to the block's size.
8. No call of `format` writes more than 10,000 terms, as its block counts them, and none fails for this limit while it's within it.
9. No translation can hold up the game for long: no call of `format` takes more than 750,000 steps, whatever the buffer's size. `compile` sets no limit on the size of a language's rules, and this limit wins even where long rules make it stop a call of few parts.
10. A number that's shown reads back, by its style, as exactly what the game passed: its sign, every digit and its places. So a capital never changes one, even if its style has letters for digits or for the minus sign.
11. A game refuses a block that uses anything newer than the game knows, even if no message ever reaches it.
12. Asking for a capital changes one letter at most, the first of that term's or item's text. The same forms are chosen, and the same fallbacks are reported.

## Other rules
- A last character of over 252 bytes may be left out of a cut, even if it just fits. It's never split.
- One character can span two numbers, in a style whose digits or signs join their neighbors. A cut that drops both goes back to before the text's first number, but only if the buffer has room for all of that character, or all of the second number. So if the minus sign is an accent, "x 7 12" and then -34 gives "x 7 " in 4 to 7 bytes, and "x " in 8 or 9.
- A term that a borrowed message's language lacks too is borrowed in its turn.
- A term that never chooses by the case or the count that it's given isn't reported as a fallback.
- For a capital, a letter is a code point of Unicode's category L. So "ⅷ" and "ⓐ" stay as they are, though Unicode gives them titlecase forms.
- A style's minus sign may be the same as its mark or its separator, since only the sign comes before the first digit.
- A negative number has the plural and ordinal category of its positive, but an exact form has to match its sign.
- A rule names its category even if no number can meet it, so a form for that category compiles, and is never chosen.
- Cases and genders are matched between languages by name. One that the text's language lacks gets the default form.
- A message or an item may be missing from a language and all of its fallbacks, as regional content is. That fails when it's formatted, and not when it's compiled.
- The limit on terms is tested before a term is looked up, so a 10,001st that has no translation gives `too_long`.
- Terms nest at most 64 deep, which bounds the stack that formatting needs. The compiler refuses more, and refuses circles.
- Choices nest at most 256 deep in one translation, which bounds the stack that compiling needs. The compiler refuses more.
- `load` refuses as damaged a block whose language names are out of order, or whose language names, plural rules or ordinal rules add up to more than the block. The compiler never writes one.
- Once a block's different plural rules pass 64 KB, which takes over 200 sets, later languages are slower with counts above 255. Ordinal rules have 64 KB of their own.
