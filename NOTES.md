# Notes

## Rules that must always hold
1. A word is split from the left, by taking the longest listed letter, variant or reading that matches, and sorts exactly as the letters and variants that it's read as, alike in the index and the trusted lists. A spelling matches only its own characters, apart from capitals, the way that an accent was typed, and the six characters that README.md lets a plain apostrophe or space match.
2. Variants only break a tie between words whose base letters match throughout.
3. Rearranging never loses a letter or lists one twice, and every part of every reading is a listed letter or variant, whatever I edit, undo or open.
4. I'm told that the trusted lists agree with my order only if they do, and every pair that disagrees is shown.
5. If the trusted lists demand a circular order, I see word pairs that really form a circle. Otherwise I'm shown no circle.
6. The table that I save opens again as the same order. Saving never damages it or silently replaces someone else's, and the output never replaces any table.
7. The index never loses a word. The output has each of them once, in the order on the screen, and is never left half written.
8. The program never exits with 0 when its latest attempt to write the output didn't succeed.
9. What my keys do doesn't depend on how far behind the screen is.
10. A signal that lets the program finish leaves me my unsaved order, however many keys are waiting.

## Other rules
### Reading and sorting words
- A list's lines may end with LF, CR LF or CR. Unicode's other line breaks part two words too, but don't count in line numbers.
- `r` keeps a list that came from a pipe as it was, and says so. If any other list can't be read, none changes.
- An unlisted letter, digit or accent sorts after all the listed letters, and is pointed out. Unlisted spaces, punctuation and symbols are skipped, but still part a letter group, so `n-g` isn't `ng`.
- An apostrophe or a space that no spelling takes goes by what was typed: `ʼ` (U+02BC) and `ʻ` (U+02BB) are unlisted letters, and the others are skipped.
- While `ı` is a letter, an `I` whose accent Unicode can't join to it is read as `ı` and that accent.
- Variants break a tie at the first place, from the left, where they differ.

### Editing
- A spelling or a part is put in lower case when it's added or read from a table, so `Q` and `q` can't be different letters. There `I` is always `i`, even while it's `ı` in words.
- A letter moves past whole families, and takes its variants along. A variant moves a row at a time, and may pass into the next family.
- Nesting a letter nests its variants too. Deleting a letter makes its first variant the letter.
- A reading that's refused, or isn't in the form `llang = ll a n g`, leaves the dialog open, which says why and keeps what was typed. An empty answer just closes it.
- A reading whose spelling contains a space can only come from the table, like a letter group that does. The dialog refuses `y bala = b a l a`.
- A part has to be typed with the apostrophe that's listed, so `g’` doesn't name `g'`.
- On a reading, moving and nesting do nothing, `a` adds after the last letter's family, and `v` is refused before it asks for anything.
- The refusal to delete a part names the first reading that needs it. A letter may be deleted if only its variant is a part.

### The screen
- Readings follow all the letters, unnumbered. One that's too long for the outline is shown whole under the panels while it's selected.
- Names are shown as they were typed, and splits show the listed spellings. There a space is shown as `␣`, an accent by itself on `◌`, and any other invisible character by its code, as in `[U+00A0]`.
- The index picks out the selected reading with its parentheses, and the selected letter or variant even where it's a part.
- If both of a pair's deciding letters came from the same reading, it's given once under the pair.
- A pair that an unlisted letter decides is reported as unchecked, and isn't part of any circle until that letter is listed.
- A circle is for the letters as they're now split and nested, so adding a letter group or a reading, or changing the nesting, may break it. Each unmet demand that's on a circle is shown in one, which is the shortest through its first step.

### Saving and stopping
- A table that was edited by hand is refused if its numbers don't follow the order of its rows, if a row hasn't as many cells as the heading, or if a reading breaks the table's rules or those for adding.
- After Escape at the question about replacing someone else's table, the next save asks again.
- After a save that was refused or failed, the order counts as unsaved until one succeeds, even if the changes are undone.
- If the table is saved and the output isn't written, the notice says both, with the reason, and the order counts as saved. On quitting the program then stays open, and the next `q` doesn't ask.
- Each save finds out afresh whether the output would replace a file that's kept from it, by any name or link, and `y` doesn't override that. A table's heading is any first row that would be accepted as one, whatever comes after it.
- If the output's file changes between that look and the write, it's looked at again. After 10 looks, it's reported as not written.
- `q` and Ctrl-C ask about unsaved changes. Quitting with nothing to save doesn't write the output.
- A signal drops the keys that are waiting, and leaves the table's file alone.
