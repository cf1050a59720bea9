# Notes

## Open questions about the spec
None.

## Rules that must always hold
1. A word is always split by taking the longest listed letter, variant or reading that matches, from the left, however its apostrophes and spaces were typed. The index and the trusted lists use the same split.
2. Variants only break a tie between words whose base letters match throughout.
3. Rearranging never loses a letter or lists one twice, and the index never loses a word.
4. I'm told that the trusted lists agree with my order only if they do, and every pair that disagrees is shown.
5. If the trusted lists demand a circular order, I see word pairs that really form a circle. Otherwise I'm shown no circle.
6. The table that I save opens again as the same order, and saving never damages it or silently replaces someone else's.
7. If no letter is `ı`, and no spelling has a plain apostrophe or space, then a spelling matches only its own characters, apart from capitals and the way that an accent was typed.
8. A word sorts exactly as the letters and variants that it's read as, alike in the index and the trusted lists.
9. Every part of every reading is a listed letter or variant, whatever I edit, undo or open.
10. With no readings, every answer and saved table is as it was before there were readings.
11. The file that `--output` writes has each word of the index once, in the order on the screen, and is never left half written.
12. Without `--output`, everything is as it was before there was that option.
13. No table is replaced by the output, and the program never exits with 0 when its latest attempt to write the output didn't succeed.
14. What my keys do doesn't depend on how far behind the screen is.
15. A signal that lets the program finish leaves me my unsaved order, however many keys are waiting.

## Other rules
- A new table starts with a to z.
- A letter group is a letter of several keystrokes, such as `ch`.
- Apart from the rule for `I`, capitals are ignored, so `Q` and `q` can't be different letters.
- An unlisted letter, digit or accent sorts after all the listed letters, and is pointed out. Unlisted spaces, punctuation and symbols are skipped.
- A letter moves past whole families, and takes its variants along. A variant moves a row at a time, and may pass into the next family.
- Nesting a letter nests its variants too. Deleting a letter makes its first variant the letter.
- If one of several spellings that are added together is refused, none is added.
- In a spelling or a part that's added or that's in a table, `I` is always `i`, even while it's `ı` in words.
- While `ı` is a letter, an `I` whose accent Unicode can't join to it is read as `ı` and that accent.
- A reading is refused if it isn't in the form `llang = ll a n g`, its spelling is already listed, or a part is unlisted or is a reading. The dialog says why, and keeps what was typed. An empty answer just closes it.
- A reading's spelling can't also be a letter or a variant.
- A reading whose spelling contains a space can only come from the table, like a letter group that does. The dialog refuses `y bala = b a l a`.
- A part has to be typed with the apostrophe that's listed, so `g’` doesn't name `g'`.
- Readings follow all the letters, unnumbered, in the order added. One that's too long for the outline is shown whole under the panels while it's selected.
- On a reading, moving and nesting do nothing, `a` adds after the last letter's family, and `v` is refused before it asks for anything.
- Deleting a letter or a variant that's a part is refused, naming the first reading that needs it. A letter may be deleted if only its variant is a part.
- The index picks out the selected reading with its parentheses, and the selected letter or variant even where it's a part.
- Under a misplaced or circular pair, a line gives each reading that one of its two deciding letters came from. If both came from the same reading, it's given once.
- Variants break a tie at the first place, from the left, where they differ. Words that come to the same letters and variants tie, with or without readings, and stay in their file's order.
- A space is shown as `␣`, an accent by itself on `◌`, and any other invisible character by its code, as in `[U+00A0]`.
- An apostrophe or a space that no spelling takes goes by what was typed: `ʼ` (U+02BC) and `ʻ` (U+02BB) are unlisted letters, and the others are skipped.
- Names are shown as they were typed, and splits show the listed spellings.
- A skipped character still parts a letter group, so `n-g` isn't `ng`.
- A table that was edited by hand is refused if its numbers don't follow the order of its rows, if a row hasn't as many cells as the heading, or if a reading breaks the table's rules or those for adding.
- An order may be saved while the trusted lists disagree with it.
- A save asks first if someone else has created the table, changed its order or its readings, or made it invalid. Only `y` replaces it, and after Escape the next save asks again.
- After a save that was refused or failed, the order counts as unsaved until one succeeds, even if the changes are undone.
- The output is written after each save of the table that succeeds, by `s`, on quitting or by `y`, and at no other time. Quitting with nothing to save doesn't write it.
- If the table is saved and the output isn't written, the notice says both, with the reason, and the order counts as saved. On quitting the program then stays open, and the next `q` doesn't ask.
- The output never replaces the table, the index's file or a trusted list, by any name or link. That's found out at each save, and reported like any other output that isn't written.
- Nor does it replace an ordinary file that can't be read, or one whose first row would be accepted as a table's heading, whatever comes after that. `y` doesn't override this.
- If the output's file changes between that look and the write, it's looked at again. After 10 looks, it's reported as not written.
- `q` and Ctrl-C ask about unsaved changes. If the program is stopped by a signal, it finishes the key that it's on, drops those that are waiting, prints the unsaved table and leaves the file alone.
- A list's lines may end with LF, CR LF or CR. Unicode's other line breaks part two words too, but don't count in line numbers.
- `r` keeps a list that came from a pipe as it was, and says so. If any other list can't be read, none changes.
- Neighboring words in a trusted list are compared. A pair that an unlisted letter decides is reported as unchecked, and isn't part of any circle until that letter is listed. Words aren't compared across it.
- A circle is for the letters as they're now split and nested, so adding a letter group or a reading, or changing the nesting, may break it. Each unmet demand that's on a circle is shown in one, which is the shortest through its first step.
