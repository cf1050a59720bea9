# Reviews

## 2027-01-08, at 612d2ff
One bug, which needs a large index and a signal. I found no wrong order, false problem, damaged file or panic.

### Bug: a signal loses the unsaved order if several moves are waiting
**Input.** Use the files that test/large.py leaves behind, which have 100,000 names and 200 readings.

1. Run `tmp/main order.csv -i shuffled.txt -t sorted.txt`.
2. Press `J`, and wait until the title says `unsaved changes`.
3. Hold `J` for a third of a second, which is 10 presses at 30 a second.
4. A second later, while the screen is still catching up, send the program SIGTERM.

**The right answer.** The unsaved table is printed. NOTES.md says "If the program is stopped by a signal, it prints the unsaved table and leaves the file alone", and README.md gives this size as one that works.

**What it did.** After 5 seconds it ended with `stopped: the grace period after a signal ran out`, and printed no table. All the work since the last save was lost, including the move in step 2.

It failed with 10 presses and with 15, and printed the table with 1 and with 6. With a to z, no readings and 100,000 random names as both lists, it failed after 60 moves that arrived together, but not after 50 at 30 a second. A slower machine will need fewer.

### For the owner to decide
I saw each of these. None breaks a rule, and most are deliberate, but each could hurt.

1. **Closing the window loses unsaved work,** as README.md says, and as you settled earlier.
2. **The output can be out of date.** Add Dinas to the index's file and press `s` without `r`: it says `Saved. Wrote 3 words`, and Dinas isn't there. Pressing `r` and then `q` doesn't write it either. Should a save say that the file has changed?
3. **Only the last `--index` counts.** With `-i north.txt -i south.txt -o out.txt`, north's names are left out without a word, though `--trusted` may be repeated. Should that be refused?
4. **A name that begins with `#` is a comment,** so `#1 Road` never reaches the output.
5. **Unlisted letters are published without a warning.** With a to z, Écija is written after Zed, and the notice is just `Saved. Wrote 4 words`. The only sign is the `é?` on its row, which may be far off the screen.
6. **A backtick, `´` or `′` isn't an apostrophe.** With `o'` after `z`, ``O`rta`` silently sorts under `o`, while `O'rta` and `O‘rta` follow Zomin. Should those marks match too?
7. **The lists can agree while the output has another order.** Pen-y-bont and Penybont tie, so a trusted list with them in that order gets a ✓, while the output keeps the index file's opposite order.
8. **An unlisted letter can hide a mistake.** The trusted list Bala, Écija, Aber only reports that `é` isn't listed, and not that b must come before a.
9. **A list from `<(command)` isn't protected from the output.** `-i <(cat towns.txt) -o towns.txt` replaces towns.txt, and its comments are lost.
10. **A failed output is easy to miss.** Type `s` and `q` quickly with `-o missing/out.txt`: the program exits with 0, and leaves no message.
11. **There's no backup of a table that `y` replaces.** The workshop that had saved it still says `saved`, and quits without asking, so its order is gone.

### What I tried
All of it was on the built program, in a terminal.

- **Sorting.** The output matched a separate sort, written from README.md's steps, for 300 random tables with variants, readings, `ı`, accents and apostrophes. Each had about 500 names, and was saved and opened again. README.md's two Welsh examples work.
- **Lists.** Tabs, escape codes, invisible characters, other scripts, Latin-1, UTF-16, pipes, and `r` on a long list that had shrunk.
- **The output.** A folder, a missing folder, a pipe, a full device, a loop of links, a hard link to the index, other paths to the table, and a file with its own permissions.
- **Editing.** Two workshops on one table, with Escape, `y`, and then undoing and saving again. Pastes, bursts of keys, keys under each dialog, 40 runs of random keys and clicks, a screen of 40 by 10, Ctrl-Z and four signals.
- **Size.** A million names, 11,172 letters, a name of a million characters, and a problem with 100,000 pairs. Starting or moving took under 3 seconds for each. Circles of 26, 85 and 250 letters can be read at 80 by 24, though the last shows only one pair at a time.

## 2027-01-08, at 41ff3c3
A second review of the same code, which looked where the first didn't. The bug above is still open. There's one more, which also needs a large index. I found no wrong order, false problem, damaged file or panic.

### Bug: while moves are waiting, Escape and the key after it are lost, which can discard the order
**Input.** Use the files that test/large.py leaves behind, and run `tmp/main order.csv -i shuffled.txt -t sorted.txt`. Hold `J` for 5 presses, which take about 5 seconds to catch up. Meanwhile, type either of these, with a whole second between the keys.

1. `q`, Escape, ↓, `d`. That is: start to quit, go back, and delete the next row.
2. Escape, `s`.

**The right answer.** In 1, Escape closes "Save before quitting?", which offers `escape go back`, and the workshop stays open with its unsaved order. In 2, the table is saved, since README.md says that `s` saves. Both happen with the same keys and timing if the lists have 30 names.

**What it did.** In 1, the question stayed open and took `d` as `discard`. The program exited with 0, and neither saved nor printed the table, so all the work since the last save was lost. That happened 3 times out of 3. In 2, nothing was saved, and there was no notice, though the title still said `unsaved changes`.

Both also fail with no readings, after 10 presses of `J`. Escape is lost in the same way in the list of keys and in "Add letters", where later keys become text. `s` by itself works, and so does Ctrl-C in place of Escape.

### For the owner to decide
I saw each of these too. None breaks a rule. The numbers go on from the list above.

12. **Saving on quitting can empty the output without a word.** If the command fails in `-i <(command) -o out.txt`, the index has 0 words. Then a move, `q` and `s` empty yesterday's out.txt and exit with 0, and no notice is seen. Should an empty index ask first?
13. **An empty trusted list isn't pointed out.** Beside one good list, it still gives `✓ The order agrees`.
14. **A pasted reading can move names that don't contain it.** In Uzbek, add `ng‘ = n g'` with the curly apostrophe from a name. That apostrophe then stops matching `o'` and `g'` everywhere, so O‘rtaovul goes from after Zomin to under `o`. It's README.md's rule, but the dialog doesn't warn of it.
15. **A Turkish reading that's typed with `I` misses its own name.** `Iraq = ı r a k` is accepted as `iraq`, while the name Iraq is read as `ıraq`.
16. **An invisible character can misplace a name, with no `?`.** With a soft hyphen or a zero-width space after its C, Chwilog sorts ahead of Conwy. A line with only a zero-width space is published as a name, and so is a comment that follows a left-to-right mark.
17. **A listed `-` matches no other hyphen.** With `-` first, Pen-y-bont precedes Penarth, but follows it if it's typed with no-break hyphens or en dashes. Likewise, a listed space doesn't match a thin space or a tab.
18. **A table that's damaged from outside goes unnoticed.** Cut short at a row, or in a reading's parts, it opens as a smaller order. If it's deleted after a save, `q` quits without asking, and the order is gone.
19. **Each press of `J` or `K` sorts everything again.** With test/large.py's files, moving a letter 20 places took 22 seconds. With 100,000 names and 1,000 readings, one move took 4 seconds, and with 5,000 it took 22.

### What I tried
All of it was on the built program, in a terminal.

- **The problems on the screen.** After each of 1,500 random edits, undos and reloads, I compared the screen and the output with a separate model. The order, splits, marks, misplacements, circles, unlisted letters and line numbers all matched.
- **Permissions.** A table, an output or a folder that can't be written, and a table or a list that can't be read. Each failure was reported, and the file was left as it was.
- **Files.** Folders and links that were replaced while in use, a table that's a dangling link or becomes a folder or a pipe, names of 255 bytes or not in UTF-8, a limit on file size, and 25 kills during saves.
- **The terminal.** 30,000 random keys, clicks, reloads and resizes, down to no rows or columns. Redrawing wide and accented text. SIGTERM under a dialog, and Ctrl-Z followed by `kill`, `bg` or `fg`.
- **Size.** 75,000 problems on 2,000 letters, where a move took 13 seconds. 500 trusted lists, 200,000 tied names, and a letter with 200,000 accents.
