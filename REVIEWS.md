# Reviews

## 2027-01-08, at 612d2ff
One bug, which needs a large index and a signal. I found no wrong order, false problem, damaged file or panic.

### Bug: a signal loses the unsaved order if several moves are waiting
**Input.** Use the files that test/large.py leaves behind, which have 100,000 names and 200 readings.

1. Run `tmp/main order.csv -i shuffled.txt -t sorted.txt`.
2. Press `J`, and wait until the title says `unsaved changes`.
3. Hold `J` for a third of a second, which is 10 presses at 30 a second.
4. A second later, while the screen is still catching up, send the program SIGTERM.

**The right answer.** The unsaved table is printed. NOTES.md says "If the program is stopped by a signal, it prints the unsaved table and leaves the file alone", and README.md gives this size as one that works.

**What it did.** After 5 seconds it ended with `stopped: the grace period after a signal ran out`, and printed no table. All the work since the last save was lost, including the move in step 2.

It failed with 10 presses and with 15, and printed the table with 1 and with 6. With a to z, no readings and 100,000 random names as both lists, it failed after 60 moves that arrived together, but not after 50 at 30 a second. A slower machine will need fewer.

### For the owner to decide
I saw each of these. None breaks a rule, and most are deliberate, but each could hurt.

1. **Closing the window loses unsaved work,** as README.md says, and as you settled earlier.
2. **The output can be out of date.** Add Dinas to the index's file and press `s` without `r`: it says `Saved. Wrote 3 words`, and Dinas isn't there. Pressing `r` and then `q` doesn't write it either. Should a save say that the file has changed?
3. **Only the last `--index` counts.** With `-i north.txt -i south.txt -o out.txt`, north's names are left out without a word, though `--trusted` may be repeated. Should that be refused?
4. **A name that begins with `#` is a comment,** so `#1 Road` never reaches the output.
5. **Unlisted letters are published without a warning.** With a to z, Écija is written after Zed, and the notice is just `Saved. Wrote 4 words`. The only sign is the `é?` on its row, which may be far off the screen.
6. **A backtick, `´` or `′` isn't an apostrophe.** With `o'` after `z`, ``O`rta`` silently sorts under `o`, while `O'rta` and `O‘rta` follow Zomin. Should those marks match too?
7. **The lists can agree while the output has another order.** Pen-y-bont and Penybont tie, so a trusted list with them in that order gets a ✓, while the output keeps the index file's opposite order.
8. **An unlisted letter can hide a mistake.** The trusted list Bala, Écija, Aber only reports that `é` isn't listed, and not that b must come before a.
9. **A list from `<(command)` isn't protected from the output.** `-i <(cat towns.txt) -o towns.txt` replaces towns.txt, and its comments are lost.
10. **A failed output is easy to miss.** Type `s` and `q` quickly with `-o missing/out.txt`: the program exits with 0, and leaves no message.
11. **There's no backup of a table that `y` replaces.** The workshop that had saved it still says `saved`, and quits without asking, so its order is gone.

### What I tried
All of it was on the built program, in a terminal.

- **Sorting.** The output matched a separate sort, written from README.md's steps, for 300 random tables with variants, readings, `ı`, accents and apostrophes. Each had about 500 names, and was saved and opened again. README.md's two Welsh examples work.
- **Lists.** Tabs, escape codes, invisible characters, other scripts, Latin-1, UTF-16, pipes, and `r` on a long list that had shrunk.
- **The output.** A folder, a missing folder, a pipe, a full device, a loop of links, a hard link to the index, other paths to the table, and a file with its own permissions.
- **Editing.** Two workshops on one table, with Escape, `y`, and then undoing and saving again. Pastes, bursts of keys, keys under each dialog, 40 runs of random keys and clicks, a screen of 40 by 10, Ctrl-Z and four signals.
- **Size.** A million names, 11,172 letters, a name of a million characters, and a problem with 100,000 pairs. Starting or moving took under 3 seconds for each. Circles of 26, 85 and 250 letters can be read at 80 by 24, though the last shows only one pair at a time.
