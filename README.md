# Alphabet Order Workshop
This is a full-screen terminal program for an editor whose index of names comes out in an order that readers don't recognize. It helps you work out the language's sorting order, and then writes the index in that order.

You arrange the letters in an outline. A letter may be a group of several keystrokes, such as `ch`, and a variant such as `â` is nested under the letter that it sorts with. After each change, the index is sorted again, and word lists that you trust show which placements are wrong. The finished order is saved as a table.

## Try it
This draft of the Welsh alphabet has two mistakes. To open a copy of it with an index and two trusted lists, run these commands from the project's top folder.

    stet build
    cd examples/welsh
    cp draft.csv ../../tmp/welsh.csv
    ../../tmp/main ../../tmp/welsh.csv -i places.txt -t atlas.txt -t dictionary.txt -o ../../tmp/places.txt

The outline is on the left of the screen, and the index is on the right, above this panel.

```
╭ Trusted lists: 2 problems ───────────────────────────────╮
│↻ The lists demand a circle: o < l < m < n < o            │
│  o < l: Lôn-las before Llandudno  atlas.txt:15           │
│  l < m: Llanelli before Machynlleth +1 more  atlas.txt:… │
│  m < n: Machynlleth before Nefyn  atlas.txt:18           │
│  n < o: Nefyn before Ogwr  atlas.txt:19                  │
│✗ ng must come before h                                   │
│  angel before aha  dictionary.txt:4                      │
```

1. No move can mend the circle, because a letter is missing. Select `l` with the arrow keys, press `a`, type `ll` and press Enter.
2. Select `ng`, and press `K` until it's above `h`.
3. The lists now agree. Press `s` to save the table and write the 30 sorted names to tmp/places.txt, and `q` to quit.

## Readings
A reading, such as `ß = s s`, is a listed spelling with no place of its own. It sorts as its parts, which are one or more of the outline's letters or variants.

The `ng` in Bangor and Llangefni is n and g. So the right Welsh alphabet, which you saved above, puts Bangor ahead of Bala, and shows the circle n < ng < n. To see that, run this from the same folder.

    ../../tmp/main ../../tmp/welsh.csv -i towns.txt -t towns.txt -o ../../tmp/towns.txt

1. Press `=`, type `bangor = b a n g o r` and press Enter. Only the circle is left.
2. Add `llang = ll a n g` in the same way. The list now agrees, and the index shows Llangefni as (ll·a·n·g)·e·f·n·i.
3. Press `s`, and tmp/towns.txt has the names in the trusted order.

A reading may match more words than you meant: `ngor = n g o r` mends Bangor, but misreads angor. So if a letter that came from a reading decides a misplaced or circular pair, a line under the pair gives that reading.

## Using your own files
    tmp/main TABLE [--index FILE] [--trusted FILE]... [--output FILE]

TABLE is opened if it's there, and otherwise you start from a to z. The index and the trusted lists are UTF-8, with a word or a name on each line. Blank lines and lines that begin with `#` are skipped. The index may be in any order, and each trusted list is in the order that readers expect.

The options' short forms are `-i`, `-t` and `-o`. `--trusted` may be repeated, but a second `--index` or `--output` is a bad command line, which exits with 2.

You may save while the trusted lists still disagree. If someone else has created, changed or damaged the table meanwhile, you're asked first, and only `y` replaces it.

With `--output FILE`, which needs `--index`, each save of the table also writes the sorted index to FILE. It has the words that were last read, so press `r` first if you've edited the index's file. FILE is created or replaced without asking, unless it holds a table, and is never left half written. It's UTF-8, with each name as it was typed, in the order on the screen, on a line that ends with LF.

If the latest attempt to write FILE failed or was refused, then quitting, even by discarding, leaves a line on standard error with FILE and the reason, and exits with 1. A signal leaves that line too. A later success clears it.

## Keys
| Key | What it does |
|-|-|
| Tab, ↑ ↓ | Go to the next panel; select or scroll |
| `K` `J`, or Shift-↑ ↓ | Move the selected row up or down |
| → ← | Nest it under the letter above; unnest it |
| `a` `v` | Add letters after it; add variants under it |
| `=` | Add a reading |
| `d` or Delete | Delete the selected row, unless it's a part of a reading |
| `u` `U` | Undo; redo |
| Enter, `g` | On a problem: show all of its word pairs; go to its letter |
| `r` | Read the word lists again, after you've edited them |
| `s` `q` `?` | Save, and write any output; quit; list the keys |

Keys do the same whether or not they've had to wait for the screen, with these exceptions:

- Alt with a key counts as Escape and then that key.
- If Escape has had to wait, a `[` or a capital `O` straight after it can't be told from the start of a special key. They're lost together with the next key or few, or taken for that special key, as Escape, `[`, `B` is for ↓. Likewise, these look like a terminal's reply after Escape: `]` and then a digit, `l` or `L`; `P` and then a digit, `!` or `>`; and `_` and then `G`. Ctrl-C closes a dialog too, and is never mistaken.
- Until the screen first appears, the terminal itself acts on keys such as Backspace and Ctrl-C. It passes on Enter as Ctrl-J, so that always counts as Enter.

## The table
It's CSV, with a row for each spelling. `variant` is 0 for a letter itself.

    position,variant,spelling
    1,0,a
    1,1,â
    2,0,b

If there are readings, it has a fourth column, `sorts_as`, which is empty for letters and variants. Readings come last, with no position or variant, and with one space between their parts. Four columns with no readings are accepted, and saved as three.

    position,variant,spelling,sorts_as
    1,0,a,
    1,1,ä,
    2,0,e,
    3,0,s,
    ,,ß,s s
    ,,æ,a e

To sort by it:

1. Put each word in Unicode's form NFC, which joins a letter and its accent wherever Unicode has one character for both.
2. If `ı` by itself is a letter of the table, with variant 0, change each `I` that's left to `ı`.
3. Put each character in lower case, and the word in NFC again. Any other `I` becomes `i`. `İ` is always a plain `i`, `Î` is always `î`, and so on.
4. Split the word from the left, always taking the longest spelling that matches. Throughout this step, a reading's spelling counts like any other.
   - A plain `'` in a spelling, alone or in a group, also matches `’` (U+2019), `‘` (U+2018), `ʼ` (U+02BC) and `ʻ` (U+02BB).
   - A plain space in a spelling also matches the no-break spaces U+00A0 and U+202F.
   - Once any spelling contains one of those six characters, that one matches only itself, in every word. The others still match the plain one.
   - It works one way: a listed `’` doesn't match `'`.
5. Replace each reading with its parts, each of which has the position and the variant of its own row. Don't split them again, or join them to each other or to their neighbors.
6. Compare the words' positions, and only if those all match, their variants.

NOTES.md says what happens to characters that aren't listed.

## Limits
**Names and letters**
- A name that begins with `#`, such as `#1 Road`, is taken for a comment, and never reaches the output.
- A name with an unlisted letter is written to the output without a warning, so with a to z, Écija follows Zed. The only sign is the `é?` on its row.
- An invisible character can misplace a name, with no `?`. A soft hyphen after the C of Chwilog parts the `ch`. A line with only a zero-width space counts as a name, and so does a comment that follows a left-to-right mark.
- A listed `-` doesn't match a no-break hyphen or a dash, and a listed space doesn't match a thin space or a tab.

**Readings**
- A reading can't be confined to the start of a word. It matches anywhere.
- A part can't contain a space.
- A reading with a curly apostrophe, such as a pasted `ng‘ = n g'`, stops that apostrophe from matching `o'` or `g'` in every name. The dialog doesn't warn of this, so type the plain one.
- While `ı` is a letter, `Iraq = ı r a k` misses the name Iraq, since the reading is listed as `iraq` and the name is read as `ıraq`. Type `ıraq` instead.

**Files**
- A list can't come from standard input, but it may be given as `<(command)`.
- An empty index empties the output, as it does if the command in `-i <(command)` fails. If you save on quitting, you see no notice of that.
- Damage to the table from outside can go unnoticed. A table that's cut short at a row, or in a reading's parts, opens as a smaller order. If it's deleted after a save, `q` quits without asking, and the order is gone.
- If the table's folder or the output's is missing, that's reported at the first save. You can make the folder and save again.
- The output isn't written if it's the table, the index's own file or a trusted list, if it begins with a table's heading, or if it's an ordinary file that can't be read. The table is still saved. A file that you give through `<(command)` isn't protected in this way.
- The output can't be a pipe. A device such as /dev/tty is written directly, so it may get only a part.
- Saves by two workshops take turns, and so do their outputs. If both write the same output, it has the whole index of whichever went last. But if another program writes the table or the output in the instant between a save's last look and its end, that change can still be lost.
- Closing the window loses unsaved work. There's no recovery file or backup.

**Time and memory**
- Each press of `J` or `K` sorts everything again, so moving a letter 20 places takes 20 sorts. With 100,000 names in the index and as many in a trusted list, each takes about half a second, or up to four times that with 200 readings.
- After a signal such as SIGTERM, the program has 30 seconds to finish the key that it's on and print the unsaved table. If that one key takes longer, the unsaved order is lost. With those 100,000 names, a move takes that long at about 5,000 readings, or fewer on a slow machine.
- An ordinary file is read whole before the output replaces it, which takes about three times its size in memory.

## What's proved
Stet proves these statements for every input. The proofs begin with the words and the table as they were last read, and end before the screen. They don't rule out a panic, and they rely on the claims of Stet's own libraries, such as its sort and its graph search.

**Splitting and sorting**
- Splitting covers the whole word, and at each step takes the longest listed letter, variant or reading that matches. If none matches, it takes one character as unlisted. The index and the trusted lists use the same split.
- A plain apostrophe or space in a spelling also matches the kinds given under "The table", and no others. So it doesn't match a backtick or `´`.
- A word is compared by all of its pieces, apart from unlisted characters that are skipped.
- A reading counts as exactly its parts, in their order, wherever they now are in the outline.
- Two words are compared by their base letters in dictionary order, and by their variants only if the base letters match throughout.
- The index has each of its words once, in that order, and words that tie are in their file's order.

**The outline**
- The outline never lists a spelling twice, even as a reading. Every variant has a letter, and every part of every reading is a listed letter or variant.
- A reading is accepted exactly when its spelling is new and its parts are letters or variants, and it goes last. Deleting a letter or a variant is refused exactly when it's a part of a reading. Changing the letters leaves the readings as they were, and the reverse.
- Moving, nesting and unnesting lose no spelling, and deleting removes only the one that was chosen.
- Adding puts in all the new spellings or none, and leaves the other rows as they were.

**The trusted lists**
- If the check finds no problem, no word of a list sorts ahead of any word before it. Words that tie agree in either order, so the index may have them the other way around.
- Each pair of neighbors that disagrees with the outline is in some problem. A pair really disagrees if it's shown as a misplacement, or as a word that's listed before its own beginning.
- If pairs of neighbors demand a circle of listed letters, of any length, then a circle is among the problems, and none of those demands is called a plain misplacement. Words aren't compared across a pair that an unlisted letter decides, so a circle or a misplacement may stay hidden until that letter is listed.
- Each step of a circle has at least one pair from the lists, and its pairs really make that demand.
- After any change, undo or `r`, the index and the problems are those of the current outline and lists.

**Saving**
- The program writes files only to save the table and to write the output.
- Unless you press `y`, a save goes ahead only if there's no file, or the file is a valid table with either the order that you're saving or the one that the workshop remembers opening or saving.
- With `--output`, the program tries to write the output after each successful save, including one by `y`, and at no other time.
- Each save records whether its attempt at the output succeeded, and one that makes no attempt leaves that record alone.
- The output has each word of the index once, in the order that was just saved, with LF after each and nothing else.
- The output is only written after the system has said that it's not the same file as the table, the index or any trusted list.
- An ordinary file is only replaced by the output after it has been read and found to have no table's heading, and any text that opens as a table has one.

One more rule isn't proved, but is checked each time that a circle is found: its steps join up.

## What's only tested
**Reading and sorting**
- Tests cover passing on each file that the command line names, and finding its words or its rows. They try every kind of line break, and `r` with files, links and pipes.
- Tests cover how a word is prepared, which means joining its accents and putting it in lower case, with the rule for `I`. They also cover which unlisted characters are skipped.
- How names are read is compared with a model of the rules under "The table", with and without readings, through edits, undo and redo. That covers the index, the splits on the screen and the pairs that are blamed.

**The outline**
- A model of editing checks the order and the nesting that each edit leaves, that a new spelling is accepted and where it goes, and undo and redo.

**The trusted lists**
- Tests check that an unlisted letter is only blamed for pairs that it decides, that a circle is the shortest, and which readings are given under a pair.
- The index's order, the pairs that are blamed and the circles are compared with a model that tries every order of a small alphabet, and the circles with a second one on a to z.

**Saving**
- Tests check what's written to the table, that it opens as the same order with the same readings, that the workshop remembers that order, and when the order is called saved. They try crashes, disk faults, two editors at once, and files that someone else has created, changed or damaged.
- Tests check that the output is never left half written, that no word in it contains a line break, that a damaged table is kept from it too, and that other files are replaced. They try power cuts, disk faults, two editors at once, links, devices, pipes and a missing folder. For 100,000 names, the output is compared byte for byte with an independent sort.
- Tests check the notice after a save, and the message and the exit code after an output that wasn't written.
- That a signal prints the unsaved table is tested behind thousands of waiting keys.

**The screen**
- Turning keys and typing into edits, and drawing the results, are tested with examples and with random keys, and by scrolling through long lists of words, problems and pairs. Keys that arrive together are compared with the same keys one at a time, in every panel and dialog.
- The two Welsh examples above are run as a test.
