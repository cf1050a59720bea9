# Alphabet Order Workshop
A full-screen terminal program for working out a language's sorting order. You arrange its letters in an outline, including letters of several keystrokes such as `ch`, and nest variants such as `â` under the letters that they sort with. After each change, a sample index is sorted again, and lists that you trust show which placements are wrong. The finished order is saved as a table.

    stet build
    tmp/main TABLE [--index FILE] [--trusted FILE]...

TABLE is opened if it's there, and otherwise you start from a to z. The other files are UTF-8, with a word or a name on each line. Blank lines and lines that begin with `#` are skipped. The index may be in any order, and each trusted list is in the order that readers expect.

## Try it
This draft of the Welsh alphabet has two mistakes.

    cd examples/welsh
    cp draft.csv ../../tmp/welsh.csv
    ../../tmp/main ../../tmp/welsh.csv -i places.txt -t atlas.txt -t dictionary.txt

```
╭ Trusted lists: 2 problems ───────────────────────────────╮
│↻ The lists demand a circle: o < l < m < n < o            │
│  o < l: Lôn-las before Llandudno  atlas.txt:15           │
│  l < m: Llanelli before Machynlleth +1 more  atlas.txt:… │
│  m < n: Machynlleth before Nefyn  atlas.txt:18           │
│  n < o: Nefyn before Ogwr  atlas.txt:19                  │
│✗ ng must come before h                                   │
│  angel before aha  dictionary.txt:4                      │
```

1. No move can mend the circle, because a letter is missing. Select `l`, press `a`, type `ll` and press Enter.
2. Select `ng`, and press `K` until it's above `h`.
3. The lists now agree. Press `s` to save, and `q` to quit.

## Keys
| Key | What it does |
|-|-|
| Tab, ↑ ↓ | Go to the next panel; select or scroll |
| `K` `J`, or Shift-↑ ↓ | Move the selected row up or down |
| → ← | Nest it under the letter above; unnest it |
| `a` `v` | Add letters after it; add variants under it |
| `d` or Delete | Delete it |
| `u` `U` | Undo; redo |
| Enter, `g` | On a problem: show all of its word pairs; go to its letter |
| `r` | Read the word lists again, after you've edited them |
| `s` `q` `?` | Save; quit; list the keys |

## The table
It's CSV, with a row for each spelling. `variant` is 0 for a letter itself.

    position,variant,spelling
    1,0,a
    1,1,â
    2,0,b

To sort by it, put each word in lower case and in Unicode's form NFC, and split it from the left, always taking the longest spelling. Compare the words' positions, and only if those all match, their variants. NOTES.md says what happens to characters that aren't listed.

## What's proved
- Splitting covers the whole word, and takes the longest listed spelling at each step. Ignoring capitals beforehand, and dropping punctuation afterward, are only tested.
- Two split words are compared by their base letters in dictionary order, and by their variants only if the base letters match throughout.
- The outline never lists a spelling twice, and every variant has a letter. Moving, nesting and unnesting lose no spelling, and deleting removes only the one that was chosen. Where a row lands is only tested.
- Sorting keeps every word of the index exactly once.
- If the check finds no problem, no word of a trusted list sorts ahead of the word before it.

It's checked at run time that each circle's steps join up. The rest is only tested:
- The index's order, the pairs that are blamed and whether there's a circle are compared with a model that tries every order of a small alphabet.
- A saved table opens as the same order. Saving is tested with crashes, disk faults and two editors at once.
- The screen and its keys are tested with examples and with random keys. With 100,000 names in the index and as many in a trusted list, a move takes about a third of a second.
