// Compares how names are read with a slow model that's written from README.md's rules. Names and
// outlines are drawn from the characters whose reading depends on what's listed.
import random
import extra/term_ui as ui
import ./app { App, Lists }
import ./index_panel
import ./outline { Move, Outline, Part, Reading, Row }
import ./trusted { Pair }
import ./word_list { Word, WordList }

// Each way of typing a character, and its small letter where ı isn't a letter.
const keystrokes: List<(Text, Text)> = [
  ("I", "i"),
  ("i", "i"),
  ("ı", "ı"),
  ("İ", "i"),
  ("I\u{307}", "i"),
  ("Î", "î"),
  ("I\u{302}", "î"),
  ("o", "o"),
  ("O", "o"),
  ("'", "'"),
  ("\u{2019}", "\u{2019}"),
  ("\u{2018}", "\u{2018}"),
  ("\u{2bc}", "\u{2bc}"),
  ("\u{2bb}", "\u{2bb}"),
  (" ", " "),
  ("\u{a0}", "\u{a0}"),
  ("\u{202f}", "\u{202f}"),
]

const listable: List<Text> = ["ı", "i", "î", "o", "ıo", "io", "oı"]
  + ["'", "o'", "'o", "''", "o'o", "ı'"]
  + ["\u{2019}", "\u{2bc}", "o\u{2018}", "\u{2bb}'"]
  + [" ", "o ", "o o", "' ", "\u{a0}", "i\u{202f}"]

// What a listed character also matches, unless that's in a spelling too.
const also_matches: List<(Char, Text)> = [
  ('\'', "\u{2019}\u{2018}\u{2bc}\u{2bb}"),
  (' ', "\u{a0}\u{202f}"),
]

// To Unicode, the other two apostrophes are letters.
const skipped = "'\u{2019}\u{2018} \u{a0}\u{202f}"

// Positions in `keystrokes`.
type Name = List<Int>

// A piece of a name that counts in its order, or one of that piece's parts.
type Letter { shown: Text, base: Int, form: Int }

fn typed(name: Name) -> Text { name.map(at => copy keystrokes[at].0).join("") }

fn in_small_letters(rows: [Row], name: Name) -> List<Char> {
  has_dotless = rows.has(Row { spelling: "ı", is_variant: false })
  name.flat_map(at => {
    (pressed, small) = keystrokes[at]
    if pressed == "I" and has_dotless { "ı".char_list() } else { small.char_list() }
  })
}

fn all_spellings(letters: Outline) -> List<Text> {
  letters.rows.map(row => "{row.spelling}") + letters.readings.map(reading => "{reading.spelling}")
}

fn fits(listed: [Text], spelling: [Char], part: [Char]) -> Bool {
  spelling.size == part.size and every at, char in part {
    is_listed = listed.any(other => other.contains("{char}"))
    spelling[at] == char
      or (not is_listed and also_matches.any(((plain, others)) => {
        spelling[at] == plain and others.chars.has(char)
      }))
  }
}

fn listed_letter(rows: [Row], spelling: Str) -> Letter {
  form = rows.find_where(row => row.spelling == spelling) else panic("not listed")
  base = rows[..form + 1].find_last_where(row => not row.is_variant) else panic("no letter")
  shown = spelling.replace(" ", "␣").replace("\u{a0}", "[U+00A0]").replace("\u{202f}", "[U+202F]")
  Letter { shown, base, form }
}

fn read_as(letters: Outline, spelling: Str) -> List<Letter> {
  reading = letters.readings.first_where(other => other.spelling == spelling)
    else return [listed_letter(letters.rows, spelling)]
  var parts = reading.parts.map(part => listed_letter(letters.rows, part))
  parts[0].shown.insert(0, "(")
  parts[parts.size - 1].shown.add(")")
  parts
}

fn split_name(letters: Outline, rest: [Char]) -> List<Letter> {
  first = rest.first() else return []
  listed = all_spellings(letters)
  for size in reverse 1..=rest.size {
    found =
      listed.first_where(spelling => fits(listed, spelling.char_list(), rest[..size])) else continue
    return read_as(letters, found) + split_name(letters, rest[size..])
  }

  if skipped.chars.has(first) { return split_name(letters, rest[1..]) }
  last = 1000 + Int(first)
  [Letter { shown: "{first}?", base: last, form: last }] + split_name(letters, rest[1..])
}

fn key(letters: [Letter]) -> (List<Int>, List<Int>) {
  (letters.map(letter => letter.base), letters.map(letter => letter.form))
}

fn check_index(app: App, names: [Name], splits: [List<Letter>]) {
  order = List.filled_by(names.size, at => at).sorted_by(at => key(splits[at]))
  expect app.index.map(entry => Int(entry.word)) == order

  var session = ui.Session.new((100, names.size + 2))
  screen =
    session.render((edit provider) => with ui.View = edit provider { index_panel.show(app) }).text()
  for place, at in order {
    line = screen.lines()[place + 1]
    split = splits[at].map(letter => copy letter.shown).join("·")
    expect line.contains(" {typed(names[at])} ") and line.contains(" {split} ")
  }
}

fn check_findings(app: App, splits: [List<Letter>]) {
  var blamed = List<Pair>(), unchecked = List<Pair>()
  for finding in app.findings {
    match finding {
      :circle(steps) => for step in steps {
        if not step.demand.is_met() { blamed.extend(step.pairs) }
      }
      :misplaced(evidence) => blamed.extend(evidence.pairs)
      :prefix(pair) => blamed.push(pair)
      :unlisted(char, pairs) => for pair in pairs {
        expect (splits[pair.at] + splits[pair.at + 1]).any(letter => letter.shown == "{char}?")
        unchecked.push(pair)
      }
    }
  }

  for next in 1..splits.size {
    pair = Pair { list: 0, at: next - 1 }
    expect unchecked.has(pair) or blamed.has(pair) == (key(splits[next]) < key(splits[next - 1]))
  }
}

type Edit = move(Move) | add(Bool) | add_reading | remove | undo | redo
type Edits = List<Edit> where it.size <= 12

fn make(edit app: App, change: Edit, edit rng: random.Rng) {
  if not app.outline.rows.is_empty() { app.select(rng.below(app.outline.item_count())) }
  match change {
    :move(how) => app.move(how)
    :add(as_variants) => {
      if as_variants { app.ask_for_variants() } else { app.open(:add_letters) }
      if app.dialog is :closed { return }
      app.typed = listable[rng.below(listable.size)]
      app.add_typed(as_variants)
    }
    :add_reading => {
      words = List.filled_by(2 + rng.below(2), _ => copy listable[rng.below(listable.size)])
      app.typed = "{words[0]} = {words[1..].join(" ")}"
      app.add_typed_reading()
    }
    :remove => app.remove()
    :undo => app.undo()
    :redo => app.redo()
  }

  app.open(:closed)
}

fn draw_outline(edit rng: random.Rng, has_readings: Bool) -> Outline {
  var shuffled = copy listable, letters = Outline.new()
  rng.shuffle(edit shuffled)
  for at, spelling in shuffled[..rng.below(shuffled.size + 1)] {
    letters.insert(at, Row { spelling, is_variant: at > 0 and rng.below(3) == 0 })
  }

  usable = letters.rows.filter_map(row => Part.of(copy row.spelling))
  if not has_readings or usable.is_empty() { return letters }
  for spelling in shuffled[letters.rows.size..].first_items(1 + rng.below(6)) {
    parts = List.filled_by(1 + rng.below(3), _ => copy usable[rng.below(usable.size)])
    letters.add_reading(Reading { spelling, parts })
  }

  letters
}

test "however names are typed, they're read as the outline of the moment says" (
  seed: u32,
  has_readings: Bool,
  changes: Edits,
) {
  var rng = random.new(seed)
  names = List.filled_by(20, _ => {
    List.filled_by(1 + rng.below(5), _ => Int(rng.below(keystrokes.size)))
  })

  words = WordList { words: names.map(name => Word { text: typed(name), line: 1 }) }
  var app = App.new(draw_outline(edit rng, has_readings), Lists { sample: words, trusted: [words] })
  for made in 0..=changes.size {
    if made > 0 { make(edit app, changes[made - 1], edit rng) }
    splits = names.map(name => split_name(app.outline, in_small_letters(app.outline.rows, name)))
    check_index(app, names, splits)
    check_findings(app, splits)
  }
}
