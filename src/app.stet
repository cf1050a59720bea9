// The state of the workshop, and what the editor can do to it. It knows nothing about the screen.
import unicode
import ./hints { Mark }
import ./index
import ./outline { Move, Outline, Reading }
import ./spellings { Spelling }
import ./trusted { Finding }
import ./word_list { WordList }

pub data Lists { sample: WordList = WordList {}, trusted: List<WordList> = [] }

pub type Dialog =
  | closed
  | add_letters
  | add_variants
  | add_reading
  | details
  | help
  | confirm_quit
  | confirm_overwrite

// What the editor is told about the last thing that they did.
pub type Notice = blank | done(Text) | warning(Text)

// An outline to go back or forward to, and the item that was selected in it.
type Snapshot { outline: Frozen<Outline>, selected: Size }

// The interface copies this for each key, so the parts that can be large are Frozen.
pub type App {
  pub readonly outline: Outline,
  // What the table held when it was last read or saved. It's none for a new table.
  pub readonly saved: Outline?,
  // The last save was refused or failed, so the table may no longer hold `saved`.
  is_table_in_doubt: Bool = false,
  // What went wrong with the latest attempt to write the output, if anything did.
  pub readonly output_failure: Text? = none,
  pub readonly selected: Size = 0,
  pub readonly lists: Frozen<Lists>,
  pub readonly index: Frozen<List<index.Entry>>,
  pub readonly findings: Frozen<List<Finding>>,
  pub readonly selected_finding: Size = 0,
  pub readonly marks: List<Mark>,
  // Counts the changes to the outline.
  pub readonly revision: Int = 0,
  pub readonly dialog: Dialog = :closed,
  pub readonly notice: Notice = :blank,
  pub typed: Text = "",
  past: List<Snapshot> = [],
  future: List<Snapshot> = [],
}
  // The results are always those of the current outline and the current lists.
  claim index.is_sorted(@index, @outline, @lists.sample.words)
  claim @findings[..] == trusted.check(@outline, @lists.trusted)
  claim @marks == hints.marks(@findings, @outline.rows.size)

pub fn App.new(take saved: Outline?, take lists: Lists = Lists {}) -> App {
  letters = saved else Outline.a_to_z()
  sorted = index.sort(letters, lists.sample.words)
  findings = trusted.check(letters, lists.trusted)
  marks = hints.marks(findings, letters.rows.size)
  App {
    outline: letters,
    saved,
    lists: Frozen.of(lists),
    index: Frozen.of(sorted),
    findings: Frozen.of(findings),
    marks,
  }
}

// Makes a change that can be undone.
fn App.change(edit self, take letters: Outline, selected: Size) {
  if letters == @outline { return }
  @past.push(@snapshot())
  @future.clear()
  @set_outline(letters, selected)
}

pub fn App.undo(edit self) {
  earlier = @past.pop() else return
  @future.push(@snapshot())
  @set_outline(earlier.outline, earlier.selected)
}

pub fn App.redo(edit self) {
  later = @future.pop() else return
  @past.push(@snapshot())
  @set_outline(later.outline, later.selected)
}

fn App.snapshot(self) -> Snapshot {
  Snapshot { outline: Frozen.of(@outline), selected: @selected }
}

fn App.set_outline(edit self, take letters: Outline, selected: Size) {
  sorted = index.sort_again(letters, @lists.sample.words, @index)
  @set_inputs(letters, @lists, sorted)
  @selected = selected
  @revision += 1
}

pub fn App.replace_lists(edit self, take lists: Lists) {
  claim @lists.sample == (old lists).sample and @lists.trusted == (old lists).trusted
  claim @outline == old @outline

  sorted = index.sort(@outline, lists.sample.words)
  @set_inputs(@outline, Frozen.of(lists), sorted)
  @notice = if @lists.sample.is_piped or @lists.trusted.any(list => list.is_piped) {
    :warning("The files were read again, but a list from a pipe stays as it was.")
  } else {
    :done("The word lists were read again.")
  }
}

// Every change to the outline or the lists goes through here, so that the results follow it.
fn App.set_inputs(
  edit self,
  take letters: Outline,
  take lists: Frozen<Lists>,
  take sorted: List<index.Entry>,
) {
  proved require index.is_sorted(sorted, letters, lists.sample.words)

  @outline = letters
  @lists = lists
  @index = Frozen.of(sorted)
  @findings = Frozen.of(trusted.check(@outline, @lists.trusted))
  @marks = hints.marks(@findings, @outline.rows.size)
  @selected_finding = 0
}

pub fn App.select(edit self, item: Size) {
  require item < @outline.item_count() or item == 0

  @selected = item
}

fn App.is_on_reading(self) -> Bool { @outline.reading_at(@selected) is not none }

pub fn App.select_finding(edit self, at: Size) {
  require at < @findings.size

  @selected_finding = at
}

pub fn App.move(edit self, how: Move) {
  if @outline.rows.is_empty() or @is_on_reading() { return }
  var letters = @outline
  row = letters.move(@selected, how)
  @change(letters, row)
}

pub fn App.remove(edit self) {
  if @outline.rows.is_empty() { return }
  var letters = @outline
  if @is_on_reading() {
    letters.remove_reading(@selected - letters.rows.size)
  } else {
    letters.remove(@selected) catch e {
      spelling = spellings.label(@outline.spelling_at(@selected))
      return @warn("{spelling} can't be deleted, since the reading {e.reading.label()} needs it.")
    }
  }

  was_last = @selected == letters.item_count()
  @change(letters, if was_last and @selected > 0 { @selected - 1 } else { @selected })
}

pub fn App.open(edit self, dialog: Dialog) {
  @dialog = dialog
  @notice = :blank
  @typed.clear()
}

pub fn App.ask_for_variants(edit self) {
  if @is_on_reading() { @warn("A reading can't have variants.") } else { @open(:add_variants) }
}

// Adds what was typed into the dialog. If that's refused, the dialog stays open and says why.
pub fn App.add_typed(edit self, as_variants: Bool) {
  require not (as_variants and @is_on_reading())

  if @typed.is_empty() { return @open(:closed) }
  if as_variants and @outline.rows.is_empty() {
    return @warn("Add a letter to nest it under first.")
  }

  added = typed_spellings(@typed) else return @warn("A letter can't have a control character.")
  var letters = @outline
  after = if @is_on_reading() { letters.rows.size - 1 } else { @selected }
  row = letters.add_after(after, added, as_variants) catch e { return @warn(e.message()) }

  @change(letters, row)
  @open(:closed)
}

// Adds the reading that was typed. If it's refused, the dialog stays open and says why.
pub fn App.add_typed_reading(edit self) {
  if @typed.is_empty() { return @open(:closed) }

  words = unicode.words(@typed)
  [typed_spelling, "=", _, ..] =
    words else return @warn("That isn't a spelling, = and its parts, with spaces between them.")
  spelling =
    spellings.parse(typed_spelling) else return @warn("A spelling can't have a control character.")
  reading =
    Reading.parse(spelling, words[2..]) else return @warn("A part can't have a control character.")

  var letters = @outline
  letters.add_reading(reading) catch e {
    return @warn(match e {
      outline.AlreadyListed(repeated) => repeated.message()
      outline.BadPart(part) => part.message()
    })
  }

  @change(letters, @outline.item_count())
  @open(:closed)
}

pub fn App.warn(edit self, take message: Text) { @notice = :warning(message) }

pub fn App.clear_notice(edit self) { @notice = :blank }

pub fn App.has_unsaved_changes(self) -> Bool {
  @is_table_in_doubt or @outline != (@saved else Outline.a_to_z())
}

pub fn App.mark_not_saved(edit self) { @is_table_in_doubt = true }

pub fn App.mark_saved(edit self) {
  @saved = @outline
  @is_table_in_doubt = false
  @open(:closed)
  @notice = :done(@saved_message())
}

pub fn App.mark_output_written(edit self, name: Str) {
  words = @index.size.with_noun("word", "words")
  @notice = :done("{@saved_message()} Wrote {words} to {name}.")
  @output_failure = none
}

pub fn App.mark_output_not_written(edit self, name: Str, reason: Str) {
  failure = "{name} wasn't written: {reason}"
  @warn("{@saved_message()} {failure}")
  @output_failure = failure
}

fn App.saved_message(self) -> Text {
  left = @findings.size.with_noun("problem", "problems")
  if @findings.is_empty() { "Saved." } else { "Saved, with {left} left." }
}

fn typed_spellings(typed: Str) -> List<Spelling>? {
  words = unicode.words(typed)
  if words.is_empty() {
    return [try spellings.parse(unicode.first_graphemes(typed, 1))]
  }

  var parsed = List<Spelling>()
  for word in words { parsed.push(try spellings.parse(word)) }
  parsed
}
