// The state of the workshop, and what the editor can do to it. It knows nothing about the screen.
import unicode
import ./outline { Move, Outline }
import ./spellings { Spelling }

pub type Dialog = closed | add_letters | add_variants

// What the editor is told about the last thing that they did.
pub type Notice = blank | warning(Text)

pub type App {
  pub readonly outline: Outline,
  pub readonly selected: Size = 0,
  pub readonly dialog: Dialog = :closed,
  pub readonly notice: Notice = :blank,
  pub typed: Text = "",
}

pub fn App.new(take letters: Outline) -> App { App { outline: letters } }

pub fn App.select(edit self, row: Size) {
  require row < @outline.rows.size or row == 0

  @selected = row
}

pub fn App.move(edit self, how: Move) {
  if not @outline.rows.is_empty() { @selected = @outline.move(@selected, how) }
}

pub fn App.remove(edit self) {
  if @outline.rows.is_empty() { return }
  @outline.remove(@selected)
  if @selected > 0 and @selected == @outline.rows.size { @selected -= 1 }
}

pub fn App.open(edit self, dialog: Dialog) {
  @dialog = dialog
  @notice = :blank
  @typed.clear()
}

// Adds what was typed into the dialog. If that's refused, the dialog stays open and says why.
pub fn App.add_typed(edit self, as_variants: Bool) {
  if @typed.is_empty() { return @open(:closed) }
  if as_variants and @outline.rows.is_empty() {
    return @warn("Add a letter to nest it under first.")
  }

  added = typed_spellings(@typed) else return @warn("A letter can't have a control character.")
  @selected = @outline.add_after(@selected, added, as_variants) catch e {
    return @warn("{spellings.label(e.spelling)} would be listed twice.")
  }

  @open(:closed)
}

fn App.warn(edit self, take message: Text) { @notice = :warning(message) }

fn typed_spellings(typed: Str) -> List<Spelling>? {
  words = unicode.words(typed)
  if words.is_empty() {
    return [try spellings.parse(unicode.first_graphemes(typed, 1))]
  }

  var parsed = List<Spelling>()
  for word in words { parsed.push(try spellings.parse(word)) }
  parsed
}
