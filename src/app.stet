// The state of the workshop, and what the editor can do to it. It knows nothing about the screen.
import ./outline { Move, Outline }

pub type App { pub readonly outline: Outline, pub readonly selected: Size = 0 }

pub fn App.new(take letters: Outline) -> App { App { outline: letters } }

pub fn App.select(edit self, row: Size) {
  require row < @outline.rows.size or row == 0

  @selected = row
}

pub fn App.move(edit self, how: Move) {
  if not @outline.rows.is_empty() { @selected = @outline.move(@selected, how) }
}
