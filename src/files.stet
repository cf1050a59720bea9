// The files that the workshop reads and saves.
import io
import ./app { Lists }
import ./order_table
import ./outline { Outline }
import ./word_list { WordList }

pub data Paths { table: Path, index: Path? = none, trusted: List<Path> = [] }

// Someone else has changed the table since it was last read or saved.
pub data ChangedElsewhere {}

pub fn Paths.read_lists(self) -> Lists {
  Lists {
    sample: if @index is some(path) { read_list(path) } else { WordList {} },
    trusted: @trusted.map(path => read_list(path)),
  }
}

fn read_list(path: Path) -> WordList { word_list.parse(path.display(), io.read_text(path)) }

// Returns none if there's no table yet.
pub fn Paths.read_table(self) -> Outline? {
  contents = io.read_text(@table) catch io.Error { reason: :missing, .. } { return none }
  order_table.decode(contents)
}

// `last_seen` is what the table held when it was last read or saved.
pub fn Paths.save_table(self, letters: Outline, last_seen: Outline?) {
  io.update(@table, contents => {
    if contents is some(bytes) {
      text = bytes.utf8() else fail ChangedElsewhere {}
      found = order_table.decode(text) catch _ { fail ChangedElsewhere {} }
      if found != last_seen and found != letters { fail ChangedElsewhere {} }
    }

    order_table.encode(letters).into_bytes()
  })
}

// This is an update too, since `io.save` wouldn't wait for another editor's save to finish, and
// that one could then replace this one unasked.
pub fn Paths.overwrite_table(self, letters: Outline) {
  io.update(@table, _ => order_table.encode(letters).into_bytes())
}
