// The files that the workshop reads.
import io
import ./app { Lists }
import ./word_list { WordList }

pub data Paths { index: Path? = none }

pub fn Paths.read_lists(self) -> Lists {
  Lists { sample: if @index is some(path) { read_list(path) } else { WordList {} } }
}

fn read_list(path: Path) -> WordList { word_list.parse(path.display(), io.read_text(path)) }
