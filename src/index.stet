// The sample index, as one outline sorts it.
import ./collation
import ./outline { Outline }
import ./word_list { Word }

// `word` is a position in the sample, and `rise` is how many places the last change moved it up.
pub data Entry { word: Size, rise: Int = 0 }

pub fn sort(letters: Outline, sample: [Word]) -> List<Entry> {
  claim result.size == sample.size
  claim every word in 0..sample.size { result.any(entry => entry.word == word) }

  keys = sample.map(word => collation.sort_key(letters, word.text))
  collation.sorted_positions(keys).map(word => Entry { word })
}

// Sorts the same sample again, and notes how far each word has moved.
pub fn sort_again(letters: Outline, sample: [Word], before: [Entry]) -> List<Entry> {
  require before.size == sample.size
  claim result.size == sample.size
  claim every word in 0..sample.size { result.any(entry => entry.word == word) }

  var old_places = List.filled(sample.size, 0)
  for place, entry in before { old_places[entry.word] = place }

  var entries = sort(letters, sample)
  for place in 0..entries.size {
    entries[place].rise = old_places[entries[place].word] - place
  }

  entries
}
