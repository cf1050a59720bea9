// The sample index, as one outline sorts it.
import ./collation
import ./outline { Outline }
import ./word_list { Word }

// `word` is a position in the sample, and `rise` is how many places the last change moved it up.
pub data Entry { word: Size, rise: Int = 0 }

// Whether one word of the sample may stand above another. If they tie, their file's order decides.
spec fn may_precede(letters: Outline, sample: [Word], first: Int, second: Int) -> Bool {
  first_key = collation.sort_key(letters, sample[first].text)
  second_key = collation.sort_key(letters, sample[second].text)
  not second_key.is_before(first_key) and (first < second or first_key.is_before(second_key))
}

// Whether the entries are the sample's words, each once, in the outline's order.
pub spec fn is_sorted(entries: [Entry], letters: Outline, sample: [Word]) -> Bool {
  entries.size == sample.size
    and (every entry in entries { entry.word < sample.size })
    and (every word in 0..sample.size { entries.any(entry => entry.word == word) })
    and every later in 0..entries.size {
      every earlier in 0..later {
        may_precede(letters, sample, entries[earlier].word, entries[later].word)
      }
    }
}

pub fn sort(letters: Outline, sample: [Word]) -> List<Entry> {
  claim is_sorted(result, letters, sample)

  keys = sample.map(word => collation.sort_key(letters, word.text))
  collation.sorted_positions(keys).map(word => Entry { word })
}

// Sorts the same sample again, and notes how far each word has moved.
pub fn sort_again(letters: Outline, sample: [Word], before: [Entry]) -> List<Entry> {
  require before.size == sample.size
  claim is_sorted(result, letters, sample)

  var old_places = List.filled(sample.size, 0)
  for place, entry in before { old_places[entry.word] = place }

  var entries = sort(letters, sample)
  for place in 0..entries.size {
    entries[place].rise = old_places[entries[place].word] - place
  }

  entries
}

// The index as it's published, with each word on a line of its own.
pub fn as_text(entries: [Entry], sample: [Word]) -> Text {
  claim result.bytes == entries.flat_map(entry => sample[entry.word].text.bytes + [u8('\n')])

  var text = ""
  for entry in entries { text.add("{sample[entry.word].text}\n") }
  text
}
