// What the screen points out about the findings, to help the editor mend them.
import ./collation { SortKey }
import ./outline { Outline, Reading }
import ./trusted { Finding, Pair }
import ./word_list { WordList }

// How a row of the outline is involved in the findings.
pub type Mark = clear | misplaced | in_circle

// Returns a mark for each row. A circle outweighs a misplacement.
pub fn marks(findings: [Finding], row_count: Size) -> List<Mark> {
  var by_row = List.filled(row_count, Mark.clear)
  for finding in findings {
    match finding {
      :circle(steps) => for step in steps { by_row[step.demand.earlier] = :in_circle }
      :misplaced(evidence) => for row in [evidence.demand.earlier, evidence.demand.later] {
        if by_row[row] is :clear { by_row[row] = :misplaced }
      }
      :prefix(_) | :unlisted(_, _) => {}
    }
  }

  by_row
}

type KeyedWord { text: Text, key: SortKey }

fn keyed_words(pair: Pair, letters: Outline, lists: [WordList]) -> (KeyedWord, KeyedWord) {
  (first, second) = pair.words(lists)
  (
    KeyedWord { key: collation.sort_key(letters, first.text), text: first.text },
    KeyedWord { key: collation.sort_key(letters, second.text), text: second.text },
  )
}

// Returns the rows at the first place where the pair has different variants of one letter, if that
// comes before the base letters that decide it. Nesting them may have been the mistake.
pub fn ignored_variants(pair: Pair, letters: Outline, lists: [WordList]) -> (Size, Size)? {
  (first, second) = keyed_words(pair, letters, lists)
  at = try collation.first_mismatch(first.key.forms, second.key.forms)
  if first.key.bases[at] != second.key.bases[at] or first.key.bases == second.key.bases {
    return none
  }

  (first.key.forms[at], second.key.forms[at])
}

// Returns the readings that the pair's two deciding letters came from, each once.
pub fn deciding_readings(pair: Pair, letters: Outline, lists: [WordList]) -> List<Reading> {
  (first, second) = keyed_words(pair, letters, lists)
  position = match first.key.difference(second.key) {
    :base(at) | :variant(at) => at
    :length | :tie => return []
  }

  var readings = List<Reading>()
  for text in [first.text[..], second.text[..]] {
    :listed(item) = collation.unit_behind(letters, text, position) else continue
    if letters.reading_at(item) is some(reading) { readings.push_unique(reading) }
  }

  readings
}
