// Checks an outline against the lists that the editor trusts to be in order.
//
// Only neighboring words are compared. If each is in order with the next, the whole list is.
import ./collation { Rank, SortKey }
import ./outline { Outline }
import ./word_list { WordList }

// The word at position `at` in a trusted list, and the one after it.
pub data Pair { list: Size, at: Size }

// One row of the outline has to be above another.
pub data Demand { earlier: Size, later: Size }

// A demand, with all the pairs that make it.
pub data Evidence { demand: Demand, pairs: List<Pair> }

pub type Finding =
  // The outline has these two rows the other way around.
  | misplaced(Evidence)
  // The second word's base letters are the start of the first's, so it always sorts before it.
  | prefix(Pair)
  // These pairs can't be checked, since they're decided by a character that isn't listed.
  | unlisted(Char, List<Pair>)

// What a pair asks of the outline.
type Verdict = nothing | order(Demand) | impossible | listing(Rank)

// What all of the pairs ask of it.
type Survey {
  demands: Map<Demand, List<Pair>> = Map(),
  impossible: List<Pair> = [],
  unlisted: Map<Rank, List<Pair>> = Map(),
}

pub fn Demand.is_met(self) -> Bool { @earlier < @later }

pub fn check(letters: Outline, lists: [WordList]) -> List<Finding> {
  asked = survey(letters, lists)
  var findings = List<Finding>()
  for rank, pairs in asked.unlisted {
    findings.push(:unlisted(collation.unlisted_char(letters, rank), pairs))
  }

  for demand, pairs in asked.demands {
    if not demand.is_met() { findings.push(:misplaced(Evidence { demand, pairs })) }
  }

  for pair in asked.impossible { findings.push(:prefix(pair)) }
  findings
}

fn survey(letters: Outline, lists: [WordList]) -> Survey {
  var asked = Survey {}
  for list, trusted in lists {
    keys = trusted.words.map(word => collation.sort_key(letters, word.text))
    for next in 1..keys.size {
      asked.record(
        Pair { list, at: next - 1 },
        judge(keys[next - 1], keys[next], letters.rows.size),
      )
    }
  }

  asked
}

fn Survey.record(edit self, pair: Pair, verdict: Verdict) {
  match verdict {
    :nothing => {}
    :order(demand) => @demands.get_or_insert(demand, []).push(pair)
    :impossible => @impossible.push(pair)
    :listing(rank) => @unlisted.get_or_insert(rank, []).push(pair)
  }
}

// Works out what it takes for `first` to stay ahead of `second`.
fn judge(first: SortKey, second: SortKey, row_count: Size) -> Verdict {
  claim match result {
    :nothing => not second.is_before(first)
    :order(demand) => demand.is_met() == (not second.is_before(first))
    :impossible => second.is_before(first)
    :listing(rank) => rank >= row_count
  }

  (earlier, later) = match first.difference(second) {
    :base(at) => (first.bases[at], second.bases[at])
    :variant(at) => (first.forms[at], second.forms[at])
    :length if first.bases.size > second.bases.size => return :impossible
    :length | :tie => return :nothing
  }

  if earlier >= row_count { return :listing(earlier) }
  if later >= row_count { return :listing(later) }
  :order(Demand { earlier, later })
}
