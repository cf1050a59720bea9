// Checks an outline against the lists that the editor trusts to be in order.
//
// Only neighboring words are compared. If each is in order with the next, the whole list is.
import graph
import ./collation { Rank, SortKey }
import ./outline { Outline }
import ./word_list { Word, WordList }

// The word at position `at` in a trusted list, and the one after it.
pub data Pair { list: Size, at: Size }

// One row of the outline has to be above another.
pub data Demand { earlier: Size, later: Size }

// A demand, with all the pairs that make it.
pub data Evidence { demand: Demand, pairs: List<Pair> }

// Each step's later row is the next step's earlier one, and the last leads back to the first, so no
// order can meet them all.
pub type Circle = List<Evidence> where is_closed(it)

pub type Finding =
  | circle(Circle)
  // The outline has these two rows the other way around.
  | misplaced(Evidence)
  // The second word's base letters are the start of the first's, so it always sorts before it.
  | prefix(Pair)
  // These pairs can't be checked, since they're decided by a character that isn't listed.
  | unlisted(Char, List<Pair>)

// How a row of the outline is involved in the findings.
pub type Mark = clear | misplaced | in_circle

// What a pair asks of the outline.
type Verdict = nothing | order(Demand) | impossible | listing(Rank)

// What all of the pairs ask of it.
type Survey {
  demands: Map<Demand, List<Pair>> = Map(),
  impossible: List<Pair> = [],
  unlisted: Map<Rank, List<Pair>> = Map(),
}

pub fn Pair.words(self, lists: [WordList]) -> (Word, Word) {
  words = lists[@list].words
  (words[@at], words[@at + 1])
}

// Returns the rows at the first place where the pair has different variants of one letter, if that
// comes before the base letters that decide it. Nesting them may have been the mistake.
pub fn Pair.ignored_variants(self, letters: Outline, lists: [WordList]) -> (Size, Size)? {
  (first_word, second_word) = @words(lists)
  first = collation.sort_key(letters, first_word.text)
  second = collation.sort_key(letters, second_word.text)
  at = try collation.first_mismatch(first.forms, second.forms)
  if first.bases[at] != second.bases[at] or first.bases == second.bases { return none }
  (first.forms[at], second.forms[at])
}

// Returns a row that the finding would have further up, if it's about rows.
pub fn Finding.row(self) -> Size? {
  match self {
    :circle(steps) => steps[0].demand.earlier
    :misplaced(evidence) => evidence.demand.earlier
    :prefix(_) | :unlisted(_, _) => none
  }
}

// Returns a mark for each row. A circle outweighs a misplacement.
pub fn marks(findings: [Finding], row_count: Size) -> List<Mark> {
  var by_row = List.filled(row_count, Mark.clear)
  for finding in findings {
    match finding {
      :circle(steps) => for step in steps { by_row[step.demand.earlier] = :in_circle }
      :misplaced(evidence) => for row in [evidence.demand.earlier, evidence.demand.later] {
        if by_row[row] is :clear { by_row[row] = :misplaced }
      }
      :prefix(_) | :unlisted(_, _) => {}
    }
  }

  by_row
}

pub fn Demand.is_met(self) -> Bool { @earlier < @later }

// Whether the outline sorts no word ahead of the one that's listed before it.
spec fn is_in_order(letters: Outline, words: [Word]) -> Bool {
  every next in 1..words.size {
    not collation.sort_key(letters, words[next].text)
      .is_before(collation.sort_key(letters, words[next - 1].text))
  }
}

// Whether the outline gives the pairs all that they ask.
spec fn Survey.is_satisfied(self) -> Bool {
  @impossible.is_empty()
    and @unlisted.is_empty()
    and every demand, _ in @demands { demand.is_met() }
}

pub fn check(letters: Outline, lists: [WordList]) -> List<Finding> {
  claim if result.is_empty() {
    every list in lists { is_in_order(letters, list.words) }
  }

  asked = survey(letters, lists)
  var findings = List<Finding>()
  for rank, pairs in asked.unlisted {
    findings.push(:unlisted(collation.unlisted_char(letters, rank), pairs))
  }

  findings.append(unmet_demands(asked.demands, letters.rows.size))

  for pair in asked.impossible { findings.push(:prefix(pair)) }
  findings
}

fn is_closed(steps: [Evidence]) -> Bool {
  steps.size >= 2 and every at, step in steps {
    step.demand.later == steps[(at + 1) % steps.size].demand.earlier
  }
}

// Explains each demand that isn't met, with the circles first. No circle is missed, since the
// outline can't meet all of a circle's demands.
fn unmet_demands(demands: Map<Demand, List<Pair>>, row_count: Size) -> List<Finding> {
  claim if result.is_empty() {
    every demand, _ in demands { demand.is_met() }
  }

  claim if not result.is_empty() {
    any demand, _ in demands { not demand.is_met() }
  }

  edges = demands.keys().map(demand => (Int(demand.earlier), Int(demand.later)))
  leads_to = graph.Graph.from_edges(row_count, edges) else panic("a demand names a missing row")
  var circles = List<Finding>(), misplaced = List<Finding>(), explained = Set<Demand>()
  for demand, pairs in demands {
    invariant if circles.is_empty() { explained.is_empty() }
    invariant if circles.is_empty() and misplaced.is_empty() {
      every seen, _ in demands { _rest.has(seen) or seen.is_met() }
    }

    if demand.is_met() or explained.has(demand) { continue }
    if leads_to.shortest_path(demand.later, row => row == demand.earlier) is some(way_back) {
      circle = circle_through([demand.earlier] + way_back, demands)
      for step in circle { explained.add(step.demand) }
      circles.push(:circle(circle))
    } else {
      misplaced.push(:misplaced(Evidence { demand, pairs }))
    }
  }

  circles + misplaced
}

// `rows` ends where it begins.
fn circle_through(rows: [Int], demands: Map<Demand, List<Pair>>) -> Circle {
  List.filled_by(rows.size - 1, at => {
    demand = Demand { earlier: rows[at], later: rows[at + 1] }
    Evidence { demand, pairs: demands.get(demand) else panic("every edge is a demand") }
  })
}

fn survey(letters: Outline, lists: [WordList]) -> Survey {
  claim if result.is_satisfied() {
    every list in lists { is_in_order(letters, list.words) }
  }

  var asked = Survey {}
  for list, trusted in lists { asked.record_list(letters, list, trusted.words) }
  asked
}

fn Survey.record_list(edit self, letters: Outline, list: Size, words: [Word]) {
  claim if @is_satisfied() { (old self).is_satisfied() and is_in_order(letters, words) }

  keys = words.map(word => collation.sort_key(letters, word.text))
  for next in 1..keys.size {
    invariant if @is_satisfied() {
      (old self).is_satisfied()
        and every seen in 1..next { not keys[seen].is_before(keys[seen - 1]) }
    }

    verdict = judge(keys[next - 1], keys[next], letters.rows.size)
    @record(Pair { list, at: next - 1 }, verdict)
  }
}

fn Survey.record(edit self, pair: Pair, verdict: Verdict) {
  match verdict {
    :nothing => {}
    :order(demand) => @demands.get_or_insert(demand, []).push(pair)
    :impossible => @impossible.push(pair)
    :listing(rank) => @unlisted.get_or_insert(rank, []).push(pair)
  }
}

// Works out what it takes for `first` to stay ahead of `second`.
fn judge(first: SortKey, second: SortKey, row_count: Size) -> Verdict {
  claim match result {
    :nothing => not second.is_before(first)
    :order(demand) => demand.is_met() == (not second.is_before(first))
    :impossible => second.is_before(first)
    :listing(rank) => rank >= row_count
  }

  (earlier, later) = match first.difference(second) {
    :base(at) => (first.bases[at], second.bases[at])
    :variant(at) => (first.forms[at], second.forms[at])
    :length if first.bases.size > second.bases.size => return :impossible
    :length | :tie => return :nothing
  }

  if earlier >= row_count { return :listing(earlier) }
  if later >= row_count { return :listing(later) }
  :order(Demand { earlier, later })
}
