// Checks an outline against the lists that the editor trusts to be in order.
//
// Only neighboring words are compared. If each is in order with the next, the whole list is.
part trusted_spec, trusted_proofs

import ./circles
import ./collation { Rank, SortKey }
import ./outline { Outline }
import ./word_list { Word, WordList }

// The word at position `at` in a trusted list, and the one after it.
pub data Pair { list: Size, at: Size }

// One row of the outline has to be above another.
pub data Demand { earlier: Size, later: Size }

// A demand, with all the pairs that make it.
pub data Evidence { demand: Demand, pairs: List<Pair> }

// Each step's later row is the next step's earlier one, and the last leads back to the first, so no
// order can meet them all.
pub type Circle = List<Evidence> where joins_up(it)

fn joins_up(steps: [Evidence]) -> Bool {
  steps.size >= 2 and every at, step in steps {
    step.demand.later == steps[(at + 1) % steps.size].demand.earlier
  }
}

pub type Finding =
  | circle(Circle)
  // The outline has these two rows the other way around.
  | misplaced(Evidence)
  // The second word's base letters are the start of the first's, so it always sorts before it.
  | prefix(Pair)
  // These pairs can't be checked, since they're decided by a character that isn't listed.
  | unlisted(Char, List<Pair>)

pub fn Pair.words(self, lists: [WordList]) -> (Word, Word) {
  words = lists[@list].words
  (words[@at], words[@at + 1])
}

// Returns a row that the finding would have further up, if it's about rows.
pub fn Finding.row(self) -> Size? {
  match self {
    :circle(steps) => steps[0].demand.earlier
    :misplaced(evidence) => evidence.demand.earlier
    :prefix(_) | :unlisted(_, _) => none
  }
}

pub fn Demand.is_met(self) -> Bool { @earlier < @later }

pub fn check(letters: Outline, lists: [WordList]) -> List<Finding> {
  claim if result.is_empty() {
    every list in lists { is_in_order(letters, list.words) }
  }

  // Nothing is made up, and no pair that disagrees is left out.
  claim every finding in result { finding.is_true(letters, lists) }
  claim every pair: Pair {
    if pair.disagrees(letters, lists) {
      any finding in result { finding.has_pair(pair) }
    }
  }

  // No circle is missed, whatever its length.
  claim every ring: List<Demand> {
    if is_demanded_circle(ring, letters, lists) { show_circle(result, ring) }
  }

  asked = survey(letters, lists)
  unlisted = asked.unlisted.map(
    (rank, pairs) => Finding.unlisted(collation.unlisted_char(letters, rank), pairs)
  )
  unmet = unmet_demands(asked.demands, letters.rows.size)
  prefixes = asked.impossible.map(pair => Finding.prefix(pair))
  prove every pair: Pair {
    if pair.disagrees(letters, lists) {
      (any finding in unlisted { finding.has_pair(pair) })
        or (any finding in unmet { finding.has_pair(pair) })
        or (any finding in prefixes { finding.has_pair(pair) })
    }
  }

  prove every list in 0..lists.size {
    if unlisted.is_empty() and unmet.is_empty() and prefixes.is_empty() {
      is_in_order(letters, lists[list].words)
    }
  } by {
    agreeing_list_is_in_order(letters, lists, list)
  }

  unlisted + unmet + prefixes
}

// Explains each demand that isn't met, with the circles first. No circle is missed, since the
// outline can't meet all of a circle's demands.
fn unmet_demands(demands: Map<Demand, List<Pair>>, row_count: Size) -> List<Finding> {
  claim every demand, pairs in demands {
    demand.is_met() or any finding in result { finding.has_evidence(demand, pairs) }
  }

  claim every finding in result { finding.is_drawn_from(demands) }
  claim if not result.is_empty() {
    any demand, _ in demands { not demand.is_met() }
  }

  claim every ring: List<Demand> {
    if circles.is_circle(ring) and every step in ring { demands.has(step) } {
      show_circle(result, ring)
    }
  }

  leads_to = circles.graph_of(demands.keys(), row_count)
  circular = circles.unmet_on_circles(demands.keys(), row_count)
  var found_circles = List<Finding>(), misplaced = List<Finding>(), explained = Set<Demand>()
  for demand, pairs in demands {
    invariant every finding in found_circles {
      finding.is_drawn_from(demands) and finding is :circle(_)
    }

    invariant every finding in misplaced {
      finding.is_drawn_from(demands)
        and finding is :misplaced(evidence)
        and not circular.has(evidence.demand)
    }

    invariant every seen, its_pairs in demands {
      if explained.has(seen) {
        any finding in found_circles { finding.has_evidence(seen, its_pairs) }
      }
    }

    invariant every seen, its_pairs in demands {
      _rest.has(seen)
        or seen.is_met()
        or explained.has(seen)
        or any finding in misplaced { finding.has_evidence(seen, its_pairs) }
    }

    if demand.is_met() or explained.has(demand) { continue }
    if circular.has(demand) {
      way_back = leads_to.shortest_path(demand.later, row => row == demand.earlier)
        else panic("a demand on a circle has a way back")
      circle = circle_through(demand, way_back, demands)
      explained.extend(circle.map(step => step.demand))
      found_circles.push(:circle(circle))
    } else {
      misplaced.push(:misplaced(Evidence { demand, pairs }))
    }
  }

  prove every ring: List<Demand> {
    if circles.is_circle(ring) and every step in ring { demands.has(step) } {
      show_circle(found_circles + misplaced, ring)
    }
  } by {
    circles.one_is_unmet(ring)
  }

  found_circles + misplaced
}

// `way_back` has the rows from the later one of `first` to its earlier one.
fn circle_through(first: Demand, way_back: [Int], demands: Map<Demand, List<Pair>>) -> Circle {
  claim result[0].demand == first
  claim every step in result { demands.get(step.demand) == step.pairs }

  List.filled_by(way_back.size, at => {
    demand = if at == 0 { first } else { Demand { earlier: way_back[at - 1], later: way_back[at] } }
    Evidence { demand, pairs: demands.get(demand) else panic("every edge is a demand") }
  })
}

// What a pair asks of the outline.
type Verdict = nothing | order(Demand) | impossible | listing(Rank)

// What all of the pairs ask of it.
type Survey {
  demands: Map<Demand, List<Pair>> = Map(),
  impossible: List<Pair> = [],
  unlisted: Map<Rank, List<Pair>> = Map(),
}

fn survey(letters: Outline, lists: [WordList]) -> Survey {
  claim result.is_true(letters, lists)
  claim every pair: Pair { result.covers(pair, letters, lists) }

  claim every list in 0..lists.size {
    every word in lists[list].words { collation.sort_key(letters, word.text) returns _ }
  }

  var asked = Survey {}
  for list in 0..lists.size {
    // Every word of the lists so far has a key.
    invariant every done in 0..list {
      every word in lists[done].words { collation.sort_key(letters, word.text) returns _ }
    }

    // Every pair of theirs has been filed.
    invariant every pair: Pair {
      if pair.list < list { asked.covers(pair, letters, lists) }
    }

    asked.record_list(letters, lists, list)
  }

  asked
}

fn Survey.record_list(edit self, letters: Outline, lists: [WordList], list: Size) {
  require list < lists.size
  claim if (old self).is_true(letters, lists) { @is_true(letters, lists) }
  claim every word in lists[list].words { collation.sort_key(letters, word.text) returns _ }
  claim every pair: Pair {
    if pair.list == list or (old self).covers(pair, letters, lists) {
      @covers(pair, letters, lists)
    }
  }

  keys = lists[list].words.map(word => collation.sort_key(letters, word.text))
  for next in 1..keys.size {
    invariant if (old self).is_true(letters, lists) { @is_true(letters, lists) }
    invariant every pair: Pair {
      if (pair.list == list and pair.at + 1 < next) or (old self).covers(pair, letters, lists) {
        @covers(pair, letters, lists)
      }
    }

    verdict = judge(keys[next - 1], keys[next], letters.rows.size)
    @record(Pair { list, at: next - 1 }, verdict)
  }
}

fn Survey.record(edit self, pair: Pair, verdict: Verdict) {
  claim every other: Pair {
    every filed: Verdict {
      @has(other, filed) == ((old self).has(other, filed) or (other == pair and filed == verdict))
    }
  }

  match verdict {
    :nothing => {}
    :order(demand) => @demands.get_or_insert(demand, []).push(pair)
    :impossible => @impossible.push(pair)
    :listing(rank) => @unlisted.get_or_insert(rank, []).push(pair)
  }
}

// Works out what it takes for `first` to stay ahead of `second`.
fn judge(first: SortKey, second: SortKey, row_count: Size) -> Verdict {
  claim match result {
    :nothing => not second.is_before(first)
    :order(demand) => demand.is_met() == (not second.is_before(first))
    :impossible => second.is_before(first)
    :listing(rank) => rank >= row_count
  }

  // A pair makes a demand exactly when two listed letters decide it.
  claim every demand: Demand {
    (result == :order(demand))
      == (demand.earlier < row_count
        and demand.later < row_count
        and first.is_decided_by(second, demand.earlier, demand.later))
  }

  (earlier, later) = match first.difference(second) {
    :base(at) => (first.bases[at], second.bases[at])
    :variant(at) => (first.forms[at], second.forms[at])
    :length if first.bases.size > second.bases.size => return :impossible
    :length | :tie => return :nothing
  }

  if earlier >= row_count { return :listing(earlier) }
  if later >= row_count { return :listing(later) }
  :order(Demand { earlier, later })
}
