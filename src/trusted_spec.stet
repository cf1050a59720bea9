// The terms that the claims in trusted.stet use. The check doesn't call any of them, so that one
// slip can't change both.
part of trusted

// Whether the outline sorts no word ahead of any that's listed before it.
spec fn is_in_order(letters: Outline, words: [Word]) -> Bool {
  every later in 0..words.size {
    every earlier in 0..later {
      not collation.sort_key(letters, words[later].text)
        .is_before(collation.sort_key(letters, words[earlier].text))
    }
  }
}

// Returns none if the lists have no such pair.
fn Pair.keys(self, letters: Outline, lists: [WordList]) -> (SortKey, SortKey)? {
  if @list >= lists.size or @at + 1 >= lists[@list].words.size { return none }
  words = lists[@list].words
  (collation.sort_key(letters, words[@at].text), collation.sort_key(letters, words[@at + 1].text))
}

// Whether the outline sorts the pair's words the other way around.
spec fn Pair.disagrees(self, letters: Outline, lists: [WordList]) -> Bool {
  @keys(letters, lists) is some((first, second)) and second.is_before(first)
}

// Whether the pair's order comes down to the demand's two rows.
spec fn Pair.makes(self, demand: Demand, letters: Outline, lists: [WordList]) -> Bool {
  demand.earlier < letters.rows.size
    and demand.later < letters.rows.size
    and @keys(letters, lists) is some((first, second))
    and first.is_decided_by(second, demand.earlier, demand.later)
}

// Whether there are pairs, and each of them makes the demand.
spec fn all_make(pairs: [Pair], demand: Demand, letters: Outline, lists: [WordList]) -> Bool {
  not pairs.is_empty() and every pair in pairs { pair.makes(demand, letters, lists) }
}

// Whether the finding's pairs really are in the lists, and show what it says they do.
spec fn Finding.is_true(self, letters: Outline, lists: [WordList]) -> Bool {
  match self {
    :circle(steps) => every step in steps { all_make(step.pairs, step.demand, letters, lists) }
    :misplaced(evidence) => all_make(evidence.pairs, evidence.demand, letters, lists)
      and evidence.demand.earlier > evidence.demand.later
    :prefix(pair) => pair.disagrees(letters, lists)
    :unlisted(_, _) => true
  }
}

// Whether the demands form a circle, and some pair in the lists makes each of them.
spec fn is_demanded_circle(ring: [Demand], letters: Outline, lists: [WordList]) -> Bool {
  circles.is_circle(ring) and every demand in ring {
    any pair: Pair { pair.makes(demand, letters, lists) }
  }
}

// Whether a circle is shown, and none of the ring's demands is called a plain misplacement.
spec fn show_circle(findings: [Finding], ring: [Demand]) -> Bool {
  (any finding in findings { finding is :circle(_) }) and every finding in findings {
    not (finding is :misplaced(evidence) and ring.has(evidence.demand))
  }
}

pub spec fn Finding.has_pair(self, pair: Pair) -> Bool {
  match self {
    :circle(steps) => any step in steps { step.pairs.has(pair) }
    :misplaced(evidence) => evidence.pairs.has(pair)
    :prefix(only) => only == pair
    :unlisted(_, pairs) => pairs.has(pair)
  }
}

// Whether the survey has filed the pair under this verdict.
spec fn Survey.has(self, pair: Pair, verdict: Verdict) -> Bool {
  match verdict {
    :nothing => true
    :order(demand) => @demands.get(demand) is some(pairs) and pairs.has(pair)
    :impossible => @impossible.has(pair)
    :listing(rank) => @unlisted.get(rank) is some(pairs) and pairs.has(pair)
  }
}

// Whether the pair has been filed, if the lists have it.
spec fn Survey.covers(self, pair: Pair, letters: Outline, lists: [WordList]) -> Bool {
  if pair.keys(letters, lists) is some((first, second)) {
    @has(pair, judge(first, second, letters.rows.size))
  }
}

// Whether no pair has been filed under a demand that it doesn't make, or wrongly as impossible.
spec fn Survey.is_true(self, letters: Outline, lists: [WordList]) -> Bool {
  (every demand, pairs in @demands { all_make(pairs, demand, letters, lists) })
    and every pair in @impossible { pair.disagrees(letters, lists) }
}

// Whether the finding is about demands, and has them just as they were filed.
spec fn Finding.is_drawn_from(self, demands: Map<Demand, List<Pair>>) -> Bool {
  match self {
    :circle(steps) => every step in steps { demands.get(step.demand) == step.pairs }
    :misplaced(evidence) =>
      demands.get(evidence.demand) == evidence.pairs and not evidence.demand.is_met()
    :prefix(_) | :unlisted(_, _) => false
  }
}

spec fn Finding.has_evidence(self, demand: Demand, pairs: [Pair]) -> Bool {
  match self {
    :circle(steps) => any step in steps { step.demand == demand and step.pairs == pairs }
    :misplaced(evidence) => evidence.demand == demand and evidence.pairs == pairs
    :prefix(_) | :unlisted(_, _) => false
  }
}
