// Lemmas for the claims in trusted.stet.
part of trusted

proof fn agreeing_list_is_in_order(letters: Outline, lists: [WordList], list: Size) {
  require list < lists.size
  require every word in lists[list].words { collation.sort_key(letters, word.text) returns _ }
  require every pair: Pair { not pair.disagrees(letters, lists) }
  claim is_in_order(letters, lists[list].words)

  spec keys =
    lists[list].words.map(word => known_key(letters, word) else SortKey { bases: [], forms: [] })
  prove every next in 1..keys.size { not keys[next].is_before(keys[next - 1]) } by {
    prove not Pair { list, at: next - 1 }.disagrees(letters, lists)
  }

  neighbors_are_enough(keys)
}

// A proof reads this as none if `sort_key` doesn't return, so it can be used inside a `map`.
fn known_key(letters: Outline, word: Word) -> SortKey? { collation.sort_key(letters, word.text) }

proof fn neighbors_are_enough(keys: [SortKey]) {
  require every next in 1..keys.size { not keys[next].is_before(keys[next - 1]) }
  claim every later in 0..keys.size {
    every earlier in 0..later { not keys[later].is_before(keys[earlier]) }
  }

  if keys.size > 1 { neighbors_are_enough(keys[..keys.size - 1]) }
}
