// The order that an outline gives to words.
import unicode
import ./outline { Outline }
import ./splitting { Unit }

// A letter's place in the order, where lower comes first. For a letter or a variant, it's the row.
// Unlisted characters follow the last row, in Unicode's order.
pub type Rank = Size

// A word's letters: `forms` as they're read, and `bases` with each variant replaced by the
// letter that it's nested under.
pub data SortKey { bases: List<Rank>, forms: List<Rank> } where bases.size == forms.size

// What decides between two words: the base letters at a position, one word running out, the
// variants at a position, or nothing.
pub type Difference = base(Size) | length | variant(Size) | tie

// What a piece of a word counts as: its row, the rows of its parts, a place after all of the rows,
// or nothing.
spec fn places(letters: Outline, unit: Unit) -> List<Int> {
  match unit {
    :listed(item) => if letters.reading_at(item) is some(reading) {
      reading.parts.map(part => place_of(letters, part))
    } else {
      [item]
    }
    :unlisted(char) => if is_skipped(char) { [] } else { [letters.rows.size + Int(char)] }
  }
}

// No rank is negative, so no key can meet its claim with a part that isn't listed.
spec fn place_of(letters: Outline, part: Str) -> Int {
  letters.rows.find_where(row => row.spelling == part) else -1
}

pub fn sort_key(letters: Outline, word: Str) -> SortKey {
  // The key has what each piece of the whole word counts as, in order, and nothing else.
  claim result.forms
    == splitting.split(letters, word).flat_map(piece => places(letters, piece.unit))

  claim every at, form in result.forms {
    result.bases[at] == if form < letters.rows.size { letters.base_of(form) } else { form }
  }

  pieces = splitting.split(letters, word)
  var forms = List<Rank>()
  forms.reserve(pieces.size)
  for piece in pieces { add_ranks(edit forms, letters, piece.unit) }

  bases = forms.map(form => if form < letters.rows.size { letters.base_of(form) } else { form })
  SortKey { bases, forms }
}

// Whether a character is passed over when it isn't listed, as spaces and punctuation are.
pub fn is_skipped(char: Char) -> Bool {
  unicode.is_punctuation_or_symbol(char)
    or unicode.is_default_ignorable(char)
    or unicode.category(char) is :space_separator | :control
}

fn add_ranks(edit ranks: List<Rank>, letters: Outline, unit: Unit) {
  claim ranks == old ranks + places(letters, unit)

  // A listed spelling never drops out of a word, or sorts among the unlisted characters.
  claim if unit is :listed(item) and item < letters.item_count() {
    ranks.size > old ranks.size
      and every at in (old ranks.size)..ranks.size { ranks[at] < letters.rows.size }
  }

  match unit {
    :listed(item) => if letters.reading_at(item) is some(reading) {
      for part in reading.parts { ranks.push(letters.row_of(part)) }
    } else {
      ranks.push(item)
    }
    :unlisted(char) => if not is_skipped(char) { ranks.push(letters.rows.size + Int(char)) }
  }
}

// Returns the piece of the word that gave its key the letter at this position.
pub fn unit_behind(letters: Outline, word: Str, position: Size) -> Unit {
  var ranks = List<Rank>()
  for piece in splitting.split(letters, word) {
    add_ranks(edit ranks, letters, piece.unit)
    if position < ranks.size { return piece.unit }
  }

  panic("the position is past the end of the word's key")
}

// Returns the character that a rank beyond the outline's rows stands for.
pub fn unlisted_char(letters: Outline, rank: Rank) -> Char {
  Char.of(u32(rank - letters.rows.size)) else panic("the rank isn't a character's")
}

// Whether the lists agree before `at`, and `a` then runs out or has the lower rank.
spec fn wins_at(a: [Int], b: [Int], at: Int) -> Bool {
  0 <= at <= a.size
    and at < b.size
    and (every i in 0..at { a[i] == b[i] })
    and (at == a.size or a[at] < b[at])
}

// Dictionary order.
spec fn precedes(a: [Int], b: [Int]) -> Bool {
  any at in 0..=a.size { wins_at(a, b, at) }
}

// Whether the lists agree up to a place where `a` has one rank and `b` has another.
spec fn first_differ_by(a: [Int], b: [Int], in_a: Int, in_b: Int) -> Bool {
  in_a != in_b and any at in 0..min(a.size, b.size) {
    a[at] == in_a and b[at] == in_b and every i in 0..at { a[i] == b[i] }
  }
}

// Whether it's this word's `own` letter and the other word's `others` that decide between them.
pub spec fn SortKey.is_decided_by(self, other: SortKey, own: Int, others: Int) -> Bool {
  if @bases != other.bases {
    first_differ_by(@bases, other.bases, own, others)
  } else {
    first_differ_by(@forms, other.forms, own, others)
  }
}

pub fn SortKey.is_before(self, other: SortKey) -> Bool {
  claim if @bases != other.bases { result == precedes(@bases, other.bases) }
  claim if @bases == other.bases { result == precedes(@forms, other.forms) }

  match @difference(other) {
    :base(at) => @bases[at] < other.bases[at]
    :length => @bases.size < other.bases.size
    :variant(at) => @forms[at] < other.forms[at]
    :tie => false
  }
}

pub fn SortKey.difference(self, other: SortKey) -> Difference {
  claim (result is :variant(_) | :tie) == (@bases == other.bases)

  if first_mismatch(@bases, other.bases) is some(at) { return :base(at) }
  if @bases.size != other.bases.size { return :length }
  if first_mismatch(@forms, other.forms) is some(at) { :variant(at) } else { :tie }
}

// Returns the first position at which both lists have a rank, and those differ.
pub fn first_mismatch(a: [Rank], b: [Rank]) -> Size? {
  for at in 0..min(a.size, b.size) {
    if a[at] != b[at] { return at }
  }

  none
}

// Returns the keys' positions in sorted order. Words that tie stay in the order that they came in.
pub fn sorted_positions(keys: [SortKey]) -> List<Size> {
  claim result.size == keys.size and every at in 0..keys.size { result.has(at) }
  claim every later in 0..result.size {
    every earlier in 0..later { not keys[result[later]].is_before(keys[result[earlier]]) }
  }

  claim every later in 0..result.size {
    every earlier in 0..later {
      result[earlier] < result[later] or keys[result[earlier]].is_before(keys[result[later]])
    }
  }

  var positions = List.filled_by(keys.size, at => Size(at))
  spec unsorted = positions
  positions.sort_with((a, b) => keys[a].is_before(keys[b]))
  prove every later in 0..positions.size {
    every earlier in 0..later {
      if not keys[positions[earlier]].is_before(keys[positions[later]]) {
        positions[earlier] < positions[later]
      }
    }
  }

  positions
}
