// Splits a word into the spellings that the outline lists, which include its readings.
import unicode
import ./outline { Outline, Row }
import ./spellings

// A listed spelling with its item in the outline, or a character at which none begins.
pub type Unit = listed(Size) | unlisted(Char)

// A unit, and the characters of the folded word that it covers.
pub data Piece { unit: Unit, start: Size, end: Size }

// Whether a spelling's character matches one that was typed in a word.
spec fn matches(letters: Outline, listed: Char, typed: Char) -> Bool {
  is_alike = (listed == '\'' and typed is '\u{2019}' | '\u{2018}' | '\u{2bc}' | '\u{2bb}')
    or (listed == ' ' and typed is '\u{a0}' | '\u{202f}')
  listed == typed
    or (is_alike and every item in 0..letters.item_count() {
      not letters.spelling_at(item).char_list().has(typed)
    })
}

// Whether a spelling matches the word, from `start` on.
spec fn matches_at(letters: Outline, word: [Char], start: Int, spelling: [Char]) -> Bool {
  0 <= start <= word.size - spelling.size
    and every at, char in spelling { matches(letters, char, word[start + at]) }
}

// Whether this piece is the longest listed spelling at its place, or else just the next character.
spec fn is_longest(piece: Piece, letters: Outline, word: [Char]) -> Bool {
  piece.start < piece.end <= word.size and match piece.unit {
    :listed(at) => at < letters.item_count()
      and matches_at(letters, word, piece.start, letters.spelling_at(at).char_list())
      and piece.end == piece.start + letters.spelling_at(at).char_list().size
      and every item in 0..letters.item_count() {
        if matches_at(letters, word, piece.start, letters.spelling_at(item).char_list()) {
          letters.spelling_at(item).char_list().size <= piece.end - piece.start
        }
      }
    :unlisted(char) => char == word[piece.start]
      and piece.end == piece.start + 1
      and every item in 0..letters.item_count() {
        not matches_at(letters, word, piece.start, letters.spelling_at(item).char_list())
      }
  }
}

pub fn split(letters: Outline, typed: Str) -> List<Piece> {
  claim every piece in result {
    is_longest(piece, letters, fold_word(letters.rows, typed).char_list())
  }

  // The pieces cover the whole word, with no gap or overlap.
  claim every at, piece in result {
    piece.start == if at == 0 { 0 } else { result[at - 1].end }
  }

  claim fold_word(letters.rows, typed).char_list().size
    == if result.is_empty() { 0 } else { result[result.size - 1].end }

  word = fold_word(letters.rows, typed).char_list()
  plain = word.map(char => listed_form(letters, char))
  var pieces = List<Piece>(), start: Size = 0
  while start < word.size {
    piece = piece_at(letters, word, plain, start)
    pieces.push(piece)
    start = piece.end
  }

  pieces
}

// Folds a word as spellings are folded, except that I is the capital of ı if that's a letter.
fn fold_word(rows: [Row], word: Str) -> Text {
  if word.has('I') and rows.any(row => row.spelling == "ı" and not row.is_variant) {
    // An I is joined to its accent first, since İ and Î keep their own small letters.
    return spellings.fold(unicode.nfc(word).replace("I", "ı"))
  }

  spellings.fold(word)
}

// Returns the one character that a listed spelling can match this one with.
fn listed_form(letters: Outline, typed: Char) -> Char {
  claim every item in 0..letters.item_count() {
    every listed in letters.spelling_at(item).char_list() {
      matches(letters, listed, typed) == (listed == result)
    }
  }

  plain = plain_form(typed) else return typed
  for item in 0..letters.item_count() {
    if letters.spelling_at(item).chars.any(char => char == typed) { return typed }
  }

  plain
}

table plain_form(typed: Char) -> Char? {
  '\u{2019}' or '\u{2018}' or '\u{2bc}' or '\u{2bb}' => '\''
  '\u{a0}' or '\u{202f}' => ' '
  else                   => none
}

// Spellings are looked for in `plain`, but a character that none takes is kept as it's in `word`.
fn piece_at(letters: Outline, word: [Char], plain: [Char], start: Size) -> Piece {
  require start < word.size
  proved require plain == word.map(char => listed_form(letters, char))
  claim result.start == start and is_longest(result, letters, word)

  if longest_item(letters, plain, start) is some((item, end)) {
    return Piece { unit: :listed(item), start, end }
  }

  Piece { unit: :unlisted(word[start]), start, end: start + 1 }
}

// Whether the word has the item's spelling from `start` to `end`.
spec fn is_found(letters: Outline, item: Size, word: [Char], start: Size, end: Size) -> Bool {
  item < letters.item_count()
    and start < end <= word.size
    and word[start..].starts_with(letters.spelling_at(item).char_list())
    and end == start + letters.spelling_at(item).char_list().size
}

// Returns the item of the longest spelling that the word has at `start`, and where that ends.
fn longest_item(letters: Outline, word: [Char], start: Size) -> (Size, Size)? {
  require start < word.size
  claim if result is some((item, end)) { is_found(letters, item, word, start, end) }
  claim every item in 0..letters.item_count() {
    if word[start..].starts_with(letters.spelling_at(item).char_list()) {
      result is some((_, end)) and start + letters.spelling_at(item).char_list().size <= end
    }
  }

  // This is the hottest code, and it's slower as one loop that calls `spelling_at`.
  var best: Size? = none, best_end = start
  for at, row in letters.rows {
    // In both loops, the best so far is a real match.
    invariant if best is some(found) {
      is_found(letters, found, word, start, best_end)
    } else {
      best_end == start
    }

    if end_of(row.spelling, word, start) is some(end) and end > best_end {
      (best, best_end) = (at, end)
    }
  }

  for at, reading in letters.readings {
    invariant if best is some(found) {
      is_found(letters, found, word, start, best_end)
    } else {
      best_end == start
    }

    if end_of(reading.spelling, word, start) is some(end) and end > best_end {
      (best, best_end) = (letters.rows.size + at, end)
    }
  }

  (try best, best_end)
}

// Returns where the spelling ends, if the word has it at `start`.
fn end_of(spelling: Str, word: [Char], start: Size) -> Size? {
  require start < word.size and not spelling.is_empty()
  claim (result is not none) == word[start..].starts_with(spelling.char_list())
  claim if result is some(end) { end == start + spelling.char_list().size }

  // Most spellings can be ruled out by their first byte, which is quicker than decoding them.
  if spelling[0] < 0x80 and Char(spelling[0]) != word[start] { return none }

  var at = start
  for char in spelling.chars {
    invariant start <= at <= word.size
      and word[start..at] + _rest.char_list() == spelling.char_list()

    if word.get(at) != char { return none }
    at += 1
  }

  at
}
