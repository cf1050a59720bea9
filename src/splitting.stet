// Splits a word into the letters that the outline lists.
import unicode
import ./outline { Outline, Row }
import ./spellings

// A listed spelling with its row in the outline, or a character at which none begins.
pub type Unit = listed(Size) | unlisted(Char)

// A unit, and the bytes of the word that it covers.
pub data Piece { unit: Unit, start: Size, end: Size }

// Whether this piece is the longest listed spelling at its place, or else just the next character.
spec fn is_longest(piece: Piece, rows: [Row], word: [u8]) -> Bool {
  piece.start < piece.end <= word.size and match piece.unit {
    :listed(at) => at < rows.size
      and rows[at].spelling.bytes == word[piece.start..piece.end]
      and every row in rows {
        if word[piece.start..].starts_with(row.spelling) {
          row.spelling.size <= piece.end - piece.start
        }
      }
    :unlisted(char) => word.decode_char(piece.start) is some((found, size))
      and found == char
      and piece.end == piece.start + size
      and every row in rows { not word[piece.start..].starts_with(row.spelling) }
  }
}

// Splits a word as it was typed. The pieces' places are in its folded form.
pub fn split(letters: Outline, word: Str) -> List<Piece> {
  split_folded(letters.rows, fold_word(letters.rows, word))
}

// Folds a word as spellings are folded, except that I is the capital of ı if that's a letter.
fn fold_word(rows: [Row], word: Str) -> Text {
  if word.has('I') and rows.any(row => row.spelling == "ı" and not row.is_variant) {
    // An I is joined to its accent first, since İ and Î keep their own small letters.
    return spellings.fold(unicode.nfc(word).replace("I", "ı"))
  }

  spellings.fold(word)
}

fn split_folded(rows: [Row], word: Str) -> List<Piece> {
  claim every piece in result { is_longest(piece, rows, word.bytes) }

  // The pieces cover the whole word, with no gap or overlap.
  claim every at, piece in result {
    piece.start == if at == 0 { 0 } else { result[at - 1].end }
  }

  claim word.size == if result.is_empty() { 0 } else { result[result.size - 1].end }

  var pieces = List<Piece>(), start: Size = 0
  while start < word.size {
    piece = piece_at(rows, word.bytes, start)
    pieces.push(piece)
    start = piece.end
  }

  pieces
}

fn piece_at(rows: [Row], word: [u8], start: Size) -> Piece {
  require start < word.size
  claim result.start == start and is_longest(result, rows, word)

  if longest_row(rows, word[start..]) is some(row) {
    return Piece { unit: :listed(row), start, end: start + rows[row].spelling.size }
  }

  (char, size) = word.decode_char(start) else panic("a spelling ended inside a character")
  Piece { unit: :unlisted(char), start, end: start + size }
}

// Returns the row of the longest spelling that `rest` begins with.
fn longest_row(rows: [Row], rest: [u8]) -> Size? {
  claim if result is some(at) { at < rows.size and rest.starts_with(rows[at].spelling) }
  claim every row in rows {
    if rest.starts_with(row.spelling) {
      result is some(at) and row.spelling.size <= rows[at].spelling.size
    }
  }

  var best: Size? = none, best_size = 0
  for at, row in rows {
    invariant if best is some(found) {
      found < at
        and rest.starts_with(rows[found].spelling)
        and best_size == rows[found].spelling.size
    } else {
      best_size == 0
    }

    if row.spelling.size > best_size and rest.starts_with(row.spelling) {
      (best, best_size) = (at, row.spelling.size)
    }
  }

  best
}
