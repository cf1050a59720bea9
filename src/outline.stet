// The outline: a language's letters in order, each followed by its variants.

// How a letter or a variant is typed. It may take several keystrokes, as "ch" does.
pub type Spelling = Text where it.size > 0

// A variant belongs to the nearest letter above it. A letter and its variants are a *family*.
pub data Row { spelling: Spelling, is_variant: Bool = false }

pub type Outline { pub readonly rows: List<Row> = [] }
  // Every variant has a letter to sort with.
  claim @rows.is_empty() or not @rows[0].is_variant
  // Nothing is listed twice.
  claim every spelling: Text { times_listed(@rows, spelling) <= 1 }

pub data AlreadyListed { spelling: Text }

spec fn times_listed(rows: [Row], spelling: Str) -> Int {
  rows.count(row => row.spelling == spelling)
}

pub fn Outline.new() -> Outline { Outline {} }

// The outline that a new table starts with.
pub fn Outline.a_to_z() -> Outline {
  var outline = Outline.new()
  for letter in "abcdefghijklmnopqrstuvwxyz".chars {
    outline.insert(outline.rows.size, Row { spelling: "{letter}" }) catch _ {
      panic("{letter} is in the alphabet twice")
    }
  }

  outline
}

pub fn Outline.insert(edit self, at: Size, take row: Row) {
  require at <= @rows.size, at > 0 or not row.is_variant
  claim fails == (old @rows).any(listed => listed.spelling == row.spelling)
  claim @rows == if fails { old @rows } else { (old @rows)[..at] + [row] + (old @rows)[at..] }

  if @rows.any(listed => listed.spelling == row.spelling) {
    fail AlreadyListed { spelling: row.spelling }
  }

  @rows.insert(at, row)
}

// Returns the row of the letter that this row sorts with. A letter sorts with itself.
pub fn Outline.base_of(self, row: Size) -> Size {
  require row < @rows.size
  claim result <= row and not @rows[result].is_variant
  claim every between in result + 1..=row { @rows[between].is_variant }

  var base = row
  while @rows[base].is_variant { base -= 1 }
  base
}

// Returns the position of this row's letter in the alphabet, counting from 1.
pub fn Outline.position_of(self, row: Size) -> Size {
  require row < @rows.size

  @rows[..row + 1].count(above => not above.is_variant)
}
