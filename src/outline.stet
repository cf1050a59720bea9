// The outline: a language's letters in order, each followed by its variants, and then its readings.
import ./spellings { Spelling }

// A variant belongs to the nearest letter above it. A letter and its variants are a *family*.
pub data Row { spelling: Spelling, is_variant: Bool = false }

// A spelling with no place of its own, which sorts as its parts. They name rows by their spellings,
// and so follow them wherever they move.
pub data Reading { spelling: Spelling, parts: List<Part> } where not parts.is_empty()

// Parts are typed and saved with spaces between them, so they can't contain one.
pub type Part = Spelling where not it.chars.any(char => char.is_space())

// An *item* is a row or a reading. Items are numbered through the rows, and on through the
// readings.
pub type Outline { pub readonly rows: List<Row> = [], pub readonly readings: List<Reading> = [] }
  // Every variant has a letter to sort with.
  claim @rows.is_empty() or not @rows[0].is_variant
  // Nothing is listed twice.
  claim every spelling: Text {
    times_listed(@rows, spelling) + @readings.count(reading => reading.spelling == spelling) <= 1
  }
  // Every part of every reading is a listed letter or variant.
  claim every reading in @readings {
    every part in reading.parts { times_listed(@rows, part) == 1 }
  }

pub data AlreadyListed { spelling: Text }

pub fn AlreadyListed.message(self) -> Text { "{spellings.label(@spelling)} would be listed twice." }

// Why a spelling can't be a part.
pub type BadPart = unlisted(Text) | reading(Text)

pub fn BadPart.message(self) -> Text {
  match self {
    :unlisted(part) => "{spellings.label(part)} isn't a listed letter or variant."
    :reading(part) => "{spellings.label(part)} is a reading, so it can't be a part."
  }
}

// A row can't be removed, since it's a part of this reading.
pub data StillNeeded { reading: Reading }

spec fn times_listed(rows: [Row], spelling: Str) -> Int {
  rows.count(row => row.spelling == spelling)
}

spec fn Outline.lists(self, spelling: Str) -> Bool {
  @rows.any(row => row.spelling == spelling)
    or @readings.any(reading => reading.spelling == spelling)
}

// Returns none if there are no parts, or one of them couldn't be a part in any outline.
pub fn Reading.parse(take spelling: Spelling, typed_parts: [Str]) -> Reading? {
  if typed_parts.is_empty() { return none }
  var parts = List<Part>()
  for typed in typed_parts { parts.push(try Part.of(try spellings.parse(typed))) }
  Reading { spelling, parts }
}

pub fn Reading.label(self) -> Text {
  "{spellings.label(@spelling)} = {@parts.map(part => spellings.label(part)).join(" ")}"
}

pub fn Outline.new() -> Outline { Outline {} }

// The outline that a new table starts with.
pub fn Outline.a_to_z() -> Outline {
  var outline = Outline.new()
  for letter in "abcdefghijklmnopqrstuvwxyz".chars {
    outline.insert(outline.rows.size, Row { spelling: "{letter}" }) catch _ {
      panic("{letter} is in the alphabet twice")
    }
  }

  outline
}

pub fn Outline.item_count(self) -> Size { @rows.size + @readings.size }

pub fn Outline.spelling_at(self, item: Size) -> Str {
  require item < @item_count()

  if item < @rows.size { @rows[item].spelling } else { @readings[item - @rows.size].spelling }
}

// Returns none unless the item is a reading.
pub fn Outline.reading_at(self, item: Size) -> read Reading? { @readings.get(item - @rows.size) }

// The claims about splitting and sorting speak of items, so this ties those to what's listed.
pub proof fn items_are_rows_then_readings(letters: Outline) {
  claim letters.item_count() == letters.rows.size + letters.readings.size
  claim every at, row in letters.rows {
    letters.spelling_at(at) == row.spelling and letters.reading_at(at) is none
  }

  claim every at, reading in letters.readings {
    letters.spelling_at(letters.rows.size + at) == reading.spelling
      and letters.reading_at(letters.rows.size + at) == reading
  }
}

// Returns the row that a part names.
pub fn Outline.row_of(self, part: Str) -> Size {
  claim result < @rows.size and @rows[result].spelling == part

  @rows.find_where(row => row.spelling == part) else panic("every part is listed")
}

fn Outline.has_row(self, spelling: Str) -> Bool { @rows.any(row => row.spelling == spelling) }

fn Outline.has_reading(self, spelling: Str) -> Bool {
  @readings.any(reading => reading.spelling == spelling)
}

pub fn Outline.insert(edit self, at: Size, take row: Row) {
  require at <= @rows.size, at > 0 or not row.is_variant
  claim fails == (old self).lists(row.spelling)
  claim @rows == if fails { old @rows } else { (old @rows)[..at] + [row] + (old @rows)[at..] }
  claim @readings == old @readings

  if @has_row(row.spelling) or @has_reading(row.spelling) {
    fail AlreadyListed { spelling: row.spelling }
  }

  @rows.insert(at, row)
}

pub fn Outline.add_reading(edit self, take reading: Reading) {
  claim succeeds
    == (not (old self).lists(reading.spelling)
      and every part in reading.parts { times_listed(@rows, part) == 1 })
  claim @readings == if fails { old @readings } else { old @readings + [reading] }
  claim @rows == old @rows

  if @has_row(reading.spelling) or @has_reading(reading.spelling) {
    fail AlreadyListed { spelling: reading.spelling }
  }

  for part in reading.parts {
    if @has_reading(part) { fail BadPart.reading(part) }
    if not @has_row(part) { fail BadPart.unlisted(part) }
  }

  @readings.push(reading)
}

pub fn Outline.remove_reading(edit self, at: Size) {
  require at < @readings.size
  claim @readings == (old @readings)[..at] + (old @readings)[at + 1..] and @rows == old @rows

  _ = @readings.remove(at)
}

// If a letter that has variants is removed, the first of them takes its place as the letter.
pub fn Outline.remove(edit self, row: Size) {
  require row < @rows.size
  claim fails == any reading in @readings {
    any part in reading.parts { part == (old @rows)[row].spelling }
  }

  claim if fails { @rows == old @rows }
  claim if succeeds {
    every spelling: Text {
      times_listed(@rows, spelling)
        == if spelling == (old @rows)[row].spelling { 0 } else { times_listed(old @rows, spelling) }
    }
  }

  claim @readings == old @readings

  for reading in @readings {
    if reading.parts.any(part => part == @rows[row].spelling) { fail StillNeeded { reading } }
  }

  removed = @rows.remove(row)
  if not removed.is_variant and row < @rows.size { @rows[row].is_variant = false }
}

// Lists the spellings after a row, and returns the row of the last one. Letters go after the row's
// whole family, so that they don't take over its variants. If one is refused, none is added.
pub fn Outline.add_after(edit self, row: Size, added: [Spelling], as_variants: Bool) -> Size {
  require not added.is_empty(), row < @rows.size or (@rows.is_empty() and not as_variants)
  claim if fails { @rows == old @rows }
  claim if succeeds {
    result < @rows.size
      and added.size <= result + 1
      and @rows
        == (old @rows)[..result + 1 - added.size]
          + added.map(spelling => Row { spelling, is_variant: as_variants })
          + (old @rows)[result + 1 - added.size..]
  }

  claim @readings == old @readings

  start = if @rows.is_empty() { 0 } else if as_variants { row + 1 } else { @family_end(row) }
  var longer = self
  for at, spelling in added {
    longer.insert(start + at, Row { spelling, is_variant: as_variants })
  }

  self = longer
  start + added.size - 1
}

// Returns the row of the letter that this row sorts with. A letter sorts with itself.
pub fn Outline.base_of(self, row: Size) -> Size {
  require row < @rows.size
  claim result <= row and not @rows[result].is_variant
  claim every between in result + 1..=row { @rows[between].is_variant }

  var base = row
  while @rows[base].is_variant { base -= 1 }
  base
}

// Returns the position of this row's letter in the alphabet, counting from 1.
pub fn Outline.position_of(self, row: Size) -> Size {
  require row < @rows.size

  @rows[..row + 1].count(above => not above.is_variant)
}

// Returns the row after the last one of this row's family.
pub fn Outline.family_end(self, row: Size) -> Size {
  require row < @rows.size
  claim row < result <= @rows.size
  claim result == @rows.size or not @rows[result].is_variant
  claim every between in row + 1..result { @rows[between].is_variant }

  var end = row + 1
  while end < @rows.size and @rows[end].is_variant { end += 1 }
  end
}

// A letter moves a whole family at a time, and takes its variants along. A variant moves one row at
// a time, and so may pass into the next family.
pub type Move = up | down | nest | unnest

// Returns the row that the moved spelling ends up in. A move that has nowhere to go does nothing.
pub fn Outline.move(edit self, row: Size, how: Move) -> Size {
  require row < @rows.size
  claim every spelling: Text {
    times_listed(@rows, spelling) == times_listed(old @rows, spelling)
  }

  claim @rows.size == old @rows.size and @readings == old @readings
  claim result < @rows.size and @rows[result].spelling == (old @rows)[row].spelling

  match how {
    :up => @move_up(row)
    :down => @move_down(row)
    :nest => @nest(row)
    :unnest => @unnest(row)
  }
}

fn Outline.move_up(edit self, row: Size) -> Size {
  require row < @rows.size

  if @rows[row].is_variant {
    if row == 1 { return row }
    exchange(edit @rows, row - 1, row, row + 1)
    return row - 1
  }

  if row == 0 { return row }
  previous = @base_of(row - 1)
  exchange(edit @rows, previous, row, @family_end(row))
  previous
}

fn Outline.move_down(edit self, row: Size) -> Size {
  require row < @rows.size

  if @rows[row].is_variant {
    if row + 1 == @rows.size { return row }
    exchange(edit @rows, row, row + 1, row + 2)
    return row + 1
  }

  next = @family_end(row)
  if next == @rows.size { return row }
  end = @family_end(next)
  exchange(edit @rows, row, next, end)
  row + (end - next)
}

// Makes a letter, and any variants that it has, into variants of the letter above.
fn Outline.nest(edit self, row: Size) -> Size {
  require row < @rows.size

  if row > 0 { @rows[row].is_variant = true }
  row
}

// Makes a variant into a letter, just after the family that it leaves.
fn Outline.unnest(edit self, row: Size) -> Size {
  require row < @rows.size

  if not @rows[row].is_variant { return row }
  end = @family_end(row)
  exchange(edit @rows, row, row + 1, end)
  @rows[end - 1].is_variant = false
  end - 1
}

// Exchanges two neighboring runs of rows, `start..middle` and `middle..end`.
fn exchange(edit rows: List<Row>, start: Size, middle: Size, end: Size) {
  require start <= middle <= end <= rows.size
  claim every spelling: Text {
    times_listed(rows, spelling) == times_listed(old rows, spelling)
  }

  rows = rows[..start] + rows[middle..end] + rows[start..middle] + rows[end..]
}
