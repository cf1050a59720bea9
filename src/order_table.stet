// The table that an order is saved as. It's CSV, with a row for each spelling. `position` is the
// place of its letter in the alphabet, from 1. `variant` is 0 for the letter itself, and counts its
// variants from 1. Readings come last, with no numbers, and with their parts in `sorts_as`. That
// column is only written if there are any.
import csv
import ./outline { Outline, Reading, Row }
import ./spellings

const header: List<Text> = ["position", "variant", "spelling"]
const header_with_readings: List<Text> = header + ["sorts_as"]

pub table Fault      | message: LogLine {
  not_csv            | "this isn't valid CSV"
  no_header          | "expected the heading position,variant,spelling"
  cell_count         | "expected a position, a variant and a spelling"
  out_of_order       | "the position and the variant don't follow on from the row above"
  bad_spelling       | "the spelling is empty, or has a control character"
  repeated           | "the spelling is listed twice"
  cell_count_of_four | "expected a position, a variant, a spelling and sorts_as"
  after_reading      | "a letter or a variant can't follow a reading"
  numbered_reading   | "a reading can't have a position or a variant"
  bad_parts          | "expected the reading's parts, with one space between them"
  unlisted_part      | "a part isn't a letter or a variant that's listed above"
}

pub data Invalid { line: Size, fault: Fault }

pub fn encode(letters: Outline) -> Text {
  columns = if letters.readings.is_empty() { header[..] } else { header_with_readings[..] }
  var contents = ""
  csv.add_exact_row(edit contents, columns, ',', :lf)
  for at, row in letters.rows {
    cells: List<Text> = [
      "{letters.position_of(at)}",
      "{at - letters.base_of(at)}",
      row.spelling,
      "",
    ]
    csv.add_exact_row(edit contents, cells[..columns.size], ',', :lf)
  }

  for reading in letters.readings {
    cells: List<Text> = ["", "", reading.spelling, reading.parts.join(" ")]
    csv.add_exact_row(edit contents, cells, ',', :lf)
  }

  contents
}

// Whether this begins as a table does, even if its later rows are damaged.
pub fn has_header(contents: Str) -> Bool {
  _ = read_header(contents) catch _ { return false }
  true
}

// Returns a reader whose current row is the heading.
fn read_header(contents: Str) -> csv.Reader {
  var reader = csv.reader(contents, ',')
  if not next_row(edit reader) or (reader.row != header and reader.row != header_with_readings) {
    fail Invalid { line: reader.line, fault: :no_header }
  }

  reader
}

pub fn decode(contents: Str) -> Outline {
  claim if succeeds { has_header(contents) }

  var reader = read_header(contents), letters = Outline.new()
  has_sorts_as = reader.row == header_with_readings
  while next_row(edit reader) {
    add_item(edit letters, reader.row, has_sorts_as) catch fault {
      fail Invalid { line: reader.line, fault }
    }
  }

  letters
}

fn next_row(edit reader: csv.Reader) -> Bool {
  reader.next() catch e { fail Invalid { line: e.line, fault: :not_csv } }
}

fn add_item(edit letters: Outline, cells: [Text], has_sorts_as: Bool) {
  if not has_sorts_as { return add_row(edit letters, cells) }

  [position, variant, typed, sorts_as] = cells else fail Fault.cell_count_of_four
  if position.is_empty() and variant.is_empty() {
    return add_reading(edit letters, typed, sorts_as)
  }

  if not sorts_as.is_empty() { fail Fault.numbered_reading }
  if not letters.readings.is_empty() { fail Fault.after_reading }
  add_row(edit letters, cells[..header.size])
}

fn add_reading(edit letters: Outline, typed: Str, sorts_as: Str) {
  spelling = spellings.parse(typed) else fail Fault.bad_spelling
  reading = Reading.parse(spelling, sorts_as.split(' ').list()) else fail Fault.bad_parts
  letters.add_reading(reading) catch e {
    match e {
      outline.AlreadyListed(_) => fail Fault.repeated
      outline.BadPart(_) => fail Fault.unlisted_part
    }
  }
}

// A table may have been edited by hand. Its numbers have to agree with the order of its rows, since
// otherwise there's no telling which was meant.
fn add_row(edit letters: Outline, cells: [Text]) {
  [position, variant, typed] = cells else fail Fault.cell_count
  spelling = spellings.parse(typed) else fail Fault.bad_spelling
  at = letters.rows.size
  is_variant = variant.to_int() != 0
  if is_variant and at == 0 { fail Fault.out_of_order }

  letters.insert(at, Row { spelling, is_variant }) catch _ { fail Fault.repeated }
  if position.to_int() != letters.position_of(at) or variant.to_int() != at - letters.base_of(at) {
    fail Fault.out_of_order
  }
}
