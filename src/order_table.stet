// The table that an order is saved as. It's CSV, with a row for each spelling. `position` is the
// place of its letter in the alphabet, from 1. `variant` is 0 for the letter itself, and counts its
// variants from 1.
import csv
import ./outline { Outline, Row }
import ./spellings

const header: List<Text> = ["position", "variant", "spelling"]

pub table Fault | message: LogLine {
  not_csv       | "this isn't valid CSV"
  no_header     | "expected the heading position,variant,spelling"
  cell_count    | "expected a position, a variant and a spelling"
  out_of_order  | "the position and the variant don't follow on from the row above"
  bad_spelling  | "the spelling is empty, or has a control character"
  repeated      | "the spelling is listed twice"
}

pub data Invalid { line: Size, fault: Fault }

pub fn encode(letters: Outline) -> Text {
  var contents = ""
  csv.add_exact_row(edit contents, header, ',', :lf)
  for at, row in letters.rows {
    cells: List<Text> = ["{letters.position_of(at)}", "{at - letters.base_of(at)}", row.spelling]
    csv.add_exact_row(edit contents, cells, ',', :lf)
  }

  contents
}

pub fn decode(contents: Str) -> Outline {
  var reader = csv.reader(contents, ','), letters = Outline.new()
  if not next_row(edit reader) or reader.row != header {
    fail Invalid { line: reader.line, fault: :no_header }
  }

  while next_row(edit reader) {
    add_row(edit letters, reader.row) catch fault { fail Invalid { line: reader.line, fault } }
  }

  letters
}

fn next_row(edit reader: csv.Reader) -> Bool {
  reader.next() catch e { fail Invalid { line: e.line, fault: :not_csv } }
}

// A table may have been edited by hand. Its numbers have to agree with the order of its rows, since
// otherwise there's no telling which was meant.
fn add_row(edit letters: Outline, cells: [Text]) {
  [position, variant, typed] = cells else fail Fault.cell_count
  spelling = spellings.parse(typed) else fail Fault.bad_spelling
  at = letters.rows.size
  is_variant = variant.to_int() != 0
  if is_variant and at == 0 { fail Fault.out_of_order }

  letters.insert(at, Row { spelling, is_variant }) catch _ { fail Fault.repeated }
  if position.to_int() != letters.position_of(at) or variant.to_int() != at - letters.base_of(at) {
    fail Fault.out_of_order
  }
}
