// Outlines written on one line, for tests. In "a/á/à b ch", á and à are variants of a. A
// listed space is written as ␣.
import ./outline { Outline, Row }

pub fn outline_of(notation: Str) -> Outline {
  var built = Outline.new()
  for family in notation.words() {
    for at, written in family.split('/').list() {
      spelling = written.replace("␣", " ")
      built.insert(built.rows.size, Row { spelling, is_variant: at > 0 }) catch e {
        panic("{e.spelling} is listed twice")
      }
    }
  }

  built
}

pub fn notation_of(shown: Outline) -> Text {
  var notation = ""
  for at, row in shown.rows {
    if at > 0 {
      notation.add(if row.is_variant { "/" } else { " " })
    }

    notation.add(row.spelling.replace(" ", "␣"))
  }

  notation
}
