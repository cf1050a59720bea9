// Outlines written on one line, for tests. In "a/á/à b ch", á and à are variants of a. A
// listed space is written as ␣. Each reading follows a semicolon, as in "a e s; ß = s s; æ = a e".
import ./outline { Outline, Part, Reading, Row }

pub const a_to_z = "a b c d e f g h i j k l m n o p q r s t u v w x y z"
pub const welsh = "a b c ch d dd e f ff g ng h i j l ll m n o p ph r rh s t th u w y"

pub fn outline_of(notation: Str) -> Outline {
  var built = Outline.new()
  sections = notation.split(';').list()
  for family in sections[0].words() {
    for at, written in family.split('/').list() {
      spelling = written.replace("␣", " ")
      built.insert(built.rows.size, Row { spelling, is_variant: at > 0 }) catch e {
        panic("{e.spelling} is listed twice")
      }
    }
  }

  for written in sections[1..] {
    built.add_reading(reading_of(written)) catch _ { panic("{written} is refused") }
  }

  built
}

pub fn reading_of(notation: Str) -> Reading {
  words = notation.words().list()
  Reading { spelling: words[0].replace("␣", " "), parts: words[2..].map(word => Part(copy word)) }
}

pub fn notation_of(shown: Outline) -> Text {
  var notation = ""
  for at, row in shown.rows {
    if at > 0 {
      notation.add(if row.is_variant { "/" } else { " " })
    }

    notation.add(row.spelling.replace(" ", "␣"))
  }

  for reading in shown.readings {
    notation.add("; {reading.spelling.replace(" ", "␣")} = {reading.parts.join(" ")}")
  }

  notation
}
