// Tables, as they are on the disk.

// Returns the table for an outline that's written as in notation.tests, with no spelling that CSV
// would quote. It follows README.md and doesn't call order_table, so that it can check what's
// saved.
pub fn table_of(notation: Str) -> Text {
  sections = notation.split(';').list()
  has_readings = sections.size > 1
  var contents = "position,variant,spelling{if has_readings { ",sorts_as" } else { "" }}\n"
  for at, family in sections[0].words().list() {
    for variant, spelling in family.split('/').list() {
      contents.add("{at + 1},{variant},{spelling}{if has_readings { "," } else { "" }}\n")
    }
  }

  for reading in sections[1..] { contents.add(",,{reading.trim().replace(" = ", ",")}\n") }
  contents
}

expect table_of("a/á ch") == "position,variant,spelling\n1,0,a\n1,1,á\n2,0,ch\n"
expect table_of("s; ß = s s") == "position,variant,spelling,sorts_as\n1,0,s,\n,,ß,s s\n"

pub const a_b = table_of("a b")
pub const b_a = table_of("b a")
pub const only_b = table_of("b")
pub const one_reading = table_of("a/ä e s; ß = s s")
pub const two_readings = table_of("a/ä e s; ß = s s; æ = a e")
