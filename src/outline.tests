import ./notation { a_to_z, notation_of, outline_of, reading_of }

expect notation_of(Outline.a_to_z()) == a_to_z

test "a variant has the base and the position of the letter above it" {
  letters = outline_of("a/á/à b ch/č")
  expect [0, 1, 2, 3, 4, 5].map(row => letters.base_of(row)) == [0, 0, 0, 3, 4, 4]
  expect [0, 1, 2, 3, 4, 5].map(row => letters.position_of(row)) == [1, 1, 1, 2, 3, 3]
}

test "a spelling can't be listed twice, even as a variant" {
  var letters = outline_of("a/á b")
  expect letters.insert(3, Row { spelling: "á" }) fails AlreadyListed { spelling: "á" }
  expect notation_of(letters) == "a/á b"
}

// Moves the row that has this spelling, and returns the outline after that.
fn moved(notation: Str, spelling: Str, how: Move) -> Text {
  var letters = outline_of(notation)
  row = letters.rows.find_where(listed => listed.spelling == spelling) else panic("not listed")
  _ = letters.move(row, how)
  notation_of(letters)
}

test "a letter passes a whole family, and takes its variants along" {
  expect moved("a/á/à b e/é f", "e", :up) == "a/á/à e/é b f"
  expect moved("a/á/à e/é f", "e", :up) == "e/é a/á/à f"
  expect moved("a/á/à e/é f", "a", :down) == "e/é a/á/à f"
}

test "a variant moves within its family, and then into the next" {
  expect moved("a/á/à e/é", "à", :up) == "a/à/á e/é"
  expect moved("a/á/à e/é", "á", :down) == "a/à/á e/é"
  expect moved("a/á/à e/é", "à", :down) == "a/á e/à/é"
  expect moved("a/á/à e/é", "é", :up) == "a/á/à/é e"
}

test "nesting and unnesting leave the other families alone" {
  expect moved("a/á å/ǻ b", "å", :nest) == "a/á/å/ǻ b"
  expect moved("a/å/á b", "å", :unnest) == "a/á å b"
}

test "a move that has nowhere to go does nothing" {
  (spelling, how) = each(
    ("a", Move.up),
    ("á", Move.up),
    ("e", Move.down),
    ("é", Move.down),
    ("a", Move.nest),
    ("á", Move.nest),
    ("e", Move.unnest),
  )
  expect moved("a/á e/é", spelling, how) == "a/á e/é"
}

test "a reading needs a new spelling, and parts that are letters or variants" {
  var letters = outline_of("a/ä e s; ß = s s")
  expect letters.add_reading(reading_of("ä = a e")) fails AlreadyListed { spelling: "ä" }
  expect letters.add_reading(reading_of("ß = s")) fails AlreadyListed { spelling: "ß" }
  expect letters.add_reading(reading_of("æ = a o")) fails BadPart.unlisted("o")
  expect letters.add_reading(reading_of("æ = æ")) fails BadPart.unlisted("æ")
  expect letters.add_reading(reading_of("sz = s ß")) fails BadPart.reading("ß")
  letters.add_reading(reading_of("æ = ä e"))
  expect notation_of(letters) == "a/ä e s; ß = s s; æ = ä e"
}

test "a reading's spelling can't be a letter or a variant too" {
  var letters = outline_of("s; ß = s s")
  row = Row { spelling: "ß", is_variant: each(false, true) }
  expect letters.insert(1, row) fails AlreadyListed { spelling: "ß" }
}

test "a part stays until its last reading has gone, though its letter may go" {
  var letters = outline_of("a/ä e; æ = ä e; ǽ = e ä")
  letters.remove(0)
  for spelling in ["æ", "ǽ"] {
    letters.remove(0) catch e { expect e.reading.spelling == spelling }
    expect letters.rows.size == 2
    letters.remove_reading(0)
  }

  letters.remove(0)
  expect notation_of(letters) == "e"
}
