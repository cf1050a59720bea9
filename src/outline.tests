import ./notation { notation_of, outline_of }

expect notation_of(Outline.a_to_z()) == "a b c d e f g h i j k l m n o p q r s t u v w x y z"

test "a variant has the base and the position of the letter above it" {
  letters = outline_of("a/á/à b ch/č")
  expect [0, 1, 2, 3, 4, 5].map(row => letters.base_of(row)) == [0, 0, 0, 3, 4, 4]
  expect [0, 1, 2, 3, 4, 5].map(row => letters.position_of(row)) == [1, 1, 1, 2, 3, 3]
}

test "a spelling can't be listed twice, even as a variant" {
  var letters = outline_of("a/á b")
  expect letters.insert(3, Row { spelling: "á" }) fails AlreadyListed { spelling: "á" }
  expect notation_of(letters) == "a/á b"
}

// Moves the row that has this spelling, and returns the outline after that.
fn moved(notation: Str, spelling: Str, how: Move) -> Text {
  var letters = outline_of(notation)
  row = letters.rows.find_where(listed => listed.spelling == spelling) else panic("not listed")
  _ = letters.move(row, how)
  notation_of(letters)
}

test "a letter passes a whole family, and takes its variants along" {
  expect moved("a/á/à b e/é f", "e", :up) == "a/á/à e/é b f"
  expect moved("a/á/à e/é f", "e", :up) == "e/é a/á/à f"
  expect moved("a/á/à e/é f", "a", :down) == "e/é a/á/à f"
}

test "a variant moves within its family, and then into the next" {
  expect moved("a/á/à e/é", "à", :up) == "a/à/á e/é"
  expect moved("a/á/à e/é", "á", :down) == "a/à/á e/é"
  expect moved("a/á/à e/é", "à", :down) == "a/á e/à/é"
  expect moved("a/á/à e/é", "é", :up) == "a/á/à/é e"
}

test "nesting and unnesting leave the other families alone" {
  expect moved("a/á å/ǻ b", "å", :nest) == "a/á/å/ǻ b"
  expect moved("a/å/á b", "å", :unnest) == "a/á å b"
}

test "a move that has nowhere to go does nothing" {
  (spelling, how) = each(
    ("a", Move.up),
    ("á", Move.up),
    ("e", Move.down),
    ("é", Move.down),
    ("a", Move.nest),
    ("á", Move.nest),
    ("e", Move.unnest),
  )
  expect moved("a/á e/é", spelling, how) == "a/á e/é"
}
