import ./notation { notation_of, outline_of }

expect notation_of(Outline.a_to_z()) == "a b c d e f g h i j k l m n o p q r s t u v w x y z"

test "a variant has the base and the position of the letter above it" {
  letters = outline_of("a/á/à b ch/č")
  expect [0, 1, 2, 3, 4, 5].map(row => letters.base_of(row)) == [0, 0, 0, 3, 4, 4]
  expect [0, 1, 2, 3, 4, 5].map(row => letters.position_of(row)) == [1, 1, 1, 2, 3, 3]
}

test "a spelling can't be listed twice, even as a variant" {
  var letters = outline_of("a/á b")
  expect letters.insert(3, Row { spelling: "á" }) fails AlreadyListed { spelling: "á" }
  expect notation_of(letters) == "a/á b"
}
