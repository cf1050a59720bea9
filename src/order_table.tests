import ./notation { notation_of, outline_of }

const heading = "position,variant,spelling\n"

expect encode(outline_of("a/á/à ch ,")) == "{heading}1,0,a\n1,1,á\n1,2,à\n2,0,ch\n3,0,\",\"\n"

test "a saved table opens as the same outline" (rows: List<(Text, Bool)>) {
  var letters = Outline.new()
  for (typed, is_nested) in rows + [(" ", true), ("\"", false), ("#,\u{feff}", true)] {
    spelling = spellings.parse(typed) else continue
    at = letters.rows.size
    letters.insert(at, Row { spelling, is_variant: is_nested and at > 0 }) catch _ { continue }
  }

  expect decode(encode(letters)) == letters
}

expect decode(encode(Outline.new())) == Outline.new()

test "a table that a spreadsheet has saved opens too" {
  expect notation_of(decode("\u{feff}position,variant,spelling\r\n1,0,\"A\"\r\n1,1,Á\r\n")) == "a/á"
}

test "a file without the heading isn't a table" {
  expect decode(each("", "Bangor\nConwy\n", "1,0,a\n")) fails Invalid { line: 1, fault: :no_header }
}

test "a damaged row is refused, with its line" {
  (row, fault) = each(
    ("2,0", Fault.cell_count),
    ("2,0,b,c", Fault.cell_count),
    ("2,0,\"b", Fault.not_csv),
    ("2,0,", Fault.bad_spelling),
    ("2,0,b\x1b", Fault.bad_spelling),
    ("2,0,A", Fault.repeated),
    ("1,0,b", Fault.out_of_order),
    ("3,0,b", Fault.out_of_order),
    ("2,1,b", Fault.out_of_order),
    ("1,2,b", Fault.out_of_order),
    ("two,0,b", Fault.out_of_order),
    ("1,one,b", Fault.out_of_order),
  )
  _ = decode("{heading}1,0,a\n{row}\n") catch e {
    expect e == Invalid { line: 3, fault }
    return
  }

  panic("it was accepted")
}

expect decode("{heading}1,1,a\n") fails Invalid { line: 2, fault: :out_of_order }
