import ./notation { notation_of, outline_of }

const heading = "position,variant,spelling\n"

expect encode(outline_of("a/á/à ch ,")) == "{heading}1,0,a\n1,1,á\n1,2,à\n2,0,ch\n3,0,\",\"\n"

test "a saved table opens as the same outline" (rows: List<(Text, Bool)>) {
  var letters = Outline.new()
  for (typed, is_nested) in rows + [(" ", true), ("\"", false), ("#,\u{feff}", true)] {
    spelling = spellings.parse(typed) else continue
    at = letters.rows.size
    letters.insert(at, Row { spelling, is_variant: is_nested and at > 0 }) catch _ { continue }
  }

  expect decode(encode(letters)) == letters
}

expect decode(encode(Outline.new())) == Outline.new()

test "a table that a spreadsheet has saved opens too" {
  expect notation_of(decode("\u{feff}position,variant,spelling\r\n1,0,\"A\"\r\n1,1,Á\r\n")) == "a/á"
}

test "an I in a table is i, even beside ı" {
  expect notation_of(decode("{heading}1,0,ı\n2,0,I\n")) == "ı i"
}

test "a file without the heading isn't a table" {
  expect decode(each("", "Bangor\nConwy\n", "1,0,a\n")) fails Invalid { line: 1, fault: :no_header }
}

test "a damaged row is refused, with its line" {
  (row, fault) = each(
    ("2,0", Fault.cell_count),
    ("2,0,b,c", Fault.cell_count),
    ("2,0,\"b", Fault.not_csv),
    ("2,0,", Fault.bad_spelling),
    ("2,0,b\x1b", Fault.bad_spelling),
    ("2,0,A", Fault.repeated),
    ("1,0,b", Fault.out_of_order),
    ("3,0,b", Fault.out_of_order),
    ("2,1,b", Fault.out_of_order),
    ("1,2,b", Fault.out_of_order),
    ("two,0,b", Fault.out_of_order),
    ("1,one,b", Fault.out_of_order),
  )
  _ = decode("{heading}1,0,a\n{row}\n") catch e {
    expect e == Invalid { line: 3, fault }
    return
  }

  panic("it was accepted")
}

expect decode("{heading}1,1,a\n") fails Invalid { line: 2, fault: :out_of_order }

test "a table with many letters, many variants and long spellings opens as the same outline" {
  variants = List.filled_by(300, at => "v{at}").join("/")
  others = List.filled_by(1100, at => "x{at}").join(" ")
  letters = outline_of("a/{variants} {"ch".repeat(500)} {others}")
  expect decode(encode(letters)) == letters
}

// A spreadsheet's habits, such as trimming a cell or marking a formula, would change these.
test "a spelling of any one or two ASCII characters is saved as it is" {
  first = Char(u8(each(32..127)))
  var letters = Outline.new()
  for typed in ["{first}"] + List.filled_by(95, at => "{first}{Char(u8(32 + at))}") {
    spelling = spellings.parse(typed) else panic("it's printable")
    letters.insert(letters.rows.size, Row { spelling }) catch outline.AlreadyListed(_) { continue }
  }

  expect decode(encode(letters)) == letters
}
