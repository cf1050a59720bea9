import ./notation { notation_of, outline_of }
import ./outline { Part }

const heading = "position,variant,spelling\n"

expect encode(outline_of("a/á/à ch ,")) == "{heading}1,0,a\n1,1,á\n1,2,à\n2,0,ch\n3,0,\",\"\n"

test "a saved table opens as the same outline" (rows: List<(Text, Bool)>) {
  var letters = Outline.new()
  for (typed, is_nested) in rows + [(" ", true), ("\"", false), ("#,\u{feff}", true)] {
    spelling = spellings.parse(typed) else continue
    at = letters.rows.size
    letters.insert(at, Row { spelling, is_variant: is_nested and at > 0 }) catch _ { continue }
  }

  expect decode(encode(letters)) == letters
}

expect decode(encode(Outline.new())) == Outline.new()

test "a table that a spreadsheet has saved opens too" {
  expect notation_of(decode("\u{feff}position,variant,spelling\r\n1,0,\"A\"\r\n1,1,Á\r\n")) == "a/á"
}

test "an I in a table is i, even beside ı" {
  expect notation_of(decode("{heading}1,0,ı\n2,0,I\n")) == "ı i"
}

test "a file without the heading isn't a table" {
  expect decode(each("", "Bangor\nConwy\n", "1,0,a\n")) fails Invalid { line: 1, fault: :no_header }
}

test "a damaged row is refused, with its line" {
  (row, fault) = each(
    ("2,0", Fault.cell_count),
    ("2,0,b,c", Fault.cell_count),
    ("2,0,\"b", Fault.not_csv),
    ("2,0,", Fault.bad_spelling),
    ("2,0,b\x1b", Fault.bad_spelling),
    ("2,0,A", Fault.repeated),
    ("1,0,b", Fault.out_of_order),
    ("3,0,b", Fault.out_of_order),
    ("2,1,b", Fault.out_of_order),
    ("1,2,b", Fault.out_of_order),
    ("two,0,b", Fault.out_of_order),
    ("1,one,b", Fault.out_of_order),
  )
  _ = decode("{heading}1,0,a\n{row}\n") catch e {
    expect e == Invalid { line: 3, fault }
    return
  }

  panic("it was accepted")
}

expect decode("{heading}1,1,a\n") fails Invalid { line: 2, fault: :out_of_order }

test "a table with many letters, many variants and long spellings opens as the same outline" {
  variants = List.filled_by(300, at => "v{at}").join("/")
  others = List.filled_by(1100, at => "x{at}").join(" ")
  letters = outline_of("a/{variants} {"ch".repeat(500)} {others}")
  expect decode(encode(letters)) == letters
}

// A spreadsheet's habits, such as trimming a cell or marking a formula, would change these.
test "a spelling of any one or two ASCII characters is saved as it is" {
  first = Char(u8(each(32..127)))
  var letters = Outline.new()
  for typed in ["{first}"] + List.filled_by(95, at => "{first}{Char(u8(32 + at))}") {
    spelling = spellings.parse(typed) else panic("it's printable")
    letters.insert(letters.rows.size, Row { spelling }) catch outline.AlreadyListed(_) { continue }
  }

  expect decode(encode(letters)) == letters
}

const four_columns = "position,variant,spelling,sorts_as\n1,0,a,\n1,1,ä,\n2,0,e,\n3,0,s,\n"

test "readings are saved last, with their parts in a fourth column" {
  letters = outline_of("a/ä e s; ß = s s; æ = a e")
  expect encode(letters) == "{four_columns},,ß,s s\n,,æ,a e\n"
  expect decode(encode(letters)) == letters
}

test "four columns with no readings are accepted, and saved as three" {
  expect encode(decode(four_columns)) == "{heading}1,0,a\n1,1,ä\n2,0,e\n3,0,s\n"
}

expect notation_of(decode("{four_columns},,Æ,A\u{308} E\r\n")) == "a/ä e s; æ = ä e"

test "a row that breaks the rules for readings is refused, with its line" {
  (row, fault) = each(
    (",,æ,a o", Fault.unlisted_part),
    (",,æ,ß", Fault.unlisted_part),
    (",,æ,æ", Fault.unlisted_part),
    (",,æ,", Fault.bad_parts),
    (",,æ,a  e", Fault.bad_parts),
    (",,æ, a", Fault.bad_parts),
    (",,æ,a ", Fault.bad_parts),
    (",,æ,a\te", Fault.bad_parts),
    (",,æ,a\u{a0}e", Fault.bad_parts),
    ("4,0,æ,a e", Fault.numbered_reading),
    ("4,,æ,a e", Fault.numbered_reading),
    (",0,æ,a e", Fault.numbered_reading),
    ("4,0,z,", Fault.after_reading),
    ("3,1,z,", Fault.after_reading),
    (",,ß,s", Fault.repeated),
    (",,Ä,a e", Fault.repeated),
    (",,,a e", Fault.bad_spelling),
    (",,æ", Fault.cell_count_of_four),
    (",,æ,a,e", Fault.cell_count_of_four),
  )
  _ = decode("{four_columns},,ß,s s\n{row}\n") catch e {
    expect e == Invalid { line: 7, fault }
    return
  }

  panic("it was accepted")
}

expect decode("{heading}1,0,s\n,,ß,s s\n") fails Invalid { line: 3, fault: :cell_count }

test "a saved table opens with the same readings" (readings: List<(Text, List<Text>)>) {
  var letters = Outline.new()
  for (typed, typed_parts) in readings + [(" y ", [",", "\"", "\u{301}"]), ("=", ["#", "'"])] {
    spelling = spellings.parse(typed) else continue
    parts = typed_parts.filter_map(part => Part.of(try spellings.parse(part)))
    if parts.is_empty() { continue }
    for part in parts {
      letters.insert(0, Row { spelling: part }) catch _ { continue }
    }

    letters.add_reading(Reading { spelling, parts }) catch _ { continue }
  }

  expect decode(encode(letters)) == letters
}
