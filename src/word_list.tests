test "lines may end with CR alone, as a spreadsheet's Macintosh formats do" {
  expect parse("atlas", "# Towns\rBala\rAber\r").words
    == [Word { text: "Bala", line: 2 }, Word { text: "Aber", line: 3 }]
}

test "a comment stays a comment when two files with byte-order marks are joined" {
  expect parse("atlas", "\u{feff}# North\nAber\n\u{feff}# South\nBala\n").words
    == [Word { text: "Aber", line: 2 }, Word { text: "Bala", line: 4 }]
}
