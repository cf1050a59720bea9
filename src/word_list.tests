test "lines may end with CR alone, as a spreadsheet's Macintosh formats do" {
  expect parse("atlas", "# Towns\rBala\rAber\r").words
    == [Word { text: "Bala", line: 2 }, Word { text: "Aber", line: 3 }]
}

test "a comment stays a comment when two files with byte-order marks are joined" {
  expect parse("atlas", "\u{feff}# North\nAber\n\u{feff}# South\nBala\n").words
    == [Word { text: "Aber", line: 2 }, Word { text: "Bala", line: 4 }]
}

type Choice = Int where 0 <= it < 60
type Entry = name(Choice) | comment | blank
type Line { has_bom: Bool, padding: Choice, entries: List<(Entry, Choice)> }
type Lines = List<Line> where it.size <= 8

const names: List<Text> = ["Aber", "Y Bala", "Pier #2", "Pen-y-bont", "Ŵ", "'s-Hertogenbosch"]
const paddings: List<Text> = ["", " ", "\t", "\u{a0}"]

// Unicode's other line breaks. A text editor's line numbers don't count them.
const soft_breaks: List<Text> = ["\x0b", "\x0c", "\u{85}", "\u{2028}", "\u{2029}"]

test "a list has just the words that were written in it, each with its line" (
  lines: Lines,
  ends_with_break: Bool,
) {
  ending = each("\n", "\r\n", "\r")
  var contents = "", expected = List<Word>()
  for at, line in lines {
    if line.has_bom { contents.add("\u{feff}") }
    padding = paddings[line.padding % paddings.size]
    for place, (entry, soft_break) in line.entries {
      if place > 0 { contents.add(soft_breaks[soft_break % soft_breaks.size]) }
      text = match entry {
        :name(choice) => copy names[choice % names.size]
        :comment => "# Towns"
        :blank => ""
      }

      contents.add("{padding}{text}{padding}")
      if entry is :name(_) { expected.push(Word { text, line: at + 1 }) }
    }

    if at + 1 < lines.size or ends_with_break { contents.add(ending) }
  }

  expect parse("atlas", contents).words == expected
}
