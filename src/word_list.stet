// The editor's lists of words, which are text files with a word or a name on each line.
import unicode

// `line` counts from 1, so that the editor can find the word in its file.
pub data Word { text: Text, line: Size }

// `is_piped` means that it came from a pipe or a device, which gives its words only once.
pub data WordList { name: Text = "", words: List<Word> = [], is_piped: Bool = false }

// Blank lines and lines that begin with # are skipped.
pub fn parse(name: Str, contents: Str) -> WordList {
  var words = List<Word>()
  for at, line in contents.replace("\r\n", "\n").replace("\r", "\n").lines() {
    // Any line may begin with a byte-order mark, since the file may be several that were joined.
    for part in unicode.split_where(line.trim_prefix("\u{feff}"), char => is_soft_break(char)) {
      text = unicode.trim(part)
      if text.is_empty() or text.starts_with("#") { continue }
      words.push(Word { text, line: at + 1 })
    }
  }

  WordList { name, words }
}

// Whether this ends a line on the page, though a text editor's line numbers don't count it.
fn is_soft_break(char: Char) -> Bool {
  char is '\x0b' | '\x0c' | '\u{85}' | '\u{2028}' | '\u{2029}'
}

expect parse("towns", "\u{feff}# Towns\r\n Y Bala \r\n\r\nRhyl").words
  == [Word { text: "Y Bala", line: 2 }, Word { text: "Rhyl", line: 4 }]

expect parse("roads", "Pier #2\nPier #2").words.map(word => copy word.text)
  == ["Pier #2", "Pier #2"]
