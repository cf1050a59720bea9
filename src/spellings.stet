// How letters are typed, compared and shown.
import unicode

// How a letter or a variant is typed. It may take several keystrokes, as "ch" does.
pub type Spelling = Text where it.size > 0

// The form in which spellings and words are matched. It's in lower case, and an accented letter is
// the same whether it was typed as one character or two.
pub fn fold(text: Str) -> Text { unicode.nfc(unicode.lower_simple(unicode.nfc(text))) }

// Returns none for an empty text, or one that has a control character.
pub fn parse(typed: Str) -> Spelling? {
  if typed.chars.any(char => char.is_unsafe_to_print()) { return none }
  Spelling.of(fold(typed))
}

// How a spelling is shown, so that all of it can be seen. An accent that has no letter to sit on
// gets a dotted circle.
pub fn label(spelling: Str) -> Text {
  shown = spelling.chars.map(char => char_label(char)).join("")
  stands_alone = unicode.display_width(shown) > 0 and unicode.first_graphemes(" {shown}", 1) == " "
  if stands_alone { shown } else { "◌{shown}" }
}

fn char_label(char: Char) -> Text {
  if char == ' ' { return "␣" }
  is_invisible = char.is_space() or char.is_unsafe_to_print() or unicode.is_default_ignorable(char)
  if is_invisible { "[U+{Int(char).hex(4).upper_ascii()}]" } else { "{char}" }
}

expect parse("Ch") == "ch"
expect parse("A\u{301}") == "á"
expect parse("") is none and parse("a\tb") is none

test "a spelling that's typed again is the same spelling" (typed: Text) {
  if parse(typed) is some(spelling) { expect parse(spelling) == spelling }
}

// Opening a table parses its spellings again, so one that changed would change the order.
test "each character, with or without an accent, is the same spelling when it is typed again" {
  accent = each("", "\u{301}", "\u{307}", "\u{345}")
  for code in 0..0x2_0000 {
    char = Char.of(u32(code)) else continue
    if parse("{char}{accent}") is some(spelling) { expect parse(spelling) == spelling }
  }
}
