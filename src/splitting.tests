import ./notation { outline_of }

// Returns the pieces with dots between them, and any that's unlisted in brackets.
fn dotted(notation: Str, word: Str) -> Text {
  letters = outline_of(notation)
  split(letters, word)
    .map(piece => match piece.unit {
      :listed(item) => "{letters.spelling_at(item)}"
      :unlisted(char) => "[{char}]"
    })
    .join(".")
}

test "the longest letter is taken, wherever it stands in the outline" {
  expect dotted(each("d dz dzs s z", "dzs dz d z s", "z/dzs s/dz d"), "dzsdzds") == "dzs.dz.d.s"
}

test "a word is split from the left, even if a longer letter begins later" {
  expect dotted("a b c d ab bcd", "abcd") == "ab.c.d"
  expect dotted("l ll", "lll") == "ll.l"
}

test "the start of a longer letter isn't enough" {
  expect dotted("c h s sch", "scsch") == "s.c.sch"
  expect dotted("ch", "c") == "[c]"
}

test "a character that isn't listed is a piece by itself" {
  expect dotted("g n ng", "n-gé字") == "n.[-].g.[é].[字]"
  expect dotted("c h c'h", "c'h'") == "c'h.[']"
  expect dotted("a", "") == ""
}

// Returns each character that this spelling matches, if it's the only one listed.
fn matched_by(spelling: Str) -> Text {
  letters = outline_of(spelling)
  var matched = ""
  for code in 0..0x2_0000 {
    char = Char.of(u32(code)) else continue
    if split(letters, "{char}")[0].unit is :listed(_) { matched.push_char(char) }
  }

  matched
}

expect matched_by("'") == "'\u{2bb}\u{2bc}\u{2018}\u{2019}"
expect matched_by("␣") == " \u{a0}\u{202f}"

test "the longest letter is taken, however its apostrophes and spaces were typed" {
  expect dotted("␣ ' t 't␣", "’t\u{a0}'t\u{202f}\u{a0}t") == "'t .'t . .t"
  expect dotted("' c c' c'h c'' h", "c’hc‘\u{2bb}c\u{2bc}") == "c'h.c''.c'"
}

test "a reading is matched like any other spelling" {
  expect dotted("a b c abc; ab = b; bca = a", "abcabbca") == "abc.ab.bca"
  expect dotted("a l ll n g; lang = l a n g", "llang") == "ll.a.n.g"
  expect dotted("n ng g'; ng' = n g'; n␣g = ng", "ng’n\u{a0}g") == "ng'.n g"
}

test "an apostrophe that's in a reading's spelling matches only itself, in every word" {
  expect dotted("o o'; x’ = o", "o’o‘x’x'") == "o.[’].o'.x’.[x].[']"
}

test "I isn't ı if that's only a reading" { expect dotted("i; ı = i", "Iı") == "i.ı" }
