import ./notation { outline_of }

// The words are separated by commas.
fn sorted(notation: Str, words: Str) -> Text {
  letters = outline_of(notation)
  listed = words.split(',').list()
  sorted_positions(listed.map(word => sort_key(letters, word))).map(at => listed[at]).join(",")
}

test "a letter of several keystrokes counts as one" {
  expect sorted("a c h i z", "cz,cha,ci") == "cha,ci,cz"
  expect sorted("a c ch h i z", "cz,cha,ci") == "ci,cz,cha"
  expect sorted("a c h ch i z", "ia,cha,ha") == "ha,cha,ia"
}

test "a variant doesn't count while any base letter differs" {
  expect sorted("a/á b c", "ac,áb") == "áb,ac"
  expect sorted("a/á b c", "aba,áb") == "áb,aba"
  expect sorted("a á b c", "áb,ac") == "ac,áb"
}

test "variants break a tie from the left, in the outline's order" {
  expect sorted("c e/é o/ô t", "côté,côte,coté,cote") == "cote,coté,côte,côté"
  expect sorted("a/à/á", "á,à,a") == "a,à,á"
}

test "a variant may be longer or shorter than its letter" {
  expect sorted("a/aa b", "ab,aab,aa") == "aa,ab,aab"
  expect sorted("a s ss/ß t", "aßa,asst,assa,ast") == "ast,assa,aßa,asst"
}

test "capitals and the way an accent was typed don't count, and ties keep their order" {
  expect sorted("a á b ch", "CHa,B,A\u{301},b,Ab,á") == "Ab,A\u{301},á,B,b,CHa"
}

test "spaces and punctuation are skipped unless they're listed, but they part a letter group" {
  expect sorted("a b c", "a-c,a b,aa") == "aa,a b,a-c"
  expect sorted("- a b c", "aa,a-c") == "a-c,aa"
  expect sorted("g ng m n", "n-g,m,ng") == "ng,m,n-g"
}

expect sorted("z a", "é,2,b,a,z,") == ",z,a,2,b,é"

test "the last letter counts, however long the words are" {
  stem = "cha-".repeat(each(1, 8, 16, 200, 40_000))
  (first, second) = each(("a", "b"), ("a", "á"), ("áa", "ab"), ("", "a"), ("cb", "ch"))
  expect sorted("a/á b c ch h", "{stem}{second},{stem}{first}") == "{stem}{first},{stem}{second}"
}

test "an early variant doesn't outweigh a base letter, however much later that is" {
  stem = "b".repeat(each(1, 16, 200, 70_000))
  expect sorted("a/á b", "a{stem}b,á{stem}a") == "á{stem}a,a{stem}b"
}

test "an unlisted accent counts, and a symbol or an invisible character doesn't" {
  expect sorted("a q", "q\u{301}a,qq") == "qq,q\u{301}a"
  skipped = each("\u{ad}", "\u{200b}", "\u{a0}", "\t", "’", "+")
  expect sorted("a q", "qq,q{skipped}a") == "q{skipped}a,qq"
}

test "the letter ı changes how I is read, and no other character, whole or in parts" {
  (with_dotless, without) = (outline_of("i ı"), outline_of("i/ı"))
  var changed = ""
  for code in 0..0x2_0000 {
    char = Char.of(u32(code)) else continue
    is_changed = ["{char}", unicode.nfd("{char}")].any(word => {
      sort_key(with_dotless, word).forms != sort_key(without, word).forms
    })

    if is_changed { changed.push_char(char) }
  }

  expect changed == "I"
}

test "an I is ı under an accent that Unicode doesn't join to it" {
  expect sorted("h ı i", "i,I\u{331},h") == "h,I\u{331},i"
}

test "a reading ties with its parts, and a part that's a variant only breaks ties" {
  words = "Massen,Maße,Masse"
  expect sorted("a e m n s; ß = s s", words) == "Maße,Masse,Massen"
  expect sorted("a e m n s; ß = s s", "Masse,Maße,MAẞE") == "Masse,Maße,MAẞE"
  expect sorted("a e m n s/ś; ß = s ś", words) == "Masse,Maße,Massen"
  expect sorted("a e m n s ś; ß = s ś", words) == "Masse,Massen,Maße"
}

test "parts are never split again, or joined to each other or to their neighbors" {
  expect sorted("a c h k ch; q = c h; x = k c", "cha,xh,ha,qa") == "qa,ha,xh,cha"
  expect sorted("c h k ch; x = k c", "kch,kk,xh") == "xh,kk,kch"
  expect sorted("c h k ch; x = ch", "x,k") == "k,x"
  expect sorted("s t z; ß = s s; ss = z", "ss,t,ß") == "ß,t,ss"
}
