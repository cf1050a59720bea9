import ./notation { outline_of }
import ./word_list

// Each list has spaces between its words. Returns a line for each finding.
fn findings(notation: Str, texts: [Str]) -> List<Text> {
  letters = outline_of(notation)
  lists = texts.map(text => word_list.parse("trusted", text.replace(" ", "\n")))
  check(letters, lists).map(finding => match finding {
    :circle(steps) => "circle {steps.map(step => evidence_text(letters, lists, step)).join(" ")}"
    :misplaced(evidence) => evidence_text(letters, lists, evidence)
    :prefix(pair) => "prefix {pairs_text(lists, [pair])}"
    :unlisted(char, pairs) => "{char}? {pairs_text(lists, pairs)}"
  })
}

fn evidence_text(letters: Outline, lists: [WordList], evidence: Evidence) -> Text {
  earlier = letters.rows[evidence.demand.earlier].spelling
  later = letters.rows[evidence.demand.later].spelling
  "{earlier}<{later} {pairs_text(lists, evidence.pairs)}"
}

fn pairs_text(lists: [WordList], pairs: [Pair]) -> Text {
  pairs
    .map(pair => {
      words = lists[pair.list].words
      "({words[pair.at].text} {words[pair.at + 1].text})"
    })
    .join("")
}

test "lists that are in order have no findings, even with ties and repeats" {
  expect findings("a/á b", ["a A a á ab áb aba b", "", "b"]).is_empty()
}

test "the end of one list isn't compared with the start of the next" {
  expect findings("a b", ["a b", "a b"]).is_empty()
}

test "a misplaced letter is reported once, with the pairs from every list" {
  expect findings("a ch c d", ["ac ach ad", "cd cha"]) == ["c<ch (ac ach)(cd cha)"]
}

test "a base letter is blamed, and not the variant that's written" {
  expect findings("b a/á", ["á b"]) == ["a<b (á b)"]
}

test "variants are blamed only when they break a tie" {
  expect findings("a/á/à b c", ["àb áb"]) == ["à<á (àb áb)"]
  expect findings("a/á/à b c", ["àb ác"]).is_empty()
}

test "no order of the letters puts a word before its own start" {
  expect findings("a/á b", ["ab á"]) == ["prefix (ab á)"]
}

test "a pair that an unlisted letter decides isn't passed, whichever way it falls" {
  expect findings("a b", ["aö bö", "a ö b"]) == ["ö? (a ö)(ö b)"]
}

test "a circle is shown with the pairs that make it, and no others" {
  expect findings("a b c d", ["a b", "b c d", "ac aa"])
    == ["circle c<a (ac aa) a<b (a b) b<c (b c)"]
}

test "a circle is the shortest one, and is shown once" {
  expect findings("a b c", ["a b c a c"]) == ["circle c<a (c a) a<c (a c)"]
  expect findings("a b c", ["c b a c"]) == ["circle c<b (c b) b<a (b a) a<c (a c)"]
}

test "separate circles are all shown, ahead of what a move can mend" {
  expect findings("a b c d e", ["e d", "a b a", "c d c"])
    == ["circle b<a (b a) a<b (a b)", "circle d<c (d c) c<d (c d)", "e<d (e d)"]
}

expect findings("a/á/à", ["á à á"]) == ["circle à<á (à á) á<à (á à)"]

test "a circle can come from a missing letter group, or from wrong nesting" {
  expect findings("a c h u", ["cu cha", "h u"]) == ["circle u<h (cu cha) h<u (h u)"]
  expect findings("a c ch h u", ["cu cha", "h u"]).is_empty()
  expect findings("a n/ñ u", ["a nu ña u"]).size == 1
  expect findings("a n ñ u", ["a nu ña u"]).is_empty()
}

test "a pair is judged by its last letters, however long the words are" {
  stem = "ab".repeat(each(8, 200, 40_000))
  (first, second, blame) = each(("b", "a", "b<a"), ("á", "a", "á<a"), ("a", "", "prefix"))
  pair = "{stem}{first} {stem}{second}"
  expect findings("a/á b", [pair]) == ["{blame} ({pair})"]
}

test "a circle is found however long it is, and one step fewer is no circle" {
  size = each(2, 3, 6, 7, 27, 300)
  letters = List.filled_by(size, at => "x{at}y")
  notation = letters.join(" ")
  back = "{letters[size - 1]} {letters[0]}"
  back_text = "{letters[size - 1]}<{letters[0]} ({back})"
  steps = List.filled_by(size - 1, at => {
    "{letters[at]}<{letters[at + 1]} ({letters[at]} {letters[at + 1]})"
  })

  expect findings(notation, [notation, back]) == ["circle {back_text} {steps.join(" ")}"]
  expect findings(notation, [letters[1..].join(" "), back]) == [back_text]
}
