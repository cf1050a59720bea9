import ./notation { outline_of }
import ./word_list

// Each list has spaces between its words. Returns a line for each finding.
fn findings(notation: Str, texts: [Str]) -> List<Text> {
  letters = outline_of(notation)
  lists = texts.map(text => word_list.parse("trusted", text.replace(" ", "\n")))
  check(letters, lists).map(finding => match finding {
    :misplaced(evidence) => evidence_text(letters, lists, evidence)
    :prefix(pair) => "prefix {pairs_text(lists, [pair])}"
    :unlisted(char, pairs) => "{char}? {pairs_text(lists, pairs)}"
  })
}

fn evidence_text(letters: Outline, lists: [WordList], evidence: Evidence) -> Text {
  earlier = letters.rows[evidence.demand.earlier].spelling
  later = letters.rows[evidence.demand.later].spelling
  "{earlier}<{later} {pairs_text(lists, evidence.pairs)}"
}

fn pairs_text(lists: [WordList], pairs: [Pair]) -> Text {
  pairs
    .map(pair => {
      words = lists[pair.list].words
      "({words[pair.at].text} {words[pair.at + 1].text})"
    })
    .join("")
}

test "lists that are in order have no findings, even with ties and repeats" {
  expect findings("a/á b", ["a A a á ab áb aba b", "", "b"]).is_empty()
}

test "the end of one list isn't compared with the start of the next" {
  expect findings("a b", ["a b", "a b"]).is_empty()
}

test "a misplaced letter is reported once, with the pairs from every list" {
  expect findings("a ch c d", ["ac ach ad", "cd cha"]) == ["c<ch (ac ach)(cd cha)"]
}

test "a base letter is blamed, and not the variant that's written" {
  expect findings("b a/á", ["á b"]) == ["a<b (á b)"]
}

test "variants are blamed only when they break a tie" {
  expect findings("a/á/à b c", ["àb áb"]) == ["à<á (àb áb)"]
  expect findings("a/á/à b c", ["àb ác"]).is_empty()
}

test "no order of the letters puts a word before its own start" {
  expect findings("a/á b", ["ab á"]) == ["prefix (ab á)"]
}

test "a pair that an unlisted letter decides isn't passed, whichever way it falls" {
  expect findings("a b", ["aö bö", "a ö b"]) == ["ö? (a ö)(ö b)"]
}
