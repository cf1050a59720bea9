// Compares the sorting and the checking with a slow model that's written from the spec's words. The
// alphabet is tiny, so that letters overlap and lists contradict each other often.
import random
import ./index
import ./notation { outline_of }
import ./outline { Outline }
import ./trusted { Pair }
import ./word_list { Word, WordList }

type Keystroke = Int where 0 <= it < 3
type Typed = List<Keystroke> where 1 <= it.size <= 4
type Words = List<Typed> where it.size <= 5
type Lists = List<Words> where it.size <= 3
type Shuffle = Int where 0 <= it < 120

const keystrokes: List<Text> = ["a", "b", "á"]
const longest_first: List<Text> = ["aba", "ab", "a", "b", "á"]

// `order` has the spellings from first to last, and `bases` says which each one sorts with.
type Model { order: List<Text>, bases: Map<Text, Text> }

// Returns one of the 120 orders of the five spellings.
fn nth_order(number: Int) -> List<Text> {
  var left = copy longest_first, order = List<Text>(), rest = number
  while not left.is_empty() {
    choice = rest % left.size
    rest /= left.size
    order.push(left.remove(choice))
  }

  order
}

// Returns a model, and the notation for the same outline.
fn arrangement(shuffle: Shuffle, is_nested: [Bool; 5]) -> (Model, Text) {
  order = nth_order(shuffle)
  var bases = Map<Text, Text>(), base = "", written = ""
  for at, spelling in order {
    if at > 0 and is_nested[at] {
      written.add("/{spelling}")
    } else {
      written.add(" {spelling}")
      base = spelling
    }

    bases[spelling] = base
  }

  (Model { order, bases }, written)
}

fn split(word: Str) -> List<Text> {
  first = longest_first.first_where(spelling => word.starts_with(spelling)) else return []
  [copy first] + split(word[first.size..])
}

fn Model.key(self, word: Str) -> (List<Int>, List<Int>) {
  letters = split(word)
  (
    letters.map(letter => @place(@bases.get(letter) else panic("unlisted"))),
    letters.map(letter => @place(letter)),
  )
}

fn Model.place(self, spelling: Str) -> Int {
  @order.find_where(listed => listed == spelling) else panic("unlisted")
}

fn Model.agrees(self, lists: [WordList], pair: Pair) -> Bool {
  words = lists[pair.list].words
  @key(words[pair.at].text) <= @key(words[pair.at + 1].text)
}

// Tries every order of the spellings, with each still sorting with the same others.
fn Model.can_satisfy(self, lists: [WordList], pairs: [Pair]) -> Bool {
  for number in 0..120 {
    reordered = Model { order: nth_order(number), bases: @bases }
    if pairs.all(pair => reordered.agrees(lists, pair)) { return true }
  }

  false
}

fn list_of(words: [Typed]) -> WordList {
  WordList {
    words: words.map(typed => Word {
      text: typed.map(key => copy keystrokes[key]).join(""),
      line: 1,
    }),
  }
}

fn neighbors(lists: [WordList]) -> List<Pair> {
  var pairs = List<Pair>()
  for list, listed in lists {
    for next in 1..listed.words.size { pairs.push(Pair { list, at: next - 1 }) }
  }

  pairs
}

test "the index is in the model's order" (
  shuffle: Shuffle,
  is_nested: [Bool; 5],
  words: List<Typed>,
) {
  (model, written) = arrangement(shuffle, is_nested)
  sample = list_of(words).words
  expected = List.filled_by(sample.size, at => at).sorted_by(at => model.key(sample[at].text))
  expect index.sort(outline_of(written), sample).map(entry => Int(entry.word)) == expected
}

test "the findings agree with trying every order" (
  shuffle: Shuffle,
  is_nested: [Bool; 5],
  typed: Lists,
) {
  (model, written) = arrangement(shuffle, is_nested)
  lists = typed.map(words => list_of(words))
  var blamed = List<Pair>(), hopeless = List<Pair>(), has_circle = false
  for finding in trusted.check(outline_of(written), lists) {
    match finding {
      :circle(steps) => {
        // A pair from each step is enough to rule out every order, and each of them is needed.
        shown = steps.map(step => step.pairs[0])
        expect not model.can_satisfy(lists, shown)
        for spared in shown {
          expect model.can_satisfy(lists, shown.filter(pair => pair != spared))
        }

        for step in steps {
          if not step.demand.is_met() { blamed.extend(step.pairs) }
        }

        has_circle = true
      }
      :misplaced(evidence) => blamed.extend(evidence.pairs)
      :prefix(pair) => {
        expect not model.can_satisfy(lists, [pair])
        hopeless.push(pair)
      }
      :unlisted(char, _) => panic("{char} is listed")
    }
  }

  pairs = neighbors(lists)
  expect Set.of(blamed + hopeless) == Set.of(pairs.filter(pair => not model.agrees(lists, pair)))
  expect has_circle == (not model.can_satisfy(lists, pairs.filter(pair => not hopeless.has(pair))))
}

// The tests above can't make a circle of more than five letters. This one has a to z, with one
// letter to a word, and measures the way from each letter to each other instead of trying orders.
const letter_count = 26
const no_way = 1000

type Letter = Int where 0 <= it < letter_count
type Shortcuts = List<(Letter, Letter)> where it.size <= 6

// Returns the fewest steps from each letter to each other, by Floyd and Warshall's method.
fn distances(steps: [(Letter, Letter)]) -> List<List<Int>> {
  var fewest = List.filled(letter_count, List.filled(letter_count, no_way))
  for (from, to) in steps { fewest[from][to] = 1 }
  for via in 0..letter_count {
    for from in 0..letter_count {
      for to in 0..letter_count {
        fewest[from][to] = min(fewest[from][to], fewest[from][via] + fewest[via][to])
      }
    }
  }

  fewest
}

fn letter_word(letter: Letter) -> Word { Word { text: "{Char(u8('a' + letter))}", line: 1 } }

test "long circles agree with measuring every way back" (
  seed: u32,
  shortcuts: Shortcuts,
  ring_size: Letter,
) {
  // A chain runs through the shuffled letters, and one step leads back to its start.
  var chain = List.filled_by(letter_count, at => Letter(at)), rng = random.new(seed)
  rng.shuffle(edit chain)
  links = List.filled_by(letter_count - 1, at => (chain[at], chain[at + 1]))
  steps = (links + [(chain[ring_size], chain[0])] + shortcuts).filter(((from, to)) => from != to)
  lists = steps.map(((from, to)) => WordList { words: [letter_word(from), letter_word(to)] })
  fewest = distances(steps)

  var circled = Set<(Letter, Letter)>(), misplaced = Set<(Letter, Letter)>()
  for finding in trusted.check(Outline.a_to_z(), lists) {
    match finding {
      :circle(circle) => {
        shown = circle.map(step => steps[step.pairs[0].list])
        for at, (_, to) in shown { expect to == shown[(at + 1) % shown.size].0 }
        expect shown.size == 1 + fewest[shown[0].1][shown[0].0]
        circled.extend(shown.filter(((from, to)) => from > to))
      }
      :misplaced(evidence) => misplaced.extend(evidence.pairs.map(pair => steps[pair.list]))
      :prefix(_) | :unlisted(_, _) => panic("each word is one listed letter")
    }
  }

  unmet = steps.filter(((from, to)) => from > to)
  expect circled == Set.of(unmet.filter(((from, to)) => fewest[to][from] < no_way))
  expect misplaced == Set.of(unmet.filter(((from, to)) => fewest[to][from] == no_way))
}
