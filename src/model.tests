// Compares the sorting and the checking with a slow model that's written from the spec's words. The
// alphabet is tiny, so that letters overlap and lists contradict each other often.
import ./index
import ./notation { outline_of }
import ./trusted { Pair }
import ./word_list { Word, WordList }

type Keystroke = Int where 0 <= it < 3
type Typed = List<Keystroke> where 1 <= it.size <= 4
type Words = List<Typed> where it.size <= 5
type Lists = List<Words> where it.size <= 3
type Shuffle = Int where 0 <= it < 120

const keystrokes: List<Text> = ["a", "b", "á"]
const longest_first: List<Text> = ["aba", "ab", "a", "b", "á"]

// `order` has the spellings from first to last, and `bases` says which each one sorts with.
type Model { order: List<Text>, bases: Map<Text, Text> }

// Returns one of the 120 orders of the five spellings.
fn nth_order(number: Int) -> List<Text> {
  var left = copy longest_first, order = List<Text>(), rest = number
  while not left.is_empty() {
    choice = rest % left.size
    rest /= left.size
    order.push(left.remove(choice))
  }

  order
}

// Returns a model, and the notation for the same outline.
fn arrangement(shuffle: Shuffle, is_nested: [Bool; 5]) -> (Model, Text) {
  order = nth_order(shuffle)
  var bases = Map<Text, Text>(), base = "", written = ""
  for at, spelling in order {
    if at > 0 and is_nested[at] {
      written.add("/{spelling}")
    } else {
      written.add(" {spelling}")
      base = spelling
    }

    bases[spelling] = base
  }

  (Model { order, bases }, written)
}

fn split(word: Str) -> List<Text> {
  first = longest_first.first_where(spelling => word.starts_with(spelling)) else return []
  [copy first] + split(word[first.size..])
}

fn Model.key(self, word: Str) -> (List<Int>, List<Int>) {
  letters = split(word)
  (
    letters.map(letter => @place(@bases.get(letter) else panic("unlisted"))),
    letters.map(letter => @place(letter)),
  )
}

fn Model.place(self, spelling: Str) -> Int {
  @order.find_where(listed => listed == spelling) else panic("unlisted")
}

fn Model.agrees(self, lists: [WordList], pair: Pair) -> Bool {
  words = lists[pair.list].words
  @key(words[pair.at].text) <= @key(words[pair.at + 1].text)
}

// Tries every order of the spellings, with each still sorting with the same others.
fn Model.can_satisfy(self, lists: [WordList], pairs: [Pair]) -> Bool {
  for number in 0..120 {
    reordered = Model { order: nth_order(number), bases: @bases }
    if pairs.all(pair => reordered.agrees(lists, pair)) { return true }
  }

  false
}

fn list_of(words: [Typed]) -> WordList {
  WordList {
    words: words.map(typed => Word {
      text: typed.map(key => copy keystrokes[key]).join(""),
      line: 1,
    }),
  }
}

fn neighbors(lists: [WordList]) -> List<Pair> {
  var pairs = List<Pair>()
  for list, listed in lists {
    for next in 1..listed.words.size { pairs.push(Pair { list, at: next - 1 }) }
  }

  pairs
}

test "the index is in the model's order" (
  shuffle: Shuffle,
  is_nested: [Bool; 5],
  words: List<Typed>,
) {
  (model, written) = arrangement(shuffle, is_nested)
  sample = list_of(words).words
  expected = List.filled_by(sample.size, at => at).sorted_by(at => model.key(sample[at].text))
  expect index.sort(outline_of(written), sample).map(entry => Int(entry.word)) == expected
}

test "the findings agree with trying every order" (
  shuffle: Shuffle,
  is_nested: [Bool; 5],
  typed: Lists,
) {
  (model, written) = arrangement(shuffle, is_nested)
  lists = typed.map(words => list_of(words))
  var blamed = List<Pair>(), hopeless = List<Pair>(), has_circle = false
  for finding in trusted.check(outline_of(written), lists) {
    match finding {
      :circle(steps) => {
        // A pair from each step is enough to rule out every order, and each of them is needed.
        shown = steps.map(step => step.pairs[0])
        expect not model.can_satisfy(lists, shown)
        for spared in shown {
          expect model.can_satisfy(lists, shown.filter(pair => pair != spared))
        }

        for step in steps {
          if not step.demand.is_met() { blamed.extend(step.pairs) }
        }

        has_circle = true
      }
      :misplaced(evidence) => blamed.extend(evidence.pairs)
      :prefix(pair) => {
        expect not model.can_satisfy(lists, [pair])
        hopeless.push(pair)
      }
      :unlisted(char, _) => panic("{char} is listed")
    }
  }

  pairs = neighbors(lists)
  expect Set.of(blamed + hopeless) == Set.of(pairs.filter(pair => not model.agrees(lists, pair)))
  expect has_circle == (not model.can_satisfy(lists, pairs.filter(pair => not hopeless.has(pair))))
}
