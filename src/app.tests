// Compares editing with a model that's written from NOTES.md. The model keeps a list of families,
// where the outline keeps a list of rows.
import ./notation { notation_of, outline_of }

type Families = List<List<Text>>

// Each reading is kept as it's typed.
type Model { families: Families, readings: List<Text> = [] }

type Choice = Int where 0 <= it < 100
type Action = move(Move) | remove | add(Choice, Bool) | add_reading(Choice) | undo | redo
type Steps = List<(Choice, Action)> where it.size <= 40

const additions: List<Text> = ["a", "â", "ch", "ll", "ng ñ", "x y z", "w w"]

const typed_readings: List<Text> = [
  "æ = a e", "q = ç", "ll = b á b", "a = f", "x = ch é", "œ = e æ",
]

// Returns the family that a row is in, and its place there.
fn locate(families: Families, row: Int) -> (Int, Int) {
  spelling = families.flat_map(family => copy family)[row]
  at = families.find_where(family => family.has(spelling)) else panic("not listed")
  (at, families[at].find(spelling) else panic("not listed"))
}

fn moved(take families: Families, row: Int, how: Move) -> Families {
  (at, place) = locate(families, row)
  is_last = at + 1 == families.size
  if place == 0 {
    match how {
      :up => if at > 0 { families.swap(at - 1, at) }
      :down => if not is_last { families.swap(at, at + 1) }
      :nest => if at > 0 {
        nested = families.remove(at)
        families[at - 1].append(nested)
      }
      :unnest => {}
    }

    return families
  }

  match how {
    :up if place > 1 => families[at].swap(place - 1, place)
    :up => if at > 0 {
      variant = families[at].remove(place)
      families[at - 1].push(variant)
    }
    :down if place + 1 < families[at].size => families[at].swap(place, place + 1)
    :down => if not is_last {
      variant = families[at].remove(place)
      families[at + 1].insert(1, variant)
    }
    :nest => {}
    :unnest => {
      variant = families[at].remove(place)
      families.insert(at + 1, [variant])
    }
  }

  families
}

fn removed(take families: Families, row: Int) -> Families {
  (at, place) = locate(families, row)
  families[at].remove(place)
  families.filter(family => not family.is_empty())
}

fn extended(families: Families, row: Int, typed: Str, as_variants: Bool) -> Families {
  (at, place) = locate(families, row)
  var longer = copy families
  for spelling in typed.words().list().reversed() {
    if longer.any(family => family.has(spelling)) { return families }
    if as_variants {
      longer[at].insert(place + 1, spelling)
    } else {
      longer.insert(at + 1, [spelling])
    }
  }

  longer
}

fn Model.letters(self) -> List<Text> { @families.flat_map(family => copy family) }

// Whether nothing is listed twice, and every part is a letter or a variant.
fn Model.is_allowed(self) -> Bool {
  letters = @letters()
  listed = letters + @readings.map(reading => copy reading.cut(' ').0)
  Set.of(listed).size == listed.size
    and @readings.all(reading => reading.words().list()[2..].all(part => letters.has(part)))
}

test "editing, undoing and redoing agree with a list of families" (steps: Steps) {
  var app = App.new(outline_of("a/á/à b c/ç e/é/è/ê f"))
  var model = Model { families: [["a", "á", "à"], ["b"], ["c", "ç"], ["e", "é", "è", "ê"], ["f"]] }
  var history: List<Model> = [model], now = 0
  for (choice, action) in steps {
    // view.tests has the cases for an empty outline.
    if model.families.is_empty() { break }
    row_count = model.letters().size
    item = choice % (row_count + model.readings.size)
    app.select(item)
    match action {
      :move(how) => {
        app.move(how)
        if item < row_count { model.families = moved(model.families, item, how) }
      }
      :remove => {
        app.remove()
        if item < row_count {
          model.families = removed(model.families, item)
        } else {
          _ = model.readings.remove(item - row_count)
        }
      }
      :add(_, true) if item >= row_count => {
        app.ask_for_variants()
        expect app.dialog is :closed
      }
      :add(which, as_variants) => {
        app.typed = additions[which % additions.size]
        model.families = extended(model.families, min(item, row_count - 1), app.typed, as_variants)
        app.add_typed(as_variants)
      }
      :add_reading(which) => {
        app.typed = typed_readings[which % typed_readings.size]
        model.readings.push(app.typed)
        app.add_typed_reading()
      }
      :undo => {
        app.undo()
        now = max(now - 1, 0)
        model = history[now]
      }
      :redo => {
        app.redo()
        now = min(now + 1, history.size - 1)
        model = history[now]
      }
    }

    if not model.is_allowed() { model = history[now] }
    if model != history[now] {
      history.truncate(now + 1)
      history.push(model)
      now += 1
    }

    letters = model.families.map(family => family.join("/")).join(" ")
    expect notation_of(app.outline) == ([letters] + model.readings).join("; ")
    expect app.has_unsaved_changes() == (model != history[0])
  }
}

test "a long session can be undone to its start" {
  var app = App.new(outline_of("a b"))
  for at in 0..300 {
    app.typed = "x{at}"
    app.add_typed(as_variants: false)
  }

  expect app.outline.rows.size == 302
  for _ in 0..300 { app.undo() }
  expect notation_of(app.outline) == "a b"
}
