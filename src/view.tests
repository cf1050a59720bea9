// A Session runs the view with no terminal.
import ./notation { notation_of, outline_of }

const down = "\x1b[B"
const right = "\x1b[C"
const left = "\x1b[D"
const shift_up = "\x1b[1;2A"
const shift_down = "\x1b[1;2B"

// Types the keys, and returns the text on the screen.
fn press(edit app: App, keys: Str) -> Text {
  var session = ui.Session.new((80, 24))
  session.send_keys(keys)
  frame = session.render((edit provider) => with ui.View = edit provider { show(edit app) })
  frame.text()
}

test "letters are numbered, with their variants nested under them" {
  var app = App.new(outline_of("a/á ch"))
  lines = press(edit app, "").lines().map(line => copy line)
  expect lines[1].contains("  1 a") and lines[2].contains("└ á") and lines[3].contains("  2 ch")
}

// Types the keys into a workshop that starts with this outline, and returns the outline after that.
fn arranged(notation: Str, keys: Str) -> Text {
  var app = App.new(outline_of(notation))
  _ = press(edit app, keys)
  notation_of(app.outline)
}

test "the selection follows the row that's moved" {
  expect arranged("a b c d", "JJ") == "b c a d"
  expect arranged("a b c d", "JJJK") == "b c a d"
  expect arranged("a b c d", "{shift_down}{shift_down}{shift_up}") == "b a c d"
}

test "Right nests a row, and Left unnests it" {
  expect arranged("a á b", "{down}{right}") == "a/á b"
  expect arranged("a/á b", "{down}{left}") == "a á b"
}

test "an empty outline has nothing to move" { expect arranged("", "JK{right}{left}") == "" }
