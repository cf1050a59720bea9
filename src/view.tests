// A Session runs the view with no terminal.
import ./notation { outline_of }

// Types the keys, and returns the text on the screen.
fn press(edit app: App, keys: Str) -> Text {
  var session = ui.Session.new((80, 24))
  session.send_keys(keys)
  frame = session.render((edit provider) => with ui.View = edit provider { show(edit app) })
  frame.text()
}

test "letters are numbered, with their variants nested under them" {
  var app = App.new(outline_of("a/á ch"))
  lines = press(edit app, "").lines().map(line => copy line)
  expect lines[1].contains("  1 a") and lines[2].contains("└ á") and lines[3].contains("  2 ch")
}
