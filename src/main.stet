// alphabet
//
// Takes over the terminal, and runs the workshop until the editor quits.
import cli
import io
import screen_io { ScreenIo }
import terminal
import extra/term_ui as ui
import ./app { App }
import ./files
import ./outline { Outline }
import ./view

// Arranges a language's letters into a sorting order.
data Options {
  index: cli.File?,  // sample words to sort, one on each line
}

Options is cli.Cli { index as "-i --index FILE" }

// How long the program has to finish after a signal such as SIGTERM.
const time_to_stop = 5s

// Takes over the terminal, runs the view until it ends, and then puts the terminal back.
fn run_on_screen(edit app: App) -> ui.Ending {
  (ending, received) = terminal.full_screen(time_to_stop, screen => with ScreenIo = screen.io() {
    ui.run(edit app, (edit draft, edit provider) => with ui.View = edit provider {
      view.show(edit draft)
    })
  })

  // If a signal stopped the program, it exits by that signal once main has returned.
  if received is some(signal) { Signals.exit_with_signal(signal) }
  ending
}

fn main() -> u8 {
  options = cli.read<Options>("alphabet") catch e { return cli.report(e) }
  paths = files.Paths { index: options.index?.path() }
  lists = paths.read_lists() catch e { return io.report(1, "alphabet: {e}") }
  var app = App.new(Outline.a_to_z(), lists)
  ending = run_on_screen(edit app) catch e {
    return io.report(1, "alphabet: can't use the terminal: {e}")
  }

  match ending {
    :quit => 0
    :interrupted => 130  // as a shell reports Ctrl-C
  }
}
