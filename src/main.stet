// alphabet TABLE [--index FILE] [--trusted FILE]... [--output FILE]
//
// Reads the files, takes over the terminal, and runs the workshop until the editor quits.
import cli
import io
import screen_io { ScreenIo }
import system
import tasks
import terminal
import extra/term_ui as ui
import ./app { App }
import ./commands
import ./files { Output, Paths }
import ./order_table
import ./view

// Arranges a language's letters into a sorting order, and saves it in TABLE as CSV.
data Options {
  table: cli.File,
  index: cli.File?,         // sample words to sort, one on each line
  trusted: List<cli.File>,  // words that are known to be in order
  output: cli.File?,        // where each save also writes the sorted index
} where output is none or index is not none, "--output needs --index"

Options is cli.Cli {
  table as "TABLE",
  index as "-i --index FILE",
  trusted as "-t --trusted FILE",
  output as "-o --output FILE"
}

// There's one way to write the output. There are two to write the table, and the one that
// doesn't check first is the view's alone.
claim never uses files except [
  files.read,
  Paths.save_table,
  Paths.overwrite_table,
  Paths.write_output,
]

claim never uses Paths.overwrite_table except [view.show]

// The table and the output are only written by the commands that write them together.
claim never uses Paths.save_table except [commands.save]
claim never uses Paths.overwrite_table except [commands.overwrite]
claim never uses Paths.write_output except [commands.save, commands.overwrite]

// How long the program has to finish after a signal such as SIGTERM. It has to outlast one move,
// which can't be interrupted, and takes seconds with a large index on a busy machine.
const time_to_stop = 30s

// Keys that have had to wait arrive together, so Escape and the next key mustn't be read as Alt.
const screen_options = ui.Options { uses_alt: false }

type Ending =
  // The editor chose to leave, with q or Ctrl-C.
  | quit
  // A signal came, or the terminal's input ended.
  | interrupted
  | terminal_failed(LogLine)

// Takes over the terminal, runs the view until it ends, and then puts the terminal back.
fn run_on_screen(edit app: App, paths: Paths) -> Ending {
  (ending, received) = terminal.full_screen(time_to_stop, screen => with ScreenIo = screen.io() {
    ui.run(edit app, screen_options, (edit draft, edit provider) => with ui.View = edit provider {
      // A signal is only noticed at a wait, and there's none between keys that arrived together.
      // Quitting drops the rest of them.
      if tasks.yield_now() { view.show(edit draft, paths) } else { ui.quit() }
    })
  }) catch e {
    return :terminal_failed("alphabet: can't use the terminal: {e}")
  }

  // The program exits by that signal once main has returned, whatever main's own code is.
  if received is some(signal) { Signals.exit_with_signal(signal) }
  if ending is :quit and received is none { :quit } else { :interrupted }
}

// The editor never chose to save or to discard this work, so it goes where they can recover it.
fn print_if_unsaved(app: App) {
  if not app.has_unsaved_changes() { return }
  Log.line("alphabet: stopped before saving, so the table is printed instead")
  Console.print(order_table.encode(app.outline).trim_suffix("\n"))
}

// The notice has gone with the screen, if it was ever drawn.
fn log_output_failure(app: App) {
  if app.output_failure is some(failure) { Log.line("alphabet: {system.unquoted_line(failure)}") }
}

fn main() -> u8 {
  options = cli.read<Options>("alphabet", reject_repeats: true) catch e { return cli.report(e) }
  paths = Paths {
    table: options.table.path(),
    index: options.index?.path(),
    trusted: options.trusted.map(file => file.path()),
    output: options.output.map(file => Output { path: file.path(), name: file.text() }),
  }

  var app = App.new(paths.read_table(), paths.read_lists()) catch e {
    return match e {
      io.Error(reason) => io.report(1, "alphabet: {reason}")
      order_table.Invalid(invalid) =>
        io.report(1, "alphabet: {options.table}, line {invalid.line}: {invalid.fault.message}")
    }
  }

  ending = run_on_screen(edit app, paths)
  log_output_failure(app)
  if ending is not :quit { print_if_unsaved(app) }
  match ending {
    :quit => if app.output_failure is none { 0 } else { 1 }
    :interrupted => 130  // the usual code for a program that was interrupted
    :terminal_failed(message) => io.report(1, message)
  }
}
