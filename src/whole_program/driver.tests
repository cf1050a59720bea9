// Helpers for the tests in this folder, which run the real main on a fake terminal and disk. Time
// is simulated.
import extra/tui
import server/scenarios { HostProcess, becomes_true, start_command }
import ../main

const leave_full_screen = "\x1b[?1049l"

// Runs the scene on a new machine, whose disk is empty.
pub fn run(scene: fn()) { scenarios.run(main.main, autostart: false, scene: scene) }

pub fn start(arguments: Str = "order.csv") -> HostProcess {
  workshop = start_command(arguments, has_terminal: true)
  press(workshop, "", "Outline")
  workshop
}

pub fn screen(workshop: HostProcess) -> Text {
  var pane = tui.Pane.new(80, 24, 0)
  _ = pane.push(workshop.terminal_output().bytes)
  pane.frame(0).text()
}

// Types the keys, and waits for the screen to show the text.
pub fn press(workshop: HostProcess, keys: Str, expected: Str) {
  workshop.type_text(keys)
  expect becomes_true(1s, () => screen(workshop).contains(expected))
}

pub fn type_and_wait(workshop: HostProcess, keys: Str) {
  workshop.type_text(keys)
  scenarios.wait(1s)
}

// Waits for the program to end, and returns its exit code and what it left below the screen.
pub fn ending_of(workshop: HostProcess) -> (Int?, Text) {
  exit_code = workshop.wait_for_exit(1s)
  (_, afterward) = workshop.terminal_output().cut_text(leave_full_screen)
  (exit_code, (afterward else panic("the screen wasn't restored")).replace("\r\n", "\n"))
}

// Types the keys, which have to end the program with 0 and no message.
pub fn quit(workshop: HostProcess, keys: Str) {
  workshop.type_text(keys)
  expect ending_of(workshop) == (0, "")
}

// Sends SIGTERM, and returns what the program left below the screen.
pub fn stop(workshop: HostProcess) -> Text {
  workshop.signal(:term)
  (exit_code, printed) = ending_of(workshop)
  expect exit_code == 143
  printed
}
