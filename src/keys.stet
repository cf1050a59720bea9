// Keys that more than one part of the screen listens for.
import extra/term_ui as ui

pub fn is_enter(help: Str = "") -> Bool { ui.is_pressed(:enter, help: help) or is_ctrl_j() }

// Shows a field for one line of text, and returns true at Enter.
pub fn is_entered(name: Str, edit typed: Text, placeholder: Str) -> Bool {
  ui.text_input(name, edit typed, placeholder: placeholder) or is_ctrl_j()
}

// An Enter that was typed before the screen appeared arrives as Ctrl-J. The two can't be told
// apart, so Ctrl-J always counts as Enter.
fn is_ctrl_j() -> Bool { ui.is_pressed(:char('j'), mods: :ctrl) }

pub fn is_quit() -> Bool { ui.is_pressed(:char('q'), help: "quit") or is_ctrl_c() }

// Whether a dialog is closed without an answer.
pub fn is_dismissed(help: Str) -> Bool { ui.is_pressed(:escape, help: help) or is_ctrl_c() }

fn is_ctrl_c() -> Bool { ui.is_pressed(:char('c'), mods: :ctrl) }
