// Keys that more than one part of the screen listens for.
import extra/term_ui as ui

// An Enter that was typed before the screen appeared arrives as Ctrl-J.
pub fn is_early_enter() -> Bool { ui.is_pressed(:char('j'), mods: :ctrl) }
