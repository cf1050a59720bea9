// The boxes that open over the panels.
import extra/term_ui as ui
import extra/tui { Style }
import ./app { App }
import ./commands
import ./files { Paths }
import ./findings_panel
import ./keys

const key_meanings: List<(Text, Text)> = [
  ("Tab", "go to the next panel"),
  ("↑ ↓", "select, or scroll"),
  ("K J, Shift-↑ ↓", "move the selected row up or down"),
  ("→", "nest it, as a variant of the letter above"),
  ("←", "unnest it, as a letter of its own"),
  ("a", "add letters after it, such as ch"),
  ("v", "add variants under it, such as â"),
  ("=", "add a reading, such as ß = s s"),
  ("d, Delete", "delete it"),
  ("u U", "undo, redo"),
  ("Enter", "show all the pairs behind a problem"),
  ("g", "go from a problem to its letter"),
  ("r", "read the word lists again"),
  ("s", "save the table"),
  ("q", "quit"),
]

pub fn show(edit app: App, paths: Paths) {
  match app.dialog {
    :closed => {}
    :add_letters => add_spellings(edit app, "Add letters", as_variants: false)
    :add_variants => add_spellings(edit app, "Add variants", as_variants: true)
    :add_reading => add_reading(edit app)
    :details => details(edit app)
    :help => help(edit app)
    :confirm_quit => confirm_quit(edit app, paths)
    :confirm_overwrite => confirm_overwrite(edit app, paths)
  }
}

fn add_spellings(edit app: App, title: Str, as_variants: Bool) {
  prompt = Prompt {
    name: "spellings",
    title,
    advice: "Type one, or several with spaces between them. A space by itself lists the space.",
    example: "ch ll ŵ",
  }

  ask(edit app, prompt, (edit answered) => answered.add_typed(as_variants))
}

fn add_reading(edit app: App) {
  prompt = Prompt {
    name: "reading",
    title: "Add a reading",
    advice: "Type its spelling, =, and the letters or variants that it sorts as, with spaces between.",
    example: "llang = ll a n g",
  }

  ask(edit app, prompt, (edit answered) => answered.add_typed_reading())
}

// The wording of a dialog that asks for a line of text. Its widgets keep their state under `name`.
type Prompt { name: Str, title: Str, advice: Str, example: Str }

// `on_enter` either closes the dialog, or leaves a warning that says why the text was refused.
fn ask(edit app: App, prompt: Prompt, on_enter: fn(edit App)) {
  ui.dialog("add {prompt.name}", prompt.title, () => {
    ui.text(prompt.advice)
    if keys.is_entered(prompt.name, edit app.typed, prompt.example) { on_enter(edit app) }
    if app.notice is :warning(message) { ui.text(message, style: Style { color: :red }) }
    if keys.is_dismissed("cancel") { app.open(:closed) }
  })
}

fn details(edit app: App) {
  ui.dialog(
    "details",
    "The pairs responsible",
    width: :percent(90),
    height: :percent(85),
    gap: 1,
    () => {
      findings_panel.details(app, app.findings[app.selected_finding])
      if keys.is_dismissed("close") or keys.is_enter() { app.open(:closed) }
    },
  )
}

fn help(edit app: App) {
  ui.dialog("help", "Keys", width: :fixed(64), () => {
    for (key, meaning) in key_meanings {
      ui.row(() => {
        ui.label(key, style: Style { bold: true }, width: :fixed(17))
        ui.label(meaning)
      })
    }

    ui.separator()
    ui.label("✗ misplaced   ↻ in a circle   ? not listed   ▲▼ places moved")
    if keys.is_dismissed("close") or ui.is_pressed(:char('?')) { app.open(:closed) }
  })
}

fn confirm_quit(edit app: App, paths: Paths) {
  ui.dialog("quit", "Save before quitting?", gap: 1, () => {
    ui.text("The order has changes that aren't saved.")
    if ui.is_pressed(:char('s'), help: "save") and commands.save(edit app, paths) { ui.quit() }
    if ui.is_pressed(:char('d'), help: "discard") { ui.quit() }
    if keys.is_dismissed("go back") { app.open(:closed) }
    ui.key_help()
  })
}

fn confirm_overwrite(edit app: App, paths: Paths) {
  ui.dialog("overwrite", "Replace the table?", gap: 1, () => {
    ui.text(
      "Someone else has changed {paths.table.display()}. Saving now would replace their changes."
    )
    if ui.is_pressed(:char('y'), help: "replace") { commands.overwrite(edit app, paths) }
    if keys.is_dismissed("keep theirs") { app.open(:closed) }
    ui.key_help()
  })
}
