// What the screen shows, and the keys that work in every panel.
import extra/term_ui as ui
import extra/tui { Style }
import ./app { App }
import ./commands
import ./dialogs
import ./files { Paths }
import ./findings_panel
import ./index_panel
import ./keys
import ./outline_panel

// This runs again after every key, so the state changes only inside a handler.
pub fn show(edit app: App, paths: Paths) {
  // Only y replaces someone else's table.
  claim before Paths.overwrite_table(_, _) {
    last ui.is_pressed(key, _, _) returned true and key == :char('y')
  }

  // A notice stays until the next key.
  ui.intercept_keys(_ => {
    app.clear_notice()
    false
  })

  title_line(app, paths)
  ui.row(() => {
    outline_panel.show(edit app)
    results(edit app)
  })

  outline_panel.show_long_reading(app)
  shortcuts(edit app, paths)
  status_line(app)
  dialogs.show(edit app, paths)
}

fn title_line(app: App, paths: Paths) {
  state = if app.has_unsaved_changes() {
    "unsaved changes"
  } else if app.saved is none {
    "new"
  } else {
    "saved"
  }

  ui.row(gap: 2, padding: (1, 0), () => {
    ui.label("Alphabet Order Workshop", style: Style { bold: true })
    ui.label(paths.table.display(), align: :right, width: :fill)
    ui.label(state, style: Style {
      color: if app.has_unsaved_changes() { :yellow } else { :green },
    })
  })
}

fn results(edit app: App) {
  ui.column(width: :fill, () => {
    index_panel.show(app)
    findings_panel.show(edit app)
  })
}

fn shortcuts(edit app: App, paths: Paths) {
  if ui.is_pressed(:char('u')) { app.undo() }
  if ui.is_pressed(:char('U')) { app.redo() }
  if ui.is_pressed(:char('r')) { commands.reload_lists(edit app, paths) }
  if ui.is_pressed(:char('s'), help: "save") { _ = commands.save(edit app, paths) }
  if ui.is_pressed(:char('?'), help: "all keys") { app.open(:help) }
  if keys.is_quit() { commands.quit(edit app) }
}

fn status_line(app: App) {
  match app.notice {
    :done(message) => ui.text(message, style: Style { color: :green })
    :warning(message) if app.dialog is :closed =>
      ui.text(message, style: Style { color: :red, bold: true })
    else => ui.key_help()
  }
}
