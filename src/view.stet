// What the screen shows, and what each key does.
import extra/term_ui as ui
import ./app { App }
import ./dialogs
import ./index_panel
import ./outline_panel

// This runs again after every key, so the state changes only inside a handler.
pub fn show(edit app: App) {
  ui.row(() => {
    outline_panel.show(edit app)
    index_panel.show(app)
  })

  if ui.is_pressed(:char('u'), help: "undo") { app.undo() }
  if ui.is_pressed(:char('U'), help: "redo") { app.redo() }
  if ui.is_pressed(:char('q'), help: "quit") { ui.quit() }
  ui.key_help()
  dialogs.show(edit app)
}
