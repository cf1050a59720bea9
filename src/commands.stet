// The editor's commands that use files or end the program.
import io
import extra/term_ui as ui
import ./app { App }
import ./files { ChangedElsewhere, Paths }

// Returns whether the table was saved. If it wasn't, the editor is told or asked.
pub fn save(edit app: App, paths: Paths) -> Bool {
  paths.save_table(app.outline, app.saved) catch e {
    app.mark_not_saved()
    match e {
      ChangedElsewhere(_) => app.open(:confirm_overwrite)
      io.Error(reason) => not_saved(edit app, reason)
    }

    return false
  }

  app.mark_saved()
  true
}

pub fn overwrite(edit app: App, paths: Paths) {
  paths.overwrite_table(app.outline) catch e { return not_saved(edit app, e) }
  app.mark_saved()
}

fn not_saved(edit app: App, reason: io.Error) {
  app.open(:closed)
  app.warn("Not saved: {reason.unquoted()}")
}

pub fn reload_lists(edit app: App, paths: Paths) {
  lists = paths.read_lists_again(app.lists) catch e {
    return app.warn("The lists are unchanged: {e.unquoted()}")
  }

  app.replace_lists(lists)
}

pub fn quit(edit app: App) {
  if app.has_unsaved_changes() { app.open(:confirm_quit) } else { ui.quit() }
}
