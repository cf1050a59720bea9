// The editor's commands that use files or end the program.
import io
import extra/term_ui as ui
import ./app { App }
import ./files { ChangedElsewhere, OutputClash, Paths }

// Whether the app knows how an attempt to write the output went, or with none, is as it was.
spec fn remembers_output(app: App, before: App) -> Bool {
  if Paths.write_output called {
    (app.output_failure is none) == (Paths.write_output returned _)
  } else {
    app.output_failure == before.output_failure
  }
}

// Returns whether the table was saved and any output was written. If not, the editor is told or
// asked.
pub fn save(edit app: App, paths: Paths) -> Bool {
  // The output is written only after the table is saved, and always then, if there is one.
  claim before Paths.write_output(given, written) {
    identical(given, paths) and Paths.save_table(letters: written.outline) returned _
  }

  claim result
    == (Paths.save_table returned _ and (paths.output is none or Paths.write_output returned _))
  claim if paths.output is not none {
    after Paths.save_table returned _ { Paths.write_output called }
  }

  claim remembers_output(app, old app)

  paths.save_table(app.outline, app.saved) catch e {
    app.mark_not_saved()
    match e {
      ChangedElsewhere(_) => app.open(:confirm_overwrite)
      io.Error(reason) => not_saved(edit app, reason)
    }

    return false
  }

  finish_saving(edit app, paths)
}

pub fn overwrite(edit app: App, paths: Paths) {
  claim before Paths.write_output(given, written) {
    identical(given, paths) and Paths.overwrite_table(letters: written.outline) returned _
  }

  claim if paths.output is not none {
    after Paths.overwrite_table returned _ { Paths.write_output called }
  }

  claim remembers_output(app, old app)

  paths.overwrite_table(app.outline) catch e { return not_saved(edit app, e) }
  _ = finish_saving(edit app, paths)
}

// The table has been saved. Returns false if there's an output, and it couldn't be written.
fn finish_saving(edit app: App, paths: Paths) -> Bool {
  app.mark_saved()
  output = paths.output else return true
  paths.write_output(app) catch e {
    reason: Text = match e {
      OutputClash(clash) => clash.message
      io.Error(error) => without_path(error, output.path)
    }

    app.mark_output_not_written(output.name, reason)
    return false
  }

  app.mark_output_written(output.name)
  true
}

// An error's text begins with its path, but the notice has already named the output, as the editor
// gave it. Any other path, or a note after it, stays as part of the reason.
fn without_path(error: io.Error, path: Path) -> Text { error.unquoted().trim_prefix("{path}: ") }

fn not_saved(edit app: App, reason: io.Error) {
  app.open(:closed)
  app.warn("Not saved: {reason.unquoted()}")
}

pub fn reload_lists(edit app: App, paths: Paths) {
  lists = paths.read_lists_again(app.lists) catch e {
    return app.warn("The lists are unchanged: {e.unquoted()}")
  }

  app.replace_lists(lists)
}

pub fn quit(edit app: App) {
  if app.has_unsaved_changes() { app.open(:confirm_quit) } else { ui.quit() }
}
