// The editor's commands that use files or end the program.
import io
import extra/term_ui as ui
import ./app { App }
import ./files { ChangedElsewhere, OutputClash, Paths }

// Whether the index is being written where the command line said, knowing of its other files.
spec fn is_output(paths: Paths, given: Paths, path: Path) -> Bool {
  identical(given, paths) and paths.output is some(output) and identical(path, output.path)
}

// Whether the app knows how an attempt to write the output went, or with none, is as it was.
spec fn remembers_output(app: App, before: App) -> Bool {
  if Paths.write_index called {
    (app.output_failure is none) == (Paths.write_index returned _)
  } else {
    app.output_failure == before.output_failure
  }
}

// Returns whether the table was saved and any output was written. If not, the editor is told or
// asked.
pub fn save(edit app: App, paths: Paths) -> Bool {
  // The index is written only after the table is saved, and always then, if there's an output.
  claim before Paths.write_index(given, path, written) {
    is_output(paths, given, path) and Paths.save_table(letters: written.outline) returned _
  }

  claim result
    == (Paths.save_table returned _ and (paths.output is none or Paths.write_index returned _))
  claim if paths.output is not none {
    after Paths.save_table returned _ { Paths.write_index called }
  }

  claim remembers_output(app, old app)

  paths.save_table(app.outline, app.saved) catch e {
    app.mark_not_saved()
    match e {
      ChangedElsewhere(_) => app.open(:confirm_overwrite)
      io.Error(reason) => not_saved(edit app, reason)
    }

    return false
  }

  finish_saving(edit app, paths)
}

pub fn overwrite(edit app: App, paths: Paths) {
  claim before Paths.write_index(given, path, written) {
    is_output(paths, given, path) and Paths.overwrite_table(letters: written.outline) returned _
  }

  claim if paths.output is not none {
    after Paths.overwrite_table returned _ { Paths.write_index called }
  }

  claim remembers_output(app, old app)

  paths.overwrite_table(app.outline) catch e { return not_saved(edit app, e) }
  _ = finish_saving(edit app, paths)
}

// The table has been saved. Returns false if there's an output, and it couldn't be written.
fn finish_saving(edit app: App, paths: Paths) -> Bool {
  app.mark_saved()
  output = paths.output else return true
  paths.write_index(output.path, app) catch e {
    reason: Text = match e {
      OutputClash(clash) => clash.message
      io.Error(error) => error.unquoted().trim_prefix("{output.path}: ")
    }

    app.mark_output_not_written(output.name, reason)
    return false
  }

  app.mark_output_written(output.name)
  true
}

fn not_saved(edit app: App, reason: io.Error) {
  app.open(:closed)
  app.warn("Not saved: {reason.unquoted()}")
}

pub fn reload_lists(edit app: App, paths: Paths) {
  lists = paths.read_lists_again(app.lists) catch e {
    return app.warn("The lists are unchanged: {e.unquoted()}")
  }

  app.replace_lists(lists)
}

pub fn quit(edit app: App) {
  if app.has_unsaved_changes() { app.open(:confirm_quit) } else { ui.quit() }
}
