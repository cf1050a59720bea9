import file_details
import system { FakeDisk }
import ./app { Lists }
import ./files { Output }
import ./notation { outline_of }
import ./order_table
import ./outline { Outline }
import ./word_list

with Fs, Disk, FileInfo, FileControl = FakeDisk.new()

// How many of the disk's changes work before one fails. A save makes fewer than the most.
type Luck = Int where 0 <= it <= 9

type Step =
  | move
  | undo
  | redo
  | save(Luck)
  | save_and_replace(Luck)
  | someone_saves
  | someone_damages
  | someone_deletes

type Steps = List<Step> where it.size <= 12

fn is_in_table(letters: Outline) -> Bool {
  bytes = Fs.files.get("order.csv") else return false
  bytes == order_table.encode(letters).bytes
}

test "an order is only called saved if it's in the table, as far as the workshop could know" (
  steps: Steps,
) {
  paths = Paths { table: "order.csv" }
  first = outline_of("a b c")
  Fs.files["order.csv"] = order_table.encode(first).into_bytes()
  var app = App.new(first), has_looked = true
  for step in steps {
    match step {
      :move => app.move(:down)
      :undo => app.undo()
      :redo => app.redo()
      :save(luck) | :save_and_replace(luck) => {
        Fs.failing_changes = [luck]
        _ = save(edit app, paths)
        if step is :save_and_replace(_) and app.dialog is :confirm_overwrite {
          overwrite(edit app, paths)
        }

        if app.notice is :done(_) { expect not app.has_unsaved_changes() }
        app.open(:closed)
        has_looked = true
      }
      :someone_saves => Fs.files["order.csv"] = order_table.encode(outline_of("x")).into_bytes()
      :someone_damages => Fs.files["order.csv"] = [0xff]
      :someone_deletes => _ = Fs.files.swap_remove("order.csv")
    }

    if step is :someone_saves | :someone_damages | :someone_deletes { has_looked = false }
    if has_looked and not app.has_unsaved_changes() { expect is_in_table(app.outline) }
  }
}

// A save can fail at its last step, when the new table is already in place.
test "undoing after a save that failed doesn't call the old order saved if it's gone" {
  first = outline_of("a b c")
  Fs.files["order.csv"] = order_table.encode(first).into_bytes()
  var app = App.new(first)
  app.move(:down)
  Fs.failing_changes = [each(0..=9)]
  _ = save(edit app, Paths { table: "order.csv" })
  app.undo()
  expect app.has_unsaved_changes() or is_in_table(first)
}

test "whichever change to the disk fails, the notice says what was saved and what was written" {
  is_replacing = each(false, true)
  first = outline_of("a b")
  Fs.files["order.csv"] = order_table.encode(first).into_bytes()
  Fs.files["out.txt"] = concat(["Conwy\n"])
  paths = Paths { table: "order.csv", output: Output { path: "out.txt", name: "out.txt" } }
  var app = App.new(first, Lists { sample: word_list.parse("towns.txt", "Aber\nBala\n") })
  app.move(:down)

  Fs.failing_changes = [each(0..20)]
  if is_replacing {
    overwrite(edit app, paths)
  } else {
    may_quit = save(edit app, paths)
    expect may_quit == (app.notice is :done(_))
  }

  written = Fs.files["out.txt"].utf8_lossy()
  match app.notice {
    :warning(message) if message.starts_with("Not saved: ") =>
      expect written == "Conwy\n" and app.has_unsaved_changes()
    :warning(message) => {
      expect message.starts_with("Saved. out.txt wasn't written: ")
      expect is_in_table(app.outline) and not app.has_unsaved_changes()

      // The last step to fail may be the sync, when the new file is already in place.
      expect written == "Conwy\n" or written == "Bala\nAber\n"
    }
    else => {
      expect app.notice == :done("Saved. Wrote 2 words to out.txt.")
      expect is_in_table(app.outline) and written == "Bala\nAber\n"
    }
  }
}

const with_output = Paths {
  table: "order.csv",
  output: Output { path: "out.txt", name: "out.txt" },
}

fn two_towns() -> App {
  App.new(none, Lists { sample: word_list.parse("towns.txt", "Bala\nAber\n") })
}

type Cell = plain | quoted | misspelled | missing
type LineCount = Int where 0 <= it <= 5000

// A first row that's a table's heading, or nearly one, and whatever comes before it.
type FirstRow { has_mark: Bool, blank_lines: LineCount, uses_cr: Bool, cells: [Cell; 5] }

fn FirstRow.text(self) -> Text {
  names: List<Text> = ["position", "variant", "spelling", "sorts_as", "notes"]
  var cells = List<Text>()
  for at, name in names {
    match @cells[at] {
      :plain => cells.push(name)
      :quoted => cells.push("\"{name}\"")
      :misspelled => cells.push("{name}s")
      :missing => {}
    }
  }

  mark = if @has_mark { "\u{feff}" } else { "" }
  line_end = if @uses_cr { "\r\n" } else { "\n" }
  "{mark}{line_end.repeat(@blank_lines)}{cells.join(",")}{line_end}"
}

fn opens_as_table(contents: Str) -> Bool {
  _ = order_table.decode(contents) catch _ { return false }
  true
}

test "the output replaces a file exactly when its first row wouldn't open as a table" (
  drawn: FirstRow,
  later_rows: List<u8>,
  is_replacing: Bool,
) {
  // Few of the drawn rows are headings, so each is tried with a heading's cells too.
  for cells in [drawn.cells, [:plain, :quoted, :plain, drawn.cells[3], :missing]] {
    first_row = FirstRow { ..drawn, cells }.text()
    if first_row.trim_prefix("\u{feff}").is_blank() { continue }
    before = concat([first_row, later_rows])
    Fs.files["out.txt"] = before
    var app = two_towns()
    if is_replacing { overwrite(edit app, with_output) } else { _ = save(edit app, with_output) }

    expect is_in_table(app.outline) and not app.has_unsaved_changes()
    if opens_as_table(first_row) {
      expect Fs.files["out.txt"] == before
      expect app.notice == :warning("Saved. out.txt wasn't written: it holds a table")
    } else {
      expect Fs.files["out.txt"] == "Aber\nBala\n".bytes
    }
  }
}

test "whichever call to the disk fails, the output doesn't replace a table" {
  theirs = order_table.encode(outline_of("x y")).into_bytes()
  Fs.files["out.txt"] = theirs
  var app = two_towns()
  Fs.failing_calls = [each(0..60)]
  expect not save(edit app, with_output) and Fs.files["out.txt"] == theirs
}

test "a file that may be written but not read isn't replaced" {
  Fs.files["out.txt"] = concat(["Conwy\n"])
  file_details.chmod("out.txt", 0o200)
  var app = two_towns()
  expect not save(edit app, with_output) and Fs.files["out.txt"] == "Conwy\n".bytes
  expect app.notice == :warning("Saved. out.txt wasn't written: access is denied")
}
