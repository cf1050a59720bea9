// The files that the workshop reads and saves.
import file_changes { Snapshot }
import io
import ./app { App, Lists }
import ./index
import ./order_table
import ./outline { Outline }
import ./word_list { WordList }

// `index` is the file of sample words, which is only read. Their sorted copy is the `output`.
pub data Paths {
  table: Path,
  index: Path? = none,
  trusted: List<Path> = [],
  output: Output? = none,
}

// Where the sorted index goes. `name` is as the editor gave it, which a Path doesn't always show.
pub data Output { path: Path, name: Text }

// Someone else has changed the table since it was last read or saved.
pub data ChangedElsewhere {}

// The output would replace a table, or a file that the workshop reads.
pub table OutputClash | message: Str {
  order_table         | "it's the table"
  index               | "it's the index's own file"
  trusted_list        | "it's a trusted list"
  other_table         | "it holds a table"
}

pub fn Paths.read_lists(self) -> Lists {
  claim if succeeds { result.trusted.size == @trusted.size }

  Lists {
    sample: if @index is some(path) { read_list(path) } else { WordList {} },
    trusted: @trusted.map(path => read_list(path)),
  }
}

// `before` is what was last read from these paths.
pub fn Paths.read_lists_again(self, before: Lists) -> Lists {
  require before.trusted.size == @trusted.size
  claim if succeeds { result.trusted.size == @trusted.size }

  Lists {
    sample: if @index is some(path) { read_again(path, before.sample) } else { WordList {} },
    trusted: List.filled_by(@trusted.size, at => read_again(@trusted[at], before.trusted[at])),
  }
}

fn read_list(path: Path) -> WordList {
  is_piped = io.stat(path) is some(stat) and stat.kind is not :file
  WordList { ..word_list.parse(path.display(), io.read_text(path)), is_piped }
}

// A pipe that has been read would look empty, or would wait for another writer.
fn read_again(path: Path, before: WordList) -> WordList {
  if before.is_piped { before } else { read_list(path) }
}

// Returns none if there's no table yet.
pub fn Paths.read_table(self) -> Outline? {
  contents = io.read_text(@table) catch io.Error { reason: :missing, .. } { return none }
  order_table.decode(contents)
}

// `last_seen` is what the table held when it was last read or saved.
pub fn Paths.save_table(self, letters: Outline, last_seen: Outline?) {
  claim never uses files except [io.update]
  claim io.update.calls.size <= 1

  io.update(@table, contents => {
    // A file is replaced only if it's a valid table, with an order that this editor knows of.
    claim if succeeds and contents is some(bytes) {
      bytes.utf8() is some(text)
        and order_table.decode(text) returns found
        and (found == last_seen or found == letters)
    }

    if contents is some(bytes) {
      text = bytes.utf8() else fail ChangedElsewhere {}
      found = order_table.decode(text) catch _ { fail ChangedElsewhere {} }
      if found != last_seen and found != letters { fail ChangedElsewhere {} }
    }

    order_table.encode(letters).into_bytes()
  })
}

// This is an update too, since `io.save` wouldn't wait for another editor's save to finish, and
// that one could then replace this one unasked.
pub fn Paths.overwrite_table(self, letters: Outline) {
  io.update(@table, _ => order_table.encode(letters).into_bytes())
}

// Call this after saving the table, since a new one can't be recognized until it exists.
pub fn Paths.write_output(self, app: App) {
  proved require @output is not none
  claim never uses files except [files.read, save_unless_table]
  claim if succeeds { save_unless_table returned _ }

  // What's written is the index that's on the screen, which has each word once, in order.
  claim before save_unless_table(path, contents) {
    @output is some(given)
      and identical(path, given.path)
      and contents == index.as_text(app.index, app.lists.sample.words).bytes
      and index.is_sorted(app.index, app.outline, app.lists.sample.words)
  }

  // It isn't written over the table or a list.
  claim before save_unless_table(path, _) {
    io.is_same_file(path, @table) returned false
      and (if @index is some(list) { io.is_same_file(path, list) returned false })
      and every list in @trusted { io.is_same_file(path, list) returned false }
  }

  output = @output?.path else panic("there's an output")
  if io.is_same_file(output, @table) { fail OutputClash.order_table }
  if @index is some(path) and io.is_same_file(output, path) { fail OutputClash.index }
  for path in @trusted {
    if io.is_same_file(output, path) { fail OutputClash.trusted_list }
  }

  save_unless_table(output, index.as_text(app.index, app.lists.sample.words).bytes)
}

// A file that another program never stops changing mustn't hold up the workshop for ever.
const max_looks = 10

fn save_unless_table(path: Path, contents: [u8]) {
  claim never uses files except [files.read, io.save, Snapshot.replace_if_unchanged]
  claim if succeeds {
    io.save returned _ or Snapshot.replace_if_unchanged returned _
  }

  // What's replaced was read first, and wasn't a table.
  claim before Snapshot.replace_if_unchanged(replaced, target, written, _) {
    identical(target, path)
      and written == contents
      and last file_changes.snapshot(source, _) returned found
      and identical(source, path)
      and identical(found, replaced)
      and if replaced.bytes is some(bytes) { not order_table.has_header(bytes.utf8_lossy()) }
  }

  // The only other way is for what isn't an ordinary file, or has just passed that check.
  claim before io.save(target, written, _) {
    identical(target, path)
      and written == contents
      and (Snapshot.replace_if_unchanged called
        or last io.stat(path) returned some(stat) and stat.kind is not :file)
  }

  // A device or a pipe can't hold a table, and reading one might never end.
  if io.stat(path) is some(stat) and stat.kind is not :file { return io.save(path, contents) }

  var attempt = replace_unless_table(path, contents), looks = 1
  while attempt is :changed(_) and looks < max_looks {
    attempt = replace_unless_table(path, contents)
    looks += 1
  }

  match attempt {
    :replaced => {}
    :changed(error) => fail error
    :needs_direct_write => io.save(path, contents)
  }
}

// How an attempt to replace a file went, once a look had found no table there.
type Attempt =
  | replaced
  // Someone changed the file after that look.
  | changed(io.Error)
  // It has a name such as /dev/fd/3, which no new file can take.
  | needs_direct_write

fn replace_unless_table(path: Path, contents: [u8]) -> Attempt {
  before = file_changes.snapshot(path)
  if before.bytes is some(bytes) and order_table.has_header(bytes.utf8_lossy()) {
    fail OutputClash.other_table
  }

  // This takes turns with other editors' saves, so their table can't slip in after that look.
  before.replace_if_unchanged(path, contents) catch e {
    return match e.reason {
      :changed => :changed(e)
      :invalid => :needs_direct_write
      else => fail e
    }
  }

  :replaced
}
