// Writing the sorted index with --output, and what happens if it can't be written.
import sim
import server/scenarios { read_file, write_file }
import ../key_codes { escape }
import ../notation { welsh }
import ./driver { ending_of, press, quit, run, screen, start, type_and_wait }
import ./tables { a_b, b_a, only_b, table_of, two_readings }

with scenarios

const with_output = "order.csv -i towns.txt -o out.txt"
const over_their_table = "order.csv -i towns.txt -o theirs.csv"
const into_missing_folder = "order.csv -i towns.txt -o missing/out.txt"

const x_y = table_of("x y")
const holds_a_table = "theirs.csv wasn't written: it holds a table"
const no_such_folder = "missing/out.txt wasn't written: no such file or folder"

// Runs the scene with two towns in towns.txt. They sort as Aber, Bala until `J` moves a below b.
fn run_with_towns(scene: fn()) {
  run(() => {
    write_file("towns.txt", "Bala\nAber\n")
    scene()
  })
}

test "s writes each name as it was typed, on a line of its own" {
  run(() => {
    write_file("towns.txt", "# Towns\r\nRhyl\r\n\r\n  Y Bala \r\nconwy\r\nConwy\r\nRhyl\r\n")
    workshop = start(with_output)
    expect read_file("out.txt") is none
    press(workshop, "s", "Saved. Wrote 5 words to out.txt.")
    expect read_file("out.txt") == "conwy\nConwy\nRhyl\nRhyl\nY Bala\n"
  })
}

test "the notice names the output as it was given" {
  output =
    each("./out.txt", "print/./out.txt", "print//../out.txt", "/here/out.txt", "enwau Môn.txt")
  run(() => {
    scenarios.main_host().edit_disk(disk => disk.folders["print"] = true)
    write_file("towns.txt", "Bala\n")
    press(start("order.csv -i towns.txt --output '{output}'"), "s", "Wrote 1 word to {output}.")
  })
}

test "the output is written while the lists disagree, and changes only at a save" {
  towns = "Bala\nBangor\nBetws-y-coed\nLlanberis\nLlanelli\nLlangefni\nLlangollen\nLlanidloes\n"
  misread = "Bangor\nBala\nBetws-y-coed\nLlangefni\nLlangollen\nLlanberis\nLlanelli\nLlanidloes\n"
  run(() => {
    write_file("order.csv", table_of(welsh))
    write_file("towns.txt", towns)
    workshop = start("{with_output} -t towns.txt")
    press(workshop, "s", "Saved, with 2 problems left. Wrote 8 words to out.txt.")
    expect read_file("out.txt") == misread

    press(workshop, "=bangor = b a n g o r\r=llang = ll a n g\r", "agrees with 7 pairs")
    expect read_file("out.txt") == misread
    press(workshop, "s", "Saved. Wrote 8 words to out.txt.")
    expect read_file("out.txt") == towns
  })
}

test "each save writes the words that were last read, though the order is the same" {
  run(() => {
    write_file("towns.txt", "Bala\n")
    workshop = start(with_output)
    press(workshop, "s", "Saved. Wrote 1 word to out.txt.")

    write_file("towns.txt", "Bala\nAber\n")
    press(workshop, "r", "read again")
    expect read_file("out.txt") == "Bala\n"
    press(workshop, "s", "Saved. Wrote 2 words to out.txt.")
    expect read_file("out.txt") == "Aber\nBala\n"

    write_file("towns.txt", "# Towns\n")
    press(workshop, "rs", "Saved. Wrote 0 words to out.txt.")
    expect read_file("out.txt") == ""
  })
}

test "quitting writes the output only if it saves" {
  run_with_towns(() => {
    write_file("out.txt", "Aber\nBala\nConwy\n")
    quit(start(with_output), "q")
    quit(start(with_output), "Jqd")
    expect read_file("out.txt") == "Aber\nBala\nConwy\n"
    quit(start(with_output), "Jqs")
    expect read_file("out.txt") == "Bala\nAber\n"
  })
}

test "if someone else has created the table, the output waits for y" {
  run_with_towns(() => {
    workshop = start(with_output)
    write_file("order.csv", b_a)
    press(workshop, "s", "Replace the table?")
    press(workshop, escape, "all keys")
    expect read_file("out.txt") is none
    press(workshop, "sy", "Saved. Wrote 2 words to out.txt.")
    expect read_file("out.txt") == "Aber\nBala\n"
  })
}

test "whatever fails during a save, the output is whole, and is only new if the table is" {
  run_with_towns(() => {
    write_file("order.csv", a_b)
    write_file("out.txt", "Conwy\n")
    workshop = start(with_output)
    press(workshop, "J", "unsaved changes")
    simulate(() => {
      workshop.type_text("s")
      scenarios.wait(1s)
    })

    was_confirmed = screen(workshop).contains("Wrote")
    scenarios.power_loss()
    if read_file("out.txt") == "Bala\nAber\n" {
      expect read_file("order.csv") == b_a
    } else {
      expect read_file("out.txt") == "Conwy\n" and not was_confirmed
    }
  })
}

test "when two editors save at once, the output has the order that's in the table" {
  run_with_towns(() => {
    write_file("order.csv", a_b)
    editors = [start(with_output), start(with_output)]
    press(editors[0], "J", "unsaved changes")
    press(editors[1], "ax\r", "unsaved changes")
    simulate(only: [], () => {
      for editor in editors { editor.type_text("s") }
      scenarios.wait(10s)
    })

    expected = if read_file("order.csv") == b_a { "Bala\nAber\n" } else { "Aber\nBala\n" }
    expect read_file("out.txt") == expected
    expect editors.count(editor => screen(editor).contains("Wrote 2 words")) == 1
  })
}

test "two editors with their own tables can write one output at the same moment" {
  run_with_towns(() => {
    write_file("other.csv", b_a)
    editors = [start(with_output), start("other.csv -i towns.txt -o out.txt")]
    simulate(only: [], () => {
      for editor in editors { editor.type_text("s") }
      scenarios.wait(10s)
    })

    expect editors.all(editor => screen(editor).contains("Wrote 2 words"))
    expect read_file("out.txt") == "Aber\nBala\n" or read_file("out.txt") == "Bala\nAber\n"
  })
}

// A save makes fewer file operations than this.
const operation_limit = 60

test "the output is looked at again if another program changes it during a save" {
  operation = each(1..=operation_limit)
  run_with_towns(() => {
    write_file("out.txt", "Conwy\n")
    workshop = start(with_output)
    (_, change) = sim.pause_at_file_operation(
      operation,
      1s,
      () => press(workshop, "s", "Saved. Wrote 2 words to out.txt."),
      _ => write_file("out.txt", "Rhyl\n"),
    )

    if operation == operation_limit { expect change is none }

    // Their change stays only if it came after the output was in place.
    expect read_file("out.txt") == "Aber\nBala\n" or read_file("out.txt") == "Rhyl\n"
  })
}

test "the output never replaces the table or a list" {
  (name, reason) = each(
    ("order.csv", "it's the table"),
    ("towns.txt", "it's the index's own file"),
    ("atlas.txt", "it's a trusted list"),
    ("guide.txt", "it's a trusted list"),
  )
  folder = each("", "./", "/here/")
  is_new = each(false, true)
  lists: List<Text> = ["towns.txt", "atlas.txt", "guide.txt"]
  run(() => {
    if not is_new { write_file("order.csv", a_b) }
    for list in lists { write_file(list, "# {list}\nBala\nAber\n") }
    workshop = start("order.csv -i towns.txt -t atlas.txt -t guide.txt -o {folder}{name}")
    press(workshop, "Jqs", "Saved. {folder}{name} wasn't written: {reason}")
    workshop.type_text("q")
    expect ending_of(workshop) == (1, "alphabet: {folder}{name} wasn't written: {reason}\n")
    expect read_file("order.csv") is some(saved) and saved.starts_with(b_a)
    for list in lists { expect read_file(list) == "# {list}\nBala\nAber\n" }
  })
}

test "the output doesn't replace someone else's table, whenever that was put there" {
  when = each("before the start", "after the start", "after a save")
  is_saved_by_y = each(false, true)
  run_with_towns(() => {
    if when == "before the start" { write_file("theirs.csv", x_y) }
    workshop = start(over_their_table)
    if when == "after a save" { press(workshop, "s", "Wrote 2 words") }
    if when != "before the start" { write_file("theirs.csv", x_y) }
    if is_saved_by_y { write_file("order.csv", only_b) }

    press(workshop, if is_saved_by_y { "sy" } else { "s" }, "Saved. {holds_a_table}")
    expect screen(workshop).contains("order.csv  saved") and read_file("theirs.csv") == x_y
    expect read_file("order.csv") is some(saved) and saved.starts_with(a_b)

    scenarios.main_host().edit_disk(disk => _ = disk.files.swap_remove("theirs.csv"))
    press(workshop, "s", "Saved. Wrote 2 words to theirs.csv.")
    expect read_file("theirs.csv") == "Aber\nBala\n"
  })
}

test "a file is kept from the output if it begins with a table's heading" {
  theirs = each(
    two_readings,
    "\u{feff}position,variant,spelling\r\n1,0,x\r\n",
    "\"position\",\"variant\",\"spelling\"\n1,0,x\n",
    "position,variant,spelling",
    "position,variant,spelling\n1,0,x\n7,0\n",
  )
  run_with_towns(() => {
    write_file("theirs.csv", theirs)
    press(start(over_their_table), "s", holds_a_table)
    expect read_file("theirs.csv") == theirs
  })
}

const files_that_are_not_tables: List<List<u8>> = [
  [],
  concat(["Aber\nBala\nConwy\n"]),
  concat(["name,county\nBala,Gwynedd\n"]),
  concat(["Bala\nM", [0xf4], "n\n"]),
]

test "any other file is replaced by the output without asking" {
  before = files_that_are_not_tables[each(0..files_that_are_not_tables.size)]
  run_with_towns(() => {
    write_file("out.txt", before)
    press(start(with_output), "s", "Saved. Wrote 2 words to out.txt.")
    expect read_file("out.txt") == "Aber\nBala\n"
  })
}

test "a table that's saved at the same moment as my output isn't replaced by it" {
  is_saved_by_y = each(false, true)
  run_with_towns(() => {
    mine = start(over_their_table)
    other = start("theirs.csv")
    if is_saved_by_y {
      press(mine, "s", "Wrote 2 words")
      press(other, "s", "Replace the table?")
    }

    simulate(only: [], () => {
      mine.type_text("s")
      other.type_text(if is_saved_by_y { "y" } else { "s" })
      scenarios.wait(10s)
    })

    // If the output got there first, the other editor is asked.
    has_table = read_file("theirs.csv") is some(saved) and saved.starts_with(a_b)
    expect screen(other).contains(if has_table { "Saved." } else { "Replace the table?" })
  })
}

test "if the output can't be written on quitting, the order is saved and the workshop stays open" {
  run_with_towns(() => {
    workshop = start("order.csv -i towns.txt -o print/out.txt")
    press(workshop, "Jqs", "Saved. print/out.txt wasn't written: no such file or folder")
    expect screen(workshop).contains("order.csv  saved")
    expect read_file("order.csv") is some(saved) and saved.starts_with(b_a)

    scenarios.main_host().edit_disk(disk => disk.folders["print"] = true)
    press(workshop, "s", "Saved. Wrote 2 words to print/out.txt.")
    expect read_file("print/out.txt") == "Bala\nAber\n"
  })
}

test "quitting says that the output wasn't written, and exits with 1" {
  (keys, last_keys) = each(("", "sq"), ("", "sJqd"), ("Jqs", "q"))
  (arguments, failure) =
    each((into_missing_folder, no_such_folder), (over_their_table, holds_a_table))
  run_with_towns(() => {
    write_file("theirs.csv", x_y)
    workshop = start(arguments)
    type_and_wait(workshop, keys)
    expect workshop.exit_code() is none
    workshop.type_text(last_keys)
    expect ending_of(workshop) == (1, "alphabet: {failure}\n")
    expect read_file("order.csv") is not none
  })
}

test "quitting says nothing if the output was written at last, or was never tried" {
  run_with_towns(() => {
    quit(start(into_missing_folder), "Jqd")

    mended = start(into_missing_folder)
    press(mended, "s", "wasn't written")
    scenarios.main_host().edit_disk(disk => disk.folders["missing"] = true)
    quit(mended, "sq")
    expect read_file("missing/out.txt") == "Aber\nBala\n"
  })
}

table Attempt | keys: Str    | is_table_changed: Bool {
  by_s        | "Jsy"        | false
  on_quitting | "Jqsy"       | false
  by_y        | "Jsy"        | true
  called_off  | "Js{escape}" | true
}

table Obstacle | reason: Str {
  nothing      | ""
  their_table  | "it holds a table"
  no_access    | "access is denied"
}

test "however I save and leave, the last attempt at the output decides what I'm told" {
  set_time_limit(120s)
  first = (each(Attempt.all), each(Obstacle.all))
  second = (each(Attempt.all), each(Obstacle.all))
  leaving = each("qd", "Jqd", "a signal")
  run_with_towns(() => {
    workshop = start(with_output)
    var last_met = Obstacle.nothing
    for (attempt, obstacle) in [first, second] {
      if workshop.exit_code() is not none { break }
      scenarios.main_host().edit_disk(disk => {
        disk.files["out.txt"] = if obstacle is :their_table { concat([x_y]) } else { [] }
        disk.denied = if obstacle is :no_access { ["out.txt"] } else { [] }
      })

      if attempt.is_table_changed { write_file("order.csv", only_b) }
      type_and_wait(workshop, attempt.keys)
      if attempt is not :called_off { last_met = obstacle }
    }

    is_stopped = leaving == "a signal" and workshop.exit_code() is none
    if is_stopped { workshop.signal(:term) } else { workshop.type_text(leaving) }
    (exit_code, message) = ending_of(workshop)
    if last_met is :nothing {
      expect exit_code == (if is_stopped { 143 } else { 0 }) and not message.contains("out.txt")
    } else {
      expect message.starts_with("alphabet: out.txt wasn't written: {last_met.reason}\n")
      expect exit_code == (if is_stopped { 143 } else { 1 })
    }
  })
}
