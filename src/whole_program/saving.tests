// Saving the table, while others change it and while the disk fails.
import server/scenarios { becomes_true, read_file, read_file_bytes, write_file }
import ../key_codes { ctrl_c, escape, to_end }
import ../notation { a_to_z }
import ./driver { press, quit, run, screen, start, type_and_wait }
import ./tables { a_b, b_a, only_b, table_of, two_readings }

with scenarios

test "a new table starts from a to z, and opens again as it was saved" {
  run(() => {
    quit(start(), "q")
    expect read_file("order.csv") is none

    first = start()
    press(first, "vá\r", "unsaved changes")
    press(first, "s", "Saved")
    quit(first, "q")
    expect read_file("order.csv") == table_of(a_to_z.replace("a", "a/á"))
    expect screen(start()).contains("└ á")
  })
}

test "a table opens with its readings, and has three columns once they're deleted" {
  run(() => {
    write_file("order.csv", two_readings)
    workshop = start()
    press(workshop, "", "æ = a e")
    press(workshop, "{to_end}dd", "unsaved changes")
    press(workshop, "s", "Saved")
    expect read_file("order.csv") == table_of("a/ä e s")
  })
}

// What someone else may leave in the table's place. Only the first three are valid tables.
const their_files: List<List<u8>> = [
  concat([table_of("x")]),
  concat([table_of("a/b")]),
  concat([table_of("")]),
  concat(["{a_b}2,0,c\n"]),
  concat(["{a_b}3,0,\"c"]),
  concat(["Bangor\nConwy\n"]),
  concat([a_b, "3,0,", [0xe2], "\n"]),
  [],
]

test "a save asks before it replaces anything that someone else has written" {
  is_new = each(false, true)
  theirs = their_files[each(0..their_files.size)]
  keys = each("s", "qs")
  run(() => {
    if not is_new { write_file("order.csv", a_b) }
    workshop = start()
    press(workshop, "J", "unsaved changes")
    write_file("order.csv", theirs)
    press(workshop, keys, "Replace the table?")
    expect read_file_bytes("order.csv") == theirs

    press(workshop, "y", "Saved")
    expect read_file("order.csv") is some(saved) and saved.starts_with(b_a)
  })
}

test "a save asks if someone else has changed only a reading" {
  run(() => {
    write_file("order.csv", two_readings)
    workshop = start()
    theirs = table_of("a/ä e s; ß = s s; æ = ä e")
    write_file("order.csv", theirs)
    press(workshop, "s", "Replace the table?")
    expect read_file("order.csv") == theirs
  })
}

test "a save doesn't ask if there's nothing of anyone else's to lose" {
  run(() => {
    write_file("order.csv", a_b)
    workshop = start()

    // Someone else has saved the very same order.
    write_file("order.csv", b_a)
    press(workshop, "Js", "Saved")

    // The table is as this editor last saved it.
    press(workshop, "d", "unsaved changes")
    press(workshop, "s", "Saved")
    expect read_file("order.csv") == only_b

    // Someone has put back the order that this editor first opened, which is a change too.
    write_file("order.csv", a_b)
    press(workshop, "s", "Replace the table?")
  })
}

test "Escape and Ctrl-C keep their table and my work, and the next save asks again" {
  key = each(escape, ctrl_c)
  run(() => {
    write_file("order.csv", a_b)
    workshop = start()
    write_file("order.csv", only_b)
    press(workshop, "Js", "Replace the table?")
    press(workshop, key, "all keys")
    expect not screen(workshop).contains("Replace") and screen(workshop).contains("unsaved changes")
    expect read_file("order.csv") == only_b

    press(workshop, "s", "Replace the table?")
    press(workshop, key, "all keys")
    quit(workshop, "qd")
    expect read_file("order.csv") == only_b
  })
}

test "no key but y replaces their table" {
  run(() => {
    write_file("order.csv", a_b)
    workshop = start()
    write_file("order.csv", only_b)
    press(workshop, "Js", "Replace the table?")
    for key in ' '..='~' {
      if key != 'y' { workshop.type_text("{Char(key)}") }
    }

    type_and_wait(workshop, "\r\t\r")
    expect screen(workshop).contains("Replace the table?") and read_file("order.csv") == only_b
  })
}

test "an order that someone else has replaced isn't called saved, and q asks about it" {
  run(() => {
    write_file("order.csv", a_b)
    workshop = start()
    press(workshop, "Js", "Saved")
    write_file("order.csv", only_b)
    press(workshop, "s", "Replace the table?")
    press(workshop, escape, "all keys")
    expect screen(workshop).contains("unsaved changes")
    press(workshop, "q", "Save before quitting?")
  })
}

test "when two editors save at once, one is asked before replacing the other's order" {
  run(() => {
    write_file("order.csv", a_b)
    editors = [start(), start()]
    press(editors[0], "J", "unsaved changes")
    press(editors[1], "d", "unsaved changes")
    orders: List<Text> = [b_a, only_b]
    for editor in editors { editor.type_text("s") }

    expect becomes_true(1s, () => editors.any(editor => screen(editor).contains("Replace")))
    asked = if screen(editors[0]).contains("Replace") { 0 } else { 1 }
    press(editors[1 - asked], "", "Saved")
    expect read_file("order.csv") == orders[1 - asked]
    press(editors[asked], "y", "Saved")
    expect read_file("order.csv") == orders[asked]
  })
}

test "a table that replaces another isn't lost to a save that was under way" {
  run(() => {
    write_file("order.csv", a_b)
    replacer = start()
    write_file("order.csv", only_b)
    saver = start()
    press(replacer, "Js", "Replace the table?")
    press(saver, "ax\r", "unsaved changes")

    simulate(only: [], () => {
      saver.type_text("s")
      replacer.type_text("y")
      scenarios.wait(10s)
    })

    // The saver either went first or was asked, and has never agreed to replace this table.
    expect screen(replacer).contains("Saved") and read_file("order.csv") == b_a
  })
}

test "a full disk leaves the table as it was, and the workshop open" {
  run(() => {
    write_file("order.csv", a_b)
    workshop = start()
    scenarios.main_host().edit_disk(disk => disk.free_bytes = 0)
    press(workshop, "Jqs", "Not saved")
    expect read_file("order.csv") == a_b and screen(workshop).contains("unsaved changes")
  })
}

test "a replacement that fails isn't called saved" {
  run(() => {
    write_file("order.csv", a_b)
    workshop = start()
    write_file("order.csv", only_b)
    press(workshop, "Js", "Replace the table?")
    scenarios.main_host().edit_disk(disk => disk.free_bytes = 0)
    press(workshop, "y", "Not saved")
    expect read_file("order.csv") == only_b and screen(workshop).contains("unsaved changes")
  })
}

test "whatever fails during a save, the table is whole, and it's the new one if it says so" {
  run(() => {
    write_file("order.csv", a_b)
    workshop = start()
    press(workshop, "J", "unsaved changes")
    simulate(() => {
      workshop.type_text("s")
      scenarios.wait(1s)
    })

    was_confirmed = screen(workshop).contains("Saved.")
    scenarios.power_loss()
    saved = read_file("order.csv")
    expect saved == b_a or (saved == a_b and not was_confirmed)
  })
}
