// What becomes of unsaved work when the editor quits, or a signal stops the program.
import server/scenarios { read_file, write_file }
import ../key_codes { ctrl_c, to_end }
import ./driver { press, quit, run, screen, start, stop, type_and_wait }
import ./tables { a_b, b_a, one_reading, two_readings }

with scenarios

const stopped = "alphabet: stopped before saving, so the table is printed instead\n"

test "q and Ctrl-C ask about unsaved changes" {
  key = each("q", ctrl_c)
  (answer, expected) = each(("s", b_a), ("d", a_b))
  run(() => {
    write_file("order.csv", a_b)
    workshop = start()
    press(workshop, "J{key}", "Save before quitting?")
    quit(workshop, answer)
    expect read_file("order.csv") == expected
  })
}

test "a second Ctrl-C closes the question, and loses nothing" {
  run(() => {
    write_file("order.csv", a_b)
    workshop = start()
    press(workshop, "J{ctrl_c}", "Save before quitting?")
    press(workshop, ctrl_c, "all keys")
    expect not screen(workshop).contains("Save before quitting?")
    quit(workshop, "sq")
    expect read_file("order.csv") == b_a
  })
}

test "after SIGTERM, unsaved work is printed and the table is left alone" {
  run(() => {
    write_file("order.csv", a_b)
    workshop = start()
    press(workshop, "J", "unsaved changes")
    expect stop(workshop) == "{stopped}{b_a}"
    expect read_file("order.csv") == a_b
  })
}

test "the table that's printed after SIGTERM has its readings" {
  run(() => {
    write_file("order.csv", two_readings)
    workshop = start()
    press(workshop, "{to_end}d", "unsaved changes")
    expect stop(workshop) == "{stopped}{one_reading}"
    expect read_file("order.csv") == two_readings
  })
}

test "SIGTERM prints nothing if there's nothing unsaved" {
  keys = each("", "Js", "Ju")
  run(() => {
    write_file("order.csv", a_b)
    workshop = start()
    type_and_wait(workshop, keys)
    expect stop(workshop) == ""
  })
}

test "SIGTERM prints the table without what's being typed into a dialog" {
  run(() => {
    write_file("order.csv", a_b)
    workshop = start()
    press(workshop, "Jach", "Add letters")
    expect stop(workshop) == "{stopped}{b_a}"
  })
}
