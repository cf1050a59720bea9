// These tests run the real main on a fake terminal and disk. Time is simulated.
import random
import server/scenarios { read_file, write_file }
import ./key_codes {
  backspace, ctrl_c, delete, down, escape, left, page_down, right, shift_down, to_end, up,
}
import ./notation { a_to_z }
import ./whole_program/driver { press, quit, run, screen, start, stop, type_and_wait }
import ./whole_program/tables { a_b, b_a, one_reading, only_b, table_of, two_readings }

with scenarios

const stopped = "alphabet: stopped before saving, so the table is printed instead\n"

test "q and Ctrl-C ask about unsaved changes" {
  key = each("q", ctrl_c)
  (answer, expected) = each(("s", b_a), ("d", a_b))
  run(() => {
    write_file("order.csv", a_b)
    workshop = start()
    press(workshop, "J{key}", "Save before quitting?")
    quit(workshop, answer)
    expect read_file("order.csv") == expected
  })
}

test "after SIGTERM, unsaved work is printed and the table is left alone" {
  run(() => {
    write_file("order.csv", a_b)
    workshop = start()
    press(workshop, "J", "unsaved changes")
    expect stop(workshop) == "{stopped}{b_a}"
    expect read_file("order.csv") == a_b
  })
}

test "the table that's printed after SIGTERM has its readings" {
  run(() => {
    write_file("order.csv", two_readings)
    workshop = start()
    press(workshop, "{to_end}d", "unsaved changes")
    expect stop(workshop) == "{stopped}{one_reading}"
    expect read_file("order.csv") == two_readings
  })
}

test "a second Ctrl-C closes the question, and loses nothing" {
  run(() => {
    write_file("order.csv", a_b)
    workshop = start()
    press(workshop, "J{ctrl_c}", "Save before quitting?")
    press(workshop, ctrl_c, "all keys")
    expect not screen(workshop).contains("Save before quitting?")
    quit(workshop, "sq")
    expect read_file("order.csv") == b_a
  })
}

test "r reads the lists again, and keeps the old ones if it can't" {
  run(() => {
    write_file("towns.txt", "Conwy\n")
    write_file("atlas.txt", "Bala\nConwy\n")
    write_file("guide.txt", "Corris\nBala\n")
    workshop = start("order.csv -i towns.txt -t atlas.txt -t guide.txt")
    press(workshop, "", "Corris before Bala  guide.txt:1")

    write_file("towns.txt", "Conwy\nRhyl\n")
    write_file("guide.txt", "Bala\nCorris\n")
    press(workshop, "r", "agrees with 2 pairs")
    expect screen(workshop).contains("r·h·y·l")

    write_file("guide.txt", [0xff])
    press(workshop, "r", "The lists are unchanged")
    expect screen(workshop).contains("agrees with 2 pairs")
  })
}

test "after r, the index and the findings follow the outline as it's being edited" {
  run(() => {
    write_file("order.csv", a_b)
    write_file("towns.txt", "Ab\n")
    write_file("atlas.txt", "")
    workshop = start("order.csv -i towns.txt -t atlas.txt")
    press(workshop, "J", "unsaved changes")

    write_file("towns.txt", "Aa\nBa\nAb\n")
    write_file("atlas.txt", "Aaa\nBaa\n")
    press(workshop, "r", "Aaa before Baa")
    lines = screen(workshop).lines().map(line => copy line)
    expect lines[2].contains("b·a") and lines[3].contains("a·b") and lines[4].contains("a·a")
  })
}

const list_count = 12

test "every trusted list on the command line is checked, at the start and after r" {
  wrong = each(0..list_count)
  run(() => {
    var arguments = "order.csv"
    for list in 0..list_count {
      write_file("list{list}.txt", if list == wrong { "Conwy\nBala\n" } else { "Bala\nRhyl\n" })
      arguments.add(" -t list{list}.txt")
    }

    workshop = start(arguments)
    press(workshop, "", "Conwy before Bala  list{wrong}.txt:1")
    write_file("list{wrong}.txt", "Bala\nConwy\n")
    press(workshop, "r", "agrees with {list_count} pairs")
  })
}

test "it says why it can't start" {
  (arguments, reason) = each(
    ("order.csv --index gone.txt", "gone.txt"),
    ("order.csv -t towns.txt -t gone.txt", "gone.txt"),
    ("towns.txt", "line 1: expected the heading"),
    ("order.csv", "can't use the terminal"),
  )
  run(() => {
    write_file("towns.txt", "Bangor\n")
    outcome = scenarios.run_command(arguments)
    expect outcome.exit_code == 1 and outcome.stderr.contains(reason)
    expect read_file("towns.txt") == "Bangor\n"
  })
}

test "a table that can't be read isn't taken for a new one" {
  run(() => {
    write_file("order.csv", [0xff])
    outcome = scenarios.run_command("order.csv")
    expect outcome.exit_code == 1 and outcome.stderr.contains("order.csv")
    expect outcome.stderr.contains("UTF-8")
  })
}

test "--output needs --index" {
  arguments = each("order.csv -o out.txt", "order.csv --output out.txt -t towns.txt")
  run(() => {
    outcome = scenarios.run_command(arguments)
    expect outcome.exit_code == 2 and outcome.stderr.contains("--output needs --index")
    expect read_file("out.txt") is none and read_file("order.csv") is none
  })
}

test "a second --index or --output is a bad command line" {
  (options, repeated) = each(
    ("-i north.txt -i south.txt -o out.txt", "--index"),
    ("-i north.txt --index north.txt", "--index"),
    ("-i north.txt -o a.txt --output b.txt", "--output"),
  )
  run(() => {
    write_file("north.txt", "Bala\n")
    write_file("south.txt", "Aber\n")
    outcome = scenarios.run_command("order.csv {options}")
    expect outcome.exit_code == 2 and outcome.stderr.contains(repeated)
    for name in ["order.csv", "out.txt", "a.txt", "b.txt"] { expect read_file(name) is none }
  })
}

test "--help has --output" {
  run(() => {
    expect scenarios.run_command("--help").stdout.contains("-o, --output FILE")
  })
}

const d_to_z = "d e f g h i j k l m n o p q r s t u v w x y z"

test "Escape closes the question about quitting, though more keys came with it" {
  run(() => {
    workshop = start()
    press(workshop, "Jq{escape}{down}ds", "Saved.")
    expect workshop.exit_code() is none and read_file("order.csv") == table_of("b a {d_to_z}")
  })
}

test "s saves, though it came together with Escape" {
  keys = each("J{escape}s", "J?{escape}s", "Jach{escape}s", "J{escape}{escape}s")
  run(() => {
    press(start(), keys, "Saved.")
    expect read_file("order.csv") == table_of("b a c {d_to_z}")
  })
}

// Until the program has taken over the terminal, that turns each Enter into LF.
test "Enter works, though it was typed before the screen appeared" {
  (keys, expected) = each(
    ("ach\ns", "a ch b"),
    ("vá\ns", "a/á b"),
    ("=x = b\ns", "a b; x = b"),
    ("\t\t\n\n\tJs", "b a"),
  )
  run(() => {
    write_file("order.csv", a_b)
    write_file("atlas.txt", "Bb\nAb\n")
    workshop = start("order.csv -i atlas.txt -t atlas.txt")
    press(workshop, keys, "Saved")
    expect read_file("order.csv") == table_of(expected)
  })
}

const click = "\x1b[<0;8;6M\x1b[<0;8;6m"

// The last three are a paste, the wheel and a click.
const key_choices: List<Text> = [
  escape,
  down,
  up,
  right,
  left,
  shift_down,
  delete,
  page_down,
  to_end,
  "\x1bOB",
  "\t",
  "\r",
  backspace,
  ctrl_c,
  "J",
  "K",
  "a",
  "v",
  "=",
  "d",
  "u",
  "U",
  "g",
  "r",
  "s",
  "q",
  "y",
  "?",
  "ŵ",
  "\x1b[200~ch\x1b[201~",
  "\x1b[<65;40;5M",
  click,
]

// What to type to reach the main screen's other panels, and each of the dialogs.
const openings: List<Text> = ["J", "\t", "\t\t", "ach", "vá", "=x = a", "\t\t\r", "?", "Jq", "Js"]

type Outcome { screen: Text, exit_code: Int?, table: Text?, output: Text? }

// Starts a workshop, and waits for the screen after each group of keys.
fn outcome_of(groups: [Text]) -> Outcome {
  towns = List.filled_by(60, at => "{Char(u8('a' + at % 26))}{Char(u8('z' - at / 26))}\n").join("")
  write_file("towns.txt", towns)
  write_file("order.csv", table_of(a_to_z))
  write_file("out.txt", "")
  workshop = start("order.csv -i towns.txt -o out.txt -t towns.txt")
  write_file("order.csv", only_b)  // So the first save asks.
  for keys in groups { type_and_wait(workshop, keys) }

  exit_code = workshop.exit_code()
  shown = screen(workshop)
  if exit_code is none { workshop.signal(:kill) }
  Outcome { screen: shown, exit_code, table: read_file("order.csv"), output: read_file("out.txt") }
}

fn expect_the_same_at_once(keys: [Text]) {
  waited = outcome_of(keys)
  expect outcome_of([keys.join("")]) == waited
}

fn keys_of(typed: Str) -> List<Text> { typed.char_list().map(key => "{key}") }

test "Escape and any key do the same together as apart, in every panel and dialog" {
  set_time_limit(120s)
  opening = openings[each(0..openings.size)]
  var keys = List<Text>()
  for key in key_choices {
    // The first Escape closes whatever the last key opened. The click goes back to the outline.
    keys += [escape, click] + keys_of(opening) + [escape, key]
  }

  run(() => expect_the_same_at_once(["J"] + keys))
}

test "random keys do the same whether they come all at once or I wait for the screen" {
  set_time_limit(120s)
  var rng = random.new(each(0..20)), keys: List<Text> = ["J"]
  for _ in 0..4 {
    keys += [escape] + keys_of(openings[rng.below(openings.size)])
    for _ in 0..8 { keys.push(key_choices[rng.below(key_choices.size)]) }
  }

  run(() => expect_the_same_at_once(keys))
}
