// Keys that have had to wait for the screen, and so arrive together.
import random
import server/scenarios { read_file, write_file }
import ../key_codes {
  backspace, ctrl_c, delete, down, escape, left, page_down, right, shift_down, to_end, up,
}
import ../notation { a_to_z }
import ./driver { press, run, screen, start, type_and_wait }
import ./tables { a_b, only_b, table_of }

with scenarios

const d_to_z = "d e f g h i j k l m n o p q r s t u v w x y z"

test "Escape closes the question about quitting, though more keys came with it" {
  run(() => {
    workshop = start()
    press(workshop, "Jq{escape}{down}ds", "Saved.")
    expect workshop.exit_code() is none and read_file("order.csv") == table_of("b a {d_to_z}")
  })
}

test "s saves, though it came together with Escape" {
  keys = each("J{escape}s", "J?{escape}s", "Jach{escape}s", "J{escape}{escape}s")
  run(() => {
    press(start(), keys, "Saved.")
    expect read_file("order.csv") == table_of("b a c {d_to_z}")
  })
}

// Until the program has taken over the terminal, that turns each Enter into LF.
test "Enter works, though it was typed before the screen appeared" {
  (keys, expected) = each(
    ("ach\ns", "a ch b"),
    ("vá\ns", "a/á b"),
    ("=x = b\ns", "a b; x = b"),
    ("\t\t\n\n\tJs", "b a"),
  )
  run(() => {
    write_file("order.csv", a_b)
    write_file("atlas.txt", "Bb\nAb\n")
    workshop = start("order.csv -i atlas.txt -t atlas.txt")
    press(workshop, keys, "Saved")
    expect read_file("order.csv") == table_of(expected)
  })
}

const click = "\x1b[<0;8;6M\x1b[<0;8;6m"

// The last three are a paste, the wheel and a click.
const key_choices: List<Text> = [
  escape,
  down,
  up,
  right,
  left,
  shift_down,
  delete,
  page_down,
  to_end,
  "\x1bOB",
  "\t",
  "\r",
  backspace,
  ctrl_c,
  "J",
  "K",
  "a",
  "v",
  "=",
  "d",
  "u",
  "U",
  "g",
  "r",
  "s",
  "q",
  "y",
  "?",
  "ŵ",
  "\x1b[200~ch\x1b[201~",
  "\x1b[<65;40;5M",
  click,
]

// What to type to reach the main screen's other panels, and each of the dialogs.
const openings: List<Text> = ["J", "\t", "\t\t", "ach", "vá", "=x = a", "\t\t\r", "?", "Jq", "Js"]

type Outcome { screen: Text, exit_code: Int?, table: Text?, output: Text? }

// Starts a workshop, and waits for the screen after each group of keys.
fn outcome_of(groups: [Text]) -> Outcome {
  towns = List.filled_by(60, at => "{Char(u8('a' + at % 26))}{Char(u8('z' - at / 26))}\n").join("")
  write_file("towns.txt", towns)
  write_file("order.csv", table_of(a_to_z))
  write_file("out.txt", "")
  workshop = start("order.csv -i towns.txt -o out.txt -t towns.txt")
  write_file("order.csv", only_b)  // So the first save asks.
  for keys in groups { type_and_wait(workshop, keys) }

  exit_code = workshop.exit_code()
  shown = screen(workshop)
  if exit_code is none { workshop.signal(:kill) }
  Outcome { screen: shown, exit_code, table: read_file("order.csv"), output: read_file("out.txt") }
}

fn expect_the_same_at_once(keys: [Text]) {
  waited = outcome_of(keys)
  expect outcome_of([keys.join("")]) == waited
}

fn keys_of(typed: Str) -> List<Text> { typed.char_list().map(key => "{key}") }

test "Escape and any key do the same together as apart, in every panel and dialog" {
  set_time_limit(120s)
  opening = openings[each(0..openings.size)]
  var keys = List<Text>()
  for key in key_choices {
    // The first Escape closes whatever the last key opened. The click goes back to the outline.
    keys += [escape, click] + keys_of(opening) + [escape, key]
  }

  run(() => expect_the_same_at_once(["J"] + keys))
}

test "random keys do the same whether they come all at once or I wait for the screen" {
  set_time_limit(120s)
  var rng = random.new(each(0..20)), keys: List<Text> = ["J"]
  for _ in 0..4 {
    keys += [escape] + keys_of(openings[rng.below(openings.size)])
    for _ in 0..8 { keys.push(key_choices[rng.below(key_choices.size)]) }
  }

  run(() => expect_the_same_at_once(keys))
}
