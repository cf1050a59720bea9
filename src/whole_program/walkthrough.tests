// README.md's examples, on the files that it names.
import server/scenarios { read_file, write_file }
import ../key_codes { down, to_end, up }
import ./driver { press, quit, run, screen, start }

with scenarios

const welsh_files = embed "../../examples/welsh/"

// In the draft, l is the 17th row, and ng has 15 rows below it.
fn mend_the_draft() {
  workshop = start("draft.csv -i places.txt -t atlas.txt -t dictionary.txt -o out.txt")
  press(workshop, "", "2 problems")
  expect screen(workshop).contains("circle: o < l < m < n < o")
  press(workshop, "{down.repeat(16)}all\r", "1 problem ")
  press(workshop, "{to_end}{up.repeat(15)}{"K".repeat(7)}", "agrees with 37 pairs")
  press(workshop, "s", "Saved. Wrote 30 words")
  quit(workshop, "q")

  names = read_file("out.txt") else panic("there's no output")
  expect names.starts_with("Aberdâr\nAberdaron\nAberdyfi\nAberddawan\n")
  expect names.ends_with("\nRudry\nRhyl\nTŷ-croes\nTywyn\nY Bala\n")
}

fn add_the_readings() {
  workshop = start("draft.csv -i towns.txt -t towns.txt -o out.txt")
  press(workshop, "", "circle: n < ng < n")
  press(workshop, "=bangor = b a n g o r\r", "1 problem ")
  press(workshop, "=llang = ll a n g\r", "agrees with 7 pairs")
  press(workshop, "s", "Saved. Wrote 8 words")
  expect read_file("out.txt")
    == "Bala\nBangor\nBetws-y-coed\nLlanberis\nLlanelli\nLlangefni\nLlangollen\nLlanidloes\n"
}

test "the Welsh draft is mended, and then two readings put the towns in order" {
  run(() => {
    for (name, contents) in welsh_files { write_file(name, contents) }
    mend_the_draft()
    add_the_readings()
  })
}
