// Reading the index and the trusted lists, at the start and after r.
import server/scenarios { read_file, write_file }
import ./driver { press, run, screen, start }
import ./tables { a_b }

with scenarios

test "a name that begins with # is left out, and an empty trusted list isn't pointed out" {
  run(() => {
    write_file("towns.txt", "Zed\nÉcija\n#1 Road\nAber\n")
    write_file("empty.txt", "")
    write_file("atlas.txt", "Aber\nBala\n")
    workshop = start("order.csv -i towns.txt -t empty.txt -t atlas.txt -o out.txt")
    press(workshop, "", "✓ The order agrees with 1 pair of words.")
    press(workshop, "s", "Saved. Wrote 3 words")
    expect read_file("out.txt") == "Aber\nZed\nÉcija\n"
  })
}

test "r reads the lists again, and keeps the old ones if it can't" {
  run(() => {
    write_file("towns.txt", "Conwy\n")
    write_file("atlas.txt", "Bala\nConwy\n")
    write_file("guide.txt", "Corris\nBala\n")
    workshop = start("order.csv -i towns.txt -t atlas.txt -t guide.txt")
    press(workshop, "", "Corris before Bala  guide.txt:1")

    write_file("towns.txt", "Conwy\nRhyl\n")
    write_file("guide.txt", "Bala\nCorris\n")
    press(workshop, "r", "agrees with 2 pairs")
    expect screen(workshop).contains("r·h·y·l")

    write_file("guide.txt", [0xff])
    press(workshop, "r", "The lists are unchanged")
    expect screen(workshop).contains("agrees with 2 pairs")
  })
}

test "after r, the index and the findings follow the outline as it's being edited" {
  run(() => {
    write_file("order.csv", a_b)
    write_file("towns.txt", "Ab\n")
    write_file("atlas.txt", "")
    workshop = start("order.csv -i towns.txt -t atlas.txt")
    press(workshop, "J", "unsaved changes")

    write_file("towns.txt", "Aa\nBa\nAb\n")
    write_file("atlas.txt", "Aaa\nBaa\n")
    press(workshop, "r", "Aaa before Baa")
    lines = screen(workshop).lines().map(line => copy line)
    expect lines[2].contains("b·a") and lines[3].contains("a·b") and lines[4].contains("a·a")
  })
}

const list_count = 12

test "every trusted list on the command line is checked, at the start and after r" {
  wrong = each(0..list_count)
  run(() => {
    var arguments = "order.csv"
    for list in 0..list_count {
      write_file("list{list}.txt", if list == wrong { "Conwy\nBala\n" } else { "Bala\nRhyl\n" })
      arguments.add(" -t list{list}.txt")
    }

    workshop = start(arguments)
    press(workshop, "", "Conwy before Bala  list{wrong}.txt:1")
    write_file("list{wrong}.txt", "Bala\nConwy\n")
    press(workshop, "r", "agrees with {list_count} pairs")
  })
}
