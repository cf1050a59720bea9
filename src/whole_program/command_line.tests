// The command line, and the reasons that the program may not start.
import server/scenarios { read_file, write_file }
import ./driver { run }

with scenarios

test "--help has --output" {
  run(() => {
    expect scenarios.run_command("--help").stdout.contains("-o, --output FILE")
  })
}

test "--output needs --index" {
  arguments = each("order.csv -o out.txt", "order.csv --output out.txt -t towns.txt")
  run(() => {
    outcome = scenarios.run_command(arguments)
    expect outcome.exit_code == 2 and outcome.stderr.contains("--output needs --index")
    expect read_file("out.txt") is none and read_file("order.csv") is none
  })
}

test "a second --index or --output is a bad command line" {
  (options, repeated) = each(
    ("-i north.txt -i south.txt -o out.txt", "--index"),
    ("-i north.txt --index north.txt", "--index"),
    ("-i north.txt -o a.txt --output b.txt", "--output"),
  )
  run(() => {
    write_file("north.txt", "Bala\n")
    write_file("south.txt", "Aber\n")
    outcome = scenarios.run_command("order.csv {options}")
    expect outcome.exit_code == 2 and outcome.stderr.contains(repeated)
    for name in ["order.csv", "out.txt", "a.txt", "b.txt"] { expect read_file(name) is none }
  })
}

test "it says why it can't start" {
  (arguments, reason) = each(
    ("order.csv --index gone.txt", "gone.txt"),
    ("order.csv -t towns.txt -t gone.txt", "gone.txt"),
    ("towns.txt", "line 1: expected the heading"),
    ("order.csv", "can't use the terminal"),
  )
  run(() => {
    write_file("towns.txt", "Bangor\n")
    outcome = scenarios.run_command(arguments)
    expect outcome.exit_code == 1 and outcome.stderr.contains(reason)
    expect read_file("towns.txt") == "Bangor\n"
  })
}

test "a table that can't be read isn't taken for a new one" {
  run(() => {
    write_file("order.csv", [0xff])
    outcome = scenarios.run_command("order.csv")
    expect outcome.exit_code == 1 and outcome.stderr.contains("order.csv")
    expect outcome.stderr.contains("UTF-8")
  })
}
