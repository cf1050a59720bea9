#!/usr/bin/env python3
"""Gives the built program an --output that's a link, or whose folder is only made later."""
import os
from workshop import Workshop, read, write


def start(output):
    workshop = Workshop("order.csv", "-i", "towns.txt", "-t", "atlas.txt", "-o", output)
    workshop.press("", "Outline")
    return workshop


write("towns.txt", ["# Towns", "Bala", "Aber"])
write("atlas.txt", ["Conwy"])
write("theirs.csv", ["position,variant,spelling", "1,0,x"])

# The table doesn't exist until the first of these saves.
for target, reason in [("order.csv", "it's the table"), ("towns.txt", "it's the index's own file"),
                       ("atlas.txt", "it's a trusted list"), ("theirs.csv", "it holds a table")]:
    os.symlink(target, f"{target}.link")
    workshop = start(f"{target}.link")
    workshop.press("s", f"Saved. {target}.link wasn't written: {reason}")
    workshop.quit(exit_code=1)
assert read("order.csv").startswith("position,variant,spelling\n1,0,a\n2,0,b\n")
assert read("towns.txt") == "# Towns\nBala\nAber\n" and read("atlas.txt") == "Conwy\n"
assert read("theirs.csv") == "position,variant,spelling\n1,0,x\n"

os.symlink("published.txt", "out.txt")
workshop = start("out.txt")
workshop.press("s", "Saved. Wrote 2 words to out.txt.")
workshop.quit()
assert os.path.islink("out.txt") and read("published.txt") == "Aber\nBala\n"

workshop = start("print/out.txt")
workshop.press("Jqs", "print/out.txt wasn't written: no such file or folder")
os.mkdir("print")
workshop.press("s", "Saved. Wrote 2 words to print/out.txt.")
workshop.quit()
assert read("print/out.txt") == "Bala\nAber\n"
