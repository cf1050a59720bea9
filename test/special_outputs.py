#!/usr/bin/env python3
"""Gives the built program an --output that's a device, a pipe, a folder or an open descriptor."""
import os
from workshop import Workshop, read, write


def save_and_quit(output, notice):
    """Returns the exit code, and the lines that are left below the screen."""
    workshop = Workshop("order.csv", "-i", "towns.txt", "-o", output)
    workshop.press("", "Outline")
    workshop.press("s", f"Saved. {notice}")
    workshop.type("q")
    ending = workshop.wait_for_exit()
    assert read("order.csv").startswith("position,variant,spelling\n1,0,a\n2,0,b\n")
    os.remove("order.csv")
    return ending


def check_written(output):
    assert save_and_quit(output, f"Wrote 2 words to {output}.") == (0, [])


def check_not_written(output, reason):
    failure = f"{output} wasn't written: {reason}"
    assert save_and_quit(output, failure) == (1, [f"alphabet: {failure}"])


def descriptor_name(path):
    descriptor = os.open(path, os.O_RDWR)
    os.set_inheritable(descriptor, True)
    return f"/dev/fd/{descriptor}"


write("towns.txt", ["Bala", "Aber"])
check_written(os.devnull)

os.mkfifo("pipe")
check_not_written("pipe", "it's a pipe, a socket or a device that can't be used here")

os.mkdir("folder")
check_not_written("folder", "it's a folder")

write("out.txt", ["Conwy", "Rhyl", "Tywyn"])
check_written(descriptor_name("out.txt"))
assert read("out.txt") == "Aber\nBala\n"

write("theirs.csv", ["position,variant,spelling", "1,0,x"])
check_not_written(descriptor_name("theirs.csv"), "it holds a table")
assert read("theirs.csv") == "position,variant,spelling\n1,0,x\n"
