#!/usr/bin/env python3
"""Types ahead of the built program, and stops it, while moves of 100,000 names are waiting.

It goes on from test/large.py, and uses the files that it leaves. Run it in an empty folder, with the
program's path in PROGRAM.
"""
import os, signal, sys, time

sys.path.insert(0, os.path.join(os.path.dirname(__file__), "..", "test"))
from large import FAMILIES, table
from workshop import Workshop, read

# These keys wait behind the moves. Escape closes the question, so d is for the row below a, not "discard".
workshop = Workshop("order.csv", "-i", "shuffled.txt", "-t", "sorted.txt")
workshop.press("", "agrees with 99,999 pairs")
for keys in "JJJJJ", "q", "\x1b", "\x1b[B":
    workshop.type(keys)
    time.sleep(1)
workshop.press("d", "â can't be deleted", patience=120)
workshop.quit("qd")

# These wait for the first sort.
workshop = Workshop("order.csv", "-i", "shuffled.txt", "-t", "sorted.txt")
workshop.press("az\r", "unsaved changes")
workshop.quit("qd")


def table_with_a_lower(places):
    families = FAMILIES[1:places + 1] + FAMILIES[:1] + FAMILIES[places + 1:]
    rows = [f"{position},{variant},{spelling},"
            for position, family in enumerate(families, 1) for variant, spelling in enumerate(family)]
    return table[:1] + rows + table[1 + len(rows):]


for waiting, lowest in ("J" * 15, 16), ("JK" * 100, 2):
    workshop = Workshop("order.csv", "-i", "shuffled.txt", "-t", "sorted.txt")
    workshop.press("", "agrees with 99,999 pairs")
    workshop.press("J", "a must come before b")
    workshop.type(waiting)
    time.sleep(1)
    assert workshop.stop(signal.SIGTERM) in map(table_with_a_lower, range(1, lowest + 1))
    assert read("order.csv").splitlines() == table
