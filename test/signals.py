#!/usr/bin/env python3
"""Stops the built program by a signal, behind each kind of input that can pile up.

Each backlog would take far longer than a signal allows. It only goes back and forth between two
orders, so one of those has to be printed, and the keys at its end mustn't save or discard them.
"""
import itertools, os, random, signal, string, time
from workshop import Workshop, write

D_TO_Z = string.ascii_lowercase[3:]
SHOWN = ["b", "a", "ŵ", "c", *D_TO_Z]

# The waiting keys, and the other order that they pass through.
BACKLOGS = [
    ("JK" * 900, ["b", "a", "c", "ŵ", *D_TO_Z]),
    ("uU" * 900, ["b", "a", "c", *D_TO_Z]),
    ("du" * 900, ["b", "a", "c", *D_TO_Z]),
    ("ach\ru" * 700, ["b", "a", "ŵ", "ch", "c", *D_TO_Z]),
    ("r" * 1800, SHOWN),
]


def table(letters):
    return ["position,variant,spelling"] + [f"{at},0,{letter}" for at, letter in enumerate(letters, 1)]


random.seed(1)
write("names.txt", ("".join(random.choices(string.ascii_lowercase, k=12)) for _ in range(30_000)))
signals = itertools.cycle([signal.SIGTERM, signal.SIGINT, signal.SIGHUP, signal.SIGQUIT])

for (waiting, other), ending in itertools.product(BACKLOGS, ["", "s", "qd"]):
    workshop = Workshop("order.csv", "-i", "names.txt", "-t", "names.txt")
    workshop.press("", "Outline")
    workshop.press("Jaŵ\r", "3 ŵ")
    workshop.type(waiting + ending)
    time.sleep(random.uniform(0, 0.3))
    assert workshop.stop(next(signals)) in (table(SHOWN), table(other))
    assert not os.path.exists("order.csv")
