#!/usr/bin/env python3
"""Types ahead of the built program, and stops it, while moves of 100,000 names are waiting.

Run it in an empty folder, with the program's path in PROGRAM.
"""
import os, signal, sys, time

sys.path.insert(0, os.path.join(os.path.dirname(__file__), "..", "test"))
from large_sample import FAMILIES, draw_samples, table_of
from workshop import Workshop, read


def start():
    return Workshop("order.csv", "-i", "shuffled.txt", "-t", "sorted.txt")


def check_keys_behind_moves():
    """Escape closes the question, so d is for the row below a, and isn't "discard"."""
    workshop = start()
    workshop.press("", "agrees with 99,999 pairs")
    for keys in "JJJJJ", "q", "\x1b", "\x1b[B":
        workshop.type(keys)
        time.sleep(1)
    workshop.press("d", "â can't be deleted", patience=120)
    workshop.quit("qd")


def check_keys_behind_the_first_sort():
    workshop = start()
    workshop.press("az\r", "unsaved changes")
    workshop.quit("qd")


def table_with_a_lower(sample, places):
    return table_of(FAMILIES[1:places + 1] + FAMILIES[:1] + FAMILIES[places + 1:], sample.readings)


def check_signal_behind(waiting, sample, lowest):
    """`lowest` is the most places that the keys take a down, counting the first J."""
    workshop = start()
    workshop.press("", "agrees with 99,999 pairs")
    workshop.press("J", "a must come before b")
    workshop.type(waiting)
    time.sleep(1)
    printed = workshop.stop(signal.SIGTERM)
    assert printed in (table_with_a_lower(sample, places) for places in range(1, lowest + 1))
    assert read("order.csv").splitlines() == sample.table


if __name__ == "__main__":
    _, with_readings = draw_samples()
    with_readings.write_files()
    check_keys_behind_moves()
    check_keys_behind_the_first_sort()
    check_signal_behind("J" * 15, with_readings, lowest=16)
    check_signal_behind("JK" * 100, with_readings, lowest=2)
