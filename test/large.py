#!/usr/bin/env python3
"""Runs the built program on 100,000 names, as the index and as trusted lists."""
from large_sample import draw_samples
from workshop import Workshop, read


def check_moving_and_saving(sample):
    """The order has to match an independent sort, and the output has every name as it was typed."""
    sample.write_files()
    workshop = Workshop("order.csv", "-i", "shuffled.txt", "-t", "sorted.txt", "-o", "out.txt")
    workshop.press("", "agrees with 99,999 pairs")
    workshop.press("J", "a must come before b")
    workshop.press("K", "agrees with 99,999 pairs")
    workshop.press("s", "Saved. Wrote 100,000 words to out.txt.")
    workshop.quit()
    assert read("out.txt") == sample.output
    assert read("order.csv").splitlines() == sample.table


def check_circles(sample):
    """A shuffled trusted list makes about as many circles as there can be."""
    sample.write_files()
    workshop = Workshop("order.csv", "-i", "shuffled.txt", "-t", "sorted.txt", "-t", "shuffled.txt")
    workshop.press("", "The lists demand a circle")
    workshop.press("\t\t\r", "The pairs responsible")
    workshop.press("\rs", "problems left")
    workshop.quit()
    assert read("order.csv").splitlines() == sample.table


if __name__ == "__main__":
    plain, with_readings = draw_samples()
    check_moving_and_saving(plain)
    check_circles(plain)
    check_moving_and_saving(with_readings)
