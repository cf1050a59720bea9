#!/usr/bin/env python3
"""Presses r in the built program, with lists that come from real pipes."""
import os
from workshop import Workshop, write

REPAINT = "\x0c"  # Ctrl-L draws the whole screen, and not just what has changed.


def from_pipe(words):
    """Returns a path like the one that a shell gives for <(command)."""
    reader, writer = os.pipe()
    os.set_inheritable(reader, True)
    write(writer, words)
    return f"/dev/fd/{reader}"


write("atlas.txt", ["Aber", "Bala"])
workshop = Workshop("order.csv", "-t", "atlas.txt", "-t", from_pipe(["Dinas", "Conwy"]))
workshop.press("", "d must come before c")
workshop.press("r", "read again")
workshop.press(REPAINT, "d must come before c")
workshop.quit()
