#!/usr/bin/env python3
"""Saves a table whose folder is only made after the built program has started."""
import os
from workshop import Workshop, read

workshop = Workshop("new/order.csv")
workshop.press("", "Outline")
workshop.press("Js", "Not saved")
os.mkdir("new")
workshop.press("s", "Saved.")
workshop.quit()
assert read("new/order.csv").startswith("position,variant,spelling\n1,0,b\n2,0,a\n")
