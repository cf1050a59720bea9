#!/usr/bin/env python3
"""Runs the built program on 100,000 names, as the index and as two trusted lists.

One list is sorted here, independently of the program. The other is shuffled, which makes about as
many circles as there can be.
"""
import fcntl, os, pty, random, re, select, struct, termios, time

FAMILIES = [family.split("/") for family in
            "a/â b c ch d dd e/ê f ff g ng h i/î j l ll m n o/ô p ph r rh s t th u w/ŵ y/ŷ".split()]
PLACES = {spelling: (position, variant)
          for position, family in enumerate(FAMILIES, 1) for variant, spelling in enumerate(family)}
LETTER = re.compile("|".join(sorted(PLACES, key=len, reverse=True)))
ESCAPE = re.compile(rb"\x1b\[[0-9;?]*[a-zA-Z]")


def sort_key(name):
    return list(zip(*(PLACES[letter] for letter in LETTER.findall(name.lower()))))


def write(path, lines):
    with open(path, "w", encoding="utf-8") as file:
        file.writelines(line + "\n" for line in lines)


class Workshop:
    def __init__(self, *arguments):
        self.pid, self.terminal = pty.fork()
        if self.pid == 0:
            fcntl.ioctl(0, termios.TIOCSWINSZ, struct.pack("HHHH", 30, 100, 0, 0))
            os.execv(os.environ["PROGRAM"], ["alphabet", *arguments])

    def press(self, keys, expected):
        """Types the keys, and waits until the text is drawn. Spaces may be drawn as cursor moves."""
        start, output = time.monotonic(), b""
        os.write(self.terminal, keys.encode())
        while expected.replace(" ", "").encode() not in ESCAPE.sub(b"", output).replace(b" ", b""):
            assert select.select([self.terminal], [], [], 30)[0], f"it didn't show {expected!r}"
            output += os.read(self.terminal, 65536)
        print(f"{keys!r} showed {expected!r} in {time.monotonic() - start:.2f} s")

    def quit(self):
        os.write(self.terminal, b"q")
        try:
            while os.read(self.terminal, 65536):
                pass
        except OSError:  # This is how Linux reports that the terminal has closed.
            pass
        assert os.waitpid(self.pid, 0)[1] == 0


random.seed(1)
names = ["".join(random.choices(list(PLACES), k=random.randint(3, 12))).capitalize()
         for _ in range(100_000)]
table = ["position,variant,spelling"] + [f"{p},{v},{spelling}" for spelling, (p, v) in PLACES.items()]
write("order.csv", table)
write("shuffled.txt", names)
write("sorted.txt", sorted(names, key=sort_key))

workshop = Workshop("order.csv", "-i", "shuffled.txt", "-t", "sorted.txt")
workshop.press("", "agrees with 99,999 pairs")
workshop.press("J", "a must come before b")
workshop.press("K", "agrees with 99,999 pairs")
workshop.quit()

workshop = Workshop("order.csv", "-i", "shuffled.txt", "-t", "sorted.txt", "-t", "shuffled.txt")
workshop.press("", "The lists demand a circle")
workshop.press("\t\t\r", "The pairs responsible")
workshop.press("\rs", "problems left")
workshop.quit()
with open("order.csv", encoding="utf-8") as saved:
    assert saved.read().splitlines() == table
