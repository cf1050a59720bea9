#!/usr/bin/env python3
"""Presses r in the built program, with each list coming from each kind of source in turn.

The other lists are files that are edited meanwhile. Afterward the edits have to show, and the list
that nobody touched has to be all there.
"""
import os
from workshop import Workshop, write

REPAINT = "\x0c"  # Ctrl-L draws the whole screen, and not just what has changed.

# Each list's option, and then its words and what they put on the screen, before and after an edit.
LISTS = [
    ("-i", (["Rhyl"], "r·h·y·l"), (["Tywyn"], "t·y·w·y·n")),
    ("-t", (["Bala", "Aber"], "Bala before Aber"), (["Fali", "Emral"], "Fali before Emral")),
    ("-t", (["Dinas", "Conwy"], "Dinas before Conwy"), (["Hope", "Glyn"], "Hope before Glyn")),
]


def from_file(path, words):
    write(path, words)
    return path


def from_link(path, words):
    os.symlink(from_file(f"{path}.target", words), path)
    return path


def from_pipe(_, words):
    """Returns a path like the one that a shell gives for <(command)."""
    reader, writer = os.pipe()
    os.set_inheritable(reader, True)
    write(writer, words)
    return f"/dev/fd/{reader}"


def from_named_pipe(path, words):
    os.mkfifo(path)
    if os.fork() == 0:
        write(path, words)
        os._exit(0)
    return path


for source in from_file, from_link, from_pipe, from_named_pipe:
    for untouched in range(len(LISTS)):
        print(f"list {untouched} is {source.__name__}")
        arguments, edits, expected = ["order.csv"], [], []
        for at, (option, (words, shown), (edited_words, edited_shown)) in enumerate(LISTS):
            path = f"{source.__name__}-{untouched}-{at}.txt"
            if at == untouched:
                arguments += [option, source(path, words)]
                expected.append(shown)
            else:
                arguments += [option, from_file(path, words)]
                edits.append((path, edited_words))
                expected.append(edited_shown)

        workshop = Workshop(*arguments)
        workshop.press("", "2 problems")
        for path, words in edits:
            write(path, words)
        is_piped = source in (from_pipe, from_named_pipe)
        workshop.press("r", "from a pipe stays as it was" if is_piped else "lists were read again")
        for text in expected:
            workshop.press(REPAINT, text)
        workshop.quit()
