#!/usr/bin/env python3
"""Runs the built program on 100,000 names, as the index and as two trusted lists.

One list is sorted here, independently of the program. The other is shuffled, which makes about as
many circles as there can be. The names are typed with capitals, with accents of their own, and with
every kind of apostrophe and space. Then they're sorted again, with 200 readings. Both times, the
output has to have every name as it was typed.
"""
import itertools, random, re
from workshop import Workshop, read, write

FAMILIES = [family.split("/") for family in
            "a/â b c ch d dd e/ê f ff g ng h i/î j l ll m n o/ô p ph r rh s t th u w/ŵ y/ŷ".split()]
FAMILIES += [["ı"], ["o'"], ["g'"], ["n g"], ["'"], [" "]]
PLACES = {spelling: (position, variant)
          for position, family in enumerate(FAMILIES, 1) for variant, spelling in enumerate(family)}
LETTER = re.compile("|".join(sorted(PLACES, key=len, reverse=True)))


def sort_key(name):
    return list(zip(*(PLACES[letter] for letter in LETTER.findall(name))))


def typed(name):
    ways = {"'": "'\u2019\u2018\u02bc\u02bb", " ": " \u00a0\u202f", "ı": "ıI", "i": ["i", "İ", "I\u0307"],
            "â": ["â", "a\u0302"]}
    first = "İ" if name[0] == "i" else name[0].upper()
    return first + "".join(random.choice(ways.get(char, char)) for char in name[1:])


random.seed(1)
names = ["".join(random.choices(list(PLACES), k=random.randint(3, 12))).strip() or "a"
         for _ in range(100_000)]
table = ["position,variant,spelling"] + [f"{p},{v},{spelling}" for spelling, (p, v) in PLACES.items()]
write("order.csv", table)
typed_names = [typed(name) for name in names]
write("shuffled.txt", typed_names)
write("sorted.txt", map(typed, sorted(names, key=sort_key)))


def published(key):
    places = sorted(range(len(names)), key=lambda at: key(names[at]))
    return "".join(typed_names[at] + "\n" for at in places)


workshop = Workshop("order.csv", "-i", "shuffled.txt", "-t", "sorted.txt", "-o", "out.txt")
workshop.press("", "agrees with 99,999 pairs")
workshop.press("J", "a must come before b")
workshop.press("K", "agrees with 99,999 pairs")
workshop.press("s", "Saved. Wrote 100,000 words to out.txt.")
workshop.quit()
assert read("out.txt") == published(sort_key)

workshop = Workshop("order.csv", "-i", "shuffled.txt", "-t", "sorted.txt", "-t", "shuffled.txt")
workshop.press("", "The lists demand a circle")
workshop.press("\t\t\r", "The pairs responsible")
workshop.press("\rs", "problems left")
workshop.quit()
with open("order.csv", encoding="utf-8") as saved:
    assert saved.read().splitlines() == table

groups = ["".join(pair) for pair in itertools.product(PLACES, repeat=2)]
parts = [spelling for spelling in PLACES if " " not in spelling]
readings = {spelling: random.choices(parts, k=random.randint(1, 8))
            for spelling in random.sample(sorted(set(groups) - set(PLACES)), 200)}
listed = re.compile("|".join(sorted([*PLACES, *readings], key=len, reverse=True)))


def key_with_readings(name):
    letters = [part for found in listed.findall(name) for part in readings.get(found, [found])]
    return list(zip(*(PLACES[letter] for letter in letters)))


table = [table[0] + ",sorts_as"] + [row + "," for row in table[1:]]
table += [f",,{spelling},{' '.join(its_parts)}" for spelling, its_parts in readings.items()]
write("order.csv", table)
write("sorted.txt", map(typed, sorted(names, key=key_with_readings)))

workshop = Workshop("order.csv", "-i", "shuffled.txt", "-t", "sorted.txt", "-o", "out.txt")
workshop.press("", "agrees with 99,999 pairs")
workshop.press("J", "a must come before b")
workshop.press("Ks", "Saved.")
workshop.quit()
assert read("out.txt") == published(key_with_readings)
with open("order.csv", encoding="utf-8") as saved:
    assert saved.read().splitlines() == table
