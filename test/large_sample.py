"""Makes 100,000 names, and sorts them independently of the program.

The names are typed with capitals, with accents of their own, and with every kind of apostrophe and
space.
"""
import itertools, random, re
from workshop import write

FAMILIES = [family.split("/") for family in
            "a/â b c ch d dd e/ê f ff g ng h i/î j l ll m n o/ô p ph r rh s t th u w/ŵ y/ŷ".split()]
FAMILIES += [["ı"], ["o'"], ["g'"], ["n g"], ["'"], [" "]]
WAYS_TO_TYPE = {"'": "'\u2019\u2018\u02bc\u02bb", " ": " \u00a0\u202f", "ı": "ıI",
                "i": ["i", "İ", "I\u0307"], "â": ["â", "a\u0302"]}


def places_of(families):
    return {spelling: (position, variant)
            for position, family in enumerate(families, 1) for variant, spelling in enumerate(family)}


PLACES = places_of(FAMILIES)


def table_of(families, readings):
    """Returns the table's lines."""
    lines = ["position,variant,spelling"]
    lines += [f"{position},{variant},{spelling}"
              for spelling, (position, variant) in places_of(families).items()]
    if not readings:
        return lines
    return ([lines[0] + ",sorts_as"] + [line + "," for line in lines[1:]]
            + [f",,{spelling},{' '.join(parts)}" for spelling, parts in readings.items()])


def sorted_positions(names, readings):
    listed = re.compile("|".join(sorted([*PLACES, *readings], key=len, reverse=True)))

    def key(name):
        letters = [part for found in listed.findall(name) for part in readings.get(found, [found])]
        return list(zip(*(PLACES[letter] for letter in letters)))

    return sorted(range(len(names)), key=lambda at: key(names[at]))


def typed(name, rng):
    first = "İ" if name[0] == "i" else name[0].upper()
    return first + "".join(rng.choice(WAYS_TO_TYPE.get(char, char)) for char in name[1:])


def draw_readings(rng):
    groups = {"".join(pair) for pair in itertools.product(PLACES, repeat=2)}
    parts = [spelling for spelling in PLACES if " " not in spelling]
    return {spelling: rng.choices(parts, k=rng.randint(1, 8))
            for spelling in rng.sample(sorted(groups - set(PLACES)), 200)}


class Sample:
    """A table, an index in no order, a trusted list of the same names, and the right output."""

    def __init__(self, names, typed_names, readings, rng):
        order = sorted_positions(names, readings)
        self.readings = readings
        self.table = table_of(FAMILIES, readings)
        self.index = typed_names
        self.trusted = [typed(names[at], rng) for at in order]
        self.output = "".join(typed_names[at] + "\n" for at in order)

    def write_files(self):
        write("order.csv", self.table)
        write("shuffled.txt", self.index)
        write("sorted.txt", self.trusted)


def draw_samples():
    """Returns a sample with no readings, and one with the same names and 200 readings."""
    rng = random.Random(1)
    names = ["".join(rng.choices(list(PLACES), k=rng.randint(3, 12))).strip() or "a"
             for _ in range(100_000)]
    typed_names = [typed(name, rng) for name in names]
    return Sample(names, typed_names, {}, rng), Sample(names, typed_names, draw_readings(rng), rng)
