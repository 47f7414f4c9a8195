#!/usr/bin/env python3
# Runs the built program on a font in which some lookups have to be promoted, and some don't.
import random

from fonts import describe
from program import pack
from reader import read_back


def lookup_font():
    """A list of 1,600 lookups, with 2,200 subtables that have 100,000 small tables below them."""
    rng = random.Random(1)

    def noise(size):
        return f"bytes {rng.randbytes(size).hex()}"

    tables = {"list": ["bytes 0640"] + [f"offset16 lookup{i}" for i in range(1600)]}
    for i in range(1600):
        tables[f"lookup{i}"] = [f"type16 {rng.choice([2, 4, 6]):04x} extension 0009", noise(4)]
    for i in range(2200):
        small = [f"anchor{i}.{j}" for j in range(45)]
        small += [f"shared{rng.randrange(1200)}" for _ in range(5)]
        tables[f"subtable{i}"] = [noise(8)] + [f"offset16 {name}" for name in small]
        for name in small:
            tables.setdefault(name, [noise(rng.randint(4, 30))])
        for lookup in [i % 1600] + rng.sample(range(1600), i % 20 == 0):
            tables[f"lookup{lookup}"].append(f"offset16 subtable{i}")
    return describe(tables)


run = pack(lookup_font())
reading = read_back(run)
assert 0 < len(reading.promoted) < 1600
assert run.seconds < 8, run.seconds
