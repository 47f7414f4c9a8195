#!/usr/bin/env python3
# Runs the built program on kerning fonts whose 100 subtables share pair sets, which share devices.
import random

from program import pack
from reader import read_back

LOOKUP = "type16 0002 extension 0009\noffset16 {}"


def kerning_font(seed, link=LOOKUP, afresh=False):
    """A list of 100 tables that each lead by `link` to a subtable. A subtable links to 40 of 400 pair
    sets, and a pair set to one of 100 devices. That's about 700 tables and 110,000 bytes. Each subtable
    fits easily with its own copies, but they share so much that steps 1 to 4 of the search often fail.
    With `afresh`, each subtable has its pair sets and devices spelled out again."""
    rng, tables = random.Random(seed), {}
    lines = ["table list"] + [f"offset16 lookup{i}" for i in range(100)]
    for i in range(100):
        own = f"_{i}" * afresh
        lines += [f"table lookup{i}", link.format(f"sub{i}"), f"table sub{i}"]
        if "wide" in link:
            lines.append("bytes 01")
        for p in rng.sample(range(400), 40):
            lines.append(f"offset16 pairs{p}{own}")
            tables[f"pairs{p}{own}"] = f"offset16 device{p % 100}{own}\nfill {50 + p} 41"
            tables[f"device{p % 100}{own}"] = f"bytes {p % 100:016x}"
    return "\n".join(lines + [f"table {name}\n{fields}" for name, fields in tables.items()])


run = pack(kerning_font(1))
read_back(run)
assert len(run.file) <= 1_038_911  # What its groups add up to.

for link in [LOOKUP, "offset16 {} wide ff", "offset32 {}"]:
    for seed in range(50):
        read_back(pack(kerning_font(seed, link)))

run = pack(kerning_font(1, afresh=True), "--merge")
read_back(run)
assert run.report.startswith("merged: ") and "\npacked 701 tables into " in run.report
