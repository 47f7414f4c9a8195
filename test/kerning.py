#!/usr/bin/env python3
# Runs the built program on kerning fonts whose 100 subtables share pair sets, which share devices.
import random

from reader import check, pack

LOOKUP = "type16 0002 extension 0009\noffset16 {}"


def kerning_font(seed, link=LOOKUP, afresh=False):
    """The font of the second review in REVIEWS.md. `link` is what leads to each subtable."""
    rng, tables = random.Random(seed), {}
    lines = ["table list"] + [f"offset16 lookup{i}" for i in range(100)]
    for i in range(100):
        own = f"_{i}" * afresh
        lines += [f"table lookup{i}", link.format(f"sub{i}"), f"table sub{i}"]
        if "wide" in link:
            lines.append("bytes 01")
        for p in rng.sample(range(400), 40):
            lines.append(f"offset16 pairs{p}{own}")
            tables[f"pairs{p}{own}"] = f"offset16 device{p % 100}{own}\nfill {50 + p} 41"
            tables[f"device{p % 100}{own}"] = f"bytes {p % 100:016x}"
    return "\n".join(lines + [f"table {name}\n{fields}" for name, fields in tables.items()])


run = pack(kerning_font(1))
check(kerning_font(1), run)
assert len(run.file) <= 1_038_911  # What its groups add up to.

for link in [LOOKUP, "offset16 {} wide ff", "offset32 {}"]:
    for seed in range(50):
        font = kerning_font(seed, link)
        check(font, pack(font))

afresh = kerning_font(1, afresh=True)
run = pack(afresh, "--merge")
check(afresh, run)
assert run.report.startswith("merged: ") and "\npacked 701 tables into " in run.report
