#!/usr/bin/env python3
# Runs the built program on fonts of real size and beyond.
import random

from fonts import describe
from program import pack
from reader import read_back


def layout_font(lookup_count):
    """Tables like a font's kerning: lookups whose subtables may be widened, above thousands of
    small tables, some of which are shared across the whole font."""
    rng = random.Random(1)
    tables = {"head": ["bytes 0001", "offset16 lookups"]}
    tables["lookups"] = [f"offset16 lookup{i}" for i in range(lookup_count)]

    def noise(size):
        return rng.randbytes(size).hex()

    def leaf(name, size):
        tables.setdefault(name, [f"bytes {noise(size)}"])
        return f"offset16 {name}"

    for i in range(lookup_count):
        subtables = [f"subtable{i}.{j}" for j in range(rng.randint(1, 4))]
        wide_links = [f"offset16 {name} wide ffff" for name in subtables]
        tables[f"lookup{i}"] = [f"bytes {noise(6)}", *wide_links]
        for name in subtables:
            links = [leaf(f"coverage{rng.randrange(lookup_count // 2)}", rng.randint(10, 3000))]
            for k in range(rng.choice([2, 5, 20, 100, 400])):
                devices = [leaf(f"device{rng.randrange(300)}", 8) for _ in range(rng.randrange(3))]
                tables[f"{name}.{k}"] = [f"bytes {noise(rng.randint(4, 200))}", *devices]
                links.append(f"offset16 {name}.{k}")
            tables[name] = [f"bytes 0001{noise(6)}", *links]
    return describe(tables)


def deep_font(depth):
    """A chain in which every table also links to the last."""
    tables = {f"t{i}": ["bytes 01", f"offset16 t{i + 1}", f"offset16 t{depth}"] for i in range(depth)}
    return describe(tables | {f"t{depth}": ["bytes 656e64"]})


for font in [layout_font(500), deep_font(200_000)]:
    run = pack(font)
    described_size = read_back(run).described_size()

    # The repairs mustn't bloat the font.
    assert len(run.file) < 1.2 * described_size, (len(run.file), described_size)

# With nothing permitted to widen, the lookups can't reach their subtables.
run = pack(layout_font(100).replace(" wide ffff", ""))
assert run.code == 1 and " too far" in run.message and run.file is None
