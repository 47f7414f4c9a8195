#!/usr/bin/env python3
# Runs the built program, $PROGRAM, on a list of 1,600 lookups, with 2,200 subtables that have 100,000
# small tables below them. It reads the file back as an OpenType reader would.
import os
import random
import re
import resource
import struct
import subprocess

EXTENSION = 9

# Each table is (its lookup type or None, bytes, targets).
rng = random.Random(1)
tables = {"list": (None, b"\6\x40", [f"lookup{i}" for i in range(1600)])}
for i in range(1600):
    tables[f"lookup{i}"] = (rng.choice([2, 4, 6]), rng.randbytes(4), [])
for i in range(2200):
    small = [f"anchor{i}.{j}" for j in range(45)] + [f"shared{rng.randrange(1200)}" for _ in range(5)]
    tables[f"subtable{i}"] = (None, rng.randbytes(8), small)
    for name in small:
        tables.setdefault(name, (None, rng.randbytes(rng.randint(4, 30)), []))
    for lookup in [i % 1600] + rng.sample(range(1600), i % 20 == 0):
        tables[f"lookup{lookup}"][2].append(f"subtable{i}")

lines = []
for name, (lookup_type, contents, targets) in tables.items():
    lines.append(f"table {name}")
    if lookup_type:
        lines.append(f"type16 {lookup_type:04x} extension {EXTENSION:04x}")
    lines += [f"bytes {contents.hex()}"] + [f"offset16 {target}" for target in targets]

command = [os.environ["PROGRAM"], "-", "packed"]
run = subprocess.run(command, input="\n".join(lines), capture_output=True, text=True)
assert run.returncode == 0, run.stderr[:1000]

# This is processor time, which a busy machine doesn't add much to.
seconds = resource.getrusage(resource.RUSAGE_CHILDREN).ru_utime
assert seconds < 8, seconds

with open("packed", "rb") as file:
    packed = file.read()

found, stack, records, promoted, size = {("list", 0)}, [("list", 0)], set(), [], 0
while stack:
    name, start = stack.pop()
    lookup_type, contents, targets = tables[name]
    at, is_promoted = start, False
    if lookup_type:
        (value,) = struct.unpack_from(">H", packed, at)
        assert value in (lookup_type, EXTENSION), name
        at, is_promoted = at + 2, value == EXTENSION
    if is_promoted:
        promoted.append(start)

    assert packed.startswith(contents, at), name
    offsets = struct.unpack_from(f">{len(targets)}H", packed, at + len(contents))
    end = at + len(contents) + 2 * len(targets)
    size += end - start
    for target, offset in zip(targets, offsets):
        to = start + offset
        assert to >= end, name
        if is_promoted:
            records.add(to)
            version, record_type, onward = struct.unpack_from(">HHI", packed, to)
            assert (version, record_type) == (1, lookup_type) and onward >= 8, name
            to += onward
        if (target, to) not in found:
            found.add((target, to))
            stack.append((target, to))

assert size + 8 * len(records) == len(packed)
explained = re.findall(r"^promoted: .* the lookup at (\d+) ", run.stdout, re.MULTILINE)
assert [int(start) for start in explained] == sorted(promoted)
assert 0 < len(promoted) < 1600
