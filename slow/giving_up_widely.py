#!/usr/bin/env python3
# Times giving up on more fonts that are copied heavily. It takes two minutes, so the gate leaves it
# out. Run it in an empty folder, with the built program's path in PROGRAM.
import pathlib
import random
import sys

sys.path.append(str(pathlib.Path(__file__).resolve().parent.parent / "test"))
from giving_up import expect_answer, tangled_font

for seed, (lookups, wide) in enumerate([(0.3, 0), (0, 0.3), (0.1, 0.6), (0.6, 0.1)], start=2):
    window = random.Random(seed).randrange(1000, 6000)
    expect_answer(tangled_font(window, seed, lookups=lookups, wide=wide))

# Here each copy is in time, so every attempt looks promising until it has used its allowance. That's
# the slowest way to give up.
lines = ["table root"] + [f"offset32 lookup{i}" for i in range(6000)]
for i in range(6000):
    link = f"type16 0002 extension 0009\noffset16 sub{i}" if i % 2 else f"offset16 sub{i} wide ff"
    lines.append(f"table lookup{i}\n{link}\ntable sub{i}\nbytes 01\noffset16 tree\nfill 40000 41")
lines += ["table tree"] + [f"offset16 leaf{i}" for i in range(10_000)]
lines += [f"table leaf{i}\nbytes {i:08x}" for i in range(10_000)]
expect_answer("\n".join(lines), seconds=50)
