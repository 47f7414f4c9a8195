#!/usr/bin/env python3
# Times the built program on heavily shared fonts that it can't pack.
import random

from program import pack, wait_until_alone
from reader import read_back


def tangled_font(window, seed=1, count=30_000, lookups=0.3, wide=0.3):
    """`count` small tables, each of which has three parents among the `window` before it. `lookups`
    is the share of the tables that are lookups, and `wide` that of the others' links that may widen.
    Nearly every copy calls for more, so a search with no limit on copying takes minutes to give up."""
    rng, lines = random.Random(seed), []
    children = [[] for _ in range(count)]
    for child in range(1, count):
        for _ in range(3):
            children[rng.randrange(max(0, child - window), child)].append(child)
    for i in range(count):
        is_lookup = rng.random() < lookups
        lines.append(f"table t{i}\nbytes {i:08x}" + is_lookup * "\ntype16 0001 extension 0009")
        for child in children[i]:
            lines.append(f"offset16 t{child}" + (not is_lookup and rng.random() < wide) * " wide ff")
        lines.append(f"fill {rng.randrange(100)} 41")
    return "\n".join(lines)


def expect_answer(font, seconds=30):
    run = pack(font)
    assert run.seconds < seconds, run.seconds
    if run.code == 0:
        read_back(run)
    else:
        assert run.code == 1 and " too far" in run.message and run.file is None


if __name__ == "__main__":
    wait_until_alone()
    expect_answer(tangled_font(3000))
    expect_answer(tangled_font(1000))
