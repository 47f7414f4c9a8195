#!/usr/bin/env python3
# Runs the built program, $PROGRAM, on fonts of real size and beyond, and reads each file back with
# a reader of its own.
import os
import random
import subprocess

TAG = b"\xff\xff"


def layout_font(lookup_count):
    """Tables like a font's kerning: lookups whose subtables may be widened, above thousands of
    small tables, some of which are shared across the whole font. Each is (bytes, links)."""
    rng = random.Random(1)
    tables = {"head": (b"\0\1", [("lookups", False)])}
    tables["lookups"] = (b"", [(f"lookup{i}", False) for i in range(lookup_count)])

    def leaf(name, size):
        tables.setdefault(name, (rng.randbytes(size), []))
        return (name, False)

    for i in range(lookup_count):
        subtables = [f"subtable{i}.{j}" for j in range(rng.randint(1, 4))]
        tables[f"lookup{i}"] = (rng.randbytes(6), [(name, True) for name in subtables])
        for name in subtables:
            links = [leaf(f"coverage{rng.randrange(lookup_count // 2)}", rng.randint(10, 3000))]
            for k in range(rng.choice([2, 5, 20, 100, 400])):
                devices = [leaf(f"device{rng.randrange(300)}", 8) for _ in range(rng.randrange(3))]
                tables[f"{name}.{k}"] = (rng.randbytes(rng.randint(4, 200)), devices)
                links.append((f"{name}.{k}", False))
            tables[name] = (b"\0\1" + rng.randbytes(6), links)
    return tables


def deep_font(depth):
    """A chain in which every table also links to the last."""
    tables = {f"t{i}": (b"\1", [(f"t{i + 1}", False), (f"t{depth}", False)]) for i in range(depth)}
    tables[f"t{depth}"] = (b"end", [])
    return tables


def pack(tables, output):
    lines = []
    for name, (contents, links) in tables.items():
        lines.append(f"table {name}")
        if contents:
            lines.append(f"bytes {contents.hex()}")
        for target, may_widen in links:
            lines.append(f"offset16 {target} wide {TAG.hex()}" if may_widen else f"offset16 {target}")
    command = [os.environ["PROGRAM"], "-", output]
    return subprocess.run(command, input="\n".join(lines), capture_output=True, text=True)


def check(tables):
    run = pack(tables, "packed")
    assert run.returncode == 0, run.stderr[:1000]
    with open("packed", "rb") as file:
        packed = file.read()

    root = (next(iter(tables)), 0)
    found, stack, stubs, widened, size = {root}, [root], set(), 0, 0
    while stack:
        name, start = stack.pop()
        contents, links = tables[name]
        assert packed.startswith(contents, start), name
        end = start + len(contents) + 2 * len(links)
        size += end - start
        for i, (target, may_widen) in enumerate(links):
            field = start + len(contents) + 2 * i
            at = start + int.from_bytes(packed[field : field + 2], "big")
            assert at >= end, name
            if may_widen and packed.startswith(TAG, at):
                stubs.add(at)
                widened += 1
                at += int.from_bytes(packed[at + 2 : at + 6], "big")
            if (target, at) not in found:
                found.add((target, at))
                stack.append((target, at))

    assert size + 6 * len(stubs) == len(packed)
    assert run.stdout.count("\ncopied: ") == len(found) - len(tables)
    assert run.stdout.count("\nwidened: ") == widened

    # The repairs mustn't bloat the font.
    plain_size = sum(len(contents) + 2 * len(links) for contents, links in tables.values())
    assert len(packed) < 1.2 * plain_size, (len(packed), plain_size)


check(layout_font(500))
check(deep_font(200_000))

# With nothing permitted to widen, the lookups can't reach their subtables.
narrow = {
    name: (contents, [(target, False) for target, _ in links])
    for name, (contents, links) in layout_font(100).items()
}
run = pack(narrow, "hopeless")
assert run.returncode == 1 and " too far" in run.stderr and not os.path.exists("hopeless")
