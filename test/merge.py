#!/usr/bin/env python3
# Runs the built program, $PROGRAM, with --merge on fonts of 100,000 small tables and more. Each has
# to give what its description does when it's shared by hand, and take little longer.
import os
import resource
import subprocess

LONG, SHORT, WIDE = "offset32 {}", "offset16 {}", "offset16 {} wide ff"


def pack(tables, *options):
    """Returns the report, the file, and the processor time, which a busy machine adds little to."""
    lines = []
    for name, (contents, links) in tables.items():
        lines += [f"table {name}", f"bytes {contents.hex()}"]
        lines += [form.format(target) for form, target in links]
    command = [os.environ["PROGRAM"], "-", "packed", "--map", *options]
    before = resource.getrusage(resource.RUSAGE_CHILDREN).ru_utime
    run = subprocess.run(command, input="\n".join(lines), capture_output=True, text=True)
    seconds = resource.getrusage(resource.RUSAGE_CHILDREN).ru_utime - before
    assert run.returncode == 0, run.stderr[:1000]
    with open("packed", "rb") as file:
        return run.stdout, file.read(), seconds


def check(tables, merges, packs_unmerged=True):
    """Each table is (bytes, links), and `merges` has the kept table for each that should go."""
    by_hand = {
        name: (contents, [(form, merges.get(target, target)) for form, target in links])
        for name, (contents, links) in tables.items()
        if name not in merges
    }
    report, packed, seconds_by_hand = pack(by_hand)
    lines = "".join(f"merged: {name} into {merges[name]}\n" for name in tables if name in merges)
    merged_report, merged_packed, seconds = pack(tables, "--merge")
    assert merged_report == lines + report and merged_packed == packed

    added = seconds - (pack(tables)[2] if packs_unmerged else seconds_by_hand)
    assert added < 1.5, added


def anchors(count, kinds):
    """A root above `count` small tables, which only differ in their last bytes."""
    tables = {"root": (b"\0", [(LONG, f"t{i}") for i in range(count)])}
    for i in range(count):
        tables[f"t{i}"] = (bytes(12) + (i % kinds).to_bytes(4, "big"), [])
    return tables, {f"t{i}": f"t{i % kinds}" for i in range(kinds, count)}


def chains(depth, ends):
    """Two chains whose tables all have the same bytes, apart from their ends."""
    tables = {"root": (b"\0", [(LONG, "b0"), (LONG, "a0")])}
    for name, end in zip("ab", ends):
        tables |= {f"{name}{i}": (b"\1", [(LONG, f"{name}{i + 1}")] * 2) for i in range(depth)}
        tables[f"{name}{depth}"] = (end, [])
    return tables, {f"b{i}": f"a{i}" for i in range(depth + 1) if ends[0] == ends[1]}


def copied_repeats(copies, width):
    """A tree of repeats that each of many parents needs a copy of. Two other tables differ only in
    `wide`, so the file has to be searched for a stub that wasn't permitted."""
    parents = [f"p{i}" for i in range(copies)]
    tables = {"root": (b"\0", [(LONG, name) for name in ["wide", "narrow", *parents]])}
    tables |= {"wide": (b"\1", [(WIDE, "x")]), "narrow": (b"\1", [(SHORT, "x")]), "x": (b"\2", [])}
    for i, name in enumerate(parents):
        tables[name] = (i.to_bytes(2, "big") + bytes(40_000), [(SHORT, "tree")])
    tables["tree"] = (b"\3", [(SHORT, f"b{i}") for i in range(width)])
    merges = {"narrow": "wide"}
    for i in range(width):
        leaves = [f"b{i}.{j}" for j in range(width)]
        tables[f"b{i}"] = (b"\4", [(SHORT, leaf) for leaf in leaves])
        tables |= {leaf: (b"\5", []) for leaf in leaves}
        merges |= {f"b{i}": "b0"} | {leaf: "b0.0" for leaf in leaves}
    return tables, {gone: kept for gone, kept in merges.items() if gone != kept}


check(*anchors(100_000, kinds=3))
check(*anchors(100_000, kinds=100_000))
check(*chains(50_000, [b"x", b"x"]))
check(*chains(50_000, [b"x", b"y"]))
check(*copied_repeats(300, width=320), packs_unmerged=False)
