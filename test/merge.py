#!/usr/bin/env python3
# Runs the built program with --merge on fonts of 100,000 small tables and more. Each has to give what
# its description does when it's shared by hand, and take little longer. A font comes with its
# `merges`, which has the kept table for each that should go.
from fonts import describe, tables_of
from program import pack


def shared_by_hand(font, merges):
    def relinked(field):
        kind, *words = field.split()
        if kind.startswith("offset"):
            words[0] = merges.get(words[0], words[0])
        return " ".join([kind, *words])

    tables = tables_of(font)
    return describe({name: map(relinked, tables[name]) for name in tables if name not in merges})


def pack_with_map(font, *options):
    run = pack(font, "--map", *options)
    assert run.code == 0 and run.file is not None, run.message[:1000]
    return run


def expect_merges(font, merges, packs_unmerged=True):
    by_hand = pack_with_map(shared_by_hand(font, merges))
    merged = pack_with_map(font, "--merge")
    lines = [f"merged: {name} into {merges[name]}\n" for name in tables_of(font) if name in merges]
    assert merged.report == "".join(lines) + by_hand.report and merged.file == by_hand.file

    added = merged.seconds - (pack_with_map(font) if packs_unmerged else by_hand).seconds
    assert added < 1.5, added


def anchors(count, kinds):
    """A root above `count` small tables, which only differ in their last bytes."""
    tables = {"root": ["bytes 00"] + [f"offset32 t{i}" for i in range(count)]}
    tables |= {f"t{i}": [f"bytes {i % kinds:032x}"] for i in range(count)}
    return describe(tables), {f"t{i}": f"t{i % kinds}" for i in range(kinds, count)}


def chains(depth, ends):
    """Two chains whose tables all have the same bytes, apart from their ends."""
    tables = {"root": ["bytes 00", "offset32 b0", "offset32 a0"]}
    for name, end in zip("ab", ends):
        tables |= {f"{name}{i}": ["bytes 01"] + [f"offset32 {name}{i + 1}"] * 2 for i in range(depth)}
        tables[f"{name}{depth}"] = [f"bytes {end}"]
    return describe(tables), {f"b{i}": f"a{i}" for i in range(depth + 1) if ends[0] == ends[1]}


def copied_repeats(copies, width):
    """A tree of repeats that each of many parents needs a copy of. Two other tables differ only in
    `wide`, so the file has to be searched for a stub that wasn't permitted."""
    parents = [f"p{i}" for i in range(copies)]
    tables = {
        "root": ["bytes 00"] + [f"offset32 {name}" for name in ["wide", "narrow", *parents]],
        "wide": ["bytes 01", "offset16 x wide ff"],
        "narrow": ["bytes 01", "offset16 x"],
        "x": ["bytes 02"],
    }
    for i, name in enumerate(parents):
        tables[name] = [f"bytes {i:04x}" + "00" * 40_000, "offset16 tree"]
    tables["tree"] = ["bytes 03"] + [f"offset16 b{i}" for i in range(width)]
    merges = {"narrow": "wide"}
    for i in range(width):
        leaves = [f"b{i}.{j}" for j in range(width)]
        tables[f"b{i}"] = ["bytes 04"] + [f"offset16 {leaf}" for leaf in leaves]
        tables |= {leaf: ["bytes 05"] for leaf in leaves}
        merges |= {f"b{i}": "b0"} | {leaf: "b0.0" for leaf in leaves}
    return describe(tables), {gone: kept for gone, kept in merges.items() if gone != kept}


expect_merges(*anchors(100_000, kinds=3))
expect_merges(*anchors(100_000, kinds=100_000))
expect_merges(*chains(50_000, ["78", "78"]))
expect_merges(*chains(50_000, ["78", "79"]))
expect_merges(*copied_repeats(300, width=320), packs_unmerged=False)
