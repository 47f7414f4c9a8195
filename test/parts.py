#!/usr/bin/env python3
# Runs the built program on fonts of many parts that only pack alone, side by side and nested.
from program import pack
from reader import read_back


def part(name):
    return (
        f"table {name}\noffset16 {name}b\noffset16 {name}c\n"
        f"table {name}b\noffset16 {name}d\nfill 10000 42\n"
        f"table {name}c\noffset16 {name}e\nfill 50000 43\n"
        f"table {name}d\nfill 60000 44\ntable {name}e\nfill 20000 45\n"
    )


for count in [5, 500]:
    font = "table root\n" + "".join(f"offset32 a{i}\n" for i in range(count))
    font += "".join(part(f"a{i}") for i in range(count))
    run = pack(font)
    read_back(run)
    assert len(run.file) == count * (4 + 140_008)

nest = "".join(f"table t{i}\noffset32 t{i + 1}\noffset32 x{i}\ntable x{i}\nbytes 01\n" for i in range(50_000))
read_back(pack(nest + part("t50000")))

run = pack(nest + "table t50000\noffset16 leaf\nfill 65534 46\ntable leaf\nbytes 01\n")
assert run.code == 1 and "t50000+0 -> leaf" in run.message and run.file is None
assert run.seconds < 30, run.seconds
