#!/usr/bin/env python3
# Runs the built program on the largest fonts that it takes, whose 32-bit offsets are at
# the edge of their reach. It needs 8 GiB of memory and 4 GiB of disk.
import os
import shutil
import sys

from program import pack

REACH = 4_294_967_295
GIB = 1 << 30


def free_memory():
    """What the machine has free, or its control group's limit if that's less. 0 if it's unknown."""
    try:
        with open("/proc/meminfo") as file:
            free = next(int(line.split()[1]) * 1024 for line in file if "MemAvailable" in line)
    except OSError:
        return 0
    try:
        with open("/sys/fs/cgroup/memory.max") as file:
            return min(free, int(file.read()))
    except (OSError, ValueError):
        return free


def outcome(run):
    return run.code, run.report, run.message


def largest_font(offset):
    """A root of `offset` bytes, with a link to an empty table and one to the rest of 4 GiB."""
    return f"""
        table root
          offset32 empty
          fill {offset - 9} 00
          bytes aa
          offset32 last
        table empty
        table last
          fill {4 * GIB - offset} bb
    """


if free_memory() < 10 * GIB or shutil.disk_usage(".").free < 5 * GIB:
    with open(os.environ["SKIP_FILE"], "w") as file:
        file.write("it needs 10 GiB of free memory and 5 GiB of free disk")
    sys.exit(0)

run = pack(largest_font(REACH) + "bytes cc")
assert outcome(run) == (2, "", "fit-offsets: line 10: the tables add up to more than 4 GiB\n"), run

run = pack(largest_font(REACH + 1))
assert outcome(run) == (
    1,
    "",
    "fit-offsets: gave up, and wrote no file. In the best layout found, 2 links overflow:\n"
    "  root+0 -> empty needs offset 4294967296, which is 1 too far\n"
    "  root+4294967292 -> last needs offset 4294967296, which is 1 too far\n",
), run
assert run.file is None

run = pack(largest_font(REACH))
assert outcome(run) == (0, "the first order fits\npacked 3 tables into 4294967296 bytes\n", ""), run
assert run.file[:5] == b"\xff\xff\xff\xff\0"
assert run.file[REACH - 6 :] == b"\0\xaa\xff\xff\xff\xff\xbb"
