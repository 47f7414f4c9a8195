# Runs the built program, $PROGRAM, on a description, and reads its file back. The scripts share this.
import os
import resource
import subprocess
from collections import namedtuple

Run = namedtuple("Run", "code report message file seconds")


def pack(description, *options):
    """`seconds` is processor time, which a busy machine adds little to."""
    before = resource.getrusage(resource.RUSAGE_CHILDREN).ru_utime
    command = [os.environ["PROGRAM"], "-", "packed", *options]
    run = subprocess.run(command, input=description, capture_output=True, text=True)
    seconds = resource.getrusage(resource.RUSAGE_CHILDREN).ru_utime - before
    packed = None
    if os.path.exists("packed"):
        with open("packed", "rb") as file:
            packed = file.read()
        os.remove("packed")
    return Run(run.returncode, run.stdout, run.stderr, packed, seconds)


def check(description, run):
    """The file has to be the described tables and nothing else, with a line for each repair."""
    assert run.code == 0, run.message[:1000]
    tables = {}
    for kind, *words in map(str.split, description.splitlines()):
        if kind == "table":
            fields = tables[words[0]] = []
        else:
            fields.append((kind, words))

    def number(at, size):
        return int.from_bytes(run.file[at : at + size], "big")

    root = (next(iter(tables)), 0)
    found, stack, spans, stubs, widened, promoted = {root}, [root], set(), set(), set(), set()
    while stack:
        name, start = stack.pop()
        at, links, record_tag = start, [], None
        for kind, words in tables[name]:
            if kind in ("bytes", "fill"):
                contents = bytes.fromhex(words[-1]) * (int(words[0]) if kind == "fill" else 1)
                assert run.file.startswith(contents, at), name
                at += len(contents)
            elif kind == "type16":
                assert number(at, 2) in (int(words[0], 16), int(words[2], 16)), name
                if number(at, 2) == int(words[2], 16):
                    promoted.add(start)
                    record_tag = bytes.fromhex("0001" + words[0])
                at += 2
            else:
                size = 2 if kind == "offset16" else 4
                tag = bytes.fromhex(words[2]) if words[1:] else None
                links.append((at, words[0], start + number(at, size), tag))
                at += size

        spans.add((start, at))
        for field, target, to, tag in links:
            assert to >= at, name
            if tag and run.file.startswith(tag, to):
                widened.add(field)
            else:
                tag = record_tag
            if tag:
                assert run.file.startswith(tag, to), name
                stubs.add((to, to + len(tag) + 4))
                to += number(to + len(tag), 4)
            if (target, to) not in found:
                found.add((target, to))
                stack.append((target, to))

    starts, ends = zip(*sorted(spans | stubs))
    assert (*starts, len(run.file)) == (0, *ends)
    kept = len(tables) - run.report.count("merged: ")
    assert run.report.count("\ncopied: ") == len(spans) - kept
    assert run.report.count("\nwidened: ") == len(widened)
    assert run.report.count("\npromoted: ") == len(promoted)
