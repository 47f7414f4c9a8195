# How the Python scripts read a file back. It follows README.md, and shares nothing with the packer.
import re

from fonts import tables_of


class Reading:
    """What a reader finds by starting at the root and following every offset."""

    def __init__(self, tables, file):
        self.file = file
        self.pieces = set()  # The name, start and end of each table and copy.
        self.stubs = set()  # The start and end of each stub and extension record.
        self.widened = set()  # The position of each offset field that leads to a stub.
        self.promoted = set()  # The start of each promoted lookup.

        root = (next(iter(tables)), 0)
        found, unread = {root}, [root]
        while unread:
            name, start = unread.pop()
            children = set(self.read_table(name, tables[name], start)) - found
            found |= children
            unread += children

    def number(self, at, size):
        return int.from_bytes(self.file[at : at + size], "big")

    def has(self, at, contents):
        return self.file[at : at + len(contents)] == contents

    def read_table(self, name, fields, start):
        """Checks the table's own bytes, and returns the name and start of each that it links to."""
        at, links, record_tag = start, [], None
        for kind, *words in map(str.split, fields):
            if kind in ("bytes", "fill"):
                contents = bytes.fromhex(words[-1]) * (int(words[0]) if kind == "fill" else 1)
                assert self.has(at, contents), name
                at += len(contents)
            elif kind == "type16":
                lookup_type, _, extension = words
                assert self.number(at, 2) in (int(lookup_type, 16), int(extension, 16)), name
                if self.number(at, 2) == int(extension, 16):
                    self.promoted.add(start)
                    record_tag = bytes.fromhex("0001" + lookup_type)
                at += 2
            else:
                size = 2 if kind == "offset16" else 4
                tag = bytes.fromhex(words[2]) if words[1:] else None
                links.append((at, words[0], start + self.number(at, size), tag))
                at += size

        self.pieces.add((name, start, at))
        children = []
        for field, target, to, tag in links:
            assert to >= at, name
            if record_tag:
                to = self.read_stub(to, record_tag)
            elif tag and self.has(to, tag):
                self.widened.add(field)
                to = self.read_stub(to, tag)
            children.append((target, to))
        return children

    def read_stub(self, start, tag):
        """Checks a stub or a record, and returns where it leads."""
        size, offset = len(tag) + 4, self.number(start + len(tag), 4)
        assert self.has(start, tag) and offset >= size, start
        self.stubs.add((start, start + size))
        return start + offset

    def described_size(self):
        """What the tables add up to, with each counted once."""
        return sum({name: end - start for name, start, end in self.pieces}.values())


def read_back(run):
    """The file has to be the described tables and nothing else, with a line for each repair."""
    assert run.code == 0, run.message[:1000]
    tables = tables_of(run.font)
    reading = Reading(tables, run.file)

    def reported(pattern):
        return re.findall("^" + pattern, run.report, re.MULTILINE)

    merges = dict(reported(r"merged: (\S+) into (\S+)"))
    assert "--merge" in run.options or not merges
    pieces = {(merges.get(name, name), start, end) for name, start, end in reading.pieces}

    starts, ends = zip(*sorted([(start, end) for _, start, end in pieces] + list(reading.stubs)))
    assert (*starts, len(run.file)) == (0, *ends)
    assert len(reported("copied: ")) == len(pieces) - (len(tables) - len(reported("merged: ")))
    assert len(reported("widened: ")) == len(reading.widened)
    positions = [int(start) for start in reported(r"promoted: .* the lookup at (\d+) ")]
    assert positions == sorted(reading.promoted) and len(reported("promoted: ")) == len(positions)
    return reading
