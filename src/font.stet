// The tables and links that are to be packed, as the input describes them.

// A position in a font's list of tables.
pub type TableId = u32

pub const root: TableId = 0

// The kinds of offset field. `reach` is the largest offset that one can hold.
pub table Width | size: Size | reach: Size {
  short         | 2          | 0xffff
  long          | 4          | 0xffff_ffff
}

// Bytes that go into the file as they are, `at` bytes from the start of their table.
pub data Run { at: Size, bytes: List<u8> }

// An offset field, `at` bytes from the start of its table. A link that has a tag may be widened:
// its field then points to a stub, which is the tag followed by a long offset to the target.
pub data Link { at: Size, width: Width, target: TableId, tag: List<u8>? = none }

pub spec fn Run.end(self) -> Int { @at + @bytes.size }

pub spec fn Link.end(self) -> Int {
  @at + if @width is :short { 2 } else { 4 }
}

pub type Table {
  pub readonly name: Text,
  pub readonly size: Size = 0,
  pub readonly runs: List<Run> = [],
  pub readonly links: List<Link> = [],
}
  // Between them, the runs and the links cover each of the table's bytes once.
  claim has_no_gap(@runs, @links, @size)
  claim has_no_overlap(@runs, @links, @size)

pub spec fn has_no_gap(runs: [Run], links: [Link], size: Int) -> Bool {
  opaque

  every at in 0..size { is_in_run(runs, at) or is_in_link(links, at) }
}

pub spec fn is_in_run(runs: [Run], at: Int) -> Bool {
  any run in runs { run.at <= at < run.end() }
}

pub spec fn is_in_link(links: [Link], at: Int) -> Bool {
  any link in links { link.at <= at < link.end() }
}

// No two share a byte, and none goes past `size`.
pub spec fn has_no_overlap(runs: [Run], links: [Link], size: Int) -> Bool {
  opaque

  every run in runs { run.end() <= size }
    and every link in links { link.end() <= size }
    and every j in 0..runs.size {
      every i in 0..j { runs[i].end() <= runs[j].at }
    }
    and every j in 0..links.size {
      every i in 0..j { links[i].end() <= links[j].at }
    }
    and every run in runs {
      every link in links { run.end() <= link.at or link.end() <= run.at }
    }
}

// The first table is the root. It leads to all the others, and no table leads to itself.
pub data Font { tables: List<Table> }

pub fn Table.new(take name: Text) -> Table { Table { name } }

pub fn Table.add_bytes(edit self, take bytes: List<u8>) {
  if bytes.is_empty() { return }
  at = @size
  @size += bytes.size
  if edit @runs.last() is some(run) and run.at + run.bytes.size == at {
    run.bytes.append(bytes)
  } else {
    @runs.push(Run { at, bytes })
  }
}

pub fn Table.add_link(edit self, width: Width, target: TableId, take tag: List<u8>? = none) {
  @links.push(Link { at: @size, width, target, tag })
  @size += width.size
}

// Whether a reader can tell this table from a stub with this tag, wherever things are placed.
pub fn Table.differs_from(self, tag: [u8]) -> Bool {
  opening = @runs.first() else return false
  opening.at == 0 and not opening.bytes.starts_with(tag) and not tag.starts_with(opening.bytes)
}
