// The tables and links that are to be packed, as the input describes them.

// A position in a font's list of tables.
pub type TableId = u32

pub const root: TableId = 0

// The kinds of offset field. `reach` is the largest offset that one can hold.
pub table Width | size: Size | reach: Size {
  short         | 2          | 0xffff
  long          | 4          | 0xffff_ffff
}

// Bytes that go into the file as they are, `at` bytes from the start of their table.
pub data Run { at: Size, bytes: List<u8> }

// An offset field, `at` bytes from the start of its table. A link that has a tag may be widened:
// its field then points to a stub, which is the tag followed by a long offset to the target.
pub data Link { at: Size, width: Width, target: TableId, tag: List<u8>? = none }

// The runs and the links are in order, and between them they cover each byte once.
pub data Table { name: Text, size: Size = 0, runs: List<Run> = [], links: List<Link> = [] }

// The first table is the root. It leads to all the others, and no table leads to itself.
pub data Font { tables: List<Table> }

pub fn Table.add_bytes(edit self, take bytes: List<u8>) {
  if bytes.is_empty() { return }
  at = @size
  @size += bytes.size
  if edit @runs.last() is some(run) and run.at + run.bytes.size == at {
    run.bytes.append(bytes)
  } else {
    @runs.push(Run { at, bytes })
  }
}

pub fn Table.add_link(edit self, width: Width, target: TableId, take tag: List<u8>? = none) {
  @links.push(Link { at: @size, width, target, tag })
  @size += width.size
}

// Whether a reader can tell this table from a stub with this tag, wherever things are placed.
pub fn Table.differs_from(self, tag: [u8]) -> Bool {
  opening = @runs.first() else return false
  opening.at == 0 and not opening.bytes.starts_with(tag) and not tag.starts_with(opening.bytes)
}
