// A plain reader of packed files. It's written from README.md, and calls none of the packer's code.
import ./font { Font, Link }

fn field_size(link: Link) -> Int {
  if link.width is :short { 2 } else { 4 }
}

pub fn reach(link: Link) -> Int { (1 << (8 * field_size(link))) - 1 }

pub fn number(bytes: [u8]) -> Int {
  var value = 0
  for byte in bytes { value = value * 256 + byte }
  value
}

// A table in the file. A start isn't enough to name one, since an empty table shares its start.
pub data Spot { id: Int, start: Int }

// A link that the reader followed, and where its stub or record starts if it has one.
pub data Hop { name: Text, link: Link, from: Spot, stub: Int?, to: Spot }

// `parts` has the start, the size and the name of each table, stub and record that was found.
pub data Reading {
  tables: Set<Spot> = Set(),
  promoted: Map<Spot, u16> = Map(),  // With each one's type.
  hops: List<Hop> = [],
  parts: Set<(Int, Int, Text)> = Set(),
}

pub fn Reading.visit(edit self, source: Font, file: [u8], from: Spot) {
  if not @tables.add(from) { return }
  wanted = source.tables[from.id]
  @parts.add((from.start, wanted.size, wanted.name))
  for run in wanted.runs { expect file[from.start + run.at..].starts_with(run.bytes) }
  if wanted.type_field is some(field) {
    value = number(file[from.start + field.at..][..2])
    if value == field.extension {
      @promoted[from] = field.lookup_type
    } else {
      expect value == field.lookup_type
    }
  }

  for link in wanted.links {
    target = source.tables[link.target].name
    var start = from.start + number(file[from.start + link.at..][..field_size(link)])
    var stub: Int? = none
    expect start >= from.start + wanted.size
    if @promoted.get(from) is some(lookup_type) {
      stub = start
      @parts.add((start, 8, "extension({target})"))
      expect number(file[start..][..2]) == 1 and number(file[start + 2..][..2]) == lookup_type
      start += number(file[start + 4..][..4])
    } else if link.tag is some(tag) and file[start..].starts_with(tag) {
      stub = start
      @parts.add((start, tag.size + 4, "stub({target})"))
      start += number(file[start + tag.size..][..4])
    }

    to = Spot { id: link.target, start }
    @hops.push(Hop { name: "{wanted.name}+{link.at} -> {target}", link, from, stub, to })
    @visit(source, file, to)
  }
}

// Where the next table that's the same as this one begins.
pub fn Reading.next_twin(self, spot: Spot) -> Int? {
  @tables.keys()
    .filter(other => other.id == spot.id and other.start > spot.start)
    .map(other => other.start)
    .min()
}

// How far it would be from one table to another, in a file that lacked these parts.
pub fn Reading.distance(self, from: Spot, to: Int, without: [(Int, Int, Text)]) -> Int {
  @parts.keys()
    .filter(part => from.start <= part.0 < to and not without.has(part))
    .sum(part => part.1)
}
