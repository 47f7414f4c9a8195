// Reads a packed file back, and says whether it's the font that was described. This shares nothing
// with the search or the writer, so they can change freely.
import ./font { Font, Link, Table, TableId, TypeField }

// Whether a reader who looks for this table at `start` finds it there, and by following its offsets
// forward finds each table that it links to, all the way down.
pub spec fn holds(source: Font, file: [u8], id: Int, start: Int) -> Bool {
  decreases max(file.size - start, 0)

  if not 0 <= id < source.tables.size { return false }
  wanted = source.tables[id]
  0 <= start
    and start + wanted.size <= file.size
    and every run in wanted.runs { has_bytes(file, start + run.at, run.bytes) }
    and has_type(file, start, wanted.type_field)
    and every link in wanted.links {
      destination(file, start, wanted.type_field, link) is some(next)
        and start < next <= file.size
        and start + wanted.size <= next
        and holds(source, file, link.target, next)
    }
}

// No byte goes unchecked: two files that both hold a table agree on all of it but its offsets, and
// which of its two values a lookup's field has.
pub proof fn every_byte_counts(
  source: Font,
  id: TableId,
  a: [u8],
  in_a: Size,
  b: [u8],
  in_b: Size,
) {
  require holds(source, a, id, in_a) and holds(source, b, id, in_b)
  claim every at in 0..source.tables[id].size {
    font.is_in_link(source.tables[id].links, at)
      or font.is_in_type_field(source.tables[id].type_field, at)
      or a[in_a + at] == b[in_b + at]
  }
}

pub spec fn has_bytes(file: [u8], at: Int, bytes: [u8]) -> Bool {
  0 <= at and at + bytes.size <= file.size and file[at..at + bytes.size] == bytes
}

// The big-endian number in a field of two or four bytes.
pub spec fn number_at(file: [u8], at: Int, size: Int) -> Int? {
  if at < 0 or at + size > file.size { return none }
  if size == 2 { return file[at] * 0x100 + file[at + 1] }
  if size != 4 { return none }
  file[at] * 0x100_0000 + file[at + 1] * 0x1_0000 + file[at + 2] * 0x100 + file[at + 3]
}

// If the table at `start` is a lookup, its field has to hold one of its two values.
pub spec fn has_type(file: [u8], start: Int, type_field: TypeField?) -> Bool {
  field = type_field else return true
  number_at(file, start + field.at, 2) is some(value)
    and (value == field.lookup_type or value == field.extension)
}

// Where a link of the table at `start` takes a reader. Each link of a promoted lookup has to go
// through an extension record of the lookup's type, and only a link with a tag can go through a
// stub.
pub spec fn destination(file: [u8], start: Int, type_field: TypeField?, link: Link) -> Int? {
  near = start + try number_at(file, start + link.at, if link.width is :short { 2 } else { 4 })
  if type_field is some(field) and number_at(file, start + field.at, 2) == Int(field.extension) {
    if number_at(file, near, 2) != 1 or number_at(file, near + 2, 2) != Int(field.lookup_type) {
      return none
    }

    near + try number_at(file, near + 4, 4)
  } else if link.tag is some(tag) and has_bytes(file, near, tag) {
    near + try number_at(file, near + tag.size, 4)
  } else {
    near
  }
}

// Where the writer says that it put a table.
pub data Placement { id: TableId, start: Size }

// Whether the table is there, and each of its links leads forward to one of the placements.
pub spec fn is_placed(
  source: Font,
  file: [u8],
  placement: Placement,
  placements: [Placement],
) -> Bool {
  opaque

  wanted = source.tables.get(placement.id) else return false
  start = placement.start
  start + wanted.size <= file.size
    and every run in wanted.runs { has_bytes(file, start + run.at, run.bytes) }
    and has_type(file, start, wanted.type_field)
    and every link in wanted.links {
      destination(file, start, wanted.type_field, link) is some(next)
        and start < next <= file.size
        and start + wanted.size <= next
        and is_listed(placements, link.target, next)
    }
}

pub spec fn is_listed(placements: [Placement], id: Int, start: Int) -> Bool {
  any each in placements { each.id == id and each.start == start }
}

pub spec fn are_in_order(placements: [Placement]) -> Bool {
  every j in 0..placements.size {
    every i in 0..j { placements[i].start <= placements[j].start }
  }
}

spec fn are_right(source: Font, file: [u8], placements: [Placement]) -> Bool {
  is_listed(placements, font.root, 0)
    and are_in_order(placements)
    and every each in placements { is_placed(source, file, each, placements) }
}

// The placements are only a hint, which saves reading a shared table once for each path to it.
pub fn is_faithful(source: Font, file: [u8], placements: [Placement]) -> Bool {
  claim if result { holds(source, file, font.root, 0) }
  claim if are_right(source, file, placements) { result }

  // Offsets point forward, so going backward checks each table's children before it.
  var checked = Set<Placement>()
  for index, placement in reverse placements {
    // This is why one lookup can stand for reading all that's below a child.
    invariant every each in checked { holds(source, file, each.id, each.start) }

    // And this is why the lookup finds any child that's really there.
    invariant every done in index..placements.size { checked.has(placements[done]) }

    if not is_in_place(source, file, placement, checked, proof_only(placements)) { return false }
    checked.add(placement)
  }

  checked.has(Placement { id: font.root, start: 0 })
}

// The same check with no hint, for a font other than the one that the writer was given.
pub fn finds(source: Font, file: [u8]) -> Bool {
  claim if result { holds(source, file, font.root, 0) }

  var unread: List<Placement> = [Placement { id: font.root, start: 0 }], met = Set.of(unread)
  while unread.pop() is some(placement) {
    wanted = source.tables[placement.id]
    if not matches_own_bytes(file, placement.start, wanted) { return false }
    for link in wanted.links {
      start = follow(file, placement.start, wanted.type_field, link) else return false
      child = Placement { id: link.target, start }
      if met.add(child) { unread.push(child) }
    }
  }

  is_faithful(source, file, met.keys().sorted_by(each => each.start))
}

fn is_in_place(
  source: Font,
  file: [u8],
  placement: Placement,
  checked: Set<Placement>,
  all: ProofOnly<List<Placement>>,
) -> Bool {
  proved require every each in checked { holds(source, file, each.id, each.start) }
  claim if result { holds(source, file, placement.id, placement.start) }
  claim if is_placed(source, file, placement, all)
      and every each in all { each.start <= placement.start or checked.has(each) } {
    result
  }

  start = placement.start
  wanted = source.tables.get(placement.id) else return false
  end = start + wanted.size
  matches_own_bytes(file, start, wanted) and wanted.links.all(link => {
    next = follow(file, start, wanted.type_field, link) else return false
    start < next and end <= next and checked.has(Placement { id: link.target, start: next })
  })
}

fn matches_own_bytes(file: [u8], start: Size, wanted: Table) -> Bool {
  start + wanted.size <= file.size
    and wanted.runs.all(run => matches(file, start + run.at, run.bytes))
    and matches_type(file, start, wanted.type_field)
}

fn matches(file: [u8], at: Int, bytes: [u8]) -> Bool {
  claim result == has_bytes(file, at, bytes)

  file.slice(at, at + bytes.size) is some(found) and found == bytes
}

fn matches_type(file: [u8], start: Size, type_field: TypeField?) -> Bool {
  claim result == has_type(file, start, type_field)

  field = type_field else return true
  value = file.be16(start + field.at)
  value == field.lookup_type or value == field.extension
}

fn follow(file: [u8], start: Size, type_field: TypeField?, link: Link) -> Size? {
  claim if result is some(next) {
    destination(file, start, type_field, link) == next and next <= file.size
  }

  claim if destination(file, start, type_field, link) is some(next) and next <= file.size {
    result is not none
  }

  var next: Int = start + match link.width {
    :short => Int(try file.be16(start + link.at))
    :long => Int(try file.be32(start + link.at))
  }

  if type_field is some(field) and file.be16(start + field.at) == field.extension {
    if file.be16(next) != 1 or file.be16(next + 2) != field.lookup_type { return none }
    next += try file.be32(next + 4)
  } else if link.tag is some(tag) and matches(file, next, tag) {
    next += try file.be32(next + tag.size)
  }

  if next <= file.size { next } else { none }
}
