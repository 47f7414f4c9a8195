// Turns a layout that fits into bytes.
part proofs/reading_back

import ./font { Font, Link, Table }
import ./layout { Layout, Piece }
import ./shape { Shape, is_stub_for, stands_for }
import ./verify { Placement, has_bytes, is_listed, number_at }

// Whether these bytes are the table, plain or promoted, with these offsets in its links' fields.
pub spec fn spells(bytes: [u8], contents: Table, offsets: [Int], is_promoted: Bool) -> Bool {
  opaque

  bytes.size == contents.size
    and offsets.size == contents.links.size
    and every run in contents.runs { has_bytes(bytes, run.at, run.bytes) }
    and every i, link in contents.links { field(bytes, link) == offsets[i] }
    and if contents.type_field is some(type_field) {
      number_at(bytes, type_field.at, 2) == Int(type_field.value(is_promoted))
    }
}

spec fn field(bytes: [u8], link: Link) -> Int? { number_at(bytes, link.at, link.end() - link.at) }

pub spec fn offsets_of(shape: Shape, layout: Layout, index: Int) -> [Int] {
  shape.links(layout.node_at(index))
    .map(edge => layout.start_at(layout.follow(index, edge)) - layout.start_at(index))
}

pub spec fn has_piece(source: Font, shape: Shape, layout: Layout, file: [u8], index: Int) -> Bool {
  (start, end) = (layout.start_at(index), layout.start_at(index + 1))
  start <= end <= file.size
    and shape.tables(source).get(layout.node_at(index)) is some(contents)
    and spells(
      file[start..end],
      contents,
      offsets_of(shape, layout, index),
      layout.is_promoted(index),
    )
}

// Whether the file is the layout's pieces, and nothing more.
pub spec fn is_written(source: Font, shape: Shape, layout: Layout, file: [u8]) -> Bool {
  opaque

  file.size == layout.size
    and every index in 0..layout.pieces.size { has_piece(source, shape, layout, file, index) }
}

pub fn packed_bytes(source: Font, shape: Shape, layout: Layout) -> List<u8> {
  proved require shape.describes(source) and layout.is_sound(shape) and layout.fits(shape)

  // Any layout that fits can be written and read back.
  claim never panics
  claim is_written(source, shape, layout, result)

  // Whatever the search did, a reader of these bytes finds the font that was described.
  claim verify.holds(source, result, font.root, 0)

  file = assemble(source, shape, layout)
  placements = list_placements(shape, layout)
  prove every index, piece in layout.pieces {
    if piece.node < shape.table_count {
      verify.is_placed(source, file, Placement { id: piece.node, start: piece.start }, placements)
    }
  } by {
    table_reads_back(source, shape, layout, file, placements, index)
  }

  if not verify.is_faithful(source, file, placements) { panic("the packed bytes don't read back") }
  file
}

// Whether the placements are those of the layout's tables, which leaves out its stubs.
spec fn are_placements_of(shape: Shape, pieces: [Piece], placements: [Placement]) -> Bool {
  every piece in pieces {
    if piece.node < shape.table_count { is_listed(placements, piece.node, piece.start) }
  }
    and every each in placements {
      each.id < shape.table_count and pieces.has(Piece { node: each.id, start: each.start })
    }
}

fn list_placements(shape: Shape, layout: Layout) -> List<Placement> {
  proved require layout.is_end_to_end(shape)
  claim are_placements_of(shape, layout.pieces, result) and verify.are_in_order(result)

  var placements = List<Placement>()
  for piece in layout.pieces {
    if not shape.is_stub(piece.node) {
      placements.push(Placement { id: piece.node, start: piece.start })
    }
  }

  placements
}

fn assemble(source: Font, shape: Shape, layout: Layout) -> List<u8> {
  proved require shape.describes(source) and layout.is_sound(shape) and layout.fits(shape)
  claim never panics
  claim is_written(source, shape, layout, result)

  var file = List.filled(layout.size, u8(0)), offsets = List<Int>()
  var next_starts = List<Size?>.filled(shape.node_count(), none)
  for index, piece in reverse layout.pieces {
    invariant layout.has_next_starts(index, next_starts)
    invariant every done in index..layout.pieces.size {
      layout.start_at(index) <= layout.start_at(done)
        and has_piece(source, shape, layout, file, done)
    }

    offsets.clear()
    for done, edge in shape.edges_of(piece.node) {
      invariant offsets == offsets_of(shape, layout, index)[..done]

      offsets.push(layout.destination(index, edge, next_starts).start - piece.start)
    }

    contents = shape.contents(source, piece.node)
    end = piece.start + contents.size
    write_table(edit file[piece.start..end], contents, offsets, layout.promoted[index])
    next_starts[piece.node] = piece.start
  }

  file
}

fn write_table(edit bytes: [u8], contents: Table, offsets: [Int], is_promoted: Bool) {
  proved require bytes.size == contents.size and offsets.size == contents.links.size
  proved require every i, link in contents.links {
    offsets[i] >= 0 and link.width.can_hold(offsets[i])
  }

  claim never panics
  claim spells(bytes, contents, offsets, is_promoted)

  for done, run in contents.runs {
    invariant every i in 0..done {
      has_bytes(bytes, contents.runs[i].at, contents.runs[i].bytes)
    }

    bytes[run.at..run.at + run.bytes.size].copy_from(run.bytes)
  }

  if contents.type_field is some(type_field) {
    bytes.store_be16(type_field.at, type_field.value(is_promoted))
  }

  for done, link in contents.links {
    invariant every i in 0..done { field(bytes, contents.links[i]) == offsets[i] }

    write_field(edit bytes, link, offsets[done])
  }
}

fn write_field(edit bytes: [u8], link: Link, offset: Int) {
  proved require link.end() <= bytes.size and offset >= 0 and link.width.can_hold(offset)
  claim never panics
  claim field(bytes, link) == offset
  claim every at in 0..bytes.size { link.at <= at < link.end() or bytes[at] == (old bytes)[at] }

  match link.width {
    :short => bytes.store_be16(link.at, u16(offset))
    :long => bytes.store_be32(link.at, u32(offset))
  }
}
