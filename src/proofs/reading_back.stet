// Why the read-back check accepts what the writer wrote.
part of write

spec fn is_packed(source: Font, shape: Shape, layout: Layout, file: [u8]) -> Bool {
  shape.describes(source)
    and layout.is_sound(shape)
    and layout.fits(shape)
    and is_written(source, shape, layout, file)
}

// What `spells` says of a slice of the file, by positions in the whole file.
spec fn spells_at(
  file: [u8],
  start: Int,
  contents: Table,
  offsets: [Int],
  is_promoted: Bool,
) -> Bool {
  start + contents.size <= file.size
    and offsets.size == contents.links.size
    and every run in contents.runs { has_bytes(file, start + run.at, run.bytes) }
    and every i, link in contents.links {
      number_at(file, start + link.at, link.end() - link.at) == offsets[i]
    }
    and spells_type_at(file, start, contents, is_promoted)
}

spec fn spells_type_at(file: [u8], start: Int, contents: Table, is_promoted: Bool) -> Bool {
  type_field = contents.type_field else return true
  number_at(file, start + type_field.at, 2) == Int(type_field.value(is_promoted))
}

proof fn piece_is_in_file(source: Font, shape: Shape, layout: Layout, file: [u8], index: Int) {
  require is_written(source, shape, layout, file) and 0 <= index < layout.pieces.size
  claim shape.tables(source).get(layout.node_at(index)) is some(contents)
    and spells_at(
      file,
      layout.start_at(index),
      contents,
      offsets_of(shape, layout, index),
      layout.is_promoted(index),
    )

  // The piece's slice spells its table, so all that's left is to shift the positions.
  prove has_piece(source, shape, layout, file, index)
}

// A reader doesn't take a table for a stub.
proof fn table_lacks_tag(file: [u8], start: Int, contents: Table, is_promoted: Bool, tag: [u8]) {
  require contents.opens_unlike(tag) and spells_type_at(file, start, contents, is_promoted)
  require every run in contents.runs { has_bytes(file, start + run.at, run.bytes) }
  claim not has_bytes(file, start, tag)
}

// A reader finds a stub's tag, and then the offset to the next piece of its target.
proof fn stub_reads_back(
  source: Font,
  shape: Shape,
  layout: Layout,
  file: [u8],
  index: Int,
  target: Int,
  tag: [u8],
) {
  require is_packed(source, shape, layout, file)
  require shape.tables(source).get(layout.node_at(index)) is some(stub)
    and is_stub_for(stub, target, tag)

  spec start = layout.start_at(index)
  spec to = layout.next_index(target, index + 1)
  claim to < layout.pieces.size and has_bytes(file, start, tag)
  claim number_at(file, start + tag.size, 4) == layout.start_at(to) - start

  piece_is_in_file(source, shape, layout, file, index)
}

// A reader who follows a link, through a stub, a record or neither, comes to a later piece of its
// target.
proof fn link_reads_back(
  source: Font,
  shape: Shape,
  layout: Layout,
  file: [u8],
  from: Int,
  position: Int,
  link: Link,
) {
  require is_packed(source, shape, layout, file)
  require source.tables.get(layout.node_at(from)) is some(parent)
    and parent.links.get(position) == link
  claim any to in from + 1..layout.pieces.size {
    layout.node_at(to) == link.target
      and verify.destination(
        file,
        layout.start_at(from),
        source.tables[layout.node_at(from)].type_field,
        link,
      ) == layout.start_at(to)
  }

  spec edge = shape.links(layout.node_at(from))[position]
  spec near = layout.follow(from, edge)
  prove stands_for(
    edge,
    link,
    source.tables[layout.node_at(from)].type_field,
    shape.tables(source),
    shape.table_count,
  )
  piece_is_in_file(source, shape, layout, file, from)
  if source.tables[layout.node_at(from)].type_field is some(type_field) {
    prove layout.is_promoted(from) == layout.calls_for_promotion(shape, from)
    if layout.is_promoted(from) {
      stub_reads_back(source, shape, layout, file, near, link.target, type_field.record_tag())
    }
  } else if link.tag is some(tag) {
    if layout.node_at(near) == link.target {
      piece_is_in_file(source, shape, layout, file, near)
      table_lacks_tag(
        file,
        layout.start_at(near),
        source.tables[link.target],
        layout.is_promoted(near),
        tag,
      )
    } else {
      stub_reads_back(source, shape, layout, file, near, link.target, tag)
    }
  }
}

proof fn table_reads_back(
  source: Font,
  shape: Shape,
  layout: Layout,
  file: [u8],
  placements: [Placement],
  index: Int,
) {
  require is_packed(source, shape, layout, file)
    and are_placements_of(shape, layout.pieces, placements)
  require 0 <= layout.node_at(index) < shape.table_count

  spec piece = layout.pieces[index]
  claim verify.is_placed(source, file, Placement { id: piece.node, start: piece.start }, placements)

  spec wanted = source.tables[piece.node]
  piece_is_in_file(source, shape, layout, file, index)
  prove every to in index + 1..layout.pieces.size {
    piece.start + wanted.size <= layout.start_at(to) <= file.size
  }

  prove every position, link in wanted.links {
    verify.destination(file, piece.start, wanted.type_field, link) is some(next)
      and piece.start < piece.start + wanted.size <= next <= file.size
      and is_listed(placements, link.target, next)
  } by {
    link_reads_back(source, shape, layout, file, index, position, link)
  }
}
