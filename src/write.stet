// Turns a layout that fits into bytes.
import ./font { Font }
import ./layout { Layout }
import ./shape { Shape }
import ./verify { Placement }

pub fn packed_bytes(source: Font, shape: Shape, layout: Layout) -> List<u8> {
  proved require layout.is_sound(shape)

  // Whatever the search did, a reader of these bytes finds the font that was described.
  claim verify.holds(source, result, font.root, 0)

  file = assemble(source, shape, layout)
  placements = layout.pieces
    .filter(piece => not shape.is_stub(piece.node))
    .map(piece => Placement { id: piece.node, start: piece.start })
  if not verify.is_faithful(source, file, placements) { panic("the packed bytes don't read back") }
  file
}

fn assemble(source: Font, shape: Shape, layout: Layout) -> List<u8> {
  proved require layout.is_sound(shape)

  var file = List.filled(layout.size, u8(0))
  for piece in layout.pieces {
    for run in shape.contents(source, piece.node).runs {
      file[piece.start + run.at..][..run.bytes.size].copy_from(run.bytes)
    }
  }

  var next_starts = List<Size?>.filled(shape.node_count(), none)
  for index, from in reverse layout.pieces {
    invariant layout.has_next_starts(index, next_starts)

    edges = shape.edges_of(from.node)
    for position, link in shape.contents(source, from.node).links {
      offset = layout.destination(index, edges[position], next_starts).start - from.start
      match link.width {
        :short => file.store_be16(from.start + link.at, u16(offset))
        :long => file.store_be32(from.start + link.at, u32(offset))
      }
    }

    next_starts[from.node] = from.start
  }

  file
}
