// What it means to pack a font with no repair, in terms of just its tables, an order that has each
// of them once, and the file. This is only for claims.
part proofs/plain_layout

import ./font { Font, Link, TableId, position_of }
import ./layout { Layout }
import ./order { has_each_once }
import ./shape { Shape }
import ./write { has_piece, is_written, offsets_of, spells }

spec fn start_of(source: Font, order: [TableId], index: Int) -> Int {
  decreases max(index, 0)
  claim result >= 0

  if not 0 < index <= order.size { return 0 }
  start_of(source, order, index - 1) + (source.tables.get(order[index - 1])?.size else 0)
}

spec fn offset_of(source: Font, order: [TableId], from: Int, link: Link) -> Int {
  start_of(source, order, position_of(order, link.target)) - start_of(source, order, from)
}

// Whether each link's field can hold its offset, with the tables end to end in this order.
pub spec fn fits(source: Font, order: [TableId]) -> Bool {
  opaque

  every index, id in order {
    source.tables.get(id) is some(parent)
      and every link in parent.links { link.width.can_hold(offset_of(source, order, index, link)) }
  }
}

// Whether the file is the tables end to end in this order, each lookup is plain, each offset leads
// straight to its table, and there's not a byte more than the tables add up to.
pub spec fn is_file(source: Font, order: [TableId], file: [u8]) -> Bool {
  opaque

  file.size == source.tables.sum(each => each.size)
    and every index in 0..order.size { has_table(source, order, file, index) }
}

spec fn has_table(source: Font, order: [TableId], file: [u8], index: Int) -> Bool {
  id = order.get(index) else return false
  contents = source.tables.get(id) else return false
  (start, end) = (start_of(source, order, index), start_of(source, order, index + 1))
  offsets = contents.links.map(link => offset_of(source, order, index, link))
  start <= end <= file.size and spells(file[start..end], contents, offsets, is_promoted: false)
}

// If such an order fits, so does its layout, and writing that makes no copy and no stub.
pub proof fn layout_is_plain(source: Font, shape: Shape, order: [TableId], layout: Layout) {
  require is_layout_of(source, shape, order, layout) and fits(source, order)
  claim layout.fits(shape)
  claim every file: List<u8> {
    if is_written(source, shape, layout, file) { is_file(source, order, file) }
  } by {
    file_is_plain(source, shape, order, layout, file)
  }

  prove every index in 0..order.size {
    every edge in shape.links(layout.node_at(index)) { layout.reaches(index, edge) }
  } by {
    links_go_straight(source, shape, order, layout, index)
  }
}

// Such an order has no extension record, so whether it fits or not, every lookup is plain.
pub proof fn nothing_is_promoted(source: Font, shape: Shape, order: [TableId], layout: Layout) {
  require is_layout_of(source, shape, order, layout)
  claim every index in 0..layout.pieces.size { not layout.is_promoted(index) }

  has_just_the_tables(source, shape, order)
  prove every index in 0..layout.pieces.size {
    every edge in shape.links(layout.node_at(index)) {
      if edge.stub is some(record) {
        record >= shape.table_count and not layout.reaches_next(index, edge, record)
      }
    }
  }
}

pub spec fn is_layout_of(source: Font, shape: Shape, order: [TableId], layout: Layout) -> Bool {
  shape.describes(source)
    and has_each_once(shape, order)
    and layout.is_sound(shape)
    and layout.has_order(order)
}
