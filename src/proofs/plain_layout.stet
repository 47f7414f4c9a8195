// Why a layout that has each table once, and fits, is written with no copy and no stub.
part of unrepaired

proof fn has_just_the_tables(source: Font, shape: Shape, order: [TableId]) {
  require shape.describes(source) and has_each_once(shape, order)
  claim every id in order { id < source.tables.size }
  claim start_of(source, order, order.size) == source.tables.sum(each => each.size)

  spec ids = order.map(id => Int(id))
  spec all = range_list(0, source.tables.size)
  prove every id in ids { all.get(id) == id }
  same_members_once(ids, all)
  prove every count in 0..order.size + 1 {
    start_of(source, order, count) == ids[..count].sum(id => source.tables.get(id)?.size else 0)
  }
}

proof fn same_members_once(a: [Int], b: [Int]) {
  require every x in a { b.has(x) } and every x in b { a.has(x) }
  require has_no_repeat(a) and has_no_repeat(b)
  claim is_permutation(a, b)
}

spec fn has_no_repeat(xs: [Int]) -> Bool {
  every j in 0..xs.size {
    every i in 0..j { xs[i] != xs[j] }
  }
}

proof fn starts_agree(source: Font, shape: Shape, order: [TableId], layout: Layout) {
  require is_layout_of(source, shape, order, layout)
  claim every index in 0..order.size + 1 {
    layout.start_at(index) == start_of(source, order, index)
  }

  has_just_the_tables(source, shape, order)
}

proof fn links_go_straight(
  source: Font,
  shape: Shape,
  order: [TableId],
  layout: Layout,
  from: Int,
) {
  require is_layout_of(source, shape, order, layout)
    and fits(source, order)
    and 0 <= from < order.size
  claim every edge in shape.links(layout.node_at(from)) { layout.reaches(from, edge) }
  claim not layout.is_promoted(from)
  claim offsets_of(shape, layout, from)
    == source.tables[order[from]].links.map(link => offset_of(source, order, from, link))

  starts_agree(source, shape, order, layout)
  spec edges = shape.links(order[from])
  prove every edge in edges {
    layout.next_index(edge.target, from + 1) == position_of(order, edge.target)
  }

  prove every i, link in source.tables[order[from]].links {
    layout.is_in_reach(from, edges[i], position_of(order, link.target))
  }

  prove not layout.calls_for_promotion(shape, from)
  prove every i, link in source.tables[order[from]].links {
    layout.follow(from, edges[i]) == position_of(order, link.target)
  }
}

proof fn file_is_plain(source: Font, shape: Shape, order: [TableId], layout: Layout, file: [u8]) {
  require is_layout_of(source, shape, order, layout)
    and fits(source, order)
    and is_written(source, shape, layout, file)
  claim is_file(source, order, file)

  has_just_the_tables(source, shape, order)
  starts_agree(source, shape, order, layout)
  prove every index in 0..order.size { has_table(source, order, file, index) } by {
    links_go_straight(source, shape, order, layout, index)
  }
}
