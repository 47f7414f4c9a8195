// A font as the search sees it: sizes and links, in flat lists.
part parents, subshape

import ./font { Font, Link, Table, TableId, TypeField, Width }

// The first nodes are the font's tables, under the same numbers. The rest are the stubs that a
// layout may use, one for each target and tag. An extension record is a kind of stub, whose tag
// comes from its lookup's type.
pub type NodeId = u32

// A lookup's edges go through their stubs all together or not at all.
pub data Edge { target: NodeId, width: Width, stub: NodeId? = none, is_in_lookup: Bool = false }

pub type Shape {
  pub readonly sizes: List<Size>,
  pub readonly edges: List<Edge>,  // Each node's are together, in the order of its links.
  edge_starts: List<u32>,
  pub readonly table_count: Size,
  stubs: Frozen<List<Table>>,
  edge_lists: ProofOnly<List<List<Edge>>>,
  depths: ProofOnly<List<Int>>,
}
  claim 0 < @table_count <= @sizes.size < u32.max_value()
  claim @edge_lists.size == @sizes.size and @depths.size == @sizes.size
  claim flattens(@edge_lists, @edges, @edge_starts)
  claim has_sound_edges(@edge_lists, @sizes, @depths, @table_count)
  claim every id in 1..@table_count { has_parent(@edge_lists, @table_count, id) }

// Each edge leads to a deeper node, so there's no cycle. A stub leads to its link's target.
spec fn has_sound_edges(
  lists: [List<Edge>],
  sizes: [Size],
  depths: [Int],
  table_count: Int,
) -> Bool {
  opaque

  lists.size == sizes.size == depths.size
    and every depth in depths { depth >= 0 }
    and every node, edges in lists {
      every edge in edges {
        sizes[node] > 0
          and edge.target < lists.size
          and depths[node] < depths[edge.target]
          and (node < table_count or (edge.target < table_count and edge.stub is none))
          and if edge.stub is some(stub) {
            table_count <= stub < lists.size
              and depths[node] < depths[stub]
              and (edge.target == stub or has_edge(lists, stub, edge.target))
          }
      }
    }
}

pub spec fn has_edge(lists: [List<Edge>], from: Int, to: Int) -> Bool {
  0 <= from < lists.size and any edge in lists[from] { edge.target == to }
}

// A table is always in use, and a stub is if a table's edge has it as its target.
spec fn is_in_use(lists: [List<Edge>], table_count: Int, node: Int) -> Bool {
  0 <= node < table_count or any parent in 0..table_count { has_edge(lists, parent, node) }
}

spec fn has_parent(lists: [List<Edge>], table_count: Int, node: Int) -> Bool {
  opaque

  any parent in 0..lists.size {
    is_in_use(lists, table_count, parent) and has_edge(lists, parent, node)
  }
}

spec fn flattens(lists: [List<Edge>], edges: [Edge], starts: [u32]) -> Bool {
  opaque

  starts.size == lists.size + 1
    and starts[lists.size] == edges.size
    and every node in 0..lists.size {
      starts[node] <= starts[node + 1] <= edges.size
        and edges[starts[node]..starts[node + 1]] == lists[node]
    }
}

// The shape as proofs read it.
pub spec fn Shape.links(self, node: Int) -> [Edge] {
  if 0 <= node < @edge_lists.size { @edge_lists[node] } else { [] }
}

pub spec fn Shape.size_of(self, node: Int) -> Int { @sizes.get(node) else 0 }

pub spec fn Shape.links_to(self, from: Int, to: Int) -> Bool { has_edge(@edge_lists, from, to) }

pub spec fn Shape.is_used(self, node: Int) -> Bool { is_in_use(@edge_lists, @table_count, node) }

pub spec fn Shape.depth(self, node: Int) -> Int { @depths.get(node) else 0 }

// What each node stands for: the font's tables, and then the stubs.
pub spec fn Shape.tables(self, source: Font) -> [Table] { source.tables + @stubs }

// The shape has the font's sizes and links, and a stub for just the links that may be widened or
// are in a lookup.
pub spec fn Shape.describes(self, source: Font) -> Bool {
  opaque

  tables = @tables(source)
  @table_count == source.tables.size
    and @sizes.size == tables.size
    and every node in 0..tables.size {
      @sizes[node] == tables[node].size
        and @links(node).size == tables[node].links.size
        and every i in 0..tables[node].links.size {
          stands_for(
            @links(node)[i],
            tables[node].links[i],
            tables[node].type_field,
            tables,
            @table_count,
          )
        }
    }
}

pub spec fn stands_for(
  edge: Edge,
  link: Link,
  type_field: TypeField?,
  tables: [Table],
  table_count: Int,
) -> Bool {
  edge.target == link.target
    and link.target < table_count
    and edge.width == link.width
    and edge.is_in_lookup == (type_field is not none)
    and if stub_tag(link, type_field) is some(tag) {
      edge.stub is some(stub)
        and table_count <= stub < tables.size
        and is_stub_for(tables[stub], link.target, tag)
    } else {
      edge.stub is none
    }
}

// The tag of the stub that a link may go through, given its table's type field.
fn stub_tag(link: Link, type_field: TypeField?) -> List<u8>? {
  if type_field is some(field) { field.record_tag() } else { link.tag }
}

// A stub is its tag, and then a long offset to its target.
pub spec fn is_stub_for(stub: Table, target: Int, tag: [u8]) -> Bool {
  opaque

  stub.size == tag.size + 4
    and (tag.size == 0 or (stub.runs is [run] and run.at == 0 and run.bytes == tag))
    and stub.links is [link]
    and link.at == tag.size
    and link.width is :long
    and link.target == target
    and link.tag is none
}

data StubKey { target: TableId, tag: List<u8>, is_record: Bool }

// The stubs that a font needs, numbered from 0 as they're met.
type StubKeys { keys: List<StubKey> = [], numbers: Map<StubKey, Size> = Map() }
  claim every key, number in @numbers { @keys.get(number) == key }

fn StubKeys.number(edit self, key: StubKey) -> Size {
  claim @keys == old @keys or @keys == old @keys + [key]
  claim @keys.get(result) == key

  if @numbers.get(key) is some(number) { return number }
  @numbers[key] = @keys.size
  @keys.push(key)
  @keys.size - 1
}

// Like `stands_for`, while the stubs are only keys.
spec fn are_keyed(edges: [Edge], parent: Table, keys: [StubKey], table_count: Int) -> Bool {
  links = parent.links
  edges.size == links.size and every i in 0..links.size {
    edges[i].target == links[i].target
      and edges[i].width == links[i].width
      and edges[i].is_in_lookup == parent.is_lookup()
      and if stub_tag(links[i], parent.type_field) is some(tag) {
        edges[i].stub is some(stub)
          and keys.get(stub - table_count) is some(key)
          and key.target == links[i].target
          and key.tag == tag
      } else {
        edges[i].stub is none
      }
  }
}

// Fills `edges` with one for each link.
fn find_edges(edit edges: List<Edge>, parent: Table, edit stubs: StubKeys, table_count: Size) {
  proved require every link in parent.links { link.target < table_count }
  proved require every key in stubs.keys { key.target < table_count }
  claim every key in stubs.keys { key.target < table_count }
  claim (old stubs.keys).is_prefix_of(stubs.keys)
  claim are_keyed(edges, parent, stubs.keys, table_count)

  edges.clear()
  for link in parent.links {
    var edge = Edge { target: link.target, width: link.width, is_in_lookup: parent.is_lookup() }
    if stub_tag(link, parent.type_field) is some(tag) {
      key = StubKey { target: link.target, tag, is_record: parent.is_lookup() }
      edge.stub = NodeId(table_count + stubs.number(key))
    }

    edges.push(edge)
  }
}

fn make_stub(source: Font, key: StubKey) -> Table {
  claim is_stub_for(result, key.target, key.tag)

  kind = if key.is_record { "extension" } else { "stub" }
  var stub = Table("{kind}({source.tables[key.target].name})")
  stub.add_bytes(key.tag)
  stub.add_link(:long, key.target)
  stub
}

// A shape's lists, as they're built.
type Nodes {
  sizes: List<Size> = [],
  edges: List<Edge> = [],
  edge_starts: List<u32> = [0],
  edge_lists: ProofOnly<List<List<Edge>>> = proof_only([]),
}
  claim @edge_lists.size == @sizes.size and flattens(@edge_lists, @edges, @edge_starts)

fn Nodes.add(edit self, size: Size, edges: [Edge]) {
  claim @sizes == old @sizes + [size] and @edge_lists == old @edge_lists + [edges]

  @sizes.push(size)
  @edges.extend(edges)
  @edge_starts.push(u32(@edges.size))
  @edge_lists = proof_only(@edge_lists + [edges])
}

fn Nodes.into_shape(take self, take stubs: List<Table>, depths: ProofOnly<List<Int>>) -> Shape {
  require stubs.size < @sizes.size < u32.max_value()
  proved require depths.size == @sizes.size
  proved require has_sound_edges(@edge_lists, @sizes, depths, @sizes.size - stubs.size)
  proved require every id in 1..@sizes.size - stubs.size {
    has_parent(@edge_lists, @sizes.size - stubs.size, id)
  }

  Nodes { sizes, edges, edge_starts, edge_lists } = take self
  Shape {
    table_count: sizes.size - stubs.size,
    sizes,
    edges,
    edge_starts,
    stubs: Frozen.of(stubs),
    edge_lists,
    depths,
  }
}

pub fn Shape.of(source: Font) -> Shape {
  claim result.describes(source)

  tables = source.tables
  var nodes = Nodes {}, needed = StubKeys {}, edges = List<Edge>()
  for id, parent in tables {
    invariant nodes.sizes.size == id and every key in needed.keys { key.target < tables.size }
    invariant every node in 0..id {
      nodes.sizes[node] == tables[node].size
        and are_keyed(nodes.edge_lists[node], tables[node], needed.keys, tables.size)
    }

    find_edges(edit edges, parent, edit needed, tables.size)
    nodes.add(parent.size, edges)
  }

  spec table_nodes = nodes
  var stubs = List<Table>()
  for number, key in needed.keys {
    invariant stubs.size == number and nodes.sizes.size == tables.size + number
    invariant table_nodes.sizes.is_prefix_of(nodes.sizes)
      and table_nodes.edge_lists.is_prefix_of(nodes.edge_lists)
    invariant every i in 0..number {
      is_stub_for(stubs[i], needed.keys[i].target, needed.keys[i].tag)
        and nodes.sizes[tables.size + i] == stubs[i].size
        and nodes.edge_lists[tables.size + i]
          == [Edge { target: needed.keys[i].target, width: :long }]
    }

    stub = make_stub(source, key)
    nodes.add(stub.size, [Edge { target: key.target, width: :long }])
    stubs.push(stub)
  }

  // A stub is just above its target.
  spec depths = source.depths.map(depth => 2 * depth + 1)
    + needed.keys.map(key => 2 * (source.depths.get(key.target) else 0))
  nodes.into_shape(stubs, proof_only(depths))
}

// A shape with no stubs. `edges` has a list for each node.
pub fn Shape.of_nodes(sizes: [Size], edges: [List<Edge>]) -> Shape {
  proved require edges.size == sizes.size
  proved require every node in 0..sizes.size {
    every edge in edges[node] {
      sizes[node] > 0 and node < edge.target < sizes.size and edge.stub is none
    }
  }

  proved require every node in 1..sizes.size {
    any parent in 0..node { has_edge(edges, parent, node) }
  }

  claim result.sizes == sizes and result.table_count == sizes.size
  claim every node in 0..sizes.size { result.links(node) == edges[node] }

  var nodes = Nodes {}
  for node, size in sizes {
    invariant nodes.sizes == sizes[..node] and nodes.edge_lists == edges[..node]

    nodes.add(size, edges[node])
  }

  nodes.into_shape([], proof_only(range_list(0, sizes.size)))
}

pub fn Shape.node_count(self) -> Size { @sizes.size }

pub fn Shape.edges_of(self, node: NodeId) -> [Edge] {
  claim result == @links(node)

  @edges[@edge_starts[node]..@edge_starts[node + 1]]
}

pub fn Shape.is_stub(self, node: NodeId) -> Bool { node >= @table_count }

// Whether the node is a lookup that has links.
pub fn Shape.can_promote(self, node: NodeId) -> Bool {
  @edges_of(node).first()?.is_in_lookup == true
}

pub fn Shape.has_lookups(self) -> Bool { @edges.any(edge => edge.is_in_lookup) }

pub fn Shape.contents(self, source: Font, node: NodeId) -> read Table {
  claim if @table_count == source.tables.size { identical(result, @tables(source)[node]) }

  if @is_stub(node) { @stubs[node - @table_count] } else { source.tables[node] }
}

// Whether this is the other shape, but for some edges that lead to their stubs.
pub spec fn Shape.widens(self, other: Shape) -> Bool {
  opaque

  @sizes == other.sizes
    and @table_count == other.table_count
    and every node in 0..@sizes.size { are_widened(@links(node), other.links(node)) }
}

spec fn are_widened(edges: [Edge], plain: [Edge]) -> Bool {
  edges.size == plain.size and every i in 0..edges.size {
    edges[i].stub == plain[i].stub
      and (edges[i].target == plain[i].target or edges[i].target == plain[i].stub)
  }
}

// Returns the shape in which the edges at these positions lead to their stubs.
pub fn Shape.widened(self, positions: [Int]) -> Shape {
  claim result.widens(self)

  var edges = copy @edges
  for position in positions {
    edit edge = edges[position]
    edge.target = edge.stub else panic("only a `wide` link or a lookup's link is widened")
  }

  spec lists = range_list(0, @sizes.size).map(node => slice_of(edges, @edge_starts, node))
  proof widening_keeps_parents(self, lists)
  Shape { ..self, edge_lists: proof_only(lists), edges }
}

// A table that loses an edge to widening gains the stub as a parent.
proof fn widening_keeps_parents(shape: Shape, lists: [List<Edge>]) {
  require lists.size == shape.sizes.size
  require every node in 0..lists.size { are_widened(lists[node], shape.edge_lists[node]) }
  claim has_sound_edges(lists, shape.sizes, shape.depths, shape.table_count)
  claim every id in 1..shape.table_count { has_parent(lists, shape.table_count, id) }

  prove every node in 0..lists.size {
    if shape.is_used(node) { is_in_use(lists, shape.table_count, node) }
  }

  prove every parent in 0..lists.size {
    every i, edge in shape.edge_lists[parent] {
      if shape.is_used(parent) { has_parent(lists, shape.table_count, edge.target) }
    }
  } by {
    prove has_edge(lists, parent, lists[parent][i].target)
  }
}

spec fn slice_of(edges: [Edge], starts: [u32], node: Int) -> List<Edge> {
  if 0 <= node < starts.size - 1 and starts[node] <= starts[node + 1] <= edges.size {
    edges[starts[node]..starts[node + 1]]
  } else {
    []
  }
}

pub spec fn comes_after(order: [NodeId], index: Int, node: Int) -> Bool {
  any later in 0..order.size { later > index and order[later] == node }
}

// Whether the order begins with the root, and each edge's target comes after it, however far.
pub spec fn Shape.points_forward(self, order: [NodeId]) -> Bool {
  opaque

  order.first() == font.root and every index, node in order {
    every edge in @links(node) { comes_after(order, index, edge.target) }
  }
}

pub fn Shape.is_forward(self, order: [NodeId]) -> Bool {
  claim if result { @points_forward(order) }

  var is_later = List.filled(@node_count(), false)
  for index, node in reverse order {
    invariant every other in 0..is_later.size {
      if is_later[other] { comes_after(order, index - 1, other) }
    }

    if not @edges_of(node).all(edge => is_later[edge.target]) { return false }
    is_later[node] = true
  }

  order.first() == font.root
}

// If a link's stub comes after it, so does its target.
pub proof fn order_suits_both(widened: Shape, plain: Shape, order: [NodeId]) {
  require widened.widens(plain) and widened.points_forward(order)

  about widened.widens(plain), widened.points_forward(order)
  claim plain.points_forward(order)

  prove every index, node in order {
    every i, edge in plain.links(node) { comes_after(order, index, edge.target) }
  } by {
    spec stub = widened.links(node)[i].target
    if stub != edge.target { prove widened.links_to(stub, edge.target) }
  }
}

// Returns roughly how many bytes have to stay close behind each node: its own, and all that its
// short offsets lead to. `order` has parents before children. A shared table counts once for each
// path to it, which can double at every level, so a weight stops growing at a long offset's reach.
pub fn Shape.weights(self, order: [NodeId]) -> List<Size> {
  var weights = copy @sizes
  for node in reverse order {
    for edge in @edges_of(node) {
      if edge.width is :short {
        weights[node] = min(weights[node] + weights[edge.target], Width.long.reach)
      }
    }
  }

  weights
}
