// A font as the search sees it: sizes and links, in flat lists.
import ./font { Font, Table, TableId, Width }

// The first nodes are the font's tables, under the same numbers. The rest are the stubs that a
// layout may use, one for each target and tag.
pub type NodeId = u32

pub data Edge { target: NodeId, width: Width, stub: NodeId? = none }

pub type Shape {
  pub readonly sizes: List<Size> = [],
  pub readonly edges: List<Edge> = [],  // Each node's are together, in the order of its links.
  edge_starts: List<u32> = [0],
  pub readonly table_count: Size,
  stubs: Frozen<List<Table>> = Frozen.of([]),
}

pub fn Shape.of(source: Font) -> Shape {
  var shape = Shape { table_count: source.tables.size }
  var stub_ids = Map<(TableId, List<u8>), NodeId>()
  for parent in source.tables {
    for link in parent.links {
      var edge = Edge { target: link.target, width: link.width }
      if link.tag is some(tag) {
        unused_id = NodeId(shape.table_count + stub_ids.size)
        edge.stub = stub_ids.get_or_insert((link.target, tag), unused_id)
      }

      shape.edges.push(edge)
    }

    shape.end_node(parent.size)
  }

  var stubs = List<Table>()
  for (target, tag), _ in stub_ids {
    var stub = Table("stub({source.tables[target].name})")
    stub.add_bytes(tag)
    stub.add_link(:long, target)
    shape.edges.push(Edge { target, width: :long })
    shape.end_node(stub.size)
    stubs.push(stub)
  }

  shape.stubs = Frozen.of(stubs)
  shape
}

// A shape with no stubs. `edges` has a list for each node.
pub fn Shape.of_nodes(sizes: [Size], edges: [List<Edge>]) -> Shape {
  var shape = Shape { table_count: sizes.size }
  for node, size in sizes {
    shape.edges.extend(edges[node])
    shape.end_node(size)
  }

  shape
}

fn Shape.end_node(edit self, size: Size) {
  @sizes.push(size)
  @edge_starts.push(u32(@edges.size))
}

pub fn Shape.node_count(self) -> Size { @sizes.size }

pub fn Shape.edges_of(self, node: NodeId) -> [Edge] {
  @edges[@edge_starts[node]..@edge_starts[node + 1]]
}

pub fn Shape.is_stub(self, node: NodeId) -> Bool { node >= @table_count }

pub fn Shape.contents(self, source: Font, node: NodeId) -> read Table {
  if @is_stub(node) { @stubs[node - @table_count] } else { source.tables[node] }
}

// Returns the shape in which the edges at these positions lead to their stubs.
pub fn Shape.widened(self, positions: [Int]) -> Shape {
  var shape = copy self
  for position in positions {
    edit edge = shape.edges[position]
    edge.target = edge.stub else panic("only a link that has a tag is widened")
  }

  shape
}

// Returns how many edges lead to each node, leaving out those of stubs that aren't in use.
pub fn Shape.parent_counts(self) -> List<u32> {
  var counts = List.filled(@node_count(), u32(0))
  for index in 0..@node_count() {
    node = NodeId(index)
    if @is_stub(node) and counts[node] == 0 { continue }
    for edge in @edges_of(node) { counts[edge.target] += 1 }
  }

  counts
}

// Returns roughly how many bytes have to stay close behind each node: its own, and all that its
// short offsets lead to. `order` has parents before children. A shared table counts once for each
// path to it, which can double at every level, so a weight stops growing at a long offset's reach.
pub fn Shape.weights(self, order: [NodeId]) -> List<Size> {
  var weights = copy @sizes
  for node in reverse order {
    for edge in @edges_of(node) {
      if edge.width is :short {
        weights[node] = min(weights[node] + weights[edge.target], Width.long.reach)
      }
    }
  }

  weights
}
