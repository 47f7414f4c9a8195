// A font as the search sees it: only sizes and links, in flat lists.
import ./font { Font, Width }

// A node is a table, and has the same number as in the font.
pub type NodeId = u32

pub data Edge { target: NodeId, width: Width }

pub type Shape {
  pub readonly sizes: List<Size> = [],
  pub readonly edges: List<Edge> = [],  // Each node's are together, in the order of its links.
  edge_starts: List<u32> = [0],
}

pub fn Shape.of(source: Font) -> Shape {
  var shape = Shape {}
  for parent in source.tables {
    for link in parent.links {
      shape.edges.push(Edge { target: link.target, width: link.width })
    }

    shape.end_node(parent.size)
  }

  shape
}

fn Shape.end_node(edit self, size: Size) {
  @sizes.push(size)
  @edge_starts.push(u32(@edges.size))
}

pub fn Shape.node_count(self) -> Size { @sizes.size }

pub fn Shape.edges_of(self, node: NodeId) -> [Edge] {
  @edges[@edge_starts[node]..@edge_starts[node + 1]]
}

// Returns how many edges lead to each node.
pub fn Shape.parent_counts(self) -> List<u32> {
  var counts = List.filled(@node_count(), u32(0))
  for edge in @edges { counts[edge.target] += 1 }
  counts
}

// Returns roughly how many bytes have to stay close behind each node: its own, and all that its
// short offsets lead to. `order` has parents before children. A shared table counts once for each
// path to it, which can double at every level, so a weight stops growing at a long offset's reach.
pub fn Shape.weights(self, order: [NodeId]) -> List<Size> {
  var weights = copy @sizes
  for node in reverse order {
    for edge in @edges_of(node) {
      if edge.width is :short {
        weights[node] = min(weights[node] + weights[edge.target], Width.long.reach)
      }
    }
  }

  weights
}
