// Chooses the links to try sending through stubs, and the lookups to try promoting.
import ./font { Width }
import ./layout
import ./shape { Edge, NodeId, Shape }

// Edges that go through their stubs together: one that may be widened, or all of a lookup's.
// `first` is a position among the shape's edges, and `weight` is how much is behind them.
pub type Candidate { first: Int, count: Size, weight: Int }

pub fn Candidate.is_lookup(self, shape: Shape) -> Bool { shape.edges[@first].is_in_lookup }

// Returns the candidates with the most behind them first. Where there's no more behind one than its
// stubs would take, copies do as well.
pub fn worth_widening(shape: Shape, weights: [Size]) -> List<Candidate> {
  var candidates = List<Candidate>(), first = 0
  for node in 0..NodeId(shape.table_count) {
    edges = shape.edges_of(node)
    for together in edges.chunks(if shape.can_promote(node) { edges.size } else { 1 }) {
      if weight_to_move(shape, weights, node, together) is some(weight) {
        candidates.push(Candidate { first, count: together.size, weight })
      }

      first += together.size
    }
  }

  candidates.sort_by_int(candidate => -candidate.weight)
  candidates
}

// How much is behind these edges of a node. That's none if it's no more than their stubs would
// take, or if they're a lookup's and it could never reach the last of its records.
fn weight_to_move(shape: Shape, weights: [Size], node: NodeId, edges: [Edge]) -> Int? {
  var counted = Set<NodeId>(), weight = 0, cost = 0
  for edge in edges {
    if edge.stub is some(stub) and counted.add(stub) {
      weight += weights[edge.target]
      cost += shape.sizes[stub]
    }
  }

  last_record = shape.sizes[node] + cost - layout.record_size
  if shape.can_promote(node) and last_record > Width.short.reach { return none }
  if cost < weight { weight } else { none }
}

pub fn widen(shape: Shape, candidates: [Candidate]) -> Shape {
  claim result.widens(shape)

  var positions = List<Int>()
  for candidate in candidates {
    for i in 0..candidate.count { positions.push(candidate.first + i) }
  }

  shape.widened(positions)
}
