// The shape that a table and all below it would have as a font of their own.
part of shape

// Returns the nodes in the order that such a font would number them, since that breaks ties in the
// search: the head, the other tables as in the input, and then the stubs as they're met.
pub fn Shape.nodes_from(self, head: NodeId) -> List<NodeId> {
  var unread: List<NodeId> = [head], below = Set<NodeId>()
  while unread.pop() is some(node) {
    for edge in @edges_of(node) {
      if below.add(edge.target) { unread.push(edge.target) }
    }
  }

  tables = [head] + below.keys().sorted()
  stubs = tables.flat_map(node => @edges_of(node).filter_map(edge => edge.stub))
  tables + Set.of(stubs).keys()
}

// `nodes` come from `nodes_from`, and are numbered by their positions there.
pub fn Shape.with_just(self, nodes: [NodeId]) -> Shape {
  stubs = nodes.filter(node => @is_stub(node)).map(node => copy @stubs[node - @table_count])
  table_count = nodes.size - stubs.size
  var numbers = Map<NodeId, NodeId>()
  for number, node in nodes {
    invariant are_positions(numbers, nodes)
    invariant every done in 0..number { @is_stub(nodes[done]) == (done >= table_count) }

    if @is_stub(node) != (number >= table_count) { panic("the stubs come last") }
    numbers[node] = NodeId(number)
  }

  var built = Nodes {}, is_linked = List.filled(nodes.size, false)
  for number, node in nodes {
    invariant built.sizes.size == number and every done in 0..number {
      built.sizes[done] == @sizes.get(nodes[done])
        and are_renumbered(built.edge_lists[done], @links(nodes[done]), numbers)
    }

    invariant every child in 0..nodes.size {
      if is_linked[child] {
        any parent in 0..table_count { has_edge(built.edge_lists, parent, child) }
      }
    }

    edges = renumbered(@edges_of(node), numbers)
    built.add(@sizes[node], edges)
    if @is_stub(node) { continue }
    for edge in edges { is_linked[edge.target] = true }
  }

  if is_linked[1..table_count].has(false) { panic("the head leads to the other tables") }
  built.into_shape(stubs, proof_only(nodes.map(node => @depth(node))))
}

spec fn are_positions(numbers: Map<NodeId, NodeId>, nodes: [NodeId]) -> Bool {
  every node, number in numbers { nodes.get(number) == node }
}

spec fn are_renumbered(edges: [Edge], before: [Edge], numbers: Map<NodeId, NodeId>) -> Bool {
  edges.size == before.size and every i, edge in edges {
    numbers.get(before[i].target) == edge.target
      and if edge.stub is some(stub) { before[i].stub is some(was) and numbers.get(was) == stub }
  }
}

fn renumbered(edges: [Edge], numbers: Map<NodeId, NodeId>) -> List<Edge> {
  claim are_renumbered(result, edges, numbers)

  edges.map(edge => Edge {
    ..edge,
    target: number_of(edge.target, numbers),
    stub: edge.stub.map(stub => number_of(stub, numbers)),
  })
}

fn number_of(node: NodeId, numbers: Map<NodeId, NodeId>) -> NodeId {
  numbers.get(node) else panic("all that the nodes lead to is among them")
}
