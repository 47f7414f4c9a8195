// A layout that takes no search, in which each group has its own copies of its tables.
//
// A group begins at the root, and at each target of a link that's long or has a stub. It has that
// table, all that can be reached from it by other links, and the stubs that those tables could use.
import ./font { Width }
import ./shape { NodeId, Shape }

// The most that the groups may come to, all together.
const max_bytes = 1 << 32
const max_tables_and_links = 10_000_000

// Returns the groups end to end, which fits, or none if one is longer than a short offset's reach
// or they come to too much. `parents_first` has each table once, after its parents.
pub fn find_order(shape: Shape, parents_first: [NodeId]) -> List<NodeId>? {
  // Stubs rank after all the tables.
  var ranks = List.filled(shape.node_count(), shape.table_count)
  for rank, node in parents_first { ranks[node] = rank }

  var heads = Set<NodeId>.of([font.root]), order = List<NodeId>(), bytes = 0, tables_and_links = 0
  for head in parents_first {
    if not heads.has(head) { continue }
    group = (try members(shape, head, edit heads)).sorted_by(node => ranks[node])
    for node in group {
      bytes += shape.sizes[node]
      if not shape.is_stub(node) { tables_and_links += 1 + shape.edges_of(node).size }
    }

    if bytes > max_bytes or tables_and_links > max_tables_and_links { return none }
    order.extend(group)

    // An empty table at the end of exactly 4 GiB would be one byte too far from the root.
    if head == font.root {
      for edge in shape.edges_of(head) {
        if shape.sizes[edge.target] == 0 { order.push(edge.target) }
      }
    }
  }

  order
}

// Returns the nodes of the group that begins at `head`, unless it's too long. Adds those at which
// other groups begin to `heads`.
fn members(shape: Shape, head: NodeId, edit heads: Set<NodeId>) -> List<NodeId>? {
  var unread: List<NodeId> = [head], found = Set.of(unread), bytes = 0
  while unread.pop() is some(node) {
    bytes += shape.sizes[node]
    if bytes > Width.short.reach { return none }
    for edge in shape.edges_of(node) {
      next = edge.stub else edge.target
      if edge.width is :long { heads.add(next) } else if found.add(next) { unread.push(next) }
    }
  }

  found.keys()
}
