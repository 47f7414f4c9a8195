// Packs a font's parts one by one. A table has parts if its links are all long, and no table can be
// reached from two of their targets. Each part is a target and all below it, and may have parts
// too.
import ./font
import ./shape { NodeId, Shape }

// The search may pack a part whole though it fails on one inside it. So the parts around a failure
// are tried too, but only this many, or giving up on a deep font would take quadratic time.
const max_levels = 32

// Returns the root and its parts end to end, which fits. That's none if it has no parts, or one
// can't be packed, or they come to 4 GiB. `pack` returns an order that fits the shape that it's
// given, and `parents_first` has each table once, after its parents.
pub fn find_order(
  shape: Shape,
  parents_first: [NodeId],
  pack: fn(Shape) -> List<NodeId>?,
) -> List<NodeId>? {
  parts = Parts { shape, heads: find_heads(shape, parents_first) }
  if parts.heads[font.root].is_empty() { return none }

  var order: List<NodeId> = [font.root], bytes = shape.sizes[font.root]
  for head in parts.heads[font.root] {
    placed = try (parts.pack_whole(head, pack) else parts.pack_from_within(head, pack))
    for node in placed { bytes += shape.sizes[node] }
    if bytes > font.Width.long.reach { return none }
    order.extend(placed)
  }

  order
}

// `heads` has the first table of each of a table's parts.
type Parts { shape: read Shape, heads: List<List<NodeId>> }

fn Parts.pack_whole(self, head: NodeId, pack: fn(Shape) -> List<NodeId>?) -> List<NodeId>? {
  if @only_wraps(head) { return none }
  nodes = @shape.nodes_from(head)
  (try pack(@shape.with_just(nodes))).map(number => nodes[number])
}

// Searching a table that has just one part would only repeat the search of that part.
fn Parts.only_wraps(self, head: NodeId) -> Bool { @heads[head].size == 1 }

// A part that's being packed: where it starts in the order, and how many of its own were begun.
data Open { head: NodeId, start: Size, begun: Size = 0 }

// Packs the innermost parts of one that couldn't be packed whole. They may be nested too deep for
// recursion.
fn Parts.pack_from_within(self, head: NodeId, pack: fn(Shape) -> List<NodeId>?) -> List<NodeId>? {
  var order: List<NodeId> = [head], path: List<Open> = [Open { head, start: 0 }]
  while path.last() is some(open) {
    heads = @heads[open.head]
    if heads.is_empty() {
      (start, placed) = try @pack_nearest(edit path, pack)
      order.truncate(start)
      order.extend(placed)
    } else if heads.get(open.begun) is some(next) {
      path[path.size - 1].begun += 1
      path.push(Open { head: next, start: order.size })
      order.push(next)
    } else {
      path.pop()
    }
  }

  order
}

// Takes parts off the end of the path until one packs whole, and returns its start and its order.
fn Parts.pack_nearest(
  self,
  edit path: List<Open>,
  pack: fn(Shape) -> List<NodeId>?,
) -> (Size, List<NodeId>)? {
  var levels = 0
  while levels <= max_levels and path.size > 1 and path.pop() is some(open) {
    if @pack_whole(open.head, pack) is some(placed) { return (open.start, placed) }
    if not @only_wraps(open.head) { levels += 1 }
  }

  none
}

// The answer only holds for the root and the heads of parts, where no link comes in from outside.
fn find_heads(shape: Shape, parents_first: [NodeId]) -> List<List<NodeId>> {
  visits = visit_depth_first(shape)

  // Two targets share a table just if one was first reached from elsewhere, or leads to a table
  // that was visited before it.
  var earliest = visits.map(visit => visit.number)
  var heads = List.filled(shape.table_count, List<NodeId>())
  for node in reverse parents_first {
    edges = shape.edges_of(node)
    for edge in edges { earliest[node] = min(earliest[node], earliest[edge.target]) }
    has_parts = edges.all(edge => {
      edge.width is :long
        and visits[edge.target] == Visit { number: earliest[edge.target], from: node }
    })

    if has_parts { heads[node] = Set.of(edges.map(edge => edge.target)).keys() }
  }

  heads
}

// When a table was first reached, counting from 1, and by which parent.
data Visit { number: Int, from: NodeId }

fn visit_depth_first(shape: Shape) -> List<Visit> {
  var visits = List.filled(shape.table_count, Visit { number: 0, from: font.root }), count = 0
  var unread: List<(NodeId, NodeId)> = [(font.root, font.root)]
  while unread.pop() is some((from, node)) {
    if visits[node].number > 0 { continue }
    count += 1
    visits[node] = Visit { number: count, from }
    for edge in shape.edges_of(node) { unread.push((node, edge.target)) }
  }

  visits
}
