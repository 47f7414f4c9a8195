import random
import splitmix

// The plain version: a list of the queued nodes and their deadlines, which is sorted after each
// step.
test "the queue agrees with a sorted list" (seed: u32) {
  var rng = random.new(seed)
  sizes = List<Size>.filled_by(24, _ => rng.below(20))
  var queue = Deadlines(sizes), plain = List<(NodeId, Size)>()
  for _ in 0..80 {
    node = NodeId(rng.below(sizes.size))
    if rng.chance(0.6) {
      deadline = rng.below(150)
      queue.add(node, deadline)
      if not plain.any(entry => entry.0 == node) { plain.push((node, deadline)) }
    } else {
      queue.remove(node)
      plain.retain(entry => entry.0 != node)
    }

    plain.sort_by(entry => (entry.1 + sizes[entry.0], entry.0))
    expect queue.most_urgent() == plain.first()?.0
    expect queue.total_size() == plain.sum(entry => sizes[entry.0])

    first = NodeId(rng.below(sizes.size))
    start = rng.below(30)
    var position = start + sizes[first], is_in_time = true
    for (other, deadline) in plain {
      if other == first { break }
      if position > deadline { is_in_time = false }
      position += sizes[other]
    }

    expect queue.has(first) == plain.any(entry => entry.0 == first)
    expect queue.can_go_first(first, start) == is_in_time
  }
}

fn depth(entries: [Entry], tree: NodeId?) -> Int {
  top = tree else return 0
  1 + max(depth(entries, entries[top].left), depth(entries, entries[top].right))
}

test "the queue stays shallow, even if the deadlines follow a hash of the nodes" {
  nodes = List.filled_by(1000, number => NodeId(number)).sorted_by(node => splitmix.mix(node))
  var queue = Deadlines(List<Size>.filled(nodes.size, 1))
  for deadline, node in nodes { queue.add(node, deadline) }
  expect depth(queue.entries, queue.top) <= 20
}
