// Makes plain again the lookups that don't need to be promoted.
part of layout

// Returns the indexes of promoted pieces that can be made plain, one after another. Each may free
// just enough for the next, and a pass over the whole layout for each would take quadratic time.
fn Layout.spare_promotions(self, shape: Shape) -> Set<Size> {
  proved require @is_sound(shape)
  claim if result.is_empty() { @needs_its_promotions(shape) }

  promotions = @promotions(shape)
  var spare = Set<Size>()
  for promotion in promotions {
    prove @bears_out(shape, promotion)
    if promotion.offset_if_plain <= Width.short.reach { spare.add(promotion.index) }
  }

  if not spare.is_empty() { spare.extend(@spare_in_turn(promotions)) }
  spare
}

// Returns the indexes of the promoted pieces that only become spare as others are made plain.
fn Layout.spare_in_turn(self, promotions: [Promotion]) -> List<Size> {
  // These go by positions in `promotions`. `users` has those that use the record at each start.
  var excesses = promotions.map(each => each.offset_if_plain - Width.short.reach)
  var users = Map<Size, Set<Int>>(), ready = List<Int>(), found = List<Size>()
  for number, promotion in promotions {
    for record in promotion.records { users.get_or_insert(record, Set()).add(number) }
    if excesses[number] <= 0 { ready.push(number) }
  }

  starts = promotions.map(each => @pieces[each.index].start)
  while ready.pop() is some(number) {
    for record in Set.of(promotions[number].records) {
      edit left = users.get(record) else panic("each record's users were listed")
      left.swap_remove(number)
      if left.size > 1 { continue }

      // A record's last user can count on losing it. Once it's gone, so can each lookup that has it
      // in reach, since that puts it before the lookup's furthest target.
      (first, end) = if left.keys() is [last] {
        (last, last + 1)
      } else {
        (
          starts.partition_point(start => start + Width.short.reach < record),
          starts.partition_point(start => start < record),
        )
      }

      for other in first..end {
        if 0 < excesses[other] <= record_size {
          ready.push(other)
          found.push(promotions[other].index)
        }

        excesses[other] -= record_size
      }
    }
  }

  found
}

// Returns the nodes of the pieces that links would still lead to, if the lookups at these indexes
// were plain. No other link moves, since it could start to use a record whose bytes they count on
// losing.
fn Layout.nodes_if_plain(self, shape: Shape, lookups: Set<Size>) -> List<NodeId> {
  proved require @is_sound(shape)
  claim shape.points_forward(result)

  twins = @next_twins(shape)
  var next_starts = @first_starts(shape)
  var is_wanted = List.filled(shape.node_count(), false), kept = List<NodeId>()
  is_wanted[font.root] = true
  for index, piece in @pieces {
    invariant @has_next_starts(index, next_starts)

    // The root is kept first.
    invariant (kept.first() else font.root) == font.root
    invariant if kept.is_empty() {
      every node, wanted in is_wanted { wanted == (node == font.root) }
    }

    // No link loses its target.
    invariant every node, wanted in is_wanted {
      if wanted { @next_index(node, index) < @pieces.size }
    }

    invariant every done, node in kept {
      every edge in shape.links(node) {
        comes_after(kept, done, edge.target) or is_on_its_way(shape, is_wanted, edge.target)
      }
    }

    next_starts[piece.node] = twins[index].map(twin => @pieces[twin].start)
    if not is_wanted[piece.node] { continue }

    kept.push(piece.node)
    is_wanted[piece.node] = false
    spec others = is_wanted
    edges = shape.edges_of(piece.node)
    for link, edge in edges {
      invariant every node, wanted in is_wanted {
        if wanted { @next_index(node, index + 1) < @pieces.size } else { not others[node] }
      }

      invariant every done in 0..link { is_on_its_way(shape, is_wanted, edges[done].target) }

      node = if lookups.has(index) {
        edge.target
      } else {
        @destination(index, edge, next_starts).node
      }

      is_wanted[node] = true
    }
  }

  kept
}

// Whether the target is wanted, or a node such as a record that leads to it.
spec fn is_on_its_way(shape: Shape, is_wanted: [Bool], target: Int) -> Bool {
  any node, wanted in is_wanted { wanted and (node == target or shape.links_to(node, target)) }
}
