import random
import ./samples { random_links, sample }

fn fits(shape: Shape, order: [NodeId]) -> Bool {
  shape.is_forward(order) and Layout.of(shape, order).overflows(shape).is_empty()
}

test "a pair goes exactly when the link to it can reach the original without both" {
  offset = each(65535, 65536)
  shape = Shape.of(sample("r 6 s a=; a {offset - 6} s=; s 30000 t; t 40000"))
  found = drop_spare(shape, Layout.of(shape, [0, 2, 3, 1, 2, 3]))
  expect if offset == 65535 { found == [0, 1, 2, 3] } else { found is none }
}

// The plain version, which lays the file out again without each pair.
fn has_spare_pair(shape: Shape, layout: Layout) -> Bool {
  layout.routes(shape).any(route => {
    rest = layout.pieces.filter(piece => piece != route.from and piece != route.to)
    [route.from, route.to].all(gone => {
      not shape.is_stub(gone.node)
        and rest.any(piece => piece.node == gone.node and piece.start > gone.start)
    }) and fits(shape, rest.map(piece => piece.node))
  })
}

// Starts from a font that fits, and adds copies and stubs wherever there's room. Returns how many
// rounds it then takes to drop the pairs.
fn check_dropping(seed: Int) -> Int {
  var rng = random.new(seed)
  links = random_links(edit rng, 8, [1, 2, 3], ["", "", "?", "="])

  // Fifteen times 4,369 is a short offset's reach, so many links only just fit.
  entries =
    List.filled_by(links.size, id => "t{id} {4369 * rng.between(1, 2)} {links[id].join(" ")}")
  shape = Shape.of(sample(entries.join(";")))
  var order = List.filled_by(links.size, id => NodeId(id)), rounds = 0
  for _ in 0..100 {
    index = 1 + rng.below(order.size)
    order.insert(index, NodeId(1 + rng.below(shape.node_count() - 1)))
    if not fits(shape, order) { order.remove(index) }
  }

  loop {
    layout = Layout.of(shape, order)
    fewer = drop_spare(shape, layout)
    expect (fewer is not none) == has_spare_pair(shape, layout)
    order = fewer else return rounds
    expect fits(shape, order)
    rounds += 1
  }
}

test "pairs go just when some could, and what's left fits" (seed: u32) { _ = check_dropping(seed) }

test "many random layouts take several rounds to drop their pairs" {
  set_time_limit(120s)
  expect List.filled_by(300, seed => check_dropping(seed)).count(rounds => rounds > 1) >= 30
}
