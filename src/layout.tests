import random
import ./font { Font }
import ./parse
import ./samples { borderline_font, describe, marked_names, random_font, sample }
import ./search

fn overflowing_offsets(short_form: Str, order: [NodeId]) -> List<Int> {
  shape = Shape.of(sample(short_form))
  Layout.of(shape, order).overflows(shape).map(route => route.offset())
}

test "a short offset reaches 65,535 bytes from the start of its table" {
  expect overflowing_offsets("r 4 a b; a 65531; b 1", [0, 1, 2]) == []
  expect overflowing_offsets("r 4 a b; a 65532; b 1", [0, 1, 2]) == [65536]
  expect overflowing_offsets("r 6 a b=; a 65532; b 1", [0, 1, 2]) == []
}

test "a link leads to the next piece of its target" {
  shared = "r 4 a b; a 10 s; b 65000 s; s 600"
  expect overflowing_offsets(shared, [0, 1, 3, 2, 3]) == []
  expect overflowing_offsets(shared, [0, 2, 1, 3]) == []
  expect overflowing_offsets("r 4 a b; a 1000 s; b 65000 s; s 600", [0, 1, 2, 3]) == [66000]
}

test "pruning removes a spare copy, and then what only that copy needed" {
  shape = Shape.of(sample("r 4 s a; a 65532 s; s 30000 t; t 1"))
  expect Layout.of(shape, [0, 2, 3, 1, 2, 3]).pruned(shape).pieces.size == 6

  smaller = Shape.of(sample("r 4 s a; a 30000 s; s 30000 t; t 1"))
  expect Layout.of(smaller, [0, 2, 3, 1, 2, 3]).pruned(smaller) == Layout.of(smaller, [0, 1, 2, 3])
}

test "a copy is dropped exactly when its link can reach the original without it" {
  (offset, piece_count) = each((65535, 3), (65536, 4))
  shape = Shape.of(sample("r 4 s a; a {offset - 4} s; s 1"))
  expect Layout.of(shape, [0, 2, 1, 2]).pruned(shape).pieces.size == piece_count
}

test "a stub is dropped exactly when its link can reach the table without it" {
  (offset, piece_count) = each((65535, 3), (65536, 4))
  shape = Shape.of(sample("r 4 a b?; a {offset - 4}; b 1"))
  expect Layout.of(shape, [0, 3, 1, 2]).pruned(shape).pieces.size == piece_count
}

test "a copy is dropped if its link can go through a stub that's there anyway" {
  shape = Shape.of(sample("r 4 s? a; a 4 s? b; b 65500 c; c 40000 s; s 9"))
  expect Layout.of(shape, [0, 4, 1, 5, 2, 3, 4]).pruned(shape)
    == Layout.of(shape, [0, 1, 5, 2, 3, 4])
}

// Whether the root is first, and each link has its target or its stub after it and in reach.
fn plainly_fits(shape: Shape, order: [NodeId]) -> Bool {
  for from, parent in order {
    for edge in shape.edges_of(parent) {
      to = order[from + 1..].find_where(node => node == edge.target or node == edge.stub)
        else return false
      offset = order[from..from + 1 + to].sum(node => shape.sizes[node])
      if offset >= 1 << (8 * edge.width.size) { return false }
    }
  }

  order.first() == 0
}

fn expect_every_piece_is_needed(shape: Shape, layout: Layout) {
  order = layout.pieces.map(piece => piece.node)
  expect plainly_fits(shape, order)
  for index in 0..order.size {
    expect not plainly_fits(shape, order[..index] + order[index + 1..])
  }
}

// Checks the layout that the search finds, and then what's left of it after adding copies and stubs
// wherever there's room, and pruning. A long tag makes a stub's own size matter more often.
fn check_pruning(seed: Int) {
  var rng = random.new(seed)
  tag = "ff".repeat([2, 2000, 15_000][rng.below(3)])
  description = describe(random_font(seed, max_tables: 14)).replace("wide ffff", "wide {tag}")
  shape = Shape.of(parse.parse(description))
  found = search.find_layout(shape) catch _ { return }
  expect_every_piece_is_needed(shape, found.layout)

  var order = found.layout.pieces.map(piece => piece.node)
  for _ in 0..60 {
    index = 1 + rng.below(order.size)
    order.insert(index, NodeId(rng.below(shape.node_count())))
    if not plainly_fits(shape, order) { order.remove(index) }
  }

  expect_every_piece_is_needed(shape, Layout.of(shape, order).pruned(shape))
}

test "a pruned layout fits, and wouldn't without any one of its pieces" (seed: u32) {
  set_time_limit(120s)
  for next in 0..10 { check_pruning(Int(seed) + next) }
}

// Lays out the pieces that have these names. Of two nodes with one name, it takes the first.
fn laid_out(source: Font, shape: Shape, names: Str) -> Layout {
  nodes = List.filled_by(shape.node_count(), node => NodeId(node))
  order = names.words().map(name => {
    nodes.first_where(node => shape.contents(source, node).name == name) else panic("it's a node")
  })

  Layout.of(shape, order)
}

fn promoting(short_form: Str, names: Str) -> Text {
  source = sample(short_form)
  shape = Shape.of(source)
  marked_names(source, shape, laid_out(source, shape, names))
}

test "a lookup is promoted exactly when a target is out of reach, and no record is" {
  order = "k extension(a) extension(b) a b"
  expect promoting("k:2 6 a b; a 65513; b 0", order) == order
  expect promoting("k:2 6 a b; a 65514; b 0", order) == "k! extension(a) extension(b) a b"
  expect promoting("k:2 65527 a b; a 1; b 0", order) == "k! extension(a) extension(b) a b"
  expect promoting("k:2 65528 a b; a 1; b 0", order) == "overflows"
}

test "a lookup can't use a record for just its far link" {
  expect promoting("k:2 6 a b; a 70000; b 1", "k extension(b) a b") == "overflows"
}

test "each copy of a lookup is plain or promoted by itself" {
  expect promoting("r 6 k a=; a 70000 k=; k:2 4 s; s 9", "r k extension(s) a k s")
    == "r k! extension(s) a k s"
}

test "lookups share a record only if they have the same type" {
  (lookup_type, expected) = each((2, "r k! l! extension(s) a s"), (3, "overflows"))
  short_form = "r 6 k l a; k:2 4 s; l:{lookup_type} 4 s; a 70000; s 9"
  expect promoting(short_form, "r k l extension(s) a s") == expected
}

fn pruning(short_form: Str, names: Str) -> Text {
  source = sample(short_form)
  shape = Shape.of(source)
  marked_names(source, shape, laid_out(source, shape, names).pruned(shape))
}

test "a lookup is made plain exactly when it would reach without its records" {
  (offset, expected) = each((65535, "k a b"), (65536, "k! extension(a) extension(b) a b"))
  expect pruning("k:2 8 a b b; a {offset - 8}; b 0", "k extension(a) extension(b) a b") == expected
}

test "a record that another lookup needs is counted as staying" {
  (offset, second) = each((65535, "l"), (65536, "l! extension(t)"))
  short_form = "r 8 k l a=; k:2 100 s; l:2 6 s t; a {offset - 15}; s 1; t 1"
  expect pruning(short_form, "r k l extension(t) extension(s) a s t")
    == "r k! {second} extension(s) a s t"
}

test "a record is dropped exactly when its lookup can reach the next one without it" {
  (offset, first) = each((65535, "k!"), (65536, "k! extension(s)"))
  short_form = "r 6 k a=; k:2 4 s; a {offset - 8} l b=; l:2 4 s; b 70000; s 1"
  expect pruning(short_form, "r k extension(s) a l extension(s) b s")
    == "r {first} a l! extension(s) b s"
}

test "one pass finds a whole chain of lookups that each free just enough for the next" {
  // `m` is nearest to `s`, and `l` and `k` are each eight bytes further.
  (offset, count) = each((65535, 3), (65536, 0))
  shape = Shape.of(sample("r 8 k l m a; k:1 8 s; l:2 8 s; m:3 8 s; a {offset - 24}; s 1"))
  expect Layout.of(shape, [0, 1, 2, 3, 6, 7, 8, 4, 5]).spare_promotions(shape).size == count
}

test "a pass of spare promotions finds a lookup that's left as a record's only user" {
  (size, count) = each((8, 2), (9, 1))
  source = sample("r 6 k l a; k:2 {size} s; l:2 6 s t; a 65521; s 1; t 0")
  shape = Shape.of(source)
  layout = laid_out(source, shape, "r k l extension(s) extension(t) t a s")
  expect layout.spare_promotions(shape).size == count
}

test "pruning promotions and repeated records never makes a link overflow" (seed: u32) {
  var rng = random.new(seed)
  source = sample(borderline_font(seed))
  shape = Shape.of(source)
  nodes = List.filled_by(shape.node_count() - 1, i => NodeId(i + 1))
  var records = nodes.filter(node => shape.is_stub(node))
  var mixed = nodes.filter(node => shape.can_promote(node)) + records
  rng.shuffle(edit mixed)
  rng.shuffle(edit records)

  rest = nodes.filter(node => not mixed.has(node))
  layout = Layout.of(shape, [font.root] + mixed + records + rest)
  expect marked_names(source, shape, layout) != "overflows"
  expect marked_names(source, shape, layout.pruned(shape)) != "overflows"
}
