import ./order
import ./samples { names, sample }

test "going depth first stops in time for the siblings" {
  source = sample(
    "r 6 a b c; a 4 a1 a2; b 4 b1 b2; c 4 c1 c2; "
      + "a1 20000; a2 20000; b1 20000; b2 20000; c1 20000; c2 20000"
  )

  shape = Shape.of(source)
  placed = depth_first(shape, shape.weights(order.by_distance(shape)), no_copies)
  expect names(source, shape, placed) == "r a a1 a2 b b1 c c1 c2 b2"
}

test "copying stops at the allowance" {
  shape = Shape.of(sample("r 12 a= b= c=; a 60000 s; b 60000 s; c 60000 s; s 9"))
  (bytes, tables_and_links, copies) = each((18, 2, 2), (17, 2, 1), (18, 1, 1), (8, 2, 0))
  placed = depth_first(shape, shape.sizes, Allowance { bytes, tables_and_links })
  expect placed.size == 5 + copies
}

test "copying stops after so many late pieces, but only if they're in a row" {
  shape = Shape.of(sample("r 12 a= b= c=; a 70000 s t; b 70000 s t; c 70000 s t; s 1; t 1"))
  (late_in_a_row, copies) = each((1, 1), (2, 2), (3, 4))
  allowance = Allowance { bytes: 99, tables_and_links: 99, late_in_a_row }
  expect depth_first(shape, shape.sizes, allowance).size == 6 + copies
}
