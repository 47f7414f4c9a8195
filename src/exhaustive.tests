import ./order
import ./samples { names, sample }

fn found_order(short_form: Str, max_extras: Size) -> Text? {
  source = sample(short_form)
  shape = Shape.of(source)
  found = try find_order(shape, order.by_distance(shape), max_extras)
  names(source, shape, found)
}

test "the exhaustive search uses no more copies and stubs than it has to, or than it may" {
  expect found_order("r 4 a? b?; a 70000; b 10", 2) == "r b a"

  needs_both = "r 6 a s w?; a 40000 b; b 40000 s; s 5; w 70000"
  expect found_order(needs_both, 1) is none
  expect found_order(needs_both, 2) == "r a s stub(w) b s w"
}

test "the exhaustive search finds the one order of ten tables that fits" {
  // Only `z` can go straight after the root, and each of the others has to follow the one before.
  expect found_order(
    "r 65535 a= b= c= d= e= f= g= h= z; z 65535 h; h 65535 g; g 65535 f; f 65535 e; "
      + "e 65535 d; d 65535 c; c 65535 b; b 65535 a; a 1",
    0,
  ) == "r z h g f e d c b a"
}

test "a promoted lookup needs a record for each of its targets" {
  lookup = "k:2 8 near a b; near 1; a 70000; b 70000"
  expect found_order(lookup, 2) is none
  expect found_order(lookup, 3) == "k extension(near) extension(a) extension(b) near a b"
}
