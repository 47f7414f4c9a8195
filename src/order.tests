import ./samples { names, sample }

fn first_order(short_form: Str) -> Text {
  source = sample(short_form)
  shape = Shape.of(source)
  names(source, shape, by_distance(shape))
}

test "shallow tables come first, then small ones, then those that are first in the input" {
  expect first_order("r 4 a b; a 900; b 10 c; c 1") == "r b a c"
  expect first_order("r 4 b a; a 5; b 5") == "r a b"
}

test "a shared table waits for all its parents, and is as near as its nearest path" {
  expect first_order("r 4 s a; a 50 b c; b 9 s; c 20; s 1") == "r a b s c"
  expect first_order("r 4 a a; a 1") == "r a"
}

test "tables behind a long offset come last" {
  expect first_order("r 6 far= a; far 1; a 9 b; b 60000") == "r a b far"
}
