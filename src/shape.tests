// Fonts at the edge of a long offset's reach. The search only sees sizes, so a shape can say that a
// table has 4 GiB without anyone holding its bytes. test/long_reach.py writes the real files.
import ./layout { Layout }
import ./report
import ./samples { random_font, sample }
import ./search

pub fn resize(edit shape: Shape, node: Int, size: Size) { shape.sizes[node] = size }

// Returns what the user is told if the font's second table, `a`, has this size.
fn outcome(short_form: Str, size: Size) -> Text {
  source = sample(short_form)
  var shape = Shape.of(source)
  resize(edit shape, 1, size)
  solution = search.find_layout(shape) catch e {
    return report.giving_up(source, shape, e.overflows)
  }

  report.explanation(source, shape, solution)
}

const gave_up = "gave up, and wrote no file. In the best layout found, 1 link overflows:\n  "
const one_overflow = "in the first order, 1 link overflows\n"

test "a long offset reaches 4,294,967,295 bytes, and no further" {
  chain = "r 4 a=; a 4 b=; b 0"
  expect outcome(chain, 4_294_967_295) == "the first order fits\n"
  expect outcome(chain, 4_294_967_296)
    == "{gave_up}a+0 -> b needs offset 4294967296, which is 1 too far"
}

test "a table is copied for a long offset only when it's out of reach" {
  shared = "r 8 a= s=; a 4 s=; s 0"
  expect outcome(shared, 4_294_967_295 - 8) == "the first order fits\n"
  expect outcome(shared, 4_294_967_296 - 8)
    == "{one_overflow}copied: r+4 -> s would need offset 4294967296, so a copy at 8 serves 1 link\n"
}

test "a stub's offset reaches 4,294,967,295 bytes, and no further" {
  source = sample("r 4 a b?; a 70000; b 70000")
  var shape = Shape.of(source)
  (offset, expected) = each((4_294_967_295, List<Int>()), (4_294_967_296, [4_294_967_296]))
  resize(edit shape, 1, offset - 6)  // The stub itself takes six bytes.
  overflows = Layout.of(shape, [0, 3, 1, 2]).overflows(shape)
  expect overflows.map(route => route.offset()) == expected
  if overflows.is_empty() {
    expect search.find_layout(shape).layout == Layout.of(shape, [0, 3, 1, 2])
  } else {
    expect search.find_layout(shape) fails search.GaveUp { .. }
    expect report.giving_up(source, shape, overflows)
      == "{gave_up}stub(b)+2 -> b needs offset 4294967296, which is 1 too far"
  }
}

test "an extension record's offset reaches 4,294,967,295 bytes, and no further" {
  lookup = "k:2 6 a b; a 4 b=; b 70000"

  // Only the record's own eight bytes and `a` lie between it and `b`.
  expect outcome(lookup, 4_294_967_295 - 8)
    == "{one_overflow}promoted: k+4 -> b would need offset 4294967293, "
      + "so the lookup at 0 is an extension with 2 links\n"
  expect outcome(lookup, 4_294_967_296 - 8)
    .contains("copied: extension(b)+4 -> b would need offset 4294967296,")
}

test "a part has just the shape that it would as a font, wherever its head is described" (
  seed: u32,
) {
  short_form = random_font(seed, max_tables: 14)
  (head, some(rest)) = short_form.cut(';') else panic("it has several tables")
  alone = Shape.of(sample(short_form))
  whole = Shape.of(sample("r 8 other= t0=; other 3 x?; x 1; {rest}; {head}"))
  found = whole.with_just(whole.nodes_from(NodeId(whole.table_count - 1)))
  expect (found.sizes, found.edges, found.edge_starts, found.table_count)
    == (alone.sizes, alone.edges, alone.edge_starts, alone.table_count)
}
