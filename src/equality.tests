import codec
import ./parse
import ./sketches { Sketch, description, random_sketches_with_repeats }

// Whether two tables with these fields are found equal. Their links may lead to `x` and `x2`, which
// are equal, and to `y`.
fn are_found_equal(a: Str, b: Str, tags: Tags = :ignored) -> Bool {
  links = ["a", "b", "x", "x2", "y"].map(name => "offset16 {name};").join("")
  text =
    "table r;{links}table a;{a};table b;{b};table x;bytes 01;table x2;bytes 01;table y;bytes 02"
  first_equals(parse.parse(text.replace(";", "\n")), tags)[2] == 1
}

test "tables that differ only in names and spelling are equal" {
  (a, b) = each(
    ("", "fill 0 41"),
    ("bytes 414141", "bytes 41;fill 0 00;fill 2 41"),
    ("bytes ab;offset16 x;offset32 x", "bytes AB;offset16 x2;offset32 x"),
    ("type16 0002 extension 0009;offset16 x", "fill 0 00;type16 0002 extension 0009;offset16 x2"),
  )

  expect are_found_equal(a, b, each(Tags.all))
}

test "tables that differ in a byte, an offset or a type field aren't equal" {
  (a, b) = each(
    ("", "bytes 00"),
    ("bytes 0000", "bytes 0001"),
    ("bytes 0000", "offset16 x"),
    ("offset16 x", "offset16 y"),
    ("offset16 x;offset16 y", "offset16 y;offset16 x"),
    ("offset16 x;bytes 00", "bytes 00;offset16 x"),
    ("offset32 x", "offset16 x;bytes 0000"),
    ("offset32 x;offset16 x", "offset16 x;offset32 x"),
    ("type16 0002 extension 0009", "bytes 0002"),
    ("type16 0002 extension 0009", "type16 0003 extension 0009"),
    ("type16 0002 extension 0009", "type16 0002 extension 0007"),
    ("type16 0002 extension 0009", "type16 0009 extension 0002"),
    ("type16 0002 extension 0009;bytes 0002", "bytes 0002;type16 0002 extension 0009"),
  )

  expect not are_found_equal(a, b, each(Tags.all))
}

test "`wide` only matters if tags are compared" {
  (wide, other) = ("offset16 x wide ff", each("offset16 x", "offset16 x wide fe"))
  expect are_found_equal(wide, other, :ignored) and not are_found_equal(wide, other, :compared)
  expect are_found_equal(wide, "offset16 x2 wide ff", :compared)
}

// A table's bytes, with zeros in its fields, and the place and kind of each field.
fn spelled_out(sketch: Sketch, tags: Tags) -> (List<u8>, List<Text>) {
  var bytes = List<u8>(), fields = List<Text>()
  for field in sketch.fields {
    at = bytes.size
    match field {
      :bytes(more) => bytes.extend(more)
      :fill(count, byte) => bytes.grow_by(count, byte)
      :offset16(_, some(tag)) if tags is :compared => fields.push("{at} offset16 {codec.hex(tag)}")
      :offset16(_, _) => fields.push("{at} offset16")
      :offset32(_) => fields.push("{at} offset32")
      :type16(lookup_type, extension) => fields.push("{at} type16 {lookup_type} {extension}")
    }

    if field is :offset16(_, _) | :type16(_, _) { bytes.grow_by(2, 0) }
    if field is :offset32(_) { bytes.grow_by(4, 0) }
  }

  (bytes, fields)
}

// A plain model, from the words of README.md.
fn plainly_equal(sketches: [Sketch], likeness: [Int], a: Int, b: Int) -> Bool {
  if a == b { return true }
  if likeness[a] != likeness[b] { return false }
  targets = sketches[b].fields.filter_map(field => field.target())
  for index, target in sketches[a].fields.filter_map(field => field.target()) {
    if not plainly_equal(sketches, likeness, target, targets[index]) { return false }
  }

  true
}

pub fn plain_first_equals(sketches: [Sketch], tags: Tags) -> List<Int> {
  spellings = sketches.map(sketch => spelled_out(sketch, tags))
  likeness = spellings.map(spelling => spellings.find(spelling) else panic("it's one of them"))
  ids = List.filled_by(sketches.size, id => id)
  ids.map(id => ids.find_where(other => plainly_equal(sketches, likeness, other, id)) else id)
}

test "the equal tables of a random font are the plain model's" (seed: u32, tags: Tags) {
  sketches = random_sketches_with_repeats(seed, max_tables: 14)
  found = first_equals(parse.parse(description(sketches)), tags)
  expect found.map(id => Int(id)) == plain_first_equals(sketches, tags)
}
