import ./parse

const description = """
  table top
    bytes aa
    offset16 near
    offset16 far wide ee
    offset32 near
  table near
    bytes 01 02
  table far
    bytes 03
  """

// The link to `far` goes through the stub at 11.
const packed: List<u8> = [0xaa, 0, 9, 0, 11, 0, 0, 0, 9, 1, 2, 0xee, 0, 0, 0, 5, 3]

fn at(id: TableId, start: Size) -> Placement { Placement { id, start } }

fn accepts(file: [u8], text: Str = description) -> Bool {
  is_faithful(parse.parse(text) catch _ { panic("the test's input is valid") }, file, [
    at(0, 0),
    at(1, 9),
    at(2, 16),
  ])
}

test "a file that was packed by hand is accepted, with its stub or without" {
  expect accepts(packed)
  var direct = copy packed
  direct[4] = 16
  expect accepts(direct)
}

test "a change to any byte is caught, and so is a file that's cut short" {
  index = each(0..packed.size)
  var damaged = copy packed
  damaged[index] ^= each(1, 0x80)
  expect not accepts(damaged) and not accepts(packed[..index])
}

test "a stub is refused where it wasn't permitted" {
  expect not accepts(packed, description.replace(" wide ee", ""))
}

test "an offset into its own table is refused, even if the bytes there match" {
  source = parse.parse("table a\noffset16 b\nbytes 07\ntable b\nbytes 07")
  expect is_faithful(source, [0, 3, 7, 7], [at(0, 0), at(1, 3)])
  expect not is_faithful(source, [0, 2, 7, 7], [at(0, 0), at(1, 2)])
}

test "leaving out a placement hides nothing" {
  source = parse.parse(description)
  expect not is_faithful(source, packed, [at(0, 0), at(1, 9)])
  expect not is_faithful(source, packed, [at(1, 9), at(2, 16)])
}

test "with no hint, the font is found, but not if a byte is changed or missing" {
  source = parse.parse(description)
  expect finds(source, packed)
  index = each(0..packed.size)
  var damaged = copy packed
  damaged[index] ^= each(1, 0x80)
  expect not finds(source, damaged) and not finds(source, packed[..index])
}

test "with no hint, a font isn't found behind a stub that wasn't permitted, or has another tag" {
  permission = each("", " wide ef", " wide ee00")
  expect not finds(parse.parse(description.replace(" wide ee", permission)), packed)
}

test "with no hint, two tables are found at one place, but not inside their parent" {
  source =
    parse.parse("table a\noffset16 b\noffset16 c\nbytes 07\ntable b\nbytes 07\ntable c\nbytes 07")
  expect finds(source, [0, 5, 0, 5, 7, 7]) and not finds(source, [0, 5, 0, 4, 7, 7])
}

const lookup = """
  table kern
    type16 0002 extension 0009
    offset16 a
    offset16 b
  table a
    bytes 0a
  table b
    bytes 0b
  """

const plain: List<u8> = [0, 2, 0, 6, 0, 7, 10, 11]

// The records are at 6 and 14.
const promoted: List<u8> = [
  0, 9, 0, 6, 0, 14, 0, 1, 0, 2, 0, 0, 0, 16, 0, 1, 0, 2, 0, 0, 0, 9, 10, 11,
]

fn accepts_lookup(file: [u8]) -> Bool {
  is_faithful(parse.parse(lookup), file, [at(0, 0), at(1, file.size - 2), at(2, file.size - 1)])
}

test "a lookup is accepted plain or promoted, but not with a change to any byte" {
  var file = copy each(plain, promoted)
  expect accepts_lookup(file)
  file[each(0..file.size)] ^= each(1, 0x80, 2 ^ 9)
  expect not accepts_lookup(file)
}

test "a lookup that's partly promoted is refused, whatever its field says" {
  var file = copy promoted
  file[1] = each(2, 9)
  file[3] = 22
  expect not accepts_lookup(file)
}
