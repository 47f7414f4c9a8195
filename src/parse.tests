import random
import ./font { Link, Run, TypeField }
import ./sketches { description, random_sketches, random_sketches_with_lookups }

const every_field = """
  table head  # the root
    bytes 00 01aB
    fill 2 07
    offset16 leaf
    offset16 leaf wide ff00
    offset32 empty
    bytes 09

  table leaf
    bytes ff01
  table empty
    fill 0 00
  """

test "bytes, fills and offsets are each read into their place in a table" {
  tables = parse(every_field).tables
  expect tables.map(each => each.name) == ["head", "leaf", "empty"]
  expect tables.map(each => each.size) == [14, 2, 0]
  expect tables[0].runs == [Run { at: 0, bytes: [0, 1, 0xab, 7, 7] }, Run { at: 13, bytes: [9] }]
  expect tables[0].links == [
    Link { at: 5, width: :short, target: 1 },
    Link { at: 7, width: :short, target: 1, tag: [0xff, 0] },
    Link { at: 9, width: :long, target: 2 },
  ]

  expect tables[1].runs == [Run { at: 0, bytes: [0xff, 1] }] and tables[1].links.is_empty()
  expect tables[2].runs.is_empty() and tables[2].links.is_empty()
}

test "a random font is read as it was written" (seed: u32) {
  written =
    each(random_sketches(seed, max_tables: 30), random_sketches_with_lookups(seed, max_tables: 30))
  tables = parse(description(written)).tables
  expect tables.size == written.size
  for id, sketch in written {
    // The table's bytes, with zeros in its offset and type fields.
    var expected = List<u8>(), links = List<Link>(), type_field: TypeField? = none
    for field in sketch.fields {
      match field {
        :bytes(bytes) => expected.extend(bytes)
        :fill(count, byte) => expected.grow_by(count, byte)
        :offset16(target, tag) => {
          links.push(Link { at: expected.size, width: :short, target: TableId(target), tag })
          expected.grow_by(2, 0)
        }
        :offset32(target) => {
          links.push(Link { at: expected.size, width: :long, target: TableId(target) })
          expected.grow_by(4, 0)
        }
        :type16(lookup_type, extension) => {
          type_field = TypeField { at: expected.size, lookup_type, extension }
          expected.grow_by(2, 0)
        }
      }
    }

    var found = List.filled(tables[id].size, u8(0))
    for run in tables[id].runs { found[run.at..][..run.bytes.size].copy_from(run.bytes) }
    expect tables[id].name == "t{id}" and tables[id].links == links and found == expected
    expect tables[id].type_field == type_field
  }
}

test "a byte-order mark and Windows line endings make no difference" {
  expect parse("\u{feff}" + every_field.replace("\n", "\r\n")).tables == parse(every_field).tables
}

test "comments and line endings never change a font, though a bare CR may be refused" (seed: u32) {
  var rng = random.new(seed), varied = "", has_bare_cr = false
  plain = description(random_sketches(seed, max_tables: 6))
  for line in plain.lines() {
    comment = ["", " ", "#", " # bytes 00", "\t# # é "][rng.below(5)]
    ending = if rng.chance(0.05) { "\r" } else { ["\n", "\r\n", "\r\r\n"][rng.below(3)] }
    if ending == "\r" { has_bare_cr = true }
    varied.add("{line}{comment}{ending}")
  }

  found = parse(varied) catch _ {
    expect has_bare_cr
    return
  }

  expect found.tables == parse(plain).tables
}

fn refusal(input: [u8]) -> Text {
  _ = parse(input) catch e { return "{e.line_number}: {e.message}" }
  "accepted"
}

test "a mistake in a line is reported with its number" {
  expect refusal("# nothing") == "1: there are no tables"
  expect refusal("\nbytes 00") == "2: expected `table NAME`"
  expect refusal("table a b") == "1: expected `table NAME`"
  expect refusal("table a\u{1b}[2J") == "1: a table's name can't have control characters"
  expect refusal("table a\ntable a") == "2: table a is already on line 1"
  expect refusal("table a\nbyte 00")
    == "2: expected table, bytes, fill, type16, offset16 or offset32"
  expect refusal("table a\nbytes") == "2: expected `bytes HEX...`"
  expect refusal("table a\nbytes 00 123") == "2: 123 isn't pairs of hex digits"
  expect refusal("table a\nfill 1") == "2: expected `fill COUNT BYTE`"
  expect refusal("table a\nfill -1 00") == "2: -1 isn't a valid count"
  expect refusal("table a\nfill 1 0000") == "2: 0000 isn't a single byte"
  expect refusal("table a\noffset16 b") == "2: there's no table b"
  expect refusal("table a\noffset16 a wide")
    == "2: expected `offset16 NAME` or `offset16 NAME wide TAG`"
  expect refusal("table a\noffset32 a wide ff") == "2: expected `offset32 NAME`"
  expect refusal(concat(["table a\n", [0xff]])) == "2: the line isn't UTF-8"
}

test "a comment doesn't swallow the lines after a bare carriage return" {
  expect refusal("table a # the root\rbytes 01\r") == "1: a line has to end with LF or CR LF"
}

test "the tables before a fill count toward the limit" {
  expect refusal("table a\nbytes 00\ntable b\nfill 4294967296 00")
    == "4: the tables add up to more than 4 GiB"
}

test "cycles and stray tables are refused" {
  expect refusal("table a\noffset16 a") == "1: offsets can't all point forward in the cycle a -> a"
  expect refusal("table a\noffset16 b\ntable b\noffset16 c\ntable c\noffset32 b")
    == "3: offsets can't all point forward in the cycle b -> c -> b"
  expect refusal("table a\ntable b\noffset16 a") == "2: the root, a, doesn't lead to b"
}

test "a table that could be taken for a stub is refused" {
  start = "table a\noffset16 b wide ff00\ntable c\ntable b\n"
  body = each("bytes ff00", "bytes ff 00 01", "bytes ff", "", "offset16 c\nbytes 01")
  expect refusal("{start}{body}\noffset16 c")
    == "1: b must begin with bytes that differ from the tag ff00 of a+0, "
      + "or a reader could take it for a stub"
}

test "a type field takes two bytes, anywhere in its table" {
  lookup = parse("table a\nbytes 01\ntype16 01aB extension ff09\nbytes 02").tables[0]
  expect lookup.type_field == TypeField { at: 1, lookup_type: 0x1ab, extension: 0xff09 }
  expect lookup.size == 4 and lookup.runs == [Run { at: 0, bytes: [1] }, Run { at: 3, bytes: [2] }]
}

const type_line = "type16 0002 extension 0009\n"

test "a malformed type field is refused, and so is a second one" {
  rest = each("", "0002", "0002 extension", "0002 wide 0009", "0002 extension 0009 00")
  expect refusal("table a\ntype16 {rest}") == "2: expected `type16 TYPE extension EXT`"

  word = each("02", "002", "000002", "00g2", "+002")
  expect refusal("table a\ntype16 {word} extension 0009") == "2: {word} isn't four hex digits"
  expect refusal("table a\ntype16 0009 extension {word}") == "2: {word} isn't four hex digits"
  expect refusal("table a\ntype16 000a extension 000A") == "2: TYPE and EXT have to differ"
  expect refusal("table a\n{type_line}{type_line}") == "3: a already has a `type16` line"
}

test "a lookup can't have a wide or a long link, before its type field or after" {
  link = each("offset16 b wide ffff\n", "offset32 b\n")
  (body, at) = each(("{link}{type_line}", 0), ("{type_line}{link}", 2))
  expect refusal("table a\n{body}table b\nbytes 00")
    == "1: a+{at} is in a lookup, so it can't be `wide` or `offset32`"
}

test "a lookup has to differ from a stub with either value in its field" {
  before = each("", "aa")
  (tag, is_accepted) = each(
    ("00", false),
    ("0002", false),
    ("0009", false),
    ("000277", false),
    ("000977", false),
    ("000977000000", false),
    ("01", true),
    ("0003", true),
    ("000278", true),
    ("00097800", true),
  )

  opening = if before.is_empty() { "" } else { "bytes {before}\n" }
  lookup = "table b\n{opening}{type_line}bytes 77\noffset16 c\nbytes 55\ntable c"
  expect refusal("table a\noffset16 b wide bb\n{lookup}") == "accepted"
  expect refusal("table a\noffset16 b wide {before}{tag}\n{lookup}")
    == if is_accepted {
      "accepted"
    } else {
      "1: b must begin with bytes that differ from the tag {before}{tag} of a+0, "
        + "or a reader could take it for a stub"
    }
}

test "damaged input is read or refused, and never causes a panic" (position: u16, new_byte: u8?) {
  var input = concat([every_field, each("", "\n{type_line}")])
  index = Int(position) % input.size
  if new_byte is some(byte) { input[index] = byte } else { input.truncate(index) }
  _ = refusal(input)
}
