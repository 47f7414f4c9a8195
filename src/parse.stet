// Reads the text that describes a font's tables. README.md has the format.
import codec
import ./font { Font, Table, TableId, Width }

// No offset reaches further than this, and a line of `fill` could ask for any amount of memory.
const max_total_size = 1 << 32

pub data InvalidInput { line_number: Int, message: Text }

// What's wrong with a line, before its number is added.
data Mistake { message: Text }

data Declaration { id: TableId, line_number: Int }

pub fn parse(input: [u8]) -> Font fails InvalidInput {
  // A link may name a table that comes later, so the names are collected first.
  var declared = Map<Text, Declaration>()
  for_each_line(input, (line_number, words) => {
    if words[0] != "table" { return }
    [_, name] = words else fail Mistake { message: "expected `table NAME`" }
    if name.chars.any(c => c.is_unsafe_to_print()) {
      fail Mistake { message: "a table's name can't have control characters" }
    }

    if declared.get(name) is some(first) {
      fail Mistake { message: "table {name} is already on line {first.line_number}" }
    }

    declared[name] = Declaration { id: TableId(declared.size), line_number }
  })

  var tables = List<Table>(), room = max_total_size
  for_each_line(input, (_, words) => {
    if words is ["table", name] { return tables.push(Table(name)) }
    edit current = tables.last() else fail Mistake { message: "expected `table NAME`" }
    size_before = current.size
    add_field(edit current, words, declared, room)
    room -= current.size - size_before
  })

  if tables.is_empty() {
    fail InvalidInput { line_number: 1, message: "there are no tables" }
  }

  Font(tables) catch flaw {
    fail InvalidInput { line_number: declared.values()[flaw.id].line_number, message: flaw.message }
  }
}

// Calls `visit` with the number and the words of each line that has more than a comment.
fn for_each_line(input: [u8], visit: fn(Int, [Str]) fails Mistake) fails InvalidInput {
  var line_number = 0, words = List<Str>()
  for line in (input.strip_prefix("\u{feff}") else input).split('\n') {
    line_number += 1

    // An editor may show a bare CR as a new line, which a comment before it would swallow.
    if line.trim().has('\r') {
      fail InvalidInput { line_number, message: "a line has to end with LF or CR LF" }
    }

    (content, _) = line.cut('#')
    text = content.utf8() else fail InvalidInput { line_number, message: "the line isn't UTF-8" }
    words.clear()
    for word in text.words() { words.push(word) }
    if words.is_empty() { continue }
    visit(line_number, words) catch mistake {
      fail InvalidInput { line_number, message: mistake.message }
    }
  }
}

// Adds the field that a line describes. `room` is how many more bytes the tables may have.
fn add_field(edit current: Table, words: [Str], declared: Map<Text, Declaration>, room: Int) {
  size_before = current.size
  match words {
    ["bytes", _, ..] => for word in words[1..] { current.add_bytes(parse_hex(word)) }
    ["fill", digits, word] => {
      count = digits.parse_digits(10) else fail Mistake { message: "{digits} isn't a valid count" }
      [byte] = parse_hex(word)[..] else fail Mistake { message: "{word} isn't a single byte" }
      require_room(count, room)
      current.add_bytes(List.filled(count, byte))
    }
    ["offset16", name] => current.add_link(:short, find(declared, name))
    ["offset16", name, "wide", tag] =>
      current.add_link(:short, find(declared, name), parse_hex(tag))
    ["offset32", name] => current.add_link(:long, find(declared, name))
    ["type16", lookup_type, "extension", extension] =>
      add_type_field(edit current, parse_type(lookup_type), parse_type(extension))
    else => fail Mistake { message: "expected {usage(words[0])}" }
  }

  require_room(current.size - size_before, room)
}

fn add_type_field(edit current: Table, lookup_type: u16, extension: u16) {
  if lookup_type == extension { fail Mistake { message: "TYPE and EXT have to differ" } }
  if current.is_lookup() {
    fail Mistake { message: "{current.name} already has a `type16` line" }
  }

  current.add_type_field(lookup_type, extension)
}

table usage(keyword: Str) -> Str {
  "bytes"    => "`bytes HEX...`"
  "fill"     => "`fill COUNT BYTE`"
  "offset16" => "`offset16 NAME` or `offset16 NAME wide TAG`"
  "offset32" => "`offset32 NAME`"
  "type16"   => "`type16 TYPE extension EXT`"
  else       => "table, bytes, fill, type16, offset16 or offset32"
}

fn require_room(size: Int, room: Int) {
  if size > room {
    fail Mistake { message: "the tables add up to more than 4 GiB" }
  }
}

fn parse_hex(word: Str) -> List<u8> {
  codec.from_hex(word) else fail Mistake { message: "{word} isn't pairs of hex digits" }
}

fn parse_type(word: Str) -> u16 {
  if codec.from_hex(word) is some([high, low]) { return u16(high) * 0x100 + low }
  fail Mistake { message: "{word} isn't four hex digits" }
}

fn find(declared: Map<Text, Declaration>, name: Str) -> TableId {
  declaration = declared.get(name) else fail Mistake { message: "there's no table {name}" }
  declaration.id
}
