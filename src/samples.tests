// Fonts for the tests of other modules.
import random { Rng }
import ./font { Font }
import ./layout { Layout }
import ./parse
import ./shape { NodeId, Shape }
import ./write

// Makes a description from a short form, such as "root 10 a b=; a 300 b?; b 4". Each table has a
// name, a size and its links. `=` marks a long offset, and `?` a link that may be widened. A table
// is padded to its size with its own number, which comes before its links. A name such as `kern:2`
// makes the table a lookup of that type, which begins with its type field.
pub fn describe(short_form: Str) -> Text {
  var text = ""
  for number, entry in short_form.split(';').list() {
    words = entry.words().list()
    var padding = words[1].to_int() else panic("a table's size follows its name"), links = ""
    for word in words[2..] {
      name = word.trim_suffix("=").trim_suffix("?")
      tag = if word.ends_with("?") { " wide ffff" } else { "" }
      links.add(if word.ends_with("=") { "offset32 {name}\n" } else { "offset16 {name}{tag}\n" })
      padding -= if word.ends_with("=") { 4 } else { 2 }
    }

    (table_name, lookup_type) = words[0].cut(':')
    text.add("table {table_name}\n")
    if lookup_type is some(digit) {
      text.add("type16 000{digit} extension 0009\n")
      padding -= 2
    }

    text.add("fill {padding} {(number % 255).hex(2)}\n{links}")
  }

  text
}

pub fn sample(short_form: Str) -> Font { parse.parse(describe(short_form)) }

// Spells out an order's names, with `!` after those that are marked.
pub fn names(source: Font, shape: Shape, order: [NodeId], marked: [Bool] = []) -> Text {
  var words = order.map(node => shape.contents(source, node).name)
  for index, is_marked in marked {
    if is_marked { words[index].add("!") }
  }

  words.join(" ")
}

// The names of the pieces, with `!` after each one that's promoted. Writing checks that they read
// back.
pub fn marked_names(source: Font, shape: Shape, layout: Layout) -> Text {
  if not layout.overflows(shape).is_empty() { return "overflows" }
  _ = write.packed_bytes(source, shape, layout)
  names(source, shape, layout.order(), marked: layout.promoted)
}

// Draws the links of the tables t0, t1 and so on, as a short form writes them. Each table but the
// first gets one of `parent_counts` links from earlier ones, and each link gets one of `marks`.
pub fn random_links(
  edit rng: Rng,
  count: Size,
  parent_counts: [Int],
  marks: [Str],
) -> List<List<Text>> {
  var links = List.filled(count, List<Text>())
  for child in 1..count {
    for _ in 0..parent_counts[rng.below(parent_counts.size)] {
      mark = marks[rng.below(marks.size)]
      links[rng.below(child)].push("t{child}{mark}")
    }
  }

  links
}

// Returns the short form of a font with shared tables and all kinds of link. Its tables are large
// enough that it may fit at once, need any of the repairs, or be hopeless.
pub fn random_font(seed: Int, max_tables: Int) -> Text {
  var rng = random.new(seed)
  count = 3 + rng.below(max_tables - 2)
  links = random_links(edit rng, count, [1, 2, 3], ["", "", "", "", "?", "?", "="])
  List
    .filled_by(count, i => {
      limit = [8, 20_000, 40_000, 66_000][rng.below(4)]
      "t{i} {4 * links[i].size + 1 + rng.below(limit)} {links[i].join(" ")}"
    })
    .join(";")
}

// Returns the short form of a font whose lookups are within a few records of reaching their
// targets, which they share, and which are all behind one large table.
pub fn borderline_font(seed: Int) -> Text {
  var rng = random.new(seed)
  lookups = List.filled_by(2 + rng.below(7), i => "k{i}")
  targets = List.filled_by(2 + rng.below(7), i => "s{i}")
  var entries: List<Text> = [
    "r 24 {lookups.join(" ")} big p0=",
    "big {65_530 - rng.below(60)} {targets.join("= ")}=",
  ]
  for name in lookups {
    links = List.filled_by(1 + rng.below(3), _ => targets[rng.below(targets.size)])
    entries.push("{name}:{1 + rng.below(3)} 8 {links.join(" ")}")
  }

  // These make the font too large for the exhaustive search, which would be slow.
  for i in 0..30 { entries.push("p{i} 4 p{i + 1}=") }
  entries.push("p30 0")

  for name in targets { entries.push("{name} {[0, 9, 12, 20][rng.below(4)]}") }
  entries.join(";")
}
