import random
import ./samples { names, random_font, sample }
import ./write
import ./font

// Returns the names of the pieces in the layout that's found. Writing it checks that it reads back.
fn packed_order(short_form: Str) -> Text {
  source = sample(short_form)
  shape = Shape.of(source)
  found = find_layout(shape) catch _ { return "gave up" }
  _ = write.packed_bytes(source, shape, found.layout)
  names(source, shape, found.layout.order())
}

test "a child goes straight after its parent, ahead of a large sibling of the parent" {
  expect packed_order("r 4 a b; a 10 x; b 40000 y; x 40000; y 30000") == "r a x b y"
}

test "a large table waits behind the small ones that are deeper" {
  expect packed_order("r 4 big a; big 70000; a 10 b; b 10 c; c 10") == "r a b c big"
}

test "what's behind each long offset stays together" {
  expect packed_order("r 12 a= b= c=; a 2 x; b 2 y; c 2 z; x 40000; y 40000; z 40000")
    == "r a x b y c z"
}

test "a copy serves all the parents that are in reach of it" {
  expect packed_order("r 16 a= b= c= d=; a 30000 s; b 30000 s; c 30000 s; d 30000 s; s 9")
    == "r a b s c d s"
}

test "what a copy links to is copied too, but only if it's out of reach" {
  chain = "r 4 a s; a 40000 b; b 40000 s; s 2 t; t 9"
  expect packed_order(chain) == "r a s b s t"
  expect packed_order("r 4 a s; a 40000 b; b 40000 c; c 40000 s; s 2 t; t 9") == "r a s b t c s t"
}

test "a table isn't copied if it's only the copy that puts it out of reach" {
  expect packed_order("r 5 a s; a 49801 s u; s 32444 t= v; t 22860 u v; u 4; v 1")
    == "r a u s t v u"
}

test "a link that may be widened isn't, if a new order is enough" {
  expect packed_order("r 4 big? a?; big 70000; a 10 b?; b 10") == "r a b big"
}

test "only the links that are out of reach keep their stubs" {
  expect packed_order("r 8 a? b? c? d?; a 40000; b 40000; c 40000; d 40000")
    == "r stub(a) stub(b) d c b a"
}

test "a link is widened to make room for one that can't be" {
  expect packed_order("r 6 a? b c; a 40000; b 50000; c 50000") == "r stub(a) b c a"
}

test "the search takes the smaller of a stub and a copy" {
  expect packed_order("r 4 a s?; a 40000 b; b 40000 s; s 100") == "r stub(s) a b s"
  expect packed_order("r 4 a s?; a 40000 b; b 40000 s; s 5") == "r a s b s"
}

test "parents that are close together share a stub" {
  expect packed_order("r 2 a; a 4 b s?; b 4 c s?; c 40000 d; d 40000 s; s 100")
    == "r a b stub(s) c d s"
}

test "an empty table is placed and copied like any other" {
  expect packed_order("r 4 a e; a 40000 b; b 40000 e; e 0") == "r a e b e"
  expect packed_order("r 0") == "r"
}

test "the search gives up when no order can fit" {
  expect packed_order("r 4 a b; a 65532; b 65532") == "gave up"
}

// Makes a font that's known to fit in some order, though only just: each table gets its parents
// from anywhere in the 64 KB before it. The tables are then listed in another order.
fn tight_font(seed: Int, table_count: Size) -> Text {
  var rng = random.new(seed), starts: List<Int> = [0]
  for i in 0..table_count {
    starts.push(starts[i] + 200 + rng.below(rng.between(1, 12_000)))
  }

  var links = List<Text>.filled(table_count, "")
  for child in 1..table_count {
    first_in_reach = starts.partition_point(start => starts[child] - start > 65535)
    for _ in 0..(if rng.chance(0.2) { 2 } else { 1 }) {
      links[first_in_reach + rng.below(child - first_in_reach)].add(" t{child}")
    }
  }

  var entries = List.filled_by(table_count, i => "t{i} {starts[i + 1] - starts[i]}{links[i]}")
  rng.shuffle(edit entries[1..])
  entries.join(";")
}

// This is a floor on the heuristic's quality. Without nudging, it fits none of them.
test "most tight fonts of a hundred tables are fitted by reordering alone" {
  fitted = List.filled_by(20, i => i).count(seed => {
    found = find_layout(Shape.of(sample(tight_font(seed, 100)))) catch _ { return false }
    found.layout.pieces.size == 100
  })

  expect fitted >= 17
}

test "a tight font is still fitted when another part of it needs a stub or a copy" {
  other_part =
    each("top 8 t0= a? b?; a 70000; b 70000; ", "top 12 t0= a= b=; a 60000 s; b 60000 s; s 1; ")

  fitted = List
    .filled_by(20, i => i)
    .count(seed => packed_order(other_part + tight_font(seed, 40)) != "gave up")
  expect fitted == 20
}

// Whether some order of the tables, each placed once, has every link point forward and reach.
fn has_fitting_order(tables: [font.Table], starts: [Int?], position: Int) -> Bool {
  if starts.all(start => start is not none) { return true }
  for id, next in tables {
    if starts[id] is not none { continue }
    can_go_here = List.filled_by(tables.size, i => i).all(parent => {
      tables[parent].links.all(link => {
        link.target != id
          or (starts[parent] is some(from) and (link.width is :long or position - from <= 65535))
      })
    })

    var with_next = copy starts
    with_next[id] = position
    if can_go_here and has_fitting_order(tables, with_next, position + next.size) { return true }
  }

  false
}

test "a small font gets no copy or stub exactly when some order fits" (seed: u32) {
  source = sample(random_font(seed, max_tables: 9))
  is_only_reordered = (find_layout(Shape.of(source)).layout.pieces.size
      == source.tables.size) catch _ {
    false
  }

  expect is_only_reordered
    == has_fitting_order(source.tables, List.filled(source.tables.size, none), 0)
}

test "a lookup isn't promoted if a new order is enough" {
  expect packed_order("k:2 6 big a; big 70000; a 10 b; b 10") == "k a b big"
}

test "promotion works together with a copy and a stub" {
  expect packed_order("r 6 k v w?; k:2 6 a b; a 65530 s; b 65530 s; s 4; v 70000; w 70000")
    == "r stub(w) k extension(a) extension(b) v b s a s w"
}

// The names of enough tables to make a font too large for the exhaustive search.
const small = List.filled_by(40, i => "s{i}")

test "a lookup that has no room for its records stays plain, while a lighter one is promoted" {
  packed = packed_order(
    "r 8 k= full=; k:2 6 a b; a 70000; b 70000; full:2 65400 big {small.join(" ")}; "
      + "big 200000; {small.join(" 1; ")} 1"
  )

  expect packed.words().filter(name => name.starts_with("extension"))
    == ["extension(a)", "extension(b)"]
}

// These were shrunk from random fonts that the rest of the search gave up on.
test "the search tries all the lookups promoted, and none, whichever links are widened" {
  short_form = each(
    "r 11 a? b c d g; a 7 d= j?; b 15001; c:2 6 m i; d 26005 f e; e 18003 h; f 19005 g j; "
      + "g:2 4 k; h 3 l; i 18003 k; j 24001; k 24001; l 3 n; m 25001; n:1 2",
    "r:1 4 a; a 13 b= h? c= f; b 3 e; c:2 6 d g; d:1 4 e; e 5 f? k; f 25005 i=; "
      + "g 19007 h? j i; h:1 29002; i 20001; j:2 31002; k 29001",
  )

  expect packed_order("top 164 r= {small.join("= ")}=; {short_form}; {small.join(" 1; ")} 1")
    != "gave up"
}
