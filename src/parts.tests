import random
import server/scenarios { CommandResult, read_file, run_command }
import ./groups { grouped_font }
import ./main { with_input }
import ./order
import ./parse
import ./report { checked_report }
import ./samples { describe, names, random_font, random_links, sample }
import ./search
import ./sketches { description, random_sketches_with_lookups }

// Packs with a search that only succeeds if the part's head has one of these sizes.
fn packed_if(short_form: Str, head_sizes: [Int]) -> Text? {
  source = sample(short_form)
  shape = Shape.of(source)
  found = try find_order(shape, order.by_distance(shape), each => {
    if head_sizes.has(each.sizes[0]) { order.by_distance(each) } else { none }
  })

  names(source, shape, found)
}

test "a part is packed whole, or else from within, or else from the nearest level that can be" {
  nested = "r 8 a= z=; a 10 b= y=; b 20 c= d= e=; c 30 f; d 40; e 50; f 1; y 60; z 60"
  expect packed_if(nested, [10, 20, 30, 40, 50, 60]) == "r a b y c d e f z"
  expect packed_if(nested, [30, 40, 50, 60]) == "r a b c f d e y z"
  expect packed_if(nested, [20, 30, 60]) == "r a b c d e f y z"
  expect packed_if(nested, [30, 50, 60]) is none
}

test "the root has parts just if its links are long, and their targets share no table" (seed: u32) {
  // Three tables in ten have a second parent, and nine links in ten are long.
  var rng = random.new(seed)
  parent_counts = [1, 1, 1, 1, 1, 1, 1, 2, 2, 2]
  marks = ["=", "=", "=", "=", "=", "=", "=", "=", "=", ""]
  links = random_links(edit rng, 7, parent_counts, marks)
  is_reversed = rng.chance(0.5)
  entries = List.filled_by(links.size, id => {
    words = if is_reversed { links[id].reversed() } else { links[id] }
    "t{id} 48 {words.join(" ")}"
  })

  shape = Shape.of(sample(entries.join(";")))
  edges = shape.edges_of(font.root)
  targets = Set.of(edges.map(edge => edge.target)).keys()
  has_parts = edges.all(edge => edge.width is :long)
    and targets.sum(head => shape.nodes_from(head).size) == links.size - 1
  found = find_heads(shape, order.by_distance(shape))[font.root]
  expect if has_parts { found == targets } else { found.is_empty() }
}

// Only the exhaustive search finds an order for these tables.
const awkward = "a 4 b c; b 10002 d; c 50002 e; d 60000; e 20000"

test "a part that packs alone still does beside 30 unrelated tables" with scenarios {
  others = List.filled_by(30, i => "x{i}")
  short_form = "root 124 a= {others.join("= ")}=; {awkward}; {others.join(" 70000; ")} 70000"
  with_input(describe(short_form), () => {
    expect run_command("in out") == CommandResult {
      stdout: """
        in the first order, 3 links overflow
        reordered: a+0 -> b needed offset 2100004, and now has 50006
        reordered: a+2 -> c needed offset 2110006, and now has 4
        reordered: c+50000 -> e needed offset 110002, and now has 60004
        packed 36 tables into 2240132 bytes

        """,
    }
  })
}

test "the search gives up if one of a font's parts is hopeless" with scenarios {
  with_input(describe("root 8 a= bad=; {awkward}; bad 65536 leaf; leaf 1"), () => {
    found = run_command("in out")
    expect found.exit_code == 1 and found.stdout == "" and read_file("out") is none
    expect found.stderr.contains("bad+65534 -> leaf needs offset")
  })
}

// The description of a root that has a long offset to each of these fonts, whose tables are all
// named t and a number. So are the result's.
fn joined(parts: [Text]) -> Text {
  var root = "table t0\n", rest = ""
  for index, text in parts {
    prefix = " t{index + 1}_"
    root.add("offset32{prefix}0\n".repeat(1 + index % 2))
    rest.add(text.replace(" t", prefix))
  }

  root + rest
}

fn packs(text: Str) -> Bool {
  _ = search.find_layout(Shape.of(parse.parse(text))) catch _ { return false }
  true
}

test "parts that each pack alone pack under one root, and so do such fonts in turn" (seed: u32) {
  set_time_limit(120s)
  drawn: List<Text> = [
    describe(random_font(seed, max_tables: 8)),
    describe("t0 4 t1 t2; t1 {9000 + seed % 2000} t3; t2 50002 t4; t3 60000; t4 20000"),
    description(random_sketches_with_lookups(seed, max_tables: 8)),
    description(random_sketches_with_lookups(seed, max_tables: 100)),
    describe(grouped_font(seed).0),
  ]

  good = drawn.filter(text => packs(text))
  for text in [joined(good), joined([joined(good)] + good)] {
    expect not checked_report(parse.parse(text)).starts_with("gave up")
  }
}
