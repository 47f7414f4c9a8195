// Checks the file and the report of random fonts against reader.tests and report_model.tests.
import ./parse
import ./reader { Reading, Spot }
import ./report_model {
  check_map, check_pairs, check_records, expected_giving_up, expected_repairs,
}
import ./report_model { plain_first_order, plain_overflows }
import ./samples { borderline_font, random_font, sample }
import ./sketches { description, random_sketches, random_sketches_with_lookups }
import ./write

// Packs the font and checks everything about the result. Returns what the user is told.
pub fn checked_report(source: Font) -> Text {
  shape = Shape.of(source)
  first_order = plain_first_order(source.tables)
  overflows = plain_overflows(source.tables, first_order)
  solution = search.find_layout(shape) catch e {
    expect not overflows.is_empty()
    expect e.overflows.all(route => route.offset() > 65535)
    expect e.overflows.size <= overflows.size  // The best layout is no worse than the first.
    pieces = e.layout.pieces.map(piece => copy shape.contents(source, piece.node))
    message = giving_up(source, shape, e.overflows)
    expect message == expected_giving_up(source, pieces)
    return message
  }

  file = write.packed_bytes(source, shape, solution.layout)
  var reading = Reading {}
  reading.visit(source, file, Spot { id: 0, start: 0 })
  check_map(reading, file, map(source, shape, solution.layout))
  check_pairs(source, reading)
  check_records(reading)

  text = explanation(source, shape, solution)
  if overflows.is_empty() {
    expect reading.tables == Set.of(first_order) and reading.parts.size == source.tables.size
    expect text == "the first order fits\n"
  } else {
    lines = text.lines().map(line => "{line}")
    expect lines[0].starts_with("in the first order, {overflows.size} link")
    expect lines[1..] == expected_repairs(source, reading, overflows)
  }

  text
}

fn varied_font(seed: Int, max_tables: Int) -> Font {
  parse.parse(description(random_sketches(seed, max_tables)))
}

test "the file reads back, and the report has exactly its repairs" (seed: u32) {
  _ = checked_report(sample(random_font(seed, max_tables: 14)))
}

test "the file and the report are right with several tags, empty tables, and links anywhere" (
  seed: u32,
) {
  set_time_limit(120s)
  _ = checked_report(varied_font(seed, max_tables: 14))
  _ = checked_report(varied_font(seed, max_tables: 200))
}

fn font_with_lookups(seed: Int, max_tables: Int) -> Font {
  parse.parse(description(random_sketches_with_lookups(seed, max_tables)))
}

test "with lookups, the file and the report are right, and each promotion and record is needed" (
  seed: u32,
) {
  set_time_limit(120s)
  _ = checked_report(font_with_lookups(seed, max_tables: 14))
  _ = checked_report(font_with_lookups(seed, max_tables: 100))
}

test "the file and the report are right where a few bytes decide a promotion" (seed: u32) {
  set_time_limit(120s)
  _ = checked_report(sample(borderline_font(seed)))
}

fn expect_every_end(reports: [Text]) {
  for words in ["first order fits", "reordered", "copied", "widened", "gave up"] {
    expect reports.count(text => text.contains(words)) >= 6
  }
}

test "the random fonts come to every kind of end" {
  set_time_limit(120s)
  expect_every_end(
    List.filled_by(200, seed => checked_report(sample(random_font(seed, max_tables: 14))))
  )
}

test "the varied fonts come to every kind of end, small or large" {
  set_time_limit(120s)
  max_tables = each(14, 200)
  expect_every_end(List.filled_by(200, seed => checked_report(varied_font(seed, max_tables))))
}

test "fonts with lookups come to every kind of end, and some are promoted beside copies and stubs" {
  set_time_limit(120s)
  reports = List.filled_by(120, seed => checked_report(font_with_lookups(seed, max_tables: 60)))
  expect_every_end(reports)
  expect reports.count(text => ["promoted", "copied", "widened"].all(word => text.contains(word)))
    >= 6
}

test "a link that overflows in several copies of its table is named once, with its first offset" {
  source = sample("r 4 s a; a 70000 s; s 2 t; t 1")
  shape = Shape.of(source)
  overflows = Layout.of(shape, [0, 2, 1, 2, 1, 2, 3]).overflows(shape)
  expect overflows.map(route => route.offset()) == [140_006, 70_000, 70_004, 70_000]
  expect giving_up(source, shape, overflows)
    == "gave up, and wrote no file. In the best layout found, 2 links overflow:\n"
      + "  s+0 -> t needs offset 140006, which is 74471 too far\n"
      + "  a+69998 -> s needs offset 70000, which is 4465 too far"
}
