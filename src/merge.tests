import ./equality { Tags, first_equals, plain_first_equals }
import ./parse
import ./sketches { description, random_sketches_with_repeats, shared_by_hand }

test "a merged font is the one that I'd get by sharing its tables by hand" (seed: u32, tags: Tags) {
  sketches = random_sketches_with_repeats(seed, max_tables: 14)
  described = parse.parse(description(sketches))
  merged = keep_firsts(described, first_equals(described, tags))

  firsts = plain_first_equals(sketches, tags)
  gone = List.filled_by(sketches.size, id => id).filter(id => firsts[id] != id)
  expect merged.merges == gone.map(id => Merge { gone: "t{id}", kept: "t{firsts[id]}" })
  expect merged.font.tables == parse.parse(shared_by_hand(sketches, firsts)).tables
}

test "a table's own links may all end up at one table, which keeps its place in the input" {
  described = parse.parse(
    "table r\noffset16 c\noffset16 b wide ff\noffset32 a\n"
      + "table a\nbytes 01\ntable b\nbytes 01\ntable c\nbytes 01"
  )
  merged = keep_firsts(described, first_equals(described, :compared))
  expect merged.merges == [Merge { gone: "b", kept: "a" }, Merge { gone: "c", kept: "a" }]
  expect merged.font.tables
    == parse.parse("table r\noffset16 a\noffset16 a wide ff\noffset32 a\ntable a\nbytes 01").tables
}
