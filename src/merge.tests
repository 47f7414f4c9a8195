import codec
import server/scenarios { CommandResult, run_command }
import ./equality { Tags, first_equals, plain_first_equals }
import ./main { output, with_input }
import ./parse
import ./sketches { description, random_sketches_with_repeats, shared_by_hand }

test "a merged font is the one that I'd get by sharing its tables by hand" (seed: u32, tags: Tags) {
  sketches = random_sketches_with_repeats(seed, max_tables: 14)
  described = parse.parse(description(sketches))
  merged = keep_firsts(described, first_equals(described, tags))

  firsts = plain_first_equals(sketches, tags)
  gone = List.filled_by(sketches.size, id => id).filter(id => firsts[id] != id)
  expect merged.merges == gone.map(id => Merge { gone: "t{id}", kept: "t{firsts[id]}" })
  expect merged.font.tables == parse.parse(shared_by_hand(sketches, firsts)).tables
}

test "a table's own links may all end up at one table, which keeps its place in the input" {
  described = parse.parse(
    "table r\noffset16 c\noffset16 b wide ff\noffset32 a\n"
      + "table a\nbytes 01\ntable b\nbytes 01\ntable c\nbytes 01"
  )
  merged = keep_firsts(described, first_equals(described, :compared))
  expect merged.merges == [Merge { gone: "b", kept: "a" }, Merge { gone: "c", kept: "a" }]
  expect merged.font.tables
    == parse.parse("table r\noffset16 a\noffset16 a wide ff\noffset32 a\ntable a\nbytes 01").tables
}

const repeated = "table head\noffset16 a\noffset16 b\noffset16 c\n"
  + "table a\nbytes 0001 0000\ntable b\nbytes 0001\nfill 2 00\ntable c\nbytes 0001 0000 00\n"

test "equal tables are merged, but only with --merge" with scenarios {
  with_input(repeated, () => {
    expect run_command("in out --merge --map") == CommandResult {
      stdout: """
        merged: b into a
        the first order fits
                 0          6  head
                 6          4  a
                10          5  c
        packed 3 tables into 15 bytes

        """,
    }

    expect codec.hex(output()) == "00060006000a" + "00010000" + "0001000000"
    expect run_command("in out --map") == CommandResult {
      stdout: """
        the first order fits
                 0          6  head
                 6          4  a
                10          4  b
                14          5  c
        packed 4 tables into 19 bytes

        """,
    }
  })
}

test "parents of equal tables are merged, and the first in the input is kept" with scenarios {
  input = "table head\noffset16 latin\noffset16 greek\ntable cover2\nbytes 0001 0001 0041\n"
    + "table latin\nbytes 0001\noffset16 cover1\ntable greek\nbytes 0001\noffset16 cover2\n"
    + "table cover1\nbytes 0001 0001 0041\n"
  with_input(input, () => {
    expect run_command("in out --merge --map") == CommandResult {
      stdout: """
        merged: greek into latin
        merged: cover1 into cover2
        the first order fits
                 0          4  head
                 4          4  latin
                 8          6  cover2
        packed 3 tables into 14 bytes

        """,
    }
  })
}

test "tables whose offsets differ in place, width or target aren't merged" with scenarios {
  input = "table head\noffset16 a\noffset16 b\noffset16 c\noffset16 d\n"
    + "table a\noffset16 x\nbytes 0000\ntable b\nbytes 0000\noffset16 x\ntable c\noffset32 x\n"
    + "table d\noffset16 y\nbytes 0000\ntable x\nbytes 01\ntable y\nbytes 02\n"
  with_input(input, () => {
    expect run_command("in out --merge")
      == CommandResult { stdout: "the first order fits\npacked 7 tables into 26 bytes\n" }
  })
}

test "a lookup is only merged with one that has the same field" with scenarios {
  input = "table list\noffset16 k1\noffset16 k2\noffset16 k3\noffset16 k4\n"
    + "table k1\ntype16 0002 extension 0009\noffset16 a\n"
    + "table k2\ntype16 0002 extension 0009\noffset16 a\n"
    + "table k3\ntype16 0002 extension 0007\noffset16 a\n"
    + "table k4\nbytes 0002\noffset16 a\ntable a\nbytes 0001\n"
  with_input(input, () => {
    expect run_command("in out --merge --map") == CommandResult {
      stdout: """
        merged: k2 into k1
        the first order fits
                 0          8  list
                 8          4  k1
                12          4  k3
                16          4  k4
                20          2  a
        packed 5 tables into 22 bytes

        """,
    }
  })
}

test "with --merge, the first order is that of the merged font" with scenarios {
  input = "table head\noffset16 a\noffset16 b\ntable a\nfill 70000 41\ntable b\nfill 70000 41\n"
  with_input(input, () => {
    expect run_command("in out --merge --map") == CommandResult {
      stdout: """
        merged: b into a
        the first order fits
                 0          4  head
                 4      70000  a
        packed 2 tables into 70004 bytes

        """,
    }
  })
}

test "a table that merging kept may be copied" with scenarios {
  input = "table head\noffset16 a\noffset16 b\n"
    + "table a\noffset16 cover1\nfill 39998 41\ntable b\noffset16 cover2\nfill 40998 42\n"
    + "table cover1\nbytes 0001 0000\ntable cover2\nbytes 0001 0000\n"
  with_input(input, () => {
    expect run_command("in out --merge") == CommandResult {
      stdout: """
        merged: cover2 into cover1
        in the first order, 1 link overflows
        copied: a+0 -> cover1 would need offset 81000, so a copy at 40004 serves 1 link
        packed 4 tables into 81012 bytes

        """,
    }
  })
}

test "input is refused in the same way, even if merging would remove the flaw" with scenarios {
  (rest, message) = each(
    ("table a\nbytes 0001\ntable stray\nbytes 0001\n", "5: the root, head, doesn't lead to stray"),
    (
      "offset16 b\ntable a\ntype16 0002 extension 0009\noffset16 x\n"
        + "table b\ntype16 0002 extension 0009\noffset16 x wide ff\ntable x\nbytes 01",
      "7: b+2 is in a lookup, so it can't be `wide` or `offset32`",
    ),
  )

  with_input("table head\noffset16 a\n{rest}", () => {
    expect run_command(each("in out", "in out --merge"))
      == CommandResult { exit_code: 2, stderr: "fit-offsets: line {message}\n" }
  })
}
