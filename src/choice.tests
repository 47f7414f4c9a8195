// Which font --merge packs, when equal tables differ in `wide` or the merged font can't be packed.
import server/scenarios { CommandResult, read_file, read_file_bytes, run_command }
import ./main { file_at, output, spelled, with_input }
import ./samples { describe }

// Tables `a` and `b` differ only in how their links to `y` end. If `x` and `y` have 70,000 bytes,
// those links have to be widened.
fn twins(a_wide: Str, b_wide: Str, size: Int) -> Text {
  "table head\noffset16 a\noffset16 b\n"
    + "table a\noffset16 x\noffset16 y {a_wide}\ntable b\noffset16 x\noffset16 y {b_wide}\n"
    + "table x\noffset32 y\nfill {size - 4} 41\ntable y\nfill {size} 42\n"
}

test "tables that differ only in `wide` are merged if the link isn't widened" with scenarios {
  with_input(twins(each("", "wide ff"), each("", "wide fe"), size: 10), () => {
    expect run_command("in out --merge").stdout
      == "merged: b into a\nthe first order fits\npacked 4 tables into 28 bytes\n"
  })
}

test "a kept link is widened if the merged one permitted that too" with scenarios {
  with_input(twins("wide ff", "wide ff", size: 70_000), () => {
    expect run_command("in out --merge").stdout == """
      merged: b into a
      in the first order, 1 link overflows
      widened: a+2 -> y would need offset 70004, so it goes through a stub at 8
      packed 4 tables into 140013 bytes

      """
  })
}

test "tables stay apart if merging would widen a link without its permission" with scenarios {
  (b_wide, exit_code) = each(("", 1), ("wide fe", 0))
  with_input(twins("wide ff", b_wide, size: 70_000), () => {
    unmerged = run_command("in unmerged --map")
    expect unmerged.exit_code == exit_code and run_command("in out --merge --map") == unmerged
    expect read_file_bytes("out") == read_file_bytes("unmerged")
  })
}

// Like `twins`, with two different tags, and with two more tables that are equal in every way.
fn two_pairs(size: Int) -> Text {
  "table head\noffset16 a\noffset16 b\noffset32 c\noffset32 d\n"
    + "table a\noffset16 x\noffset16 y wide ff\ntable b\noffset16 x\noffset16 y wide fe\n"
    + "table x\noffset32 y\nfill {size - 4} 41\ntable y\nfill {size} 42\n"
    + "table c\nbytes 01\ntable d\nbytes 01\n"
}

test "tables whose tags differ are merged with the rest, if no stub is needed" with scenarios {
  with_input(two_pairs(size: 10), () => {
    expect run_command("in out --merge") == CommandResult {
      stdout: """
        merged: b into a
        merged: d into c
        the first order fits
        packed 5 tables into 37 bytes

        """,
    }

    expect output() == spelled("000c000c0000002400000024 0004000e 0000000a 41*6 42*10 01")
  })
}

test "when their tags keep two tables apart, other equal tables are still merged" with scenarios {
  with_input(two_pairs(size: 70_000), () => {
    expect run_command("in out --merge") == CommandResult {
      stdout: """
        merged: d into c
        in the first order, 2 links overflow
        widened: a+2 -> y would need offset 70013, so it goes through a stub at 16
        widened: b+2 -> y would need offset 70004, so it goes through a stub at 25
        packed 6 tables into 140031 bytes

        """,
    }

    expect output() == spelled(
      "000c0015000222fe000222fe 00120004 ff0001117e 00090004 fe00011175 "
        + "00011170 41*69996 42*70000 01"
    )
  })
}

pub const skipped = "merging skipped: no packing was found for the merged font\n"

// A font whose tables `other` and `wide` are equal, and are described by `both`. Only `wide` has to
// come before `big`.
fn around_big(both: Str) -> Text {
  "table head\noffset32 other\noffset16 wide\noffset16 big\n{both}"
    + "table x\nfill 70000 41\ntable big\nfill 70000 42\n"
}

const narrow_table = "table other\noffset16 x\n"
const wide_table = "table wide\noffset16 x wide ff\n"

test "merging is skipped if it loses a `wide` that the font needs" with scenarios {
  with_input(around_big(narrow_table + wide_table), () => {
    expect run_command("in out --merge --map") == CommandResult {
      stdout: """
        merging skipped: no packing was found for the merged font
        in the first order, 1 link overflows
        widened: wide+0 -> x would need offset 70004, so it goes through a stub at 10
                 0          8  head
                 8          2  wide
                10          5  stub(x)
                15      70000  big
             70015          2  other
             70017      70000  x
        packed 5 tables into 140017 bytes

        """,
    }
  })
}

test "merging isn't skipped if the kept link has the `wide` that's needed" with scenarios {
  with_input(around_big(wide_table + narrow_table), () => {
    expect run_command("in out --merge").stdout == """
      in the first order, 1 link overflows
      widened: wide+0 -> x would need offset 70004, so it goes through a stub at 10
      packed 5 tables into 140017 bytes

      """
    both_wide = around_big("{wide_table}table other\noffset16 x wide ff\n")
    expect run_command("- out --merge --map", input: both_wide).stdout == """
      merged: other into wide
      in the first order, 1 link overflows
      widened: wide+0 -> x would need offset 70002, so it goes through a stub at 10
               0          8  head
               8          2  wide
              10          5  stub(x)
              15      70000  big
           70015      70000  x
      packed 4 tables into 140015 bytes

      """
  })
}

test "merging is skipped if the search can't undo joining three empty tables" with scenarios {
  input = describe(
    "a 6 b c d; e:1 9004 f; empty1 0; g 6 e h i; d 20004 j f; f 15002 k; c 15002 g; "
      + "j 10004 empty1 l; i 20002 empty2; b 15002 m; empty2 0; empty3 0; n 22000; l 20002 k; "
      + "m 15004 o n; k 9; h 22002 empty3; o 2 empty2"
  )

  with_input(input, () => {
    unmerged = run_command("in unmerged --map")
    expect unmerged.stdout.ends_with("packed 18 tables into 198062 bytes\n")
    expect run_command("- out --merge --map", input: input)
      == CommandResult { stdout: skipped + unmerged.stdout }
    expect output() == file_at("unmerged")
  })
}

test "if it packs neither merged nor as described, the merged links are named" with scenarios {
  input = "table head\noffset32 a\noffset32 b\ntable a\noffset16 cover1\n"
    + "table b\noffset16 cover2\nfill 65534 41\ntable cover1\nbytes 0001\ntable cover2\nbytes 0001\n"
  with_input(input, () => {
    found = run_command("in out --merge")
    expect found.exit_code == 1 and found.stdout == "" and read_file("out") is none
    expect found.stderr.contains("b+0 -> cover1 needs offset")
  })
}

test "a kept link gains no permission from a merged one" with scenarios {
  with_input(twins("", "wide ff", size: 70_000), () => {
    expect run_command("in out --merge") == CommandResult {
      exit_code: 1,
      stderr: "fit-offsets: gave up, and wrote no file. In the best layout found, 1 link overflows:\n"
        + "  a+2 -> y needs offset 70004, which is 4469 too far\n",
    }
  })
}

test "giving up on a merged font names the kept tables, and prints no merges" with scenarios {
  input = "table head\noffset16 b\noffset32 a\nfill 65530 00\ntable a\nbytes 01\ntable b\nbytes 01"
  with_input(input, () => {
    expect run_command("in out --merge") == CommandResult {
      exit_code: 1,
      stderr: "fit-offsets: gave up, and wrote no file. In the best layout found, 1 link overflows:\n"
        + "  head+0 -> a needs offset 65536, which is 1 too far\n",
    }

    expect read_file("out") is none
  })
}
