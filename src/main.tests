// These tests run the real main on a simulated machine.
import codec
import server/scenarios { CommandResult, check_all_or_nothing, check_concurrent, read_file }
import server/scenarios { read_file_bytes, run_command, write_file }
import ./equality { plain_first_equals }
import ./font { Font }
import ./samples { describe }
import ./sketches { description, random_sketches_with_repeats, shared_by_hand }

fn with_input(input: Str, scene: fn()) {
  scenarios.run(main, autostart: false, files: [("in", input)], scene)
}

fn file_at(path: Str) -> List<u8> { read_file_bytes(path) else panic("the file was written") }

fn output() -> List<u8> { file_at("out") }

// Spells out a file. Each word is bytes in hex, or a byte and a count, as in `41*70000`.
fn spelled(words: Str) -> List<u8> {
  words.words().list().flat_map(word => {
    (hex, times) = word.cut('*')
    bytes = codec.from_hex(hex) else panic("a word begins with hex")
    count = times else return bytes
    List.filled(count.to_int() else panic("a count follows `*`"), bytes[0])
  })
}

const small = """
  table top
    bytes aa
    offset32 far
    offset16 shared
    offset16 near wide ee
  table near
    bytes 01
    offset16 shared
  table far
    fill 3 0f
  table shared
    bytes 5a
  """

test "a font that fits is written in the first order" with scenarios {
  with_input(small, () => {
    expect run_command("in out")
      == CommandResult { stdout: "the first order fits\npacked 4 tables into 16 bytes\n" }
    expect read_file_bytes("out") == [0xaa, 0, 0, 0, 13, 0, 12, 0, 9, 1, 0, 3, 0x5a, 15, 15, 15]
    expect run_command("- again --map", input: small).stdout
      == "the first order fits\n"
        + "         0          9  top\n"
        + "         9          3  near\n"
        + "        12          1  shared\n"
        + "        13          3  far\n"
        + "packed 4 tables into 16 bytes\n"
    expect read_file_bytes("again") == read_file_bytes("out")
  })
}

test "standard input may have comments, tabs and CR LF" with scenarios {
  input = "# A whole line of comment\r\ntable head  # the root\r\n"
    + "\toffset32 far\r\n\toffset16 big\r\n\toffset16 b\r\n\toffset16 a\r\n\r\n"
    + "table far\r\ntable big\r\n\tfill 3 AB\r\ntable a\r\n\tbytes 01#02\r\ntable b\r\n\tbytes 02"
  with_input("", () => {
    expect run_command("- out --map", input: input) == CommandResult {
      stdout: """
        the first order fits
                 0         10  head
                10          1  a
                11          1  b
                12          3  big
                15          0  far
        packed 5 tables into 15 bytes

        """,
    }

    expect output() == spelled("0000000f000c000b000a 01 02 ab*3")
  })
}

test "a new order is explained" with scenarios {
  with_input(describe("top 4 a b; a 10 x; b 40000 y; x 40000; y 30000"), () => {
    expect run_command("in out").stdout
      == "in the first order, 1 link overflows\n"
        + "reordered: b+39998 -> y needed offset 80000, and now has 40000\n"
        + "packed 5 tables into 110014 bytes\n"
  })
}

test "a copy is explained, and shown in the map" with scenarios {
  with_input(describe("top 4 a s; a 4 s b; b 40000 c; c 40000 d; d 2 s; s 6"), () => {
    expect run_command("in out --map").stdout == """
      in the first order, 2 links overflow
      copied: top+2 -> s would need offset 80010, so a copy at 40008 serves 2 links
               0          4  top
               4          4  a
               8      40000  b
           40008          6  s (copy)
           40014      40000  c
           80014          2  d
           80016          6  s
      packed 6 tables into 80022 bytes

      """
  })
}

test "the offset that a link would need doesn't count the repair's own bytes" with scenarios {
  (short_form, line) = each(
    ("top 8 a= s; a 65530 s; s 30000", "copied: top+6 -> s would need offset 65538,"),
    ("top 4 a b?; a 70000; b 70000", "widened: top+2 -> b would need offset 70004,"),
  )

  with_input(describe(short_form), () => { expect run_command("in out").stdout.contains(line) })
}

test "a wide link is explained, and its stub is a tag and a long offset" with scenarios {
  with_input(describe("top 4 a b?; a 70000; b 70000"), () => {
    expect run_command("in out --map").stdout == """
      in the first order, 1 link overflows
      widened: top+2 -> b would need offset 70004, so it goes through a stub at 4
               0          4  top
               4          6  stub(b)
              10      70000  a
           70010      70000  b
      packed 3 tables into 140010 bytes

      """
    bytes = read_file_bytes("out") else panic("the file was written")
    expect bytes[..11] == [0, 10, 0, 4, 0xff, 0xff, 0, 0x01, 0x11, 0x76, 1]
  })
}

test "two links share a stub, and each has its own line" with scenarios {
  input = "table root\noffset16 a\noffset16 s wide ff\ntable a\noffset16 big\noffset16 s wide ff\n"
    + "table big\noffset32 s\nfill 69996 41\ntable s\nfill 70000 42\n"
  with_input(input, () => {
    expect run_command("in out --map") == CommandResult {
      stdout: """
        in the first order, 2 links overflow
        widened: root+2 -> s would need offset 70013, so it goes through a stub at 8
        widened: a+2 -> s would need offset 70009, so it goes through a stub at 8
                 0          4  root
                 4          4  a
                 8          5  stub(s)
                13      70000  big
             70013      70000  s
        packed 4 tables into 140013 bytes

        """,
    }

    expect output() == spelled("00040008 00090004 ff00011175 00011170 41*69996 42*70000")
  })
}

test "two links share a copy, which has one line" with scenarios {
  input = "table root\noffset16 a\noffset16 s\ntable a\noffset16 big\noffset16 s\n"
    + "table big\noffset32 far\nfill 69996 41\ntable far\noffset16 s\ntable s\nbytes 0001\n"
  with_input(input, () => {
    expect run_command("in out --map") == CommandResult {
      stdout: """
        in the first order, 2 links overflow
        copied: root+2 -> s would need offset 70010, so a copy at 8 serves 2 links
                 0          4  root
                 4          4  a
                 8          2  s (copy)
                10      70000  big
             70010          2  far
             70012          2  s
        packed 5 tables into 70014 bytes

        """,
    }

    expect output() == spelled("00040008 00060004 0001 00011170 41*69996 0002 0001")
  })
}

test "two copies that only keep each other both go, and then so does a stub" with scenarios {
  input = "table root\noffset16 a\noffset16 b\ntable b\noffset16 e\nfill 30000 41\n"
    + "table a\noffset16 c wide ff\noffset16 d\noffset16 e\n"
    + "table c\nbytes 01\noffset16 b\noffset16 f wide ff\nfill 30000 41\ntable e\nfill 70000 41\n"
    + "table f\nbytes 01\noffset16 g\nfill 30000 41\ntable g\nfill 10 41\n"
    + "table d\noffset16 g wide ff\n"
  with_input(input, () => {
    expect run_command("in out --map").stdout == """
      in the first order, 2 links overflow
      widened: d+0 -> g would need offset 160017, so it goes through a stub at 12
      widened: c+3 -> f would need offset 130007, so it goes through a stub at 30022
               0          4  root
               4          6  a
              10          2  d
              12          5  stub(g)
              17      30005  c
           30022          5  stub(f)
           30027      30002  b
           60029      70000  e
          130029      30003  f
          160032         10  g
      packed 8 tables into 160042 bytes

      """
  })
}

test "a copy and its child's both stay if the file needs them" with scenarios {
  input = "table root\noffset16 set\noffset16 big\ntable big\noffset32 far\nfill 70000 41\n"
    + "table far\noffset16 set\ntable set\noffset16 device\nbytes 0001\ntable device\nbytes 0002\n"
  with_input(input, () => {
    expect run_command("in out --map").stdout == """
      in the first order, 1 link overflows
      copied: root+0 -> set would need offset 70012, so a copy at 4 serves 1 link
      copied: set+0 -> device would need offset 70014, so a copy at 8 serves 1 link
               0          4  root
               4          4  set (copy)
               8          2  device (copy)
              10      70004  big
           70014          2  far
           70016          4  set
           70020          2  device
      packed 5 tables into 70022 bytes

      """
  })
}

// The start of a lookup that links to `a` and `b`.
const kern = "table kern\ntype16 0002 extension 0009\nbytes 0000 0002\noffset16 a\noffset16 b\n"

// A font whose first order has `b` at this offset from `kern`.
fn kern_reaching(offset: Int) -> Text {
  "{kern}table a\nbytes 0001\noffset32 b\nfill {offset - 16} 41\n"
    + "table b\nbytes 0001 0002\nfill 69996 42\n"
}

test "a lookup that only just reaches stays plain" with scenarios {
  with_input(kern_reaching(65535), () => {
    expect run_command("in out --map") == CommandResult {
      stdout: """
        the first order fits
                 0         10  kern
                10      65525  a
             65535      70000  b
        packed 3 tables into 135535 bytes

        """,
    }

    expect output()[..10] == [0, 2, 0, 0, 0, 2, 0, 10, 0xff, 0xff]
  })
}

test "one byte further, it's promoted, and even its near link has a record" with scenarios {
  with_input(kern_reaching(65536), () => {
    expect run_command("in out") == CommandResult {
      stdout: """
        in the first order, 1 link overflows
        promoted: kern+8 -> b would need offset 65536, so the lookup at 0 is an extension with 2 links
        packed 3 tables into 135552 bytes

        """,
    }

    expect codec.hex(output()[..26])
      == "000900000002000a0012" + "0001000200000010" + "000100020000fffe"
  })
}

test "two links share a record, which is shown in the map" with scenarios {
  input = "table head\noffset16 liga\noffset16 big\n"
    + "table liga\ntype16 0004 extension 0007\nbytes 0000 0002\noffset16 sub\noffset16 sub\n"
    + "table big\noffset32 sub\nfill 69996 41\ntable sub\nbytes 0001 0004\nfill 79996 42\n"
  with_input(input, () => {
    expect run_command("in out --map") == CommandResult {
      stdout: """
        in the first order, 2 links overflow
        promoted: liga+6 -> sub would need offset 70010, so the lookup at 4 is an extension with 2 links
                 0          4  head
                 4         10  liga
                14          8  extension(sub)
                22      70000  big
             70022      80000  sub
        packed 4 tables into 150022 bytes

        """,
    }
  })
}

test "two lookups share a record, but not with a stub that has the same tag" with scenarios {
  input = "table head\noffset16 k1\noffset16 k2\noffset16 big\noffset16 s wide 00010002\n"
    + "table k1\ntype16 0002 extension 0009\noffset16 s\n"
    + "table k2\ntype16 0002 extension 0007\noffset16 s\n"
    + "table big\noffset32 s\nfill 69996 41\ntable s\nfill 70000 42\n"
  with_input(input, () => {
    expect run_command("in out --map") == CommandResult {
      stdout: """
        in the first order, 3 links overflow
        widened: head+6 -> s would need offset 70024, so it goes through a stub at 8
        promoted: k1+2 -> s would need offset 70016, so the lookup at 16 is an extension with 1 link
        promoted: k2+2 -> s would need offset 70012, so the lookup at 20 is an extension with 1 link
                 0          8  head
                 8          8  stub(s)
                16          4  k1
                20          4  k2
                24          8  extension(s)
                32      70000  big
             70032      70000  s
        packed 5 tables into 140032 bytes

        """,
    }

    expect output() == spelled(
      "0010001400200008 0001000200011188 00090008 00070004 0001000200011178 "
        + "00011170 41*69996 42*70000"
    )
  })
}

test "a plain lookup and a promoted one share a target" with scenarios {
  input = "{kern}table a\noffset32 near\nfill 69996 41\n"
    + "table near\ntype16 0002 extension 0009\nbytes 0008 0001\noffset16 b\ntable b\nfill 70000 42\n"
  with_input(input, () => {
    expect run_command("in out") == CommandResult {
      stdout: """
        in the first order, 1 link overflows
        promoted: kern+8 -> b would need offset 70018, so the lookup at 0 is an extension with 2 links
        packed 4 tables into 140034 bytes

        """,
    }
  })
}

test "promotion can't help a link that's below the lookup" with scenarios {
  input = "table kern\ntype16 0002 extension 0009\nbytes 0000 0001\noffset16 a\n"
    + "table a\nbytes 0001\noffset16 coverage\nfill 70000 41\ntable coverage\nbytes 0001 0000\n"
  with_input(input, () => {
    expect run_command("in out") == CommandResult {
      exit_code: 1,
      stderr: "fit-offsets: gave up, and wrote no file. In the best layout found, 1 link overflows:\n"
        + "  a+2 -> coverage needs offset 70004, which is 4469 too far\n",
    }

    expect read_file("out") is none
  })
}

test "a lookup that has a wide link, or looks like a stub, is bad input" with scenarios {
  (input, message) = each(
    (
      "table kern\noffset16 a wide ffff\ntype16 0002 extension 0009\n",
      "kern+0 is in a lookup, so it can't be `wide` or `offset32`",
    ),
    (
      "table head\noffset16 kern wide 0009\n"
        + "table kern\ntype16 0002 extension 0009\nbytes 0000 0001\noffset16 a\n",
      "kern must begin with bytes that differ from the tag 0009 of head+0, "
        + "or a reader could take it for a stub",
    ),
  )

  with_input("{input}table a\nbytes 0001\n", () => {
    expect run_command("in out")
      == CommandResult { exit_code: 2, stderr: "fit-offsets: line 1: {message}\n" }
  })
}

test "a lookup's target may be empty, or look like an extension record" with scenarios {
  input = "table head\noffset16 kern wide ffff\n{kern}table a\nbytes 0001 0002 00000008\ntable b"
  with_input(input, () => {
    expect run_command("in out --map") == CommandResult {
      stdout: """
        the first order fits
                 0          2  head
                 2         10  kern
                12          0  b
                12          8  a
        packed 4 tables into 20 bytes

        """,
    }

    expect output() == [0, 2, 0, 2, 0, 0, 0, 2, 0, 10, 0, 10, 0, 1, 0, 2, 0, 0, 0, 8]
  })
}

// Only the exhaustive search finds an order for these tables.
const awkward = "a 4 b c; b 10002 d; c 50002 e; d 60000; e 20000"

test "a part that packs alone still does beside 30 unrelated tables" with scenarios {
  others = List.filled_by(30, i => "x{i}")
  short_form = "root 124 a= {others.join("= ")}=; {awkward}; {others.join(" 70000; ")} 70000"
  with_input(describe(short_form), () => {
    expect run_command("in out") == CommandResult {
      stdout: """
        in the first order, 3 links overflow
        reordered: a+0 -> b needed offset 2100004, and now has 50006
        reordered: a+2 -> c needed offset 2110006, and now has 4
        reordered: c+50000 -> e needed offset 110002, and now has 60004
        packed 36 tables into 2240132 bytes

        """,
    }
  })
}

test "it gives up if another part is hopeless" with scenarios {
  with_input(describe("root 8 a= bad=; {awkward}; bad 65536 leaf; leaf 1"), () => {
    found = run_command("in out")
    expect found.exit_code == 1 and found.stdout == "" and read_file("out") is none
    expect found.stderr.contains("bad+65534 -> leaf needs offset")
  })
}

const repeated = "table head\noffset16 a\noffset16 b\noffset16 c\n"
  + "table a\nbytes 0001 0000\ntable b\nbytes 0001\nfill 2 00\ntable c\nbytes 0001 0000 00\n"

test "equal tables are merged, but only with --merge" with scenarios {
  with_input(repeated, () => {
    expect run_command("in out --merge --map") == CommandResult {
      stdout: """
        merged: b into a
        the first order fits
                 0          6  head
                 6          4  a
                10          5  c
        packed 3 tables into 15 bytes

        """,
    }

    expect codec.hex(output()) == "00060006000a" + "00010000" + "0001000000"
    expect run_command("in out --map") == CommandResult {
      stdout: """
        the first order fits
                 0          6  head
                 6          4  a
                10          4  b
                14          5  c
        packed 4 tables into 19 bytes

        """,
    }
  })
}

test "parents of equal tables are merged, and the first in the input is kept" with scenarios {
  input = "table head\noffset16 latin\noffset16 greek\ntable cover2\nbytes 0001 0001 0041\n"
    + "table latin\nbytes 0001\noffset16 cover1\ntable greek\nbytes 0001\noffset16 cover2\n"
    + "table cover1\nbytes 0001 0001 0041\n"
  with_input(input, () => {
    expect run_command("in out --merge --map") == CommandResult {
      stdout: """
        merged: greek into latin
        merged: cover1 into cover2
        the first order fits
                 0          4  head
                 4          4  latin
                 8          6  cover2
        packed 3 tables into 14 bytes

        """,
    }
  })
}

test "tables whose offsets differ in place, width or target aren't merged" with scenarios {
  input = "table head\noffset16 a\noffset16 b\noffset16 c\noffset16 d\n"
    + "table a\noffset16 x\nbytes 0000\ntable b\nbytes 0000\noffset16 x\ntable c\noffset32 x\n"
    + "table d\noffset16 y\nbytes 0000\ntable x\nbytes 01\ntable y\nbytes 02\n"
  with_input(input, () => {
    expect run_command("in out --merge")
      == CommandResult { stdout: "the first order fits\npacked 7 tables into 26 bytes\n" }
  })
}

test "a lookup is only merged with one that has the same field" with scenarios {
  input = "table list\noffset16 k1\noffset16 k2\noffset16 k3\noffset16 k4\n"
    + "table k1\ntype16 0002 extension 0009\noffset16 a\n"
    + "table k2\ntype16 0002 extension 0009\noffset16 a\n"
    + "table k3\ntype16 0002 extension 0007\noffset16 a\n"
    + "table k4\nbytes 0002\noffset16 a\ntable a\nbytes 0001\n"
  with_input(input, () => {
    expect run_command("in out --merge --map") == CommandResult {
      stdout: """
        merged: k2 into k1
        the first order fits
                 0          8  list
                 8          4  k1
                12          4  k3
                16          4  k4
                20          2  a
        packed 5 tables into 22 bytes

        """,
    }
  })
}

test "the first order is that of the merged font" with scenarios {
  input = "table head\noffset16 a\noffset16 b\ntable a\nfill 70000 41\ntable b\nfill 70000 41\n"
  with_input(input, () => {
    expect run_command("in out --merge --map") == CommandResult {
      stdout: """
        merged: b into a
        the first order fits
                 0          4  head
                 4      70000  a
        packed 2 tables into 70004 bytes

        """,
    }
  })
}

test "a table that was kept may be copied" with scenarios {
  input = "table head\noffset16 a\noffset16 b\n"
    + "table a\noffset16 cover1\nfill 39998 41\ntable b\noffset16 cover2\nfill 40998 42\n"
    + "table cover1\nbytes 0001 0000\ntable cover2\nbytes 0001 0000\n"
  with_input(input, () => {
    expect run_command("in out --merge") == CommandResult {
      stdout: """
        merged: cover2 into cover1
        in the first order, 1 link overflows
        copied: a+0 -> cover1 would need offset 81000, so a copy at 40004 serves 1 link
        packed 4 tables into 81012 bytes

        """,
    }
  })
}

// Tables `a` and `b` differ only in how their links to `y` end. If `x` and `y` have 70,000 bytes,
// those links have to be widened.
fn twins(a_wide: Str, b_wide: Str, size: Int) -> Text {
  "table head\noffset16 a\noffset16 b\n"
    + "table a\noffset16 x\noffset16 y {a_wide}\ntable b\noffset16 x\noffset16 y {b_wide}\n"
    + "table x\noffset32 y\nfill {size - 4} 41\ntable y\nfill {size} 42\n"
}

test "tables that differ only in `wide` are merged if the link isn't widened" with scenarios {
  with_input(twins(each("", "wide ff"), each("", "wide fe"), size: 10), () => {
    expect run_command("in out --merge").stdout
      == "merged: b into a\nthe first order fits\npacked 4 tables into 28 bytes\n"
  })
}

test "a kept link is widened if the merged one permitted that too" with scenarios {
  with_input(twins("wide ff", "wide ff", size: 70_000), () => {
    expect run_command("in out --merge").stdout == """
      merged: b into a
      in the first order, 1 link overflows
      widened: a+2 -> y would need offset 70004, so it goes through a stub at 8
      packed 4 tables into 140013 bytes

      """
  })
}

test "tables stay apart if merging would widen a link without its permission" with scenarios {
  (b_wide, exit_code) = each(("", 1), ("wide fe", 0))
  with_input(twins("wide ff", b_wide, size: 70_000), () => {
    unmerged = run_command("in unmerged --map")
    expect unmerged.exit_code == exit_code and run_command("in out --merge --map") == unmerged
    expect read_file_bytes("out") == read_file_bytes("unmerged")
  })
}

// Like `twins`, with two different tags, and with two more tables that are equal in every way.
fn two_pairs(size: Int) -> Text {
  "table head\noffset16 a\noffset16 b\noffset32 c\noffset32 d\n"
    + "table a\noffset16 x\noffset16 y wide ff\ntable b\noffset16 x\noffset16 y wide fe\n"
    + "table x\noffset32 y\nfill {size - 4} 41\ntable y\nfill {size} 42\n"
    + "table c\nbytes 01\ntable d\nbytes 01\n"
}

test "tables whose tags differ are merged with the rest, if no stub is needed" with scenarios {
  with_input(two_pairs(size: 10), () => {
    expect run_command("in out --merge") == CommandResult {
      stdout: """
        merged: b into a
        merged: d into c
        the first order fits
        packed 5 tables into 37 bytes

        """,
    }

    expect output() == spelled("000c000c0000002400000024 0004000e 0000000a 41*6 42*10 01")
  })
}

test "when their tags keep two tables apart, other equal tables are still merged" with scenarios {
  with_input(two_pairs(size: 70_000), () => {
    expect run_command("in out --merge") == CommandResult {
      stdout: """
        merged: d into c
        in the first order, 2 links overflow
        widened: a+2 -> y would need offset 70013, so it goes through a stub at 16
        widened: b+2 -> y would need offset 70004, so it goes through a stub at 25
        packed 6 tables into 140031 bytes

        """,
    }

    expect output() == spelled(
      "000c0015000222fe000222fe 00120004 ff0001117e 00090004 fe00011175 "
        + "00011170 41*69996 42*70000 01"
    )
  })
}

const skipped = "merging skipped: no packing was found for the merged font\n"

// A font whose tables `other` and `wide` are equal, and are described by `both`. Only `wide` has to
// come before `big`.
fn around_big(both: Str) -> Text {
  "table head\noffset32 other\noffset16 wide\noffset16 big\n{both}"
    + "table x\nfill 70000 41\ntable big\nfill 70000 42\n"
}

const narrow_table = "table other\noffset16 x\n"
const wide_table = "table wide\noffset16 x wide ff\n"

test "merging is skipped if it loses a `wide` that the font needs" with scenarios {
  with_input(around_big(narrow_table + wide_table), () => {
    expect run_command("in out --merge --map") == CommandResult {
      stdout: """
        merging skipped: no packing was found for the merged font
        in the first order, 1 link overflows
        widened: wide+0 -> x would need offset 70004, so it goes through a stub at 10
                 0          8  head
                 8          2  wide
                10          5  stub(x)
                15      70000  big
             70015          2  other
             70017      70000  x
        packed 5 tables into 140017 bytes

        """,
    }
  })
}

test "it isn't skipped if the kept link has that `wide`" with scenarios {
  with_input(around_big(wide_table + narrow_table), () => {
    expect run_command("in out --merge").stdout == """
      in the first order, 1 link overflows
      widened: wide+0 -> x would need offset 70004, so it goes through a stub at 10
      packed 5 tables into 140017 bytes

      """
    both_wide = around_big("{wide_table}table other\noffset16 x wide ff\n")
    expect run_command("- out --merge --map", input: both_wide).stdout == """
      merged: other into wide
      in the first order, 1 link overflows
      widened: wide+0 -> x would need offset 70002, so it goes through a stub at 10
               0          8  head
               8          2  wide
              10          5  stub(x)
              15      70000  big
           70015      70000  x
      packed 4 tables into 140015 bytes

      """
  })
}

test "merging is skipped if the search can't undo joining three empty tables" with scenarios {
  input = describe(
    "a 6 b c d; e:1 9004 f; empty1 0; g 6 e h i; d 20004 j f; f 15002 k; c 15002 g; "
      + "j 10004 empty1 l; i 20002 empty2; b 15002 m; empty2 0; empty3 0; n 22000; l 20002 k; "
      + "m 15004 o n; k 9; h 22002 empty3; o 2 empty2"
  )

  with_input(input, () => {
    unmerged = run_command("in unmerged --map")
    expect unmerged.stdout.ends_with("packed 18 tables into 198062 bytes\n")
    expect run_command("- out --merge --map", input: input)
      == CommandResult { stdout: skipped + unmerged.stdout }
    expect output() == file_at("unmerged")
  })
}

test "if neither font packs, the merged one's links are named" with scenarios {
  input = "table head\noffset32 a\noffset32 b\ntable a\noffset16 cover1\n"
    + "table b\noffset16 cover2\nfill 65534 41\ntable cover1\nbytes 0001\ntable cover2\nbytes 0001\n"
  with_input(input, () => {
    found = run_command("in out --merge")
    expect found.exit_code == 1 and found.stdout == "" and read_file("out") is none
    expect found.stderr.contains("b+0 -> cover1 needs offset")
  })
}

test "a kept link gains no permission from a merged one" with scenarios {
  with_input(twins("", "wide ff", size: 70_000), () => {
    expect run_command("in out --merge") == CommandResult {
      exit_code: 1,
      stderr: "fit-offsets: gave up, and wrote no file. In the best layout found, 1 link overflows:\n"
        + "  a+2 -> y needs offset 70004, which is 4469 too far\n",
    }
  })
}

fn number_in(bytes: [u8]) -> Int {
  var value = 0
  for byte in bytes { value = value * 256 + byte }
  value
}

// Whether this table or one below it, as described, has a link that goes through a stub without its
// own permission. The file is of the font in which each table gave way to its first.
fn widens_unasked(source: Font, firsts: [Int], file: [u8], id: Int, start: Int) -> Bool {
  for index, link in source.tables[id].links {
    var next = start + number_in(file[start + link.at..][..link.width.size])
    field = source.tables[id].type_field
    if field is some(lookup) and file.be16(start + lookup.at) == lookup.extension {
      next += number_in(file[next + 4..][..4])
    } else if source.tables[firsts[id]].links[index].tag is some(tag)
        and file[next..].starts_with(tag) {
      if link.tag != tag { return true }
      next += number_in(file[next + tag.size..][..4])
    }

    if widens_unasked(source, firsts, file, link.target, next) { return true }
  }

  false
}

// Expects that --merge does what sharing by hand does. Returns how the tags came into it.
fn check_merging(seed: Int) -> Text {
  sketches = random_sketches_with_repeats(seed, max_tables: 12)
  source = parse.parse(description(sketches))
  var firsts = plain_first_equals(sketches, :ignored)
  safe_firsts = plain_first_equals(sketches, :compared)
  var by_hand = run_command("- by_hand --map", input: shared_by_hand(sketches, firsts))
  var kind = if firsts == safe_firsts { "same tags" } else { "harmless tags" }
  if by_hand.exit_code == 0 and widens_unasked(source, firsts, file_at("by_hand"), 0, 0) {
    firsts = safe_firsts
    by_hand = run_command("- by_hand --map", input: shared_by_hand(sketches, firsts))
    kind = "clashing tags"
  }

  found = run_command("- out --map --merge", input: description(sketches))
  if by_hand.exit_code != 0 {
    unmerged = run_command("- unmerged --map", input: description(sketches))
    expect by_hand.exit_code == 1
    if unmerged.exit_code != 0 {
      expect found == by_hand
      return "gave up"
    }

    expect found == CommandResult { stdout: skipped + unmerged.stdout }
    expect output() == file_at("unmerged")
    return "skipped"
  }

  var lines = ""
  for id, first in firsts {
    if first != id { lines.add("merged: t{id} into t{first}\n") }
  }

  expect found == CommandResult { stdout: lines + by_hand.stdout }
  expect output() == file_at("by_hand") and not widens_unasked(source, firsts, output(), 0, 0)

  // Each table is in the map, or else has one line that names a table that is.
  printed = found.stdout.lines()
  in_map =
    Set.of(printed.filter(line => line.starts_with(" ")).filter_map(line => line.words().get(2)))
  for each in source.tables {
    kept = printed.filter_map(line => line.strip_prefix("merged: {each.name} into "))
    expect if in_map.has(each.name) { kept.is_empty() } else { kept is [name] and in_map.has(name) }
  }

  if lines.is_empty() { "no merges" } else { kind }
}

test "a random font is packed, reported and mapped as if it were shared by hand" (seed: u32)
    with scenarios {
  set_time_limit(120s)
  with_input("", () => { _ = check_merging(seed) })
}

test "those fonts come to every kind of end" with scenarios {
  set_time_limit(120s)
  with_input("", () => {
    ends = List.filled_by(100, seed => check_merging(seed))
    for kind in ["same tags", "harmless tags", "clashing tags", "no merges", "gave up"] {
      expect ends.count(end => end == kind) >= 3
    }
  })
}

test "giving up on a merged font names the kept tables, and prints no merges" with scenarios {
  input = "table head\noffset16 b\noffset32 a\nfill 65530 00\ntable a\nbytes 01\ntable b\nbytes 01"
  with_input(input, () => {
    expect run_command("in out --merge") == CommandResult {
      exit_code: 1,
      stderr: "fit-offsets: gave up, and wrote no file. In the best layout found, 1 link overflows:\n"
        + "  head+0 -> a needs offset 65536, which is 1 too far\n",
    }

    expect read_file("out") is none
  })
}

test "input is refused in the same way, even if merging would remove the flaw" with scenarios {
  (rest, message) = each(
    ("table a\nbytes 0001\ntable stray\nbytes 0001\n", "5: the root, head, doesn't lead to stray"),
    (
      "offset16 b\ntable a\ntype16 0002 extension 0009\noffset16 x\n"
        + "table b\ntype16 0002 extension 0009\noffset16 x wide ff\ntable x\nbytes 01",
      "7: b+2 is in a lookup, so it can't be `wide` or `offset32`",
    ),
  )

  with_input("table head\noffset16 a\n{rest}", () => {
    expect run_command(each("in out", "in out --merge"))
      == CommandResult { exit_code: 2, stderr: "fit-offsets: line {message}\n" }
  })
}

test "giving up names the links, writes no file and leaves an old one alone" with scenarios {
  with_input(describe("top 8 a b c d; a 70000; b 70001; c 70002; d 1"), () => {
    gave_up = CommandResult {
      exit_code: 1,
      stderr: "fit-offsets: gave up, and wrote no file. In the best layout found, 2 links overflow:\n"
        + "  top+2 -> b needs offset 70009, which is 4474 too far\n"
        + "  top+4 -> c needs offset 140010, which is 74475 too far\n",
    }

    expect run_command("in out") == gave_up
    expect read_file("out") is none
    write_file("out", "old")
    expect run_command("in out") == gave_up
    expect read_file("out") == "old"
  })
}

test "giving up names every link, however many there are" with scenarios {
  names = List.filled_by(300, number => "t{number}")
  with_input(describe("top 65536 {names.join(" ")}; {names.join(" 1; ")} 1"), () => {
    var stderr =
      "fit-offsets: gave up, and wrote no file. In the best layout found, 300 links overflow:\n"
    for number, name in names {
      stderr.add("  top+{64936 + 2 * number} -> {name} needs offset {65536 + number}, ")
      stderr.add("which is {number + 1} too far\n")
    }

    expect run_command("in out") == CommandResult { exit_code: 1, stderr }
  })
}

test "input that's missing or invalid exits with 2" with scenarios {
  with_input("table a\noffset16 b", () => {
    expect run_command("in out")
      == CommandResult { exit_code: 2, stderr: "fit-offsets: line 2: there's no table b\n" }
    expect run_command("x out")
      == CommandResult { exit_code: 2, stderr: "fit-offsets: \"x\": no such file or folder\n" }
    expect read_file("out") is none
  })
}

test "a cycle exits with 2, writes nothing and leaves the input alone" with scenarios {
  input = "table head\noffset16 a\ntable a\noffset16 b\ntable b\noffset32 a\n"
  with_input(input, () => {
    expect run_command("in out") == CommandResult {
      exit_code: 2,
      stderr: "fit-offsets: line 3: offsets can't all point forward in the cycle a -> b -> a\n",
    }

    expect read_file("out") is none and read_file("in") == input
  })
}

test "the input isn't overwritten, and an output that can't be written exits with 3"
    with scenarios {
  input = each(small, "table head\nbytes 01\n")
  with_input(input, () => {
    expect run_command("in ./in") == CommandResult {
      exit_code: 2,
      stderr: "fit-offsets: the output would overwrite the input\n",
    }

    expect read_file("in") == input
    expect run_command("in no/out")
      == CommandResult { exit_code: 3, stderr: "fit-offsets: \"no/out\": no such file or folder\n" }
  })
}

test "whatever fails, the output is whole or isn't there" with scenarios {
  with_input(small, () => check_all_or_nothing("in out"))
}

test "two runs that write one file act as if one ran after the other" with scenarios {
  with_input(small, () => {
    write_file("other", "table a\nbytes 01")
    check_concurrent("in out", "other out")
  })
}
