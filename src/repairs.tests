// What the command prints and writes for new orders, copies and stubs. Promotions are in
// lookups.tests.
import server/scenarios { CommandResult, read_file_bytes, run_command }
import ./main { output, spelled, with_input }
import ./samples { describe }

test "a new order is explained" with scenarios {
  with_input(describe("top 4 a b; a 10 x; b 40000 y; x 40000; y 30000"), () => {
    expect run_command("in out").stdout
      == "in the first order, 1 link overflows\n"
        + "reordered: b+39998 -> y needed offset 80000, and now has 40000\n"
        + "packed 5 tables into 110014 bytes\n"
  })
}

test "a copy is explained, and shown in the map" with scenarios {
  with_input(describe("top 4 a s; a 4 s b; b 40000 c; c 40000 d; d 2 s; s 6"), () => {
    expect run_command("in out --map").stdout == """
      in the first order, 2 links overflow
      copied: top+2 -> s would need offset 80010, so a copy at 40008 serves 2 links
               0          4  top
               4          4  a
               8      40000  b
           40008          6  s (copy)
           40014      40000  c
           80014          2  d
           80016          6  s
      packed 6 tables into 80022 bytes

      """
  })
}

test "the offset that a link would need doesn't count the repair's own bytes" with scenarios {
  (short_form, line) = each(
    ("top 8 a= s; a 65530 s; s 30000", "copied: top+6 -> s would need offset 65538,"),
    ("top 4 a b?; a 70000; b 70000", "widened: top+2 -> b would need offset 70004,"),
  )

  with_input(describe(short_form), () => { expect run_command("in out").stdout.contains(line) })
}

test "a wide link is explained, and its stub is a tag and a long offset" with scenarios {
  with_input(describe("top 4 a b?; a 70000; b 70000"), () => {
    expect run_command("in out --map").stdout == """
      in the first order, 1 link overflows
      widened: top+2 -> b would need offset 70004, so it goes through a stub at 4
               0          4  top
               4          6  stub(b)
              10      70000  a
           70010      70000  b
      packed 3 tables into 140010 bytes

      """
    bytes = read_file_bytes("out") else panic("the file was written")
    expect bytes[..11] == [0, 10, 0, 4, 0xff, 0xff, 0, 0x01, 0x11, 0x76, 1]
  })
}

test "two links share a stub, and each has its own line" with scenarios {
  input = "table root\noffset16 a\noffset16 s wide ff\ntable a\noffset16 big\noffset16 s wide ff\n"
    + "table big\noffset32 s\nfill 69996 41\ntable s\nfill 70000 42\n"
  with_input(input, () => {
    expect run_command("in out --map") == CommandResult {
      stdout: """
        in the first order, 2 links overflow
        widened: root+2 -> s would need offset 70013, so it goes through a stub at 8
        widened: a+2 -> s would need offset 70009, so it goes through a stub at 8
                 0          4  root
                 4          4  a
                 8          5  stub(s)
                13      70000  big
             70013      70000  s
        packed 4 tables into 140013 bytes

        """,
    }

    expect output() == spelled("00040008 00090004 ff00011175 00011170 41*69996 42*70000")
  })
}

test "two links share a copy, which has one line" with scenarios {
  input = "table root\noffset16 a\noffset16 s\ntable a\noffset16 big\noffset16 s\n"
    + "table big\noffset32 far\nfill 69996 41\ntable far\noffset16 s\ntable s\nbytes 0001\n"
  with_input(input, () => {
    expect run_command("in out --map") == CommandResult {
      stdout: """
        in the first order, 2 links overflow
        copied: root+2 -> s would need offset 70010, so a copy at 8 serves 2 links
                 0          4  root
                 4          4  a
                 8          2  s (copy)
                10      70000  big
             70010          2  far
             70012          2  s
        packed 5 tables into 70014 bytes

        """,
    }

    expect output() == spelled("00040008 00060004 0001 00011170 41*69996 0002 0001")
  })
}

test "two copies that only keep each other both go, and then so does a stub" with scenarios {
  input = "table root\noffset16 a\noffset16 b\ntable b\noffset16 e\nfill 30000 41\n"
    + "table a\noffset16 c wide ff\noffset16 d\noffset16 e\n"
    + "table c\nbytes 01\noffset16 b\noffset16 f wide ff\nfill 30000 41\ntable e\nfill 70000 41\n"
    + "table f\nbytes 01\noffset16 g\nfill 30000 41\ntable g\nfill 10 41\n"
    + "table d\noffset16 g wide ff\n"
  with_input(input, () => {
    expect run_command("in out --map").stdout == """
      in the first order, 2 links overflow
      widened: d+0 -> g would need offset 160017, so it goes through a stub at 12
      widened: c+3 -> f would need offset 130007, so it goes through a stub at 30022
               0          4  root
               4          6  a
              10          2  d
              12          5  stub(g)
              17      30005  c
           30022          5  stub(f)
           30027      30002  b
           60029      70000  e
          130029      30003  f
          160032         10  g
      packed 8 tables into 160042 bytes

      """
  })
}

test "a copy and its child's both stay if the file needs them" with scenarios {
  input = "table root\noffset16 set\noffset16 big\ntable big\noffset32 far\nfill 70000 41\n"
    + "table far\noffset16 set\ntable set\noffset16 device\nbytes 0001\ntable device\nbytes 0002\n"
  with_input(input, () => {
    expect run_command("in out --map").stdout == """
      in the first order, 1 link overflows
      copied: root+0 -> set would need offset 70012, so a copy at 4 serves 1 link
      copied: set+0 -> device would need offset 70014, so a copy at 8 serves 1 link
               0          4  root
               4          4  set (copy)
               8          2  device (copy)
              10      70004  big
           70014          2  far
           70016          4  set
           70020          2  device
      packed 5 tables into 70022 bytes

      """
  })
}
