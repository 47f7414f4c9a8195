// What the command prints and writes for fonts that have lookups.
import codec
import server/scenarios { CommandResult, read_file, run_command }
import ./main { output, spelled, with_input }

// The start of a lookup that links to `a` and `b`.
const kern = "table kern\ntype16 0002 extension 0009\nbytes 0000 0002\noffset16 a\noffset16 b\n"

// A font whose first order has `b` at this offset from `kern`.
fn kern_reaching(offset: Int) -> Text {
  "{kern}table a\nbytes 0001\noffset32 b\nfill {offset - 16} 41\n"
    + "table b\nbytes 0001 0002\nfill 69996 42\n"
}

test "a lookup that only just reaches stays plain" with scenarios {
  with_input(kern_reaching(65535), () => {
    expect run_command("in out --map") == CommandResult {
      stdout: """
        the first order fits
                 0         10  kern
                10      65525  a
             65535      70000  b
        packed 3 tables into 135535 bytes

        """,
    }

    expect output()[..10] == [0, 2, 0, 0, 0, 2, 0, 10, 0xff, 0xff]
  })
}

test "a lookup that misses by a byte is promoted, and even its near link has a record"
    with scenarios {
  with_input(kern_reaching(65536), () => {
    expect run_command("in out") == CommandResult {
      stdout: """
        in the first order, 1 link overflows
        promoted: kern+8 -> b would need offset 65536, so the lookup at 0 is an extension with 2 links
        packed 3 tables into 135552 bytes

        """,
    }

    expect codec.hex(output()[..26])
      == "000900000002000a0012" + "0001000200000010" + "000100020000fffe"
  })
}

test "two links share a record, which is shown in the map" with scenarios {
  input = "table head\noffset16 liga\noffset16 big\n"
    + "table liga\ntype16 0004 extension 0007\nbytes 0000 0002\noffset16 sub\noffset16 sub\n"
    + "table big\noffset32 sub\nfill 69996 41\ntable sub\nbytes 0001 0004\nfill 79996 42\n"
  with_input(input, () => {
    expect run_command("in out --map") == CommandResult {
      stdout: """
        in the first order, 2 links overflow
        promoted: liga+6 -> sub would need offset 70010, so the lookup at 4 is an extension with 2 links
                 0          4  head
                 4         10  liga
                14          8  extension(sub)
                22      70000  big
             70022      80000  sub
        packed 4 tables into 150022 bytes

        """,
    }
  })
}

test "two lookups share a record, but not with a stub that has the same tag" with scenarios {
  input = "table head\noffset16 k1\noffset16 k2\noffset16 big\noffset16 s wide 00010002\n"
    + "table k1\ntype16 0002 extension 0009\noffset16 s\n"
    + "table k2\ntype16 0002 extension 0007\noffset16 s\n"
    + "table big\noffset32 s\nfill 69996 41\ntable s\nfill 70000 42\n"
  with_input(input, () => {
    expect run_command("in out --map") == CommandResult {
      stdout: """
        in the first order, 3 links overflow
        widened: head+6 -> s would need offset 70024, so it goes through a stub at 8
        promoted: k1+2 -> s would need offset 70016, so the lookup at 16 is an extension with 1 link
        promoted: k2+2 -> s would need offset 70012, so the lookup at 20 is an extension with 1 link
                 0          8  head
                 8          8  stub(s)
                16          4  k1
                20          4  k2
                24          8  extension(s)
                32      70000  big
             70032      70000  s
        packed 5 tables into 140032 bytes

        """,
    }

    expect output() == spelled(
      "0010001400200008 0001000200011188 00090008 00070004 0001000200011178 "
        + "00011170 41*69996 42*70000"
    )
  })
}

test "a plain lookup and a promoted one share a target" with scenarios {
  input = "{kern}table a\noffset32 near\nfill 69996 41\n"
    + "table near\ntype16 0002 extension 0009\nbytes 0008 0001\noffset16 b\ntable b\nfill 70000 42\n"
  with_input(input, () => {
    expect run_command("in out") == CommandResult {
      stdout: """
        in the first order, 1 link overflows
        promoted: kern+8 -> b would need offset 70018, so the lookup at 0 is an extension with 2 links
        packed 4 tables into 140034 bytes

        """,
    }
  })
}

test "promotion can't help a link that's below the lookup" with scenarios {
  input = "table kern\ntype16 0002 extension 0009\nbytes 0000 0001\noffset16 a\n"
    + "table a\nbytes 0001\noffset16 coverage\nfill 70000 41\ntable coverage\nbytes 0001 0000\n"
  with_input(input, () => {
    expect run_command("in out") == CommandResult {
      exit_code: 1,
      stderr: "fit-offsets: gave up, and wrote no file. In the best layout found, 1 link overflows:\n"
        + "  a+2 -> coverage needs offset 70004, which is 4469 too far\n",
    }

    expect read_file("out") is none
  })
}

test "a lookup that has a wide link, or looks like a stub, is bad input" with scenarios {
  (input, message) = each(
    (
      "table kern\noffset16 a wide ffff\ntype16 0002 extension 0009\n",
      "kern+0 is in a lookup, so it can't be `wide` or `offset32`",
    ),
    (
      "table head\noffset16 kern wide 0009\n"
        + "table kern\ntype16 0002 extension 0009\nbytes 0000 0001\noffset16 a\n",
      "kern must begin with bytes that differ from the tag 0009 of head+0, "
        + "or a reader could take it for a stub",
    ),
  )

  with_input("{input}table a\nbytes 0001\n", () => {
    expect run_command("in out")
      == CommandResult { exit_code: 2, stderr: "fit-offsets: line 1: {message}\n" }
  })
}

test "a lookup's target may be empty, or look like an extension record" with scenarios {
  input = "table head\noffset16 kern wide ffff\n{kern}table a\nbytes 0001 0002 00000008\ntable b"
  with_input(input, () => {
    expect run_command("in out --map") == CommandResult {
      stdout: """
        the first order fits
                 0          2  head
                 2         10  kern
                12          0  b
                12          8  a
        packed 4 tables into 20 bytes

        """,
    }

    expect output() == [0, 2, 0, 2, 0, 0, 0, 2, 0, 10, 0, 10, 0, 1, 0, 2, 0, 0, 0, 8]
  })
}
