// These tests run the real main on a simulated machine. They're about its files and exit codes. The
// tests of each other job are with its module, and share the helpers here.
import codec
import server/scenarios { CommandResult, check_all_or_nothing, check_concurrent, read_file }
import server/scenarios { read_file_bytes, run_command, write_file }
import ./samples { describe }

// Plays a scene on a machine whose file `in` has this input.
pub fn with_input(input: Str, scene: fn()) {
  scenarios.run(main, autostart: false, files: [("in", input)], scene)
}

pub fn file_at(path: Str) -> List<u8> { read_file_bytes(path) else panic("the file was written") }

pub fn output() -> List<u8> { file_at("out") }

// Spells out a file. Each word is bytes in hex, or a byte and a count, as in `41*70000`.
pub fn spelled(words: Str) -> List<u8> {
  words.words().list().flat_map(word => {
    (hex, times) = word.cut('*')
    bytes = codec.from_hex(hex) else panic("a word begins with hex")
    count = times else return bytes
    List.filled(count.to_int() else panic("a count follows `*`"), bytes[0])
  })
}

const small = """
  table top
    bytes aa
    offset32 far
    offset16 shared
    offset16 near wide ee
  table near
    bytes 01
    offset16 shared
  table far
    fill 3 0f
  table shared
    bytes 5a
  """

test "a font that fits is written in the first order" with scenarios {
  with_input(small, () => {
    expect run_command("in out")
      == CommandResult { stdout: "the first order fits\npacked 4 tables into 16 bytes\n" }
    expect read_file_bytes("out") == [0xaa, 0, 0, 0, 13, 0, 12, 0, 9, 1, 0, 3, 0x5a, 15, 15, 15]
    expect run_command("- again --map", input: small).stdout
      == "the first order fits\n"
        + "         0          9  top\n"
        + "         9          3  near\n"
        + "        12          1  shared\n"
        + "        13          3  far\n"
        + "packed 4 tables into 16 bytes\n"
    expect read_file_bytes("again") == read_file_bytes("out")
  })
}

test "standard input may have comments, tabs and CR LF" with scenarios {
  input = "# A whole line of comment\r\ntable head  # the root\r\n"
    + "\toffset32 far\r\n\toffset16 big\r\n\toffset16 b\r\n\toffset16 a\r\n\r\n"
    + "table far\r\ntable big\r\n\tfill 3 AB\r\ntable a\r\n\tbytes 01#02\r\ntable b\r\n\tbytes 02"
  with_input("", () => {
    expect run_command("- out --map", input: input) == CommandResult {
      stdout: """
        the first order fits
                 0         10  head
                10          1  a
                11          1  b
                12          3  big
                15          0  far
        packed 5 tables into 15 bytes

        """,
    }

    expect output() == spelled("0000000f000c000b000a 01 02 ab*3")
  })
}

test "giving up names the links, writes no file and leaves an old one alone" with scenarios {
  with_input(describe("top 8 a b c d; a 70000; b 70001; c 70002; d 1"), () => {
    gave_up = CommandResult {
      exit_code: 1,
      stderr: "fit-offsets: gave up, and wrote no file. In the best layout found, 2 links overflow:\n"
        + "  top+2 -> b needs offset 70009, which is 4474 too far\n"
        + "  top+4 -> c needs offset 140010, which is 74475 too far\n",
    }

    expect run_command("in out") == gave_up
    expect read_file("out") is none
    write_file("out", "old")
    expect run_command("in out") == gave_up
    expect read_file("out") == "old"
  })
}

test "giving up names every link, however many there are" with scenarios {
  names = List.filled_by(300, number => "t{number}")
  with_input(describe("top 65536 {names.join(" ")}; {names.join(" 1; ")} 1"), () => {
    var stderr =
      "fit-offsets: gave up, and wrote no file. In the best layout found, 300 links overflow:\n"
    for number, name in names {
      stderr.add("  top+{64936 + 2 * number} -> {name} needs offset {65536 + number}, ")
      stderr.add("which is {number + 1} too far\n")
    }

    expect run_command("in out") == CommandResult { exit_code: 1, stderr }
  })
}

test "input that's missing or invalid exits with 2" with scenarios {
  with_input("table a\noffset16 b", () => {
    expect run_command("in out")
      == CommandResult { exit_code: 2, stderr: "fit-offsets: line 2: there's no table b\n" }
    expect run_command("x out")
      == CommandResult { exit_code: 2, stderr: "fit-offsets: \"x\": no such file or folder\n" }
    expect read_file("out") is none
  })
}

test "a cycle exits with 2, writes nothing and leaves the input alone" with scenarios {
  input = "table head\noffset16 a\ntable a\noffset16 b\ntable b\noffset32 a\n"
  with_input(input, () => {
    expect run_command("in out") == CommandResult {
      exit_code: 2,
      stderr: "fit-offsets: line 3: offsets can't all point forward in the cycle a -> b -> a\n",
    }

    expect read_file("out") is none and read_file("in") == input
  })
}

test "the input isn't overwritten, and an output that can't be written exits with 3"
    with scenarios {
  input = each(small, "table head\nbytes 01\n")
  with_input(input, () => {
    expect run_command("in ./in") == CommandResult {
      exit_code: 2,
      stderr: "fit-offsets: the output would overwrite the input\n",
    }

    expect read_file("in") == input
    expect run_command("in no/out")
      == CommandResult { exit_code: 3, stderr: "fit-offsets: \"no/out\": no such file or folder\n" }
  })
}

test "whatever fails, the output is whole or isn't there" with scenarios {
  with_input(small, () => check_all_or_nothing("in out"))
}

test "two runs that write one file act as if one ran after the other" with scenarios {
  with_input(small, () => {
    write_file("other", "table a\nbytes 01")
    check_concurrent("in out", "other out")
  })
}
