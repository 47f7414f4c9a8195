// fit-offsets INPUT OUTPUT [--map] [--merge]
import cli
import io
import system
import ./choice { Chosen }
import ./font
import ./layout { Layout }
import ./order
import ./packing
import ./parse
import ./report
import ./shape { Shape }
import ./unrepaired
import ./verify
import ./write

// The only file that's ever written is one in which a reader finds the font that the input
// described.
claim before io.save(_, bytes, _) {
  any parse.parse(_) returned source { verify.holds(source, bytes, font.root, 0) }
}

// The font that's saved and reported is the one that was described. With --merge, it has just the
// first of each set of equal tables, and each other one is among the merges, unless that font
// couldn't be packed.
claim before save_and_report(options, chosen) {
  any parse.parse(_) returned described {
    is_unmerged = identical(chosen.font, described)
    match chosen.merging {
      :not_asked_for => is_unmerged and not options.merge
      :no_repeats => is_unmerged and options.merge and not choice.has_repeats(described)
      :done(merges) => options.merge and any choice.merge_and_pack(given, _) returned (merged, _) {
        identical(given, described)
          and identical(merged.font, chosen.font)
          and merged.merges == merges
      }
      :skipped => is_unmerged and options.merge and choice.merge_and_pack failed _
    }
  }
}

// The rules here take any font that was parsed for the one that the input described. So only the
// input is ever parsed, even when the font is read a second time because merging was skipped.
claim before parse.parse(text) {
  any read_input(_) returned input { text == input }
}

// The file is that font's whole tables, stubs and extension records, end to end, and each offset in
// it fits its field and points to the start of a later one. No lookup in it is promoted that could
// be left plain by itself.
claim before save_and_report(_, chosen) {
  shape = Shape.of(chosen.font)
  any found: Layout {
    found.is_sound(shape)
      and found.fits(shape)
      and found.needs_its_promotions(shape)
      and write.is_written(chosen.font, shape, found, chosen.packed.bytes)
  }
}

// If that font's first order fits, that's the file: nothing in it is copied, widened or promoted.
claim before save_and_report(_, chosen) {
  first = order.by_distance(Shape.of(chosen.font))
  if unrepaired.fits(chosen.font, first) {
    unrepaired.is_file(chosen.font, first, chosen.packed.bytes)
  }
}

claim never uses io.save except [save_and_report]

// It never gives up on a font whose first order fits.
claim before report.giving_up(source, _, _) {
  not unrepaired.fits(source, order.by_distance(Shape.of(source)))
}

// The message is made from all the overflows of a whole layout, and there's at least one.
claim before report.giving_up(source, shape, routes) {
  shape.describes(source)
    and not routes.is_empty()
    and any best: Layout { best.is_sound(shape) and best.has_overflows(shape, routes) }
}

claim never uses files except [files.read, io.save]

// Packs binary tables into one file, so that all the offsets between them reach.
data Options {
  input: cli.FileOrDash,  // the description of the tables, or - for standard input
  output: cli.File,       // where to write the packed bytes
  map: Bool,              // also print where each table was put
  merge: Bool,            // keep just the first of tables that are equal
}

Options is cli.Cli { input as "INPUT", output as "OUTPUT" }

// The ways that a run can fail. Each one holds the message for the user.
type Failure = gave_up(Text) | bad_input(Text) | write_failed(Text)

fn read_input(input: cli.FileOrDash) -> List<u8> {
  io.reader_or_stdin(input.path()).read_all() catch e { fail Failure.bad_input("{e}") }
}

// Refuses an output that's also the input, or is where the report goes.
fn refuse_shared_output(options: Options) {
  output = options.output.path()
  if io.is_same_file(options.input.path() else "/dev/stdin", output) {
    fail Failure.bad_input("the output would overwrite the input")
  }

  // A device such as /dev/null can take both.
  if io.is_same_file("/dev/stdout", output) and io.stat(output)?.kind != :char_device {
    fail Failure.bad_input("the output can't be standard output, where the report goes")
  }
}

fn save_and_report(options: Options, chosen: Chosen) {
  proved require chosen.packed.solution.layout.is_sound(chosen.packed.shape)
  claim before io.save(_, bytes, _) { bytes == chosen.packed.bytes }

  packed = chosen.packed
  io.save(options.output.path(), packed.bytes) catch e { fail Failure.write_failed("{e}") }

  io.with_stdout(add => {
    add(report.merge_lines(chosen.merging))
    add(report.explanation(chosen.font, packed.shape, packed.solution))
    if options.map {
      add(report.map(chosen.font, packed.shape, packed.solution.layout))
    }

    add(report.summary(chosen.font, packed.solution.layout))
  }) catch e {
    fail Failure.write_failed("the file was written, but not the whole report: {e}")
  }
}

fn run(options: Options) {
  // A run only succeeds if the file was saved, and giving up saves nothing.
  claim if succeeds { io.save returned _ }
  claim if fails Failure.gave_up(_) { io.save never called }

  // With --merge or without, it only gives up if the font as described can't be packed.
  claim if fails Failure.gave_up(_) {
    any parse.parse(_) returned source {
      any packing.pack(given) failed _ { identical(given, source) }
    }
  }

  text = read_input(options.input)
  described = parse.parse(text) catch e {
    fail Failure.bad_input("line {e.line_number}: {e.message}")
  }

  refuse_shared_output(options) catch io.Error(e) { fail Failure.write_failed("{e}") }
  chosen = choice.choose_and_pack(described, text, options.merge) catch e {
    fail Failure.gave_up(e.message)
  }

  save_and_report(options, chosen)
}

fn report_error(exit_code: u8, message: Str) -> u8 {
  io.report(exit_code, "fit-offsets: {system.unquoted_line(message)}")
}

fn main() -> u8 {
  options = cli.read<Options>("fit-offsets") catch e { return cli.report(e) }
  run(options) catch failure {
    return match failure {
      :gave_up(lines) => {
        io.print_error("fit-offsets: {lines}")
        1
      }
      :bad_input(message) => report_error(2, message)
      :write_failed(message) => report_error(3, message)
    }
  }

  0
}
