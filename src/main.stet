// fit-offsets INPUT OUTPUT [--map] [--merge]
import cli
import io
import system
import ./equality
import ./font { Font, TableId }
import ./layout { Layout }
import ./merge { Merged }
import ./order
import ./parse
import ./report { Merging }
import ./search { Solution }
import ./shape { Shape }
import ./unrepaired
import ./verify
import ./write

// The only file that's ever written is one in which a reader finds the font that the input
// described.
claim before io.save(_, bytes, _) {
  any read_font(_) returned source { verify.holds(source, bytes, font.root, 0) }
}

// The font that's saved and reported is the one that was described. With --merge, it has just the
// first of each set of equal tables, and each other one is among the merges, unless that font
// couldn't be packed.
claim before save_and_report(options, source, _, merging) {
  any read_font(_) returned described {
    match merging {
      :not_needed => identical(source, described) and not (options.merge and has_repeats(described))
      :done(merges) => options.merge and any merge_and_pack(given, _) returned (merged, _) {
        identical(given, described) and identical(merged.font, source) and merged.merges == merges
      }
      :skipped => identical(source, described) and options.merge and merge_and_pack failed _
    }
  }
}

claim before read_font(text) {
  any read_input(_) returned input { text == input }
}

// The file is that font's whole tables, stubs and extension records, end to end, and each offset in
// it fits its field and points to the start of a later one. No lookup in it is promoted that could
// be left plain by itself.
claim before save_and_report(_, source, packed, _) {
  shape = Shape.of(source)
  any found: Layout {
    found.is_sound(shape)
      and found.fits(shape)
      and found.needs_its_promotions(shape)
      and write.is_written(source, shape, found, packed.bytes)
  }
}

// If that font's first order fits, that's the file: nothing in it is copied, widened or promoted.
claim before save_and_report(_, source, packed, _) {
  first = order.by_distance(Shape.of(source))
  if unrepaired.fits(source, first) { unrepaired.is_file(source, first, packed.bytes) }
}

claim never uses io.save except [save_and_report]

// It never gives up on a font whose first order fits.
claim before report.giving_up(source, _, _) {
  not unrepaired.fits(source, order.by_distance(Shape.of(source)))
}

// The message is made from all the overflows of a whole layout, and there's at least one.
claim before report.giving_up(source, shape, routes) {
  shape.describes(source)
    and not routes.is_empty()
    and any best: Layout { best.is_sound(shape) and best.has_overflows(shape, routes) }
}

claim never uses files except [files.read, io.save]

// Packs binary tables into one file, so that all the offsets between them reach.
data Options {
  input: cli.FileOrDash,  // the description of the tables, or - for standard input
  output: cli.File,       // where to write the packed bytes
  map: Bool,              // also print where each table was put
  merge: Bool,            // keep just the first of tables that are equal
}

Options is cli.Cli { input as "INPUT", output as "OUTPUT" }

// The ways that a run can fail. Each one holds the message for the user.
type Failure = gave_up(Text) | bad_input(Text) | write_failed(Text)

fn read_input(input: cli.FileOrDash) -> List<u8> {
  io.reader_or_stdin(input.path()).read_all() catch e { fail Failure.bad_input("{e}") }
}

fn read_font(text: [u8]) -> Font {
  parse.parse(text) catch e { fail Failure.bad_input("line {e.line_number}: {e.message}") }
}

// Refuses an output that's also the input, or is where the report goes.
fn refuse_shared_output(options: Options) {
  output = options.output.path()
  if io.is_same_file(options.input.path() else "/dev/stdin", output) {
    fail Failure.bad_input("the output would overwrite the input")
  }

  // A device such as /dev/null can take both.
  if io.is_same_file("/dev/stdout", output) and io.stat(output)?.kind != :char_device {
    fail Failure.bad_input("the output can't be standard output, where the report goes")
  }
}

data Packed { shape: Shape, solution: Solution, bytes: List<u8> }

fn pack(source: Font) -> Packed {
  shape = Shape.of(source)
  spec first = order.by_distance(shape)
  proof unrepaired.nothing_is_promoted(source, shape, first, search.first_layout(shape))
  proof if unrepaired.fits(source, first) {
    unrepaired.layout_is_plain(source, shape, first, search.first_layout(shape))
  }

  solution = search.find_layout(shape) catch e {
    fail Failure.gave_up(report.giving_up(source, shape, e.overflows))
  }

  bytes = write.packed_bytes(source, shape, solution.layout)
  Packed { shape, solution, bytes }
}

spec fn has_repeats(source: Font) -> Bool {
  any id in 0..source.tables.size {
    any first in 0..id { equality.are_equal(source, :ignored, first, id) }
  }
}

// Returns the first table that's equal to each, or none if they all differ.
fn find_repeats(source: Font) -> List<TableId>? {
  claim if result is some(found) {
    equality.are_firsts(source, :ignored, found)
  } else {
    not has_repeats(source)
  }

  firsts = equality.first_equals(source, :ignored)
  for id, first in firsts {
    if first != id { return firsts }
  }

  none
}

// Tables are equal whatever their links' tags, so a kept table's link may get a stub that a reader
// of a merged one doesn't expect. Only then do the tags keep tables apart.
fn merge_and_pack(take described: Font, firsts: [TableId]) -> (Merged, Packed) {
  proved require equality.are_firsts(described, :ignored, firsts)
  claim if succeeds { verify.holds(old described, result.1.bytes, font.root, 0) }
  claim if succeeds {
    result.0.is_of(old described, firsts)
      or (verify.finds returned false
        and result.0.is_of(old described, equality.first_equals(old described, :compared)))
  }

  safe_firsts = equality.first_equals(described, :compared)
  fuller: Merged? = if firsts == safe_firsts { none } else { merge.keep_firsts(described, firsts) }
  safe = merge.keep_firsts(described, safe_firsts)
  if take fuller is some(merged) {
    // The safe font reads just as the described one does, and has far fewer tables to look for.
    packed = pack(merged.font)
    if verify.finds(safe.font, packed.bytes) {
      proof merge.nothing_is_lost(old described, safe_firsts, safe, packed.bytes)
      return (merged, packed)
    }
  }

  packed = pack(safe.font)
  proof merge.nothing_is_lost(old described, safe_firsts, safe, packed.bytes)
  (safe, packed)
}

fn save_and_report(options: Options, source: Font, packed: Packed, merging: Merging) {
  proved require packed.solution.layout.is_sound(packed.shape)
  claim before io.save(_, bytes, _) { bytes == packed.bytes }

  io.save(options.output.path(), packed.bytes) catch e { fail Failure.write_failed("{e}") }

  io.with_stdout(add => {
    add(report.merge_lines(merging))
    add(report.explanation(source, packed.shape, packed.solution))
    if options.map {
      add(report.map(source, packed.shape, packed.solution.layout))
    }

    add(report.summary(source, packed.solution.layout))
  }) catch e {
    fail Failure.write_failed("the file was written, but not the whole report: {e}")
  }
}

fn run(options: Options) {
  // A run only succeeds if the file was saved, and giving up saves nothing.
  claim if succeeds { io.save returned _ }
  claim if fails Failure.gave_up(_) { io.save never called }

  // With --merge or without, it only gives up if the font as described can't be packed.
  claim if fails Failure.gave_up(_) {
    any read_font(_) returned source {
      any pack(given) failed _ { identical(given, source) }
    }
  }

  var text = read_input(options.input)
  described = read_font(text)
  refuse_shared_output(options) catch io.Error(e) { fail Failure.write_failed("{e}") }
  repeats = if options.merge { find_repeats(described) } else { none }
  firsts = repeats else {
    text = []  // The search can use its memory.
    return save_and_report(options, described, pack(described), :not_needed)
  }

  (merged, packed) = merge_and_pack(described, firsts) catch failure {
    // Merging used up the tables, which can be far larger than their text.
    unmerged = read_font(text)
    as_described = pack(unmerged) catch _ { fail failure }
    return save_and_report(options, unmerged, as_described, :skipped)
  }

  save_and_report(options, merged.font, packed, :done(merged.merges))
}

fn report_error(exit_code: u8, message: Str) -> u8 {
  io.report(exit_code, "fit-offsets: {system.unquoted_line(message)}")
}

fn main() -> u8 {
  options = cli.read<Options>("fit-offsets") catch e { return cli.report(e) }
  run(options) catch failure {
    return match failure {
      :gave_up(lines) => {
        io.print_error("fit-offsets: {lines}")
        1
      }
      :bad_input(message) => report_error(2, message)
      :write_failed(message) => report_error(3, message)
    }
  }

  0
}
