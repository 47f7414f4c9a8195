// fit-offsets INPUT
import cli
import io
import system
import ./font
import ./layout { Layout }
import ./order
import ./parse
import ./shape { Shape }

// Reads a description of binary tables and the offsets between them.
data Options {
  input: cli.FileOrDash,  // the description of the tables, or - for standard input
}

Options is cli.Cli { input as "INPUT" }

// The ways that a run can fail. Each one holds the message for the user.
type Failure = bad_input(Text)

fn read_font(input: cli.FileOrDash) -> font.Font {
  text = io.reader_or_stdin(input.path()).read_all() catch e { fail Failure.bad_input("{e}") }
  parse.parse(text) catch e { fail Failure.bad_input("line {e.line_number}: {e.message}") }
}

fn run(options: Options) {
  source = read_font(options.input)
  shape = Shape.of(source)
  first = Layout.of(shape, order.by_distance(shape))
  Console.print(source.tables.size.with_noun("table", "tables"))
  Console.print(first.overflows(shape).size.with_noun("link overflows", "links overflow"))
}

fn report_error(exit_code: u8, message: Str) -> u8 {
  io.report(exit_code, "fit-offsets: {system.unquoted_line(message)}")
}

fn main() -> u8 {
  options = cli.read<Options>("fit-offsets") catch e { return cli.report(e) }
  run(options) catch failure {
    return match failure {
      :bad_input(message) => report_error(2, message)
    }
  }

  0
}
