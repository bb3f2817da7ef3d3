// provision [FILE]
//
// Like diff, it exits with 0 if the versions are equivalent, 1 if they differ and 2 for trouble.
import cli
import io
import scan
import system
import ./compare
import ./provision
import ./report

// Compares two language versions of a provision.
// Exits with 0 if they're equivalent, 1 if they differ, and 2 if there's a problem.
data Options {
  file: cli.File?,  // the marked-up provision, with up to 20 labels (default: standard input)
}

Options is cli.Cli { file as "FILE" }

fn run(options: Options) -> u8 {
  input = io.reader_or_stdin(options.file?.path())
  text = input.read_all().into_text() else return complain("the provision isn't UTF-8 text")
  parsed = provision.parse(text)
  differences = compare.differences(parsed.first.rule, parsed.second.rule)
  io.print_error(report.summary(parsed, differences))
  if differences.is_empty() { 0 } else { 1 }
}

fn complain(message: Str) -> u8 { io.report(2, "provision: {system.unquoted_line(message)}") }

fn main() -> u8 {
  options = cli.read<Options>("provision") catch e { return cli.report(e) }
  run(options) catch e {
    match e {
      scan.ParseError(error) =>
        complain("line {error.line}, column {error.column}: {error.message}")
      io.Error(error) => complain("{error}")
    }
  }
}
