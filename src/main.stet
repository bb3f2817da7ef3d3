// provision [FILE] [-o SVG]
//
// Like diff, it exits with 0 if the versions agree, 1 if they differ and 2 for trouble.
import cli
import io
import scan
import system
import ./comparison { Comparison }
import ./picture
import ./provision
import ./report

// Draws two language versions of a provision as matching pathways, in SVG.
// Exits with 0 if they agree, 1 if they differ, and 2 if there's a problem.
data Options {
  file: cli.File?,  // the marked-up provision, with up to 20 labels (default: standard input)
  out: cli.File?,   // where to save the picture (default: standard output)
}

Options is cli.Cli { file as "FILE", out as "-o --out SVG" }

fn run(options: Options) -> u8 {
  input = io.reader_or_stdin(options.file?.path())
  text = input.read_all().into_text() else return complain("the provision isn't UTF-8 text")
  if options.out is some(out) and has_contents(out.path(), text) {
    return complain("the picture would replace the provision")
  }

  comparison = Comparison.of(provision.parse(text))
  io.save_or_print(options.out?.path(), add => add(picture.svg(comparison)))
  io.print_error(report.summary(comparison))
  if comparison.differences.is_empty() { 0 } else { 1 }
}

// A provision that's piped in has no name, so its file can only be known by what's in it.
fn has_contents(path: Path, text: Str) -> Bool {
  stat = io.stat(path) else return false
  stat.kind == :file and stat.size == text.size and io.read(path) == text.bytes
}

fn complain(message: Str) -> u8 { io.report(2, "provision: {system.unquoted_line(message)}") }

fn main() -> u8 {
  options = cli.read<Options>("provision") catch e { return cli.report(e) }
  run(options) catch e {
    match e {
      scan.ParseError(error) =>
        complain("line {error.line}, column {error.column}: {error.message}")
      io.Error(error) => complain("{error}")
    }
  }
}
