// provision [FILE] [-o SVG] [--case LABELS]
//
// Like diff, it exits with 0 if the versions agree, 1 if they differ and 2 for trouble.
import cli
import io
import scan
import system
import ./comparison { Comparison }
import ./out_file
import ./own_case
import ./picture
import ./provision
import ./report

// Draws two language versions of a provision as matching pathways, in SVG.
// Exits with 0 if they agree, 1 if they differ, and 2 if there's a problem.
data Options {
  file: cli.File?,  // the marked-up provision, with up to 20 labels (default: standard input)
  out: cli.File?,   // where to save the picture (default: standard output)

  // try a case of your own, in which just these hold, as in damage,winter ("" for none)
  cases: AtMostOnce,
}

// It's a List so that a second --case is seen. `reject_repeats` would refuse a second -o too.
type AtMostOnce = List<cli.AnyText> where it.size <= 1, "can only be given once"

Options is cli.Cli {
  file as "FILE", out as "-o --out SVG", cases as "--case LABELS"
}

fn run(options: Options) -> u8 {
  input = io.reader_or_stdin(options.file?.path())
  text = input.read_all().into_text() else return complain("the provision isn't UTF-8 text")

  // This is a mistake in the command itself, so it's reported before any in the provision.
  if options.out is some(out) { out_file.refuse_the_input(out.path(), text) }
  parsed = provision.parse(text)
  own_facts = options.cases.first().map(list => own_case.parse(list.text(), parsed))
  comparison = Comparison.of(parsed, own_facts)

  // This comes last, so that mistakes in the provision and in --case are reported first, and so
  // that the file is looked at just before it's replaced.
  if options.out is some(out) { out_file.refuse_other_contents(out.path(), out.text()) }
  io.save_or_print(options.out?.path(), add => add(picture.svg(comparison)))
  io.print_error(report.summary(comparison))
  if comparison.agrees() { 0 } else { 1 }
}

fn complain(message: Str) -> u8 { io.report(2, "provision: {system.unquoted_line(message)}") }

fn main() -> u8 {
  options = cli.read<Options>("provision", prints_help: false) catch e {
    if e.reason is not :help { return cli.report(e) }

    // cli says this of every List, but it isn't true of --case.
    for line in e.help { Console.print("{line}".trim_suffix(" (can be repeated)")) }
    return 0
  }

  run(options) catch e {
    match e {
      scan.ParseError(error) =>
        complain("line {error.line}, column {error.column}: {error.message}")
      own_case.Refusal(refusal) => complain("--case: {refusal.message}")
      out_file.Refusal(refusal) => complain(refusal.message)
      io.Error(error) => complain("{error}")
    }
  }
}
