// provision [FILE] [-o SVG] [--case LABELS]
//
// Like diff, it exits with 0 if the versions agree, 1 if they differ and 2 for trouble.
import cli
import file_details
import io
import scan
import system
import ./comparison { Comparison }
import ./own_case
import ./picture
import ./provision
import ./report

// Draws two language versions of a provision as matching pathways, in SVG.
// Exits with 0 if they agree, 1 if they differ, and 2 if there's a problem.
data Options {
  file: cli.File?,  // the marked-up provision, with up to 20 labels (default: standard input)
  out: cli.File?,   // where to save the picture (default: standard output)

  // try a case of your own, in which just these hold, as in damage,winter ("" for none)
  cases: AtMostOnce,
}

// It's a List so that a second --case is seen. `reject_repeats` would refuse a second -o too.
type AtMostOnce = List<cli.AnyText> where it.size <= 1, "can only be given once"

Options is cli.Cli {
  file as "FILE", out as "-o --out SVG", cases as "--case LABELS"
}

fn run(options: Options) -> u8 {
  input = io.reader_or_stdin(options.file?.path())
  text = input.read_all().into_text() else return complain("the provision isn't UTF-8 text")
  if options.out is some(out) and has_contents(out.path(), text) {
    return complain("the picture would replace the provision")
  }

  parsed = provision.parse(text)
  own_facts = options.cases.first().map(list => own_case.parse(list.text(), parsed))
  comparison = Comparison.of(parsed, own_facts)
  if options.out is some(out) and not may_write_to(out.path()) {
    return complain(
      "\"{out.text()}\" wasn't replaced, since -o only replaces a file that's empty or begins with <svg"
    )
  }

  io.save_or_print(options.out?.path(), add => add(picture.svg(comparison)))
  io.print_error(report.summary(comparison))
  if comparison.agrees() { 0 } else { 1 }
}

// A provision that's piped in has no name, so its file can only be known by what's in it.
fn has_contents(path: Path, text: Str) -> Bool {
  stat = io.stat(path) else return false
  stat.kind == :file and stat.size == text.size and io.read(path) == text.bytes
}

// No provision begins with <svg, so this keeps them all, whichever was read.
fn may_write_to(path: Path) -> Bool {
  stat = io.stat(path) else return true
  if stat.kind != :file or stat.size == 0 or is_standard_stream(path) { return true }
  io.open(path).read_exact(0, 4) is some(start) and start == "<svg".bytes
}

const standard_streams: List<Text> = [
  "/dev/stdout", "/dev/stderr", "/dev/fd/1", "/dev/fd/2", "/proc/self/fd/1", "/proc/self/fd/2",
]

// One that's redirected looks like an ordinary file, but it's added to and not replaced.
fn is_standard_stream(path: Path) -> Bool {
  if standard_streams.has(path.display()) { return true }
  file_details.metadata(path, follow: false)?.kind == :link
    and standard_streams.has(file_details.link_target(path).utf8_lossy())
}

fn complain(message: Str) -> u8 { io.report(2, "provision: {system.unquoted_line(message)}") }

fn main() -> u8 {
  options = cli.read<Options>("provision", prints_help: false) catch e {
    if e.reason is not :help { return cli.report(e) }

    // cli says this of every List, but it isn't true of --case.
    for line in e.help { Console.print("{line}".trim_suffix(" (can be repeated)")) }
    return 0
  }

  run(options) catch e {
    match e {
      scan.ParseError(error) =>
        complain("line {error.line}, column {error.column}: {error.message}")
      own_case.Refusal(refusal) => complain("--case: {refusal.message}")
      io.Error(error) => complain("{error}")
    }
  }
}
