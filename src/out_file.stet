// Keeps -o from destroying a provision. It takes two checks:
//
// - `refuse_other_contents` protects any provision, even one that wasn't read or came through a
//   filter. But it can't say that the file is the provision, and it lets a standard stream by.
// - `refuse_the_input` knows only the text that was read. It gives the plainer message, and also
//   stops `-o /dev/stdout >> FILE` from adding a picture to the provision.
import file_details
import io

pub data Refusal { message: Text }

pub fn refuse_the_input(path: Path, input: Str) {
  if has_contents(path, input) {
    fail Refusal { message: "the picture would replace the provision" }
  }
}

// `name` is the path as it was typed.
pub fn refuse_other_contents(path: Path, name: Str) {
  if may_write_to(path) { return }
  fail Refusal {
    message: "\"{name}\" wasn't replaced, since -o only replaces a file that's empty or begins with <svg",
  }
}

// A provision that's piped in has no name, so its file can only be known by what's in it.
fn has_contents(path: Path, text: Str) -> Bool {
  stat = io.stat(path) else return false
  stat.kind == :file and stat.size == text.size and io.read(path) == text.bytes
}

// No provision begins with <svg, so this keeps them all, whichever was read.
fn may_write_to(path: Path) -> Bool {
  stat = io.stat(path) else return true
  if stat.kind != :file or stat.size == 0 or is_standard_stream(path) { return true }
  io.open(path).read_exact(0, 4) is some(start) and start == "<svg".bytes
}

const standard_streams: List<Text> = [
  "/dev/stdout", "/dev/stderr", "/dev/fd/1", "/dev/fd/2", "/proc/self/fd/1", "/proc/self/fd/2",
]

// One that's redirected looks like an ordinary file, but it's added to and not replaced.
fn is_standard_stream(path: Path) -> Bool {
  if standard_streams.has(path.display()) { return true }
  file_details.metadata(path, follow: false)?.kind == :link
    and standard_streams.has(file_details.link_target(path).utf8_lossy())
}
