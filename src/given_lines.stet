// Reads the Given lines. They come before the markup that gives the labels their numbers, so it
// takes two steps: `parse` reads their words, and `resolve` looks up the labels that they name.
import scan
import unicode
import ./given { Form, Given }
import ./rule { LabelCount }
import ./syntax { eat_name, known_label }

// The stated limit.
const max_givens = 40

// `start` is where it begins in the provision.
pub data Line { start: Size, form: Form, names: List<Text> }

// Reads nothing if there are none.
pub fn parse(edit input: scan.Scanner) -> List<Line> {
  var lines = List<Line>(), ahead = copy input
  while not ahead.is_at_end() {
    start = ahead.offset()
    line = ahead.eat_until('\n')
    _ = ahead.eat("\n")
    if begins_with_given(line) {
      if lines.size == max_givens {
        fail ahead.error_at(start, "the limit is {max_givens} Given lines, and this is one more")
      }

      lines.push(parse_line(line, start, input))
    } else if not line.is_blank() {
      break
    }

    if not lines.is_empty() { input = copy ahead }
  }

  lines
}

// It takes any capitals, so that such a slip is explained as one in a Given line.
fn begins_with_given(line: Str) -> Bool {
  var input = scan.new(line)
  eat_name(edit input).lower_ascii() == "given"
}

fn parse_line(line: Str, start: Size, input: scan.Scanner) -> Line {
  words = split_words(line)
  (form, names) = form_and_names(words) else fail input.error_at(start, form_mistake(words))
  var spellings = Set<Text>()
  for name in names {
    if not spellings.add(unicode.nfc(name)) {
      fail input.error_at(start, "this line names the label \"{name}\" twice")
    }
  }

  Line { start, form, names }
}

// Splits what follows "Given:" into names and commas. It's empty if the line has anything else.
fn split_words(line: Str) -> List<Text> {
  var input = scan.new(line), words = List<Text>()
  if eat_name(edit input) != "Given" or not input.eat(":") { return [] }
  loop {
    name = eat_name(edit input)
    if not name.is_empty() {
      words.push(name)
    } else if input.eat(",") {
      words.push(",")
    } else {
      return if input.is_at_end() { words } else { [] }
    }
  }
}

// Only a word's place says whether it's a label, since a label may be any word, even "or".
fn form_and_names(words: [Text]) -> (Form, List<Text>)? {
  match words {
    [_, "implies", _] => (:implies, try listed(words, "implies"))
    [name, "means", _, "or", ..] if name != "," =>
      (:means_any, [name] + try listed(words[2..], "or"))
    [name, "means", _, "and", ..] if name != "," =>
      (:means_all, [name] + try listed(words[2..], "and"))
    ["at", "most", "one", "of", ..] => (:at_most_one, try listed(words[4..], ","))
    ["exactly", "one", "of", ..] => (:exactly_one, try listed(words[3..], ","))
    else => none
  }
}

// The names in a list of two or more, with `joint` between each and the next.
fn listed(words: [Text], joint: Str) -> List<Text>? {
  if words.size < 3 or words.size % 2 == 0 { return none }
  var names = List<Text>()
  for at, word in words {
    if at % 2 == 0 { names.push(word) } else if word != joint { return none }
  }

  if names.has(",") { none } else { names }
}

fn form_mistake(words: [Text]) -> Text {
  joints = words.chunks(2).filter_map(pair => pair.get(1))
  if joints is ["means", ..] and joints.has("and") and joints.has("or") {
    return "a Given line can't mix \"and\" with \"or\""
  }

  "expected \"Given:\" and then \"a implies b\", \"a means b or c\", \"a means b and c\", "
    + "\"at most one of a, b\" or \"exactly one of a, b\""
}

// Lines that contradict each other would make any two versions agree, so they're refused.
pub fn resolve(lines: [Line], labels: [Text], input: scan.Scanner) -> List<Given> {
  givens = lines.map(line => resolve_line(line, labels, input))
  stuck = given.first_stuck(givens, LabelCount(labels.size)) else return givens
  verb = if stuck.always_holds { "fail" } else { "hold" }
  fail input.error_at(
    lines[stuck.line].start,
    "with those above it, this Given line leaves \"{labels[stuck.label]}\" unable to {verb}",
  )
}

fn resolve_line(line: Line, labels: [Text], input: scan.Scanner) -> Given {
  named = line.names.map(name => {
    known_label(labels, name)
      else fail input.error_at(line.start, "neither version marks the label \"{name}\"")
  })

  Given { form: line.form, labels: named }
}
