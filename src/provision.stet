// Reads a marked-up provision:
//
//     # Title
//     Given: paid implies resident
//     ## English
//     A person qualifies if {all: [resident: they live here] and {not: [paid: were not paid]}}.
//     ## Français
//     …
//
// Only brackets and braces carry logic. The words between them are kept for display, so the reader
// doesn't need to know either language.
import scan
import unicode
import ./given { Form, Given }
import ./rule { Condition, Label, LabelCount, Rule, max_labels }

pub data Provision {
  title: Text?,
  givens: List<Given> = [],
  labels: List<Text>,
  first: Version,
  second: Version,
}

// `paragraphs` is the version's whole text, without the markup.
pub data Version { name: Text, paragraphs: List<Text>, rule: Rule }

// Keeps the recursion over rules well within the stack.
const max_nesting = 100

// The stated limit.
const max_givens = 40

const spaces = ascii_set(" \t\r\n")
const indent_chars = ascii_set(" \t")

// A Chinese keyboard types these wide brackets in place of braces and square brackets. They're
// never markup, but they mustn't be taken for words where they were meant as markup.
const wide_openers: List<Char> = ['\u{ff5b}', '［', '【']
const wide_closers: List<Char> = ['\u{ff5d}', '］', '】']

fn is_wide_bracket(char: Char) -> Bool { wide_openers.has(char) or wide_closers.has(char) }
fn is_opener(char: Char) -> Bool { char is '[' | '{' or wide_openers.has(char) }
fn is_bracket(char: Char) -> Bool { char is '[' | ']' | '{' | '}' or is_wide_bracket(char) }
fn is_colon(char: Char) -> Bool { char is ':' | '：' }
fn is_special(char: Char) -> Bool { is_bracket(char) or char is '#' | '\\' }

type GroupKind = all | any | not

// `prose` has a line for each paragraph of the version that's being read.
type Reader { input: scan.Scanner, labels: List<Text> = [], prose: Text = "" }

pub fn parse(text: Str) -> Provision {
  var reader = Reader { input: scan.new(text.trim_prefix("\u{feff}")) }
  reader.refuse_unprintable()
  title = reader.title()
  given_lines = reader.given_lines()
  first = reader.version()
  second_start = reader.input.offset()
  second = reader.version()
  if unicode.name_key(first.name) == unicode.name_key(second.name) {
    fail reader.input.error_at(second_start, "the two versions need different names")
  }

  if not reader.input.is_at_end() {
    fail reader.input.error("a provision has just two versions, so nothing can follow the second")
  }

  givens = reader.givens(given_lines)
  Provision { title, givens, labels: reader.labels, first, second }
}

// An SVG file can't hold these, so the wording would have to be changed to draw it.
fn Reader.refuse_unprintable(self) {
  var ahead = copy @input
  loop {
    at = ahead.offset()
    char = ahead.next() else return
    is_control = unicode.category(char) is :control and char is not '\t' | '\r' | '\n'
    if is_control or char is '\u{fffe}' | '\u{ffff}' {
      fail ahead.error_at(at, "the character {code_of(char)} can't be drawn")
    }
  }
}

fn code_of(char: Char) -> Text { "U+{Int(char).hex(4).upper_ascii()}" }

fn Reader.title(edit self) -> Text? {
  @input.skip_while(spaces)
  if not @input.eat("# ") { return none }
  @heading()
}

fn Reader.heading(edit self) -> Text {
  @refuse_markup_in_heading()
  start = @input.offset()
  heading = single_spaced(@input.eat_until('\n'))
  if heading.is_blank() { fail @input.error_at(start, "this heading is empty") }
  heading
}

// A heading is taken as it's typed, so a condition in it would be left out of the comparison.
// Brackets with no colon in them, as in "Grants Act [repealed]", are just words.
fn Reader.refuse_markup_in_heading(self) {
  var ahead = copy @input
  loop {
    _ = ahead.eat_chars_while(char => not is_opener(char) and char != '\n')
    at = ahead.offset()
    if ahead.next() is none | some('\n') { return }

    // Markup may run on to the next line, where a stray ] or } is refused but a wide one isn't.
    runs_on =
      has_name_and_colon(ahead.rest) and ahead.rest.chars.any(char => wide_closers.has(char))
    inside = ahead.eat_chars_while(char => not is_bracket(char) and char != '\n')
    if runs_on or inside.chars.any(is_colon) {
      fail ahead.error_at(at, "a condition or a group can't be marked in a heading")
    }
  }
}

// A Given line whose labels have no numbers yet, since those come from the versions' markup.
data GivenLine { start: Size, form: Form, names: List<Text> }

// Reads nothing if there are none.
fn Reader.given_lines(edit self) -> List<GivenLine> {
  var lines = List<GivenLine>(), ahead = copy @input
  while not ahead.is_at_end() {
    start = ahead.offset()
    line = ahead.eat_until('\n')
    _ = ahead.eat("\n")
    if begins_with_given(line) {
      if lines.size == max_givens {
        fail ahead.error_at(start, "the limit is {max_givens} Given lines, and this is one more")
      }

      lines.push(@given_line(line, start))
    } else if not line.is_blank() {
      break
    }

    if not lines.is_empty() { @input = copy ahead }
  }

  lines
}

// It takes any capitals, so that such a slip is explained as one in a Given line.
fn begins_with_given(line: Str) -> Bool {
  var input = scan.new(line)
  eat_name(edit input).lower_ascii() == "given"
}

fn Reader.given_line(self, line: Str, start: Size) -> GivenLine {
  words = given_words(line)
  (form, names) = form_and_names(words) else fail @input.error_at(start, form_mistake(words))
  var spellings = Set<Text>()
  for name in names {
    if not spellings.add(unicode.nfc(name)) {
      fail @input.error_at(start, "this line names the label \"{name}\" twice")
    }
  }

  GivenLine { start, form, names }
}

// Splits what follows "Given:" into names and commas. It's empty if the line has anything else.
fn given_words(line: Str) -> List<Text> {
  var input = scan.new(line), words = List<Text>()
  if eat_name(edit input) != "Given" or not input.eat(":") { return [] }
  loop {
    name = eat_name(edit input)
    if not name.is_empty() {
      words.push(name)
    } else if input.eat(",") {
      words.push(",")
    } else {
      return if input.is_at_end() { words } else { [] }
    }
  }
}

// Only a word's place says whether it's a label, since a label may be any word, even "or".
fn form_and_names(words: [Text]) -> (Form, List<Text>)? {
  match words {
    [_, "implies", _] => (:implies, try listed(words, "implies"))
    [name, "means", _, "or", ..] if name != "," =>
      (:means_any, [name] + try listed(words[2..], "or"))
    [name, "means", _, "and", ..] if name != "," =>
      (:means_all, [name] + try listed(words[2..], "and"))
    ["at", "most", "one", "of", ..] => (:at_most_one, try listed(words[4..], ","))
    ["exactly", "one", "of", ..] => (:exactly_one, try listed(words[3..], ","))
    else => none
  }
}

// The names in a list of two or more, with `joint` between each and the next.
fn listed(words: [Text], joint: Str) -> List<Text>? {
  if words.size < 3 or words.size % 2 == 0 { return none }
  var names = List<Text>()
  for at, word in words {
    if at % 2 == 0 { names.push(word) } else if word != joint { return none }
  }

  if names.has(",") { none } else { names }
}

fn form_mistake(words: [Text]) -> Text {
  joints = words.chunks(2).filter_map(pair => pair.get(1))
  if joints is ["means", ..] and joints.has("and") and joints.has("or") {
    return "a Given line can't mix \"and\" with \"or\""
  }

  "expected \"Given:\" and then \"a implies b\", \"a means b or c\", \"a means b and c\", "
    + "\"at most one of a, b\" or \"exactly one of a, b\""
}

// Lines that contradict each other would make any two versions agree, so they're refused.
fn Reader.givens(self, lines: [GivenLine]) -> List<Given> {
  givens = lines.map(line => @given_of(line))
  stuck = given.first_stuck(givens, LabelCount(@labels.size)) else return givens
  verb = if stuck.always_holds { "fail" } else { "hold" }
  fail @input.error_at(
    lines[stuck.line].start,
    "with those above it, this Given line leaves \"{@labels[stuck.label]}\" unable to {verb}",
  )
}

fn Reader.given_of(self, line: GivenLine) -> Given {
  labels = line.names.map(name => {
    known_label(@labels, name)
      else fail @input.error_at(line.start, "neither version marks the label \"{name}\"")
  })

  Given { form: line.form, labels }
}

fn Reader.version(edit self) -> Version {
  @input.skip_while(spaces)
  start = @input.offset()
  if not @input.eat("## ") {
    fail @input.error("expected a heading such as \"## English\" for each of two versions")
  }

  @refuse_steering_in_name()
  name = @heading()
  @prose.clear()
  parts = @parts(0)
  if @input.peek_byte() == '}' { fail @input.error("this } closes no group") }
  if parts.is_empty() {
    fail @input.error_at(start, "this version has no marked conditions")
  }

  [rule] = parts
    else fail @input.error_at(start, "put this version's conditions in one \{all: …} or \{any: …}")

  Version { name, paragraphs: paragraphs(@prose), rule }
}

// These embed, override or isolate a direction of writing, or end one that does.
fn steers_direction(char: Char) -> Bool {
  char is '\u{202a}'..='\u{202e}' | '\u{2066}'..='\u{2069}'
}

// A name is set inside the program's own sentences, as in "passes A but fails B".
fn Reader.refuse_steering_in_name(self) {
  var ahead = copy @input
  _ = ahead.eat_chars_while(char => not steers_direction(char) and char != '\n')
  if ahead.peek() is some(char) and steers_direction(char) {
    fail ahead.error(
      "a version's name can't have the invisible character {code_of(char)}, "
        + "which could reverse the words around the name"
    )
  }
}

// Reads conditions, groups and the words between them, as far as a }, a heading or the end.
fn Reader.parts(edit self, depth: Int) -> List<Rule> {
  var parts = List<Rule>()
  loop {
    @add_prose(@words())
    match @input.peek_byte() {
      some('[') => parts.push(:condition(@condition()))
      some('{') => parts.push(@group(depth + 1))
      some(']') => fail @input.error("this ] closes no condition")
      else => return parts
    }
  }
}

fn Reader.group(edit self, depth: Int) -> Rule {
  start = @input.offset()
  if depth > max_nesting {
    fail @input.error("groups can only be nested {max_nesting} deep")
  }

  _ = @input.eat("\{")
  kind = GroupKind.from_name(@name_before_colon() else "")
    else fail @input.error_at(start, "a group begins with \{all:, \{any: or \{not:")

  _ = @input.eat(" ")
  parts = @parts(depth)
  if not @input.eat("}") { fail @input.error_at(start, "this group has no closing }") }
  if parts.is_empty() {
    fail @input.error_at(start, "this group has no marked conditions")
  }

  match (kind, parts[..]) {
    (:all, _) => :all_of(parts)
    (:any, _) => :any_of(parts)
    (:not, [part]) => :exception(part)
    (:not, _) =>
      fail @input.error_at(start, "put this exception's conditions in one \{all: …} or \{any: …}")
  }
}

fn Reader.condition(edit self) -> Condition {
  start = @input.offset()
  _ = @input.eat("[")
  _ = @input.eat_chars_while(char => char.is_space())
  name_start = @input.offset()
  name = @name_before_colon()
    else fail @input.error_at(start, "a condition begins with a one-word label, as in [adult: …]")

  label = @label_named(name, name_start) else fail @input.error_at(
    start,
    "the limit is {max_labels} different labels, and this is one more",
  )

  is_spaced = @input.peek() is some(char) and char.is_space()
  _ = @input.eat(" ")
  words = @words()
  if not @input.eat("]") {
    fail @input.error_at(start, "this condition has no closing ]")
  }

  // Otherwise [3:1: …] and [3:2: …] would be one condition, labeled 3.
  if not is_spaced and words.chars.any(is_colon) {
    fail @input.error_at(
      start,
      "a label can't have a colon. "
        + "If the second colon is part of the wording, put a space after the first",
    )
  }

  wording = single_spaced(words)
  if wording.is_blank() { fail @input.error_at(start, "this condition has no wording") }
  @add_prose(words)
  Condition { label, wording }
}

// Numbers a label when it's first seen. Returns none if that would pass the limit. `start` is where
// the name was typed.
fn Reader.label_named(edit self, name: Str, start: Size) -> Label? {
  // Two labels are one condition only if they're spelled the same.
  claim if succeeds and result is some(label) {
    label < @labels.size and unicode.nfc(@labels[label]) == unicode.nfc(name)
  }

  claim @labels == old @labels or @labels == old @labels + [name]

  if known_label(@labels, name) is some(label) { return label }

  // Statutes number both (a) and (A), so this could be a new condition or a slip of the shift key.
  key = unicode.name_key(name)
  if @labels.first_where(known => unicode.name_key(known) == key) is some(known) {
    fail @input.error_at(
      start,
      "the labels \"{known}\" and \"{name}\" differ only in case. "
        + "Spell them alike if they're one condition, or rename one",
    )
  }

  label = try Label.of(@labels.size)
  @labels.push(name)
  label
}

pub fn known_label(labels: [Text], name: Str) -> Label? {
  claim if result is some(label) {
    label < labels.size and unicode.nfc(labels[label]) == unicode.nfc(name)
  }

  spelling = unicode.nfc(name)
  Label(try labels.find_where(known => unicode.nfc(known) == spelling))
}

fn Reader.name_before_colon(edit self) -> Text? {
  name = eat_name(edit @input)
  if name.is_empty() or not @input.eat(":") { return none }
  name
}

// True if the text after a bracket begins as markup does, with either kind of colon.
fn has_name_and_colon(text: Str) -> Bool {
  var ahead = scan.new(text)
  not eat_name(edit ahead).is_empty() and ahead.next() is some(char) and is_colon(char)
}

// French typography puts a space before a colon, so one is allowed there.
fn eat_name(edit input: scan.Scanner) -> Text {
  _ = input.eat_chars_while(char => char.is_space())
  name: Text = input.eat_chars_while(is_name_char)
  _ = input.eat_chars_while(char => char.is_space())
  name
}

fn is_name_char(char: Char) -> Bool {
  is_mark = unicode.category(char) is :nonspacing_mark | :spacing_mark
  unicode.is_letter(char) or is_mark or unicode.is_digit(char) or char is '-' | '_' | '.'
}

// Reads plain words, as far as a [ ] { or }, a heading, or the end.
fn Reader.words(edit self) -> Text {
  var words = ""
  loop {
    words.add(@input.eat_chars_while(char => not is_special(char)))
    start = @input.offset()
    if @input.eat("\\") {
      if @input.next() is some(char) and is_special(char) {
        words.push_char(char)
      } else {
        fail @input.error_at(
          start,
          "a \\ has to be followed by one of [ ] \{ } # \\ \u{ff5b} \u{ff5d} ［ ］ 【 】",
        )
      }
    } else if @input.peek() is some(char) and is_wide_bracket(char) {
      _ = @input.next()
      if is_opener(char) and has_name_and_colon(@input.rest) {
        fail @input.error_at(
          start,
          "markup can't be typed with {char}. Type [ ] for a condition or \{ } for a group, "
            + "with : for the colon. For the bracket itself, type \\{char}",
        )
      }

      words.push_char(char)
    } else if not @is_at_heading() and @input.eat("#") {
      words.add("#")
    } else {
      return words
    }
  }
}

// Any # that begins a line is taken for a heading. After an indent, only "## " is.
fn Reader.is_at_heading(self) -> Bool {
  before = @input.text_since(0)
  if @input.rest.starts_with("## ") {
    before.trim_end_chars(indent_chars).ends_with("\n")
  } else {
    before.ends_with("\n") and @input.rest.starts_with("#")
  }
}

// The first and last lines of `words` go on into markup, so only those between them can be blank.
fn Reader.add_prose(edit self, words: Str) {
  lines = words.split('\n').list()
  for at, line in lines {
    if at > 0 { @prose.add(" ") }
    @prose.add(if 0 < at < lines.size - 1 and line.is_blank() { "\n" } else { line })
  }
}

// Leaves no-break spaces alone, since they're part of the wording.
fn single_spaced(text: Str) -> Text { text.words().list().join(" ") }

fn paragraphs(prose: Str) -> List<Text> {
  prose.lines().map(single_spaced).filter(paragraph => not paragraph.is_blank())
}
