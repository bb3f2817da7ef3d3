// Reads a marked-up provision:
//
//     # Title
//     Given: paid implies resident
//     ## English
//     A person qualifies if {all: [resident: they live here] and {not: [paid: were not paid]}}.
//     ## Français
//     …
//
// Only brackets and braces carry logic. The words between them are kept for display, so the reader
// doesn't need to know either language.
import scan
import unicode
import ./given { Given }
import ./given_lines
import ./heading
import ./rule { Condition, Label, Rule, max_labels }
import ./syntax {
  code_of, eat_name, has_name_and_colon, is_bracket, is_colon, is_opener, is_wide_bracket,
  known_label, single_spaced,
}

pub data Provision {
  title: Text?,
  givens: List<Given> = [],
  labels: List<Text>,
  first: Version,
  second: Version,
}

// `paragraphs` is the version's whole text, without the markup.
pub data Version { name: Text, paragraphs: List<Text>, rule: Rule }

// Keeps the recursion over rules well within the stack.
const max_nesting = 100

const spaces = ascii_set(" \t\r\n")

fn is_special(char: Char) -> Bool { is_bracket(char) or char is '#' | '\\' }

type GroupKind = all | any | not

// `prose` has a line for each paragraph of the version that's being read.
type Reader { input: scan.Scanner, labels: List<Text> = [], prose: Text = "" }

pub fn parse(text: Str) -> Provision {
  var reader = Reader { input: scan.new(text.trim_prefix("\u{feff}")) }
  reader.refuse_unprintable()
  reader.input.skip_while(spaces)
  title = heading.title(edit reader.input)
  lines = given_lines.parse(edit reader.input)
  first = reader.version()
  second_start = reader.input.offset()
  second = reader.version()
  if unicode.name_key(first.name) == unicode.name_key(second.name) {
    fail reader.input.error_at(second_start, "the two versions need different names")
  }

  if not reader.input.is_at_end() {
    fail reader.input.error("a provision has just two versions, so nothing can follow the second")
  }

  givens = given_lines.resolve(lines, reader.labels, reader.input)
  Provision { title, givens, labels: reader.labels, first, second }
}

// An SVG file can't hold these, so the wording would have to be changed to draw it.
fn Reader.refuse_unprintable(self) {
  var ahead = copy @input
  loop {
    at = ahead.offset()
    char = ahead.next() else return
    is_control = unicode.category(char) is :control and char is not '\t' | '\r' | '\n'
    if is_control or char is '\u{fffe}' | '\u{ffff}' {
      fail ahead.error_at(at, "the character {code_of(char)} can't be drawn")
    }
  }
}

fn Reader.version(edit self) -> Version {
  @input.skip_while(spaces)
  start = @input.offset()
  name = heading.version_name(edit @input)
  @prose.clear()
  parts = @parts(0)
  if @input.peek_byte() == '}' { fail @input.error("this } closes no group") }
  if parts.is_empty() {
    fail @input.error_at(start, "this version has no marked conditions")
  }

  [rule] = parts
    else fail @input.error_at(start, "put this version's conditions in one \{all: …} or \{any: …}")

  Version { name, paragraphs: paragraphs(@prose), rule }
}

// Reads conditions, groups and the words between them, as far as a }, a heading or the end.
fn Reader.parts(edit self, depth: Int) -> List<Rule> {
  var parts = List<Rule>()
  loop {
    @add_prose(@words())
    match @input.peek_byte() {
      some('[') => parts.push(:condition(@condition()))
      some('{') => parts.push(@group(depth + 1))
      some(']') => fail @input.error("this ] closes no condition")
      else => return parts
    }
  }
}

fn Reader.group(edit self, depth: Int) -> Rule {
  start = @input.offset()
  if depth > max_nesting {
    fail @input.error("groups can only be nested {max_nesting} deep")
  }

  _ = @input.eat("\{")
  kind = GroupKind.from_name(@name_before_colon() else "")
    else fail @input.error_at(start, "a group begins with \{all:, \{any: or \{not:")

  _ = @input.eat(" ")
  parts = @parts(depth)
  if not @input.eat("}") { fail @input.error_at(start, "this group has no closing }") }
  if parts.is_empty() {
    fail @input.error_at(start, "this group has no marked conditions")
  }

  match (kind, parts[..]) {
    (:all, _) => :all_of(parts)
    (:any, _) => :any_of(parts)
    (:not, [part]) => :exception(part)
    (:not, _) =>
      fail @input.error_at(start, "put this exception's conditions in one \{all: …} or \{any: …}")
  }
}

fn Reader.condition(edit self) -> Condition {
  start = @input.offset()
  _ = @input.eat("[")
  _ = @input.eat_chars_while(char => char.is_space())
  name_start = @input.offset()
  name = @name_before_colon()
    else fail @input.error_at(start, "a condition begins with a one-word label, as in [adult: …]")

  label = @label_named(name, name_start) else fail @input.error_at(
    start,
    "the limit is {max_labels} different labels, and this is one more",
  )

  is_spaced = @input.peek() is some(char) and char.is_space()
  _ = @input.eat(" ")
  words = @words()
  if not @input.eat("]") {
    fail @input.error_at(start, "this condition has no closing ]")
  }

  // Otherwise [3:1: …] and [3:2: …] would be one condition, labeled 3.
  if not is_spaced and words.chars.any(is_colon) {
    fail @input.error_at(
      start,
      "a label can't have a colon. "
        + "If the second colon is part of the wording, put a space after the first",
    )
  }

  wording = single_spaced(words)
  if wording.is_blank() { fail @input.error_at(start, "this condition has no wording") }
  @add_prose(words)
  Condition { label, wording }
}

// Numbers a label when it's first seen. Returns none if that would pass the limit. `start` is where
// the name was typed.
fn Reader.label_named(edit self, name: Str, start: Size) -> Label? {
  // Two labels are one condition only if they're spelled the same.
  claim if succeeds and result is some(label) {
    label < @labels.size and unicode.nfc(@labels[label]) == unicode.nfc(name)
  }

  claim @labels == old @labels or @labels == old @labels + [name]

  if known_label(@labels, name) is some(label) { return label }

  // Statutes number both (a) and (A), so this could be a new condition or a slip of the shift key.
  key = unicode.name_key(name)
  if @labels.first_where(known => unicode.name_key(known) == key) is some(known) {
    fail @input.error_at(
      start,
      "the labels \"{known}\" and \"{name}\" differ only in case. "
        + "Spell them alike if they're one condition, or rename one",
    )
  }

  label = try Label.of(@labels.size)
  @labels.push(name)
  label
}

fn Reader.name_before_colon(edit self) -> Text? {
  name = eat_name(edit @input)
  if name.is_empty() or not @input.eat(":") { return none }
  name
}

// Reads plain words, as far as a [ ] { or }, a heading, or the end.
fn Reader.words(edit self) -> Text {
  var words = ""
  loop {
    words.add(@input.eat_chars_while(char => not is_special(char)))
    match @input.peek() {
      some('\\') => words.push_char(@escaped())
      some('#') if not heading.is_next(@input) => words.add(@input.eat_while("#"))
      some(char) if is_wide_bracket(char) => words.push_char(@wide_bracket(char))
      else => return words
    }
  }
}

// Reads a backslash and the character that it makes a word.
fn Reader.escaped(edit self) -> Char {
  start = @input.offset()
  _ = @input.eat("\\")
  if @input.next() is some(char) and is_special(char) { return char }
  fail @input.error_at(
    start,
    "a \\ has to be followed by one of [ ] \{ } # \\ \u{ff5b} \u{ff5d} ［ ］ 【 】",
  )
}

// Reads `bracket` as a word, unless it looks as if it was meant as markup.
fn Reader.wide_bracket(edit self, bracket: Char) -> Char {
  start = @input.offset()
  _ = @input.next()
  if is_opener(bracket) and has_name_and_colon(@input.rest) {
    fail @input.error_at(
      start,
      "markup can't be typed with {bracket}. Type [ ] for a condition or \{ } for a group, "
        + "with : for the colon. For the bracket itself, type \\{bracket}",
    )
  }

  bracket
}

// The first and last lines of `words` go on into markup, so only those between them can be blank.
fn Reader.add_prose(edit self, words: Str) {
  lines = words.split('\n').list()
  for at, line in lines {
    if at > 0 { @prose.add(" ") }
    @prose.add(if 0 < at < lines.size - 1 and line.is_blank() { "\n" } else { line })
  }
}

fn paragraphs(prose: Str) -> List<Text> {
  prose.lines().map(single_spaced).filter(paragraph => not paragraph.is_blank())
}
