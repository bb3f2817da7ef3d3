// Reads the title and the versions' headings, and says where a heading begins.
import scan
import ./syntax {
  code_of, has_name_and_colon, is_bracket, is_colon, is_opener, is_wide_closer, single_spaced,
}

const indent_chars = ascii_set(" \t")

// Any # that begins a line is taken for a heading. After an indent, only "## " is.
pub fn is_next(input: scan.Scanner) -> Bool {
  before = input.text_since(0)
  if input.rest.starts_with("## ") {
    before.trim_end_chars(indent_chars).ends_with("\n")
  } else {
    before.ends_with("\n") and input.rest.starts_with("#")
  }
}

// Reads nothing if there's no title.
pub fn title(edit input: scan.Scanner) -> Text? {
  if not input.eat("# ") { return none }
  rest_of_line(edit input)
}

pub fn version_name(edit input: scan.Scanner) -> Text {
  if not input.eat("## ") {
    fail input.error("expected a heading such as \"## English\" for each of two versions")
  }

  refuse_steering(input)
  rest_of_line(edit input)
}

fn rest_of_line(edit input: scan.Scanner) -> Text {
  refuse_markup(input)
  start = input.offset()
  heading = single_spaced(input.eat_until('\n'))
  if heading.is_blank() { fail input.error_at(start, "this heading is empty") }
  heading
}

// A heading is taken as it's typed, so a condition in it would be left out of the comparison.
// Brackets with no colon in them, as in "Grants Act [repealed]", are just words.
fn refuse_markup(input: scan.Scanner) {
  var ahead = copy input
  loop {
    _ = ahead.eat_chars_while(char => not is_opener(char) and char != '\n')
    at = ahead.offset()
    if ahead.next() is none | some('\n') { return }

    // Markup may run on to the next line, where a stray ] or } is refused but a wide one isn't.
    runs_on = has_name_and_colon(ahead.rest) and ahead.rest.chars.any(is_wide_closer)
    inside = ahead.eat_chars_while(char => not is_bracket(char) and char != '\n')
    if runs_on or inside.chars.any(is_colon) {
      fail ahead.error_at(at, "a condition or a group can't be marked in a heading")
    }
  }
}

// These embed, override or isolate a direction of writing, or end one that does.
fn steers_direction(char: Char) -> Bool {
  char is '\u{202a}'..='\u{202e}' | '\u{2066}'..='\u{2069}'
}

// A name is set inside the program's own sentences, as in "passes A but fails B".
fn refuse_steering(input: scan.Scanner) {
  var ahead = copy input
  _ = ahead.eat_chars_while(char => not steers_direction(char) and char != '\n')
  if ahead.peek() is some(char) and steers_direction(char) {
    fail ahead.error(
      "a version's name can't have the invisible character {code_of(char)}, "
        + "which could reverse the words around the name"
    )
  }
}
