// How brackets, labels and spaces are typed, in every part of a provision.
import scan
import unicode
import ./rule { Label }

// A Chinese keyboard types these wide brackets in place of braces and square brackets. They're
// never markup, but they mustn't be taken for words where they were meant as markup. The braces
// are escaped because the compiler refuses them in source, as they look just like ASCII ones.
const wide_openers: List<Char> = ['\u{ff5b}', '［', '【']
const wide_closers: List<Char> = ['\u{ff5d}', '］', '】']

pub fn is_wide_closer(char: Char) -> Bool { wide_closers.has(char) }
pub fn is_wide_bracket(char: Char) -> Bool { wide_openers.has(char) or wide_closers.has(char) }
pub fn is_opener(char: Char) -> Bool { char is '[' | '{' or wide_openers.has(char) }
pub fn is_bracket(char: Char) -> Bool { char is '[' | ']' | '{' | '}' or is_wide_bracket(char) }
pub fn is_colon(char: Char) -> Bool { char is ':' | '：' }

// True if the text after a bracket begins as markup does, with either kind of colon.
pub fn has_name_and_colon(text: Str) -> Bool {
  var ahead = scan.new(text)
  not eat_name(edit ahead).is_empty() and ahead.next() is some(char) and is_colon(char)
}

// French typography puts a space before a colon, so one is allowed there.
pub fn eat_name(edit input: scan.Scanner) -> Text {
  _ = input.eat_chars_while(char => char.is_space())
  name: Text = input.eat_chars_while(is_name_char)
  _ = input.eat_chars_while(char => char.is_space())
  name
}

fn is_name_char(char: Char) -> Bool {
  is_mark = unicode.category(char) is :nonspacing_mark | :spacing_mark
  unicode.is_letter(char) or is_mark or unicode.is_digit(char) or char is '-' | '_' | '.'
}

pub fn known_label(labels: [Text], name: Str) -> Label? {
  claim if result is some(label) {
    label < labels.size and unicode.nfc(labels[label]) == unicode.nfc(name)
  }

  spelling = unicode.nfc(name)
  Label(try labels.find_where(known => unicode.nfc(known) == spelling))
}

// Leaves no-break spaces alone, since they're part of the wording.
pub fn single_spaced(text: Str) -> Text { text.words().list().join(" ") }

pub fn code_of(char: Char) -> Text { "U+{Int(char).hex(4).upper_ascii()}" }
