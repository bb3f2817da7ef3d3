// Wraps text for the picture. An SVG file can't measure its own text, so widths are estimated from
// the metrics that Helvetica, Arial and Liberation Sans share, and generously for other letters.
import unicode

pub table Style | size: Int | line_height: Int | is_bold: Bool {
  title         | 22        | 28               | true
  heading       | 16        | 22               | true
  prose         | 14        | 20               | false
  wording       | 14        | 18               | false
  label         | 12        | 15               | true
}

// The printable ASCII characters, from the space on, in thousandths of the font's size.
const ascii_widths: [Int; 95] = [
  278, 278, 355, 556, 556, 889, 667, 191, 333, 333, 389, 584, 278, 333, 278, 278,
  556, 556, 556, 556, 556, 556, 556, 556, 556, 556, 278, 278, 584, 584, 584, 556,
  1015, 667, 667, 722, 722, 667, 611, 778, 722, 278, 500, 667, 556, 833, 722, 778,
  667, 778, 722, 667, 611, 722, 667, 944, 667, 667, 611, 278, 278, 278, 469, 556,
  333, 556, 556, 500, 556, 556, 278, 556, 556, 222, 222, 500, 222, 833, 556, 556,
  556, 556, 333, 500, 278, 556, 500, 722, 500, 500, 500, 334, 260, 334, 584,
]

fn char_width(char: Char) -> Int {
  if char is ' '..='~' { return ascii_widths[Int(char) - Int(' ')] }
  if char is '\u{a0}' | '\u{202f}' | '‘' | '’' | '·' { return 280 }
  if char is 'æ' | 'œ' | 'ж' | 'ф' | 'ш' | 'щ' | 'ы' | 'ю' | 'љ' | 'њ' | 'ω' { return 950 }
  if unicode.char_width(char) == 0 { return 0 }
  is_narrow_script = unicode.script(char) is :latin | :greek | :cyrillic | :hebrew | :arabic
  if is_narrow_script and not unicode.is_upper(char) { 680 } else { 1000 }
}

pub fn width(text: Str, style: Style) -> F64 {
  // An accented letter is as wide as the plain one.
  var thousandths = 0
  for char in unicode.nfd(text).chars { thousandths += char_width(char) }
  F64(thousandths * style.size) / 1000.0 * if style.is_bold { 1.12 } else { 1.0 }
}

// A word that's too wide for a line is split, with no hyphen added.
pub fn wrap(text: Str, style: Style, max_width: Int) -> List<Text> {
  var lines = List<Text>(), line = "", used = 0.0
  for word in words(text) {
    fits = width(word.trim_end(), style) <= F64(max_width)
    pieces: List<Str> = if fits { [word[..]] } else { unicode.graphemes(word).list() }
    for piece in pieces {
      if line.trim() != "" and used + width(piece.trim_end(), style) > F64(max_width) {
        lines.push(line.trim())
        line.clear()
        used = 0.0
      }

      line.add(piece)
      used += width(piece, style)
    }
  }

  if line.trim() != "" { lines.push(line.trim()) }
  lines
}

// Splits `text` wherever a line may end. A word keeps the spaces that follow it.
fn words(text: Str) -> List<Text> {
  tied = tied_to_quotation_marks(text)
  var found = List<Text>(), word = "", previous = ' ', at = 0
  for grapheme in unicode.graphemes(text) {
    next = grapheme.chars.first() else panic("a grapheme has a character")
    if not word.is_empty() and may_break(previous, next) and not tied.has(at) {
      found.push(replace(edit word, ""))
    }

    word.add(grapheme)
    previous = next
    at += grapheme.size
  }

  if not word.is_empty() { found.push(word) }
  found
}

// Chinese and Japanese have no spaces, and break between characters. Punctuation stays with the
// word that it belongs to, even across the space that French puts there.
fn may_break(previous: Char, next: Char) -> Bool {
  opens = unicode.category(previous) is :open_punctuation | :initial_punctuation
  if next == ' ' or opens or closes(next) { return false }
  is_wide = unicode.char_width(previous) == 2 or unicode.char_width(next) == 2
  previous == ' ' or is_wide or (previous == '-' and unicode.is_letter(next))
}

fn closes(char: Char) -> Bool {
  unicode.category(char) is :close_punctuation
    or char is ',' | '.' | ';' | ':' | '，' | '。' | '、' | '；' | '：'
}

// The offsets where no line may end, because a space there is inside French quotation marks.
fn tied_to_quotation_marks(text: Str) -> Set<Int> {
  var tied = Set<Int>(), open = List<Char>()
  for (at, mark) in unicode.char_indices(text) {
    if mark is not '«' | '»' { continue }
    end = at + mark.utf8_size()
    (before, after) = (text[..at], text[end..])
    opens = opens_quotation(before, mark, after, open.last())
    if opens { open.push(mark) } else { _ = open.pop() }

    if mark == '«' and opens {
      (gap, _) = unicode.split_prefix_where(after, char => char.is_space())
      for offset in end..=end + gap.size { tied.add(offset) }
    } else if mark == '»' and not opens {
      (_, gap) = unicode.split_suffix_where(before, char => char.is_space())
      if gap.is_empty() { continue }
      for offset in at - gap.size..=at { tied.add(offset) }
    }
  }

  tied
}

// French runs these words into a quotation, as in l’« eau ».
const elided: List<Text> = ["l’", "l'", "d’", "d'", "qu’", "qu'"]

// French opens a quotation with «, and German with », as in »Wohnsitz«. A mark that touches a word
// on the German side is German. If it only touches punctuation, as in »Haus-« and non-« ami », that
// may depend on the mark that opened the quotation it's in.
fn opens_quotation(before: Str, mark: Char, after: Str, opened_by: Char?) -> Bool {
  if mark == '«' {
    ending = before.last_bytes(8).lower_ascii()
    previous = ending.chars.last() else ' '
    if previous.is_space() or elided.any(word => ending.ends_with(word)) { return true }
    not is_in_word(previous) and previous is not '.' | '!' | '?' and opened_by != '»'
  } else {
    next = after.chars.first() else ' '
    if next.is_space() or closes(next) or next is '!' | '?' { return false }
    is_in_word(next) or opened_by != '«'
  }
}

// Chinese has no spaces, so its characters touch a mark whether or not they're quoted by it.
fn is_in_word(char: Char) -> Bool {
  is_mark = unicode.category(char) is :nonspacing_mark | :spacing_mark
  (unicode.is_letter(char) or unicode.is_digit(char) or is_mark) and unicode.char_width(char) < 2
}

// Goes by most of the letters, since a version may begin with "(a)" or a foreign name.
pub fn is_right_to_left(text: Str) -> Bool {
  letters = text.char_list().filter(unicode.is_letter)
  2 * letters.count(is_right_to_left_letter) > letters.size
}

// Unicode sets these ranges aside for right-to-left scripts, and has all their letters there.
fn is_right_to_left_letter(letter: Char) -> Bool {
  Int(letter) is 0x590..=0x8ff | 0xfb1d..=0xfdff | 0xfe70..=0xfeff | 0x10800..=0x10fff
    | 0x1e800..=0x1efff
}
