import ./samples { is_wrapping_of }

test "text is wrapped at its spaces, but not at a no-break space" {
  expect wrap("is 65 years of age or older", :wording, 100) == ["is 65 years of", "age or older"]
  expect wrap("au moins 65\u{a0}ans", :wording, 90) == ["au moins", "65\u{a0}ans"]
}

test "a line may end after a hyphen or a Chinese character, but not before punctuation" {
  expect wrap("a non-resident", :wording, 60) == ["a non-", "resident"]
  expect wrap("年滿六十，並居住", :wording, 56) == ["年滿六", "十，並居", "住"]
  expect wrap("il y réside ;", :wording, 64) == ["il y", "réside ;"]
}

test "a no-break space is kept, though it's alone on the last line" {
  expect wrap("au moins \u{a0}", :wording, 60) == ["au moins", "\u{a0}"]
}

test "wide Cyrillic letters are given room" { expect width("шщю", :prose) >= width("mmm", :prose) }

test "an accent takes no room" { expect width("âgée", :prose) == width("agee", :prose) }

table Piece | text: Str {
  space     | " "
  short     | "if"
  wide      | "WWW"
  compound  | "Rindfleischetikettierungsüberwachungsaufgabenübertragungsgesetz"
  accent    | "e\u{301}"
  hyphen    | "-"
  chinese   | "凡年滿六十五歲，"
  hangul    | "법률"
  arabic    | "المقيم"
  opening   | "«"
  closing   | "»"
  no_break  | "\u{a0}"
}

test "lines fit, and together they have the whole text" (pieces: List<Piece>, style: Style) {
  text = pieces.map(piece => piece.text).join("")
  lines = wrap(text, style, 190)
  expect lines.all(line => width(line, style) <= 190.001)
  expect lines.join("").replace(" ", "") == text.replace(" ", "")
}

test "lines keep every space within them, and only split a word that's too wide" (
  pieces: List<Piece>,
  style: Style,
) {
  text = pieces.map(piece => piece.text).join("").words().list().join(" ")
  expect is_wrapping_of(wrap(text, style, 190), text)

  // None of these words is too wide, or has a place to break.
  spaced = pieces
    .filter(piece => piece is :short | :wide | :accent | :arabic)
    .map(piece => piece.text)
    .join(" ")
  expect wrap(spaced, style, 190).join(" ") == spaced
}

// A quotation is cut at each | into the pieces that a line may end between, and nowhere else.
table Quotation | pieces: Str {
  unquoted      | "est"
  french        | "« résidence |principale »"
  one_word      | "« foyer »"
  elided        | "l’« habitation »,"
  bracketed     | "(« a »)"
  question      | "« où? »?"
  alternatives  | "« a »/« b »"
  nested        | "« le |« foyer » »…"
  hyphened      | "« non-|résident » ;"
  no_break      | "«\u{a0}foyer\u{202f}»"
  both_spaces   | "«\u{a0} foyer \u{a0}»"
  chinese       | "«\u{a0}居|住\u{a0}»"
  in_chinese    | "謂|« foyer »|者"
  swiss         | "«Wohnsitz»"
  german        | "»Wohnsitz«"
  sentence      | "»Er |wohnt.«"
  section       | "»§ |5«"
  omission      | "»… |Haus-«"
  possessive    | "»Hans’«"
  prefixed      | "non-« ami »"
  german_inside | "« le |»Wohnsitz« |ici »"
}

// The lines that `pieces` make if each goes on the last line that has room for it.
fn filled(pieces: [Text], max_width: Int) -> List<Text> {
  var lines: List<Text> = [""]
  for piece in pieces {
    if width((lines[lines.size - 1] + piece).trim(), :wording) > F64(max_width) { lines.push("") }
    lines[lines.size - 1].add(piece)
  }

  lines.map(line => Text(line.trim()))
}

// Every piece fits in the narrowest of these lines, and some line ends at each place that it can.
fn expect_breaks_only_at_bars(marked: Str) {
  pieces = marked.split('|').map(piece => Text(piece))
  for max_width in 125..330 by 3 {
    expect wrap(pieces.join(""), :wording, max_width) == filled(pieces, max_width)
  }
}

test "a spaced quotation mark stays with its word, and one that touches it ties no other" {
  (first, second) = (each(Quotation.all), each(Quotation.all))
  expect_breaks_only_at_bars("le |logement |est |{first.pieces} |{second.pieces} |ordinaire")
}

test "a mark stays with its word though its quotation begins or ends in another paragraph" {
  end = each(
    "fin »",
    "fin ».",
    "fin »?",
    "Wohnsitz«",
    "wohnt.«",
    "âge\u{301}«",
    "« début",
    "»Wohnsitz",
  )
  expect_breaks_only_at_bars("le |logement |est |{end} |ordinaire |l’« habitation »")
}

test "a word that's too wide with its quotation marks is split" {
  expect wrap("une « résidence »", :wording, 80) == ["une « résid", "ence »"]
}

test "the direction is that of most letters" {
  expect is_right_to_left("(a) إذا كان مقيماً")
  expect not is_right_to_left("the word שלום")
  expect not is_right_to_left("")
}

test "Fula in the Adlam script is set right to left" { expect is_right_to_left("𞤆𞤵𞤤𞤢𞤪 (a).") }

// The scripts that Unicode 17 writes from right to left, by their four-letter codes.
const right_to_left_scripts = """
  Adlm Arab Armi Avst Chrs Cprt Elym Gara Hatr Hebr Hung Khar Lydi Mand Mani Mend Merc Mero Narb
  Nbat Nkoo Orkh Ougr Palm Phli Phlp Phnx Prti Rohg Samr Sarb Sidt Sogd Sogo Syrc Thaa Yezi
  """

test "every letter has its script's direction" {
  tatweel = '\u{640}'  // Several right-to-left scripts share this one.
  var wrong = List<Str>()
  for code in u32(0)..=0x10ffff {
    letter = Char.of(code) else continue
    if not unicode.is_letter(letter) { continue }
    script = unicode.script(letter).label
    expected = right_to_left_scripts.contains(script) or letter == tatweel
    if is_right_to_left("{letter}") != expected { wrong.push_unique(script) }
  }

  expect wrong == []
}
