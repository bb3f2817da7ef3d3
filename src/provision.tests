import sim
import ./drafter
import ./given { Form }
import ./pathway
import ./samples { Sketch, UpToLimit }

fn with_first(body: Str) -> Text { "## A\n{body}\n## B\n[a: x]" }

fn condition(label: Label, wording: Str) -> Rule { :condition(Condition { label, wording }) }

fn refusal(text: Str) -> Text {
  _ = parse(text) catch e { return "{e.line}:{e.column} {e.message}" }
  "accepted"
}

// --- Markup ---

test "a provision with every part of the format" {
  text = """
    \u{feff}# Grant  #4
    ## English
    Paid if \{all: [Âgé: one is
      over 65] and \{any: [b: owns \\[a\\] #1 home] or [c: rents]},

    unless \{not: [d: in prison]}}.
    ## Français
    Si [A\u{302}ge\u{301}\u{a0}: on a 65\u{a0}ans].
    """
  expected = Provision {
    title: "Grant #4",
    labels: ["Âgé", "b", "c", "d"],
    first: Version {
      name: "English",
      paragraphs: ["Paid if one is over 65 and owns [a] #1 home or rents,", "unless in prison."],
      rule: :all_of([
        condition(0, "one is over 65"),
        :any_of([condition(1, "owns [a] #1 home"), condition(2, "rents")]),
        :exception(condition(3, "in prison")),
      ]),
    },
    second: Version {
      name: "Français",
      paragraphs: ["Si on a 65\u{a0}ans."],
      rule: condition(0, "on a 65\u{a0}ans"),
    },
  }

  expect parse(text) == expected
  expect parse(text.replace("\n", "\r\n")) == expected
}

test "a line with only markup on it doesn't start a paragraph" {
  text = with_first("Paid if\n\{any:\n  [a: old] or\n  [b: ill]\n}\nthis year.\n\nSo it is.")
  expect parse(text).first.paragraphs == ["Paid if old or ill this year.", "So it is."]
}

test "a rule reads back as it was written" (sketch: Sketch) {
  // The first version numbers the labels in order.
  text = "## A\n\{all: [c0: x] [c1: x] [c2: x] [c3: x] [c4: x]}\n## B\n{sketch.markup()}"
  expect parse(text).second.rule == sketch.rule()
}

test "a provision reads back through escapes and odd spacing" (labels: UpToLimit, seed: u64) {
  typed = drafter.any_provision(labels, seed)
  expect parse(typed.text) == typed.meant
}

test "unclear markup is refused, with its place" {
  for (body, message) in [
    ("just words", "1:1 this version has no marked conditions"),
    ("[a: x] or [b: y]", "1:1 put this version's conditions in one \{all: …} or \{any: …}"),
    ("\{not: [a: x] [b: y]}", "2:1 put this exception's conditions in one \{all: …} or \{any: …}"),
    ("\{and: [a: x]}", "2:1 a group begins with \{all:, \{any: or \{not:"),
    ("\{all: words}", "2:1 this group has no marked conditions"),
    ("\{all: [a: x]", "2:1 this group has no closing }"),
    ("[a: x]}", "2:7 this } closes no group"),
    ("[a: x]]", "2:7 this ] closes no condition"),
    ("[a: x", "2:1 this condition has no closing ]"),
    ("[a: x [b: y]]", "2:1 this condition has no closing ]"),
    ("[two words: x]", "2:1 a condition begins with a one-word label, as in [adult: …]"),
    ("[a: ]", "2:1 this condition has no wording"),
    (
      "[a: \\x]",
      "2:5 a \\ has to be followed by one of [ ] \{ } # \\ \u{ff5b} \u{ff5d} ［ ］ 【 】",
    ),
    ("[a: \u{1b}]", "2:5 the character U+001B can't be drawn"),
  ] {
    expect refusal(with_first(body)) == message
  }
}

table Mistake   | text: Str {
  stray_bracket | "]"
  bad_escape    | `\x`
  control       | "\u{7}"
  no_label      | "[is old]"
  no_wording    | "[Ou: ]"
  unknown_group | `{and: [Ou: x]}`
  empty_group   | `{any: or}`
}

test "a mistake is refused with its line" (labels: UpToLimit, seed: u64, mistake: Mistake) {
  typed = drafter.any_provision(labels, seed)
  openings = typed.marks.filter(at => typed.text[at] is '[' | '{')
  at = openings[Sim.below(openings.size)]
  line = 1 + typed.text[..at].count("\n")
  expect refusal(typed.text[..at] + mistake.text + typed.text[at..]).starts_with("{line}:")
}

test "a provision is refused if any one bracket or brace is left out" (
  labels: UpToLimit,
  seed: u64,
) {
  typed = drafter.any_provision(labels, seed)
  at = typed.marks[Sim.below(typed.marks.size)]
  expect refusal(typed.text[..at] + typed.text[at + 1..]) != "accepted"
}

fn count_conditions(provision: Provision) -> Int {
  [provision.first, provision.second].sum(version => pathway.of_rule(version.rule).gates().size)
}

test "wherever a condition is marked, it's either counted or refused" (seed: u64, is_not: Bool) {
  typed = drafter.any_provision(2, seed)
  text = "\n# Act [1990]: grants\n\n{typed.text}"
  added = if is_not { `{not: [new: x]}` } else { "[new: x]" }
  for (at, _) in unicode.char_indices(text + " ") {
    marked = text[..at] + added + text[at..]
    if refusal(marked) == "accepted" {
      expect count_conditions(parse(marked)) == count_conditions(typed.meant) + 1
    }
  }
}

test "wording or a heading that's only spaces is refused, whatever kind they are" {
  space = each(" ", "\u{a0}", "\u{202f}", "\u{3000}", " \u{200b}\u{a0}")
  expect refusal(with_first("[a: {space}]")) == "2:1 this condition has no wording"
  expect refusal("## {space}\n[a: x]\n## B\n[a: x]") == "1:4 this heading is empty"
}

test "the limit on nesting" {
  expect refusal(with_first("\{not:".repeat(100) + "[a: x]" + "}".repeat(100))) == "accepted"
  expect refusal(with_first("\{not:".repeat(101))) == "2:501 groups can only be nested 100 deep"
}

// --- Labels ---

// Labels with the same `letters` differ at most in case, and those with the same `spelling` only in
// how an accent was typed.
table Name          | typed: Str        | letters: Int | spelling: Int {
  small             | "a"               | 1            | 1
  capital           | "A"               | 1            | 2
  accented          | "\u{e0}"          | 2            | 3
  accent_apart      | "a\u{300}"        | 2            | 3
  accented_capital  | "\u{c0}"          | 2            | 4
  capital_apart     | "A\u{300}"        | 2            | 4
  sharp_s           | "Maße"            | 3            | 5
  double_s          | "Masse"           | 3            | 6
  shouted           | "MASSE"           | 3            | 7
  final_sigma       | "ας"              | 4            | 8
  sigma             | "ασ"              | 4            | 9
  two_accents       | "\u{1ec7}"        | 5            | 10
  accents_exchanged | "e\u{302}\u{323}" | 5            | 10
  full_width        | "ａ"              | 6            | 11
  chinese           | "居住"            | 7            | 12
}

test "two labels are one condition if they're spelled the same, and refused if only case differs" {
  (first, second) = (each(Name.all), each(Name.all))
  (one, other) = ("[{first.typed}: x]", "[{second.typed}: y]")
  for text in [
    "## A\n\{all: {one}\n{one}\n{other}\n{other}}\n## B\n{one}",
    "## A\n{one}\n## B\n\{all: {other}\n{other}}",
  ] {
    if first.spelling == second.spelling {
      expect parse(text).labels == [first.typed]
    } else if first.letters != second.letters {
      expect parse(text).labels == [first.typed, second.typed]
    } else {
      expect refusal(text).starts_with("4:")
      expect refusal(text).contains("\"{first.typed}\" and \"{second.typed}\"")
    }
  }
}

table Piece  | typed: Str | is_allowed: Bool {
  digit      | "3"        | true
  letter     | "ä"        | true
  stop       | "."        | true
  dash       | "-"        | true
  colon      | ":"        | false
  wide_colon | "："       | false
  slash      | "/"        | false
  section    | "§"        | false
  comma      | ","        | false
  bracketed  | "(a)"      | false
}

// The ends of a label are letters or digits, but a citation may have anything between them.
type Middle = List<Piece> where it.size <= 4

test "a label is read whole, or refused with its line" (middle: Middle) {
  label = "3{middle.map(piece => piece.typed).join("")}1"
  (colon, gap) = (each(":", " :", "："), each("", " ", "\u{a0}", "\n"))
  wording = each("x", "x\ny", `\] x`)
  text = with_first("If\n[{label}{colon}{gap}{wording}]")
  if middle.all(piece => piece.is_allowed) and colon != "：" {
    expect parse(text).labels == [label, "a"]
  } else {
    expect refusal(text).starts_with("3:1 ")
  }
}

test "after a space of any kind, wording may have colons" {
  gap = each(" ", "\t", "\n", "\r\n", "\u{a0}", "\u{202f}", "\u{2009}", "\u{3000}")
  wording = each("17:00", "注：x", ": x")
  provision = parse(with_first("[late:{gap}{wording}] Note: y"))
  expect provision.labels == ["late", "a"]
  expect provision.first.rule is :condition(marked) and marked.wording.ends_with(wording)
}

test "with no space, only a colon before the condition's own ] is refused" {
  expect parse(with_first("[a:x] Note: y")).first.rule == condition(0, "x")
  body = each("[3::x]", "[3:1 x\ny: z]", `[3:1 \] x：y]`, "[\n3:1: x]", "[3:\u{200b}1: x]")
  expect refusal(with_first(body)).starts_with("2:1 a label can't have a colon.")
}

test "the limit on labels counts both versions" {
  twenty = List.filled_by(20, n => "[c{n}: x]").join(" ")
  expect parse("## A\n\{all: {twenty}}\n## B\n\{any: {twenty}}").labels.size == 20
  expect refusal(with_first("\{all: {twenty}}"))
    == "4:1 the limit is 20 different labels, and this is one more"
}

// --- Wide brackets ---

test "a backslash only escapes the bracket that's right after it" {
  expect refusal(with_first(`[a: \\【b：x】]`)).starts_with("2:7 markup can't be typed with 【.")
  expect refusal(with_first(`[a: \【【b：x】】]`)).starts_with("2:7 markup can't be typed with 【.")
}

table Brackets | opener: Str | closer: Str | is_wide: Bool {
  square       | "["         | "]"         | false
  curly        | "\{"        | "}"         | false
  wide_square  | "［"        | "］"        | true
  wide_curly   | "\u{ff5b}"  | "\u{ff5d}"  | true
  lenticular   | "【"        | "】"        | true
}

table Spacing | before: Str | after: Str {
  tight       | ""          | ""
  spaced      | " "         | "\u{a0}"
  ideographic | "\u{3000}"  | "\t\u{3000}"
  line_first  | "\n"        | ""
  line_last   | ""          | "\r\n"
}

// Types `added` at each place where words may go, and gives the place's line and what's said.
fn refusals_with(added: Str, text: Str) -> List<(Int, Text)> {
  unicode.char_indices(text + " ")
    .filter(((at, _)) => refusal(text[..at] + "「」" + text[at..]) == "accepted")
    .map(((at, _)) => (1 + text[..at].count("\n"), refusal(text[..at] + added + text[at..])))
}

test "no mix of brackets and colons lets a condition or a group be passed over" {
  (left, right, colon) = (each(Brackets.all), each(Brackets.all), each(":", "："))
  if not left.is_wide and not right.is_wide and colon == ":" { return }
  for spacing in Spacing.all {
    for (name, inside) in [("年滿65", "x"), ("not", "[a: x]")] {
      added = "{left.opener}{spacing.before}{name}{spacing.after}{colon}{inside}{right.closer}"
      found = refusals_with(added, "# T\n## A\nIf \{all: [a: x]}.\n## B\n[a: x]")
      expect found.size > 0 and found.filter(((_, said)) => said == "accepted") == []
    }
  }
}

test "markup in wide brackets is refused wherever it is, with the bracket's line" (
  seed: u64,
  spacing: Spacing,
  is_not: Bool,
) {
  text = "\n# Act ［1990］：grants\n\n{drafter.any_provision(2, seed).text}"
  wide = Brackets.all.filter(brackets => brackets.is_wide)
  (brackets, colon) = (wide[Sim.below(wide.size)], sim.one_of([":", "："]))
  (name, inside) = if is_not { ("not", "[new: x]") } else { ("new", "x") }
  added = "{brackets.opener}{spacing.before}{name}{spacing.after}{colon}{inside}{brackets.closer}"
  for (line, said) in refusals_with(added, text) { expect said.starts_with("{line}:") }
}

// --- Titles and headings ---

test "there have to be two versions, with different names" {
  no_heading = "expected a heading such as \"## English\" for each of two versions"
  expect refusal("") == "1:1 {no_heading}"
  expect refusal("## A\n[a: x]\n") == "3:1 {no_heading}"
  expect refusal("## \n[a: x]\n") == "1:4 this heading is empty"
  expect refusal("## A\n[a: x]\n## a\n[a: x]") == "3:1 the two versions need different names"
  expect refusal(with_first("[a: x]") + "\n## C\n[a: x]")
    == "5:1 a provision has just two versions, so nothing can follow the second"
}

test "an exception that's marked on the heading's line is refused" {
  text = """
    ## English Unless \{not: [paid: already paid]},
    [resident: residents] qualify.
    ## Français
    Les [resident: résidents] sont admissibles.
    """
  expect refusal(text) == "1:19 a condition or a group can't be marked in a heading"
}

test "a heading may have brackets that aren't markup" {
  provision = parse("# Act [1990]: grants\n## A \{draft} [\nNote: [a: x]\n## B\n[a: x]")
  expect provision.title == "Act [1990]: grants" and provision.first.name == "A \{draft} ["
}

test "a heading may have wide brackets that aren't markup, and has no escapes" {
  provision = parse("# 條例【1990】：「注：」\n## A ［draft］ 【\nNote: [a: x]\n## B\n[a: x]")
  expect provision.title == "條例【1990】：「注：」" and provision.first.name == "A ［draft］ 【"
  expect refusal("# \\【注：已廢除】\n" + with_first("[a: x]"))
    == "1:4 a condition or a group can't be marked in a heading"
}

// Unicode's explicit embeddings, overrides and isolates, and the two characters that close them.
const steering: List<Text> = [
  "202A", "202B", "202C", "202D", "202E", "2066", "2067", "2068", "2069",
]

// Every invisible formatting character, and the spaces and punctuation that lie among them.
fn invisible_chars() -> List<Char> {
  List
    .filled_by(0x10000, code => Char.of(u32(code)))
    .filter_map(char => char)
    .filter(char => unicode.category(char) is :format or char is '\u{2000}'..='\u{206f}')
}

test "no character in a name can steer the words around it, and any other is kept" {
  (before, after) = each(("", "عربي"), ("ع", "ربي"), ("عربي", ""), ("", "عربي\u{202c}\u{2069}"))
  for char in invisible_chars() {
    name = "{before}{char}{after}"
    codes = name.chars.map(one => Int(one).hex(4).upper_ascii())
    in_first = "# T\n## {name}\n[a: x]\n## B\n[a: x]"
    in_second = "# T\n## A\n[a: x]\n## {name}\n[a: x]"
    if codes.find_where(code => steering.has(code)) is some(at) {
      said = "{4 + at} a version's name can't have the invisible character U+{codes[at]},"
      expect refusal(in_first).starts_with("2:{said}")
      expect refusal(in_second).starts_with("4:{said}")
    } else {
      expect parse(in_first).first.name == name and parse(in_second).second.name == name
    }
  }
}

test "a title or wording may have any invisible formatting character" {
  for char in invisible_chars() {
    provision = parse("# x{char}y\n" + with_first("{char}[a: x{char}y]"))
    expect provision.title == "x{char}y" and provision.first.rule == condition(0, "x{char}y")
  }
}

type Blank = space | tab
type Indent = List<Blank> where 1 <= it.size <= 4

fn indentation(indent: Indent) -> Text {
  indent.map(blank => if blank == :space { " " } else { "\t" }).join("")
}

// Leaves out a mistake's column, which an indent moves.
fn reading(text: Str) -> Text {
  provision = parse(text) catch e { return "{e.line} {e.message}" }
  "{provision.first} {provision.second}"
}

test "wherever a heading is, it's read the same if it's indented" (seed: u64, indent: Indent) {
  typed = drafter.any_provision(2, seed)
  heading = "\n{indentation(indent)}## "
  expect parse("\n{typed.text}".replace("\n## ", heading)) == typed.meant

  // A third heading is a mistake, in a group or a condition as well as between them.
  for (at, _) in unicode.char_indices(typed.text + " ") {
    text = typed.text[..at] + "\n## C\n" + typed.text[at..]
    expect reading(text.replace("\n## ", heading)) == reading(text)
  }
}

test "an indented # that begins no heading is a word" {
  line = each("  # B", "\t#3", " ##B", " ##\tB", " ##", " ### B", ` \## B`, " - ## B", "\u{a0}## B")
  words = single_spaced(line.replace(`\`, ""))
  provision = parse(with_first("If\n{line}\n[a: x\n{line}\n] ## B"))
  expect provision.first.rule == condition(0, "x {words}")
  expect provision.first.paragraphs == ["If {words} x {words} ## B"]
}

// --- Given lines ---

// The Given lines begin on line 1. The labels a to d are numbered 0 to 3.
fn with_givens(lines: Str, labels: Str = "a b c d") -> Text {
  marked = labels.words().map(name => "[{name}: x]").join(" ")
  "{lines}\n## A\n\{all: {marked}}\n## B\n\{any: {marked}}"
}

table Sample  | line: Str                | form: Form   | labels: List<Label> {
  implies     | "c implies a"            | :implies     | [2, 0]
  means_any   | "b means d or a"         | :means_any   | [1, 3, 0]
  means_three | "a means b or c or d"    | :means_any   | [0, 1, 2, 3]
  means_all   | "d means c and b and a"  | :means_all   | [3, 2, 1, 0]
  at_most_one | "at most one of d, a"    | :at_most_one | [3, 0]
  exactly_one | "exactly one of b, c, a" | :exactly_one | [1, 2, 0]
}

test "a Given line is read however it's spaced, and worded as it's usually typed" {
  (sample, gap) = (each(Sample.all), each(" ", " \t ", "\u{a0}", "\u{3000}\u{202f}"))
  (pad, end) = (if each(true, false) { gap } else { "" }, each("", "\r"))
  typed = sample.line.replace(", ", ",").replace(" ", gap).replace(",", "{pad},{pad}")
  provision = parse(with_givens("{pad}Given{pad}:{pad}{typed}{pad}{end}"))
  expect provision.givens == [Given { form: sample.form, labels: sample.labels }]
  expect provision.givens[0].wording(provision.labels) == sample.line
  expect Provision { ..provision, givens: [] } == parse(with_givens(""))
}

test "Given lines come after any title, with blank lines between them" {
  text = with_givens("# T\n\nGiven: b implies a\n \r\n\u{a0}\nGiven: d implies c\n\u{3000}\n")
  expect parse(text).givens.map(line => line.labels) == [[1, 0], [3, 2]]
  expect refusal(with_givens("Given: b implies a\n# T")).starts_with("2:1 expected a heading")
}

test "inside a version, a Given line is only words" {
  provision = parse(with_first("Given: a implies b\n[a: x]\nGiven: nothing"))
  expect provision.givens == []
  expect provision.first.paragraphs == ["Given: a implies b x Given: nothing"]
}

test "a Given line can name any label, even one of its own words" {
  words = [
    "or", "and", "means", "implies", "at", "most", "one", "of", "exactly", "Given", "s.4", "居住",
  ]
  (sample, shift) = (each(Sample.all), each(0..words.size))
  names = List.filled_by(4, at => words[(at + shift) % words.size])
  line = sample.line.replace(",", " ,").words().map(word => {
    if ["a", "b", "c", "d"].find(word) is some(at) { names[at] } else { word }
  })

  expect parse(with_givens("Given: {line.join(" ")}", names.join(" "))).givens
    == [Given { form: sample.form, labels: sample.labels }]
}

test "a Given line in none of the forms is refused" {
  line = each(
    "Given:",
    "Given",
    "Given a implies b",
    "given: a implies b",
    "Given： a implies b",
    "Given: a",
    "Given: a implies",
    "Given: a Implies b",
    "Given: a implies\nb",
    "Given\n: a implies b",
    "Given: a implies b implies c",
    "Given: a implies b or c",
    "Given: a implies b;",
    "Given: a implies ,",
    "Given: [a: x] implies b",
    "Given: a implies b ## A",
    "Given: a means b",
    "Given: a means b or",
    "Given: a means b, c",
    "Given: a means b or c d",
    "Given: a means b, c or d",
    "Given: , means b or c",
    "Given: at most one of",
    "Given: at most one of a",
    "Given: at most one of a, b,",
    "Given: at most one of a b",
    "Given: at most one of a,,, b",
    "Given: at most two of a, b, c",
    "Given: exactly one of a",
    "Given: exactly one of a or b",
    "Given: exactly one of a，b",
  )

  said = refusal(with_givens("Given: c implies d\n\n{line}"))
  expect said.starts_with(`3:1 expected "Given:" and then "a implies b", `)
}

test "a Given line that mixes and with or is refused" {
  line = each("a means b and c or d", "a means b or c and d", "a means or or and and")
  expect refusal(with_givens("Given: {line}")) == `1:1 a Given line can't mix "and" with "or"`
}

test "the limit on Given lines" {
  forty = "Given: a implies b\n\n".repeat(40)
  expect parse(with_givens(forty)).givens.size == 40
  expect refusal(with_givens(forty + "Given: c implies d"))
    == "81:1 the limit is 40 Given lines, and this is one more"
}

test "a label that's named twice in a line is refused" {
  line = each("b implies b", "b means a or b", "a means b and b", "exactly one of b, c, b")
  expect refusal(with_givens("\nGiven: {line}")) == `2:1 this line names the label "b" twice`
}

test "a Given line's labels are matched as in markup, and one version is enough to mark them" {
  (marked, named) = (each(Name.all), each(Name.all))
  versions = "## A\n[z: x]\n## B\n[{marked.typed}: x]"
  once = "Given: {named.typed} implies z\n{versions}"
  twice = "Given: {marked.typed} implies {named.typed}\n{versions}"
  if marked.spelling == named.spelling {
    expect parse(once).givens == [Given { form: :implies, labels: [1, 0] }]
    expect parse(once).labels == ["z", marked.typed]
    expect refusal(twice) == "1:1 this line names the label \"{named.typed}\" twice"
  } else {
    expect refusal(once) == "1:1 neither version marks the label \"{named.typed}\""
    expect refusal(twice) == refusal(once)
  }
}

test "the first line that leaves a condition unable to hold or to fail is refused" {
  for (lines, place, stuck) in [
    (["a implies b", "at most one of b, a", "b implies a"], "2:1", `"a" unable to hold`),
    (["a implies b", "c implies d", "exactly one of b, a"], "3:1", `"b" unable to fail`),
    // The condition needn't be in that line.
    (["d implies a", "d implies b", "at most one of a, b"], "3:1", `"d" unable to hold`),
    // Here nothing is possible.
    (["c implies d", "d implies c", "exactly one of d, c"], "3:1", `"d" unable to hold`),
  ] {
    expect refusal(with_givens(lines.map(line => "Given: {line}").join("\n")))
      == "{place} with those above it, this Given line leaves {stuck}"
  }
}
