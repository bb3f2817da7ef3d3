// Types up provisions as an untidy drafter might, and says what each should be read as.
import random
import ./provision { Provision, Version }
import ./rule { Condition, Label, Rule }
import ./samples { leaf }

// `marks` has the offset of each bracket or brace that's markup.
pub data Typescript { text: Text, marks: List<Int>, meant: Provision }

// Uses each of the first `count` labels, and repeats some.
pub fn any_rule(count: Int, edit rng: random.Rng) -> Rule {
  var labels = List.filled_by(count, label => Label(label))
  for _ in 0..rng.below(4) { labels.push(Label(rng.below(count))) }
  rng.shuffle(edit labels)
  grouped(labels, edit rng)
}

fn grouped(labels: [Label], edit rng: random.Rng) -> Rule {
  if rng.chance(0.2) { return :exception(grouped(labels, edit rng)) }
  if labels is [label] and rng.chance(0.9) { return leaf(label) }
  var parts = List<Rule>(), start = 0
  while start < labels.size {
    end = rng.between(start + 1, min(start + labels.size * 2 / 3 + 1, labels.size))
    parts.push(grouped(labels[start..end], edit rng))
    start = end
  }

  if rng.chance(0.5) { :all_of(parts) } else { :any_of(parts) }
}

// Reorders every group. `slips` is the chance that one is joined the other way, or that an
// exception is left out.
pub fn translated(rule: Rule, slips: F64, edit rng: random.Rng) -> Rule {
  has_slip = rng.chance(slips)
  match rule {
    :condition(_) => rule
    :exception(part) => {
      inner = translated(part, slips, edit rng)
      if has_slip { inner } else { :exception(inner) }
    }
    :all_of(parts) | :any_of(parts) => {
      var mixed = parts.map(part => translated(part, slips, edit rng))
      rng.shuffle(edit mixed)
      if (rule is :all_of(_)) != has_slip { :all_of(mixed) } else { :any_of(mixed) }
    }
  }
}

// The versions are named A and B, and have `count` labels between them. No two conditions have the
// same wording, even under one label.
pub fn any_provision(count: Int, seed: u64) -> Typescript {
  var rng = random.new(seed)
  first = any_rule(count, edit rng)
  second = match rng.below(5) {
    0 => translated(first, 0.0, edit rng)
    1 => any_rule(rng.between(1, count), edit rng)
    else => translated(first, 0.3, edit rng)
  }

  var typist = Typist { rng }
  first_version = typist.version("A", first)
  second_version = typist.version("B", second)
  Typescript {
    text: typist.text,
    marks: typist.marks,
    meant: Provision {
      title: none,
      labels: typist.names,
      first: first_version,
      second: second_version,
    },
  }
}

table Word  | typed: Str                 | shown: Str {
  short     | "if"                       | "if"
  plain     | "ordinarily"               | "ordinarily"
  hyphened  | "non-resident"             | "non-resident"
  no_break  | "65\u{a0}ans"              | "65\u{a0}ans"
  accented  | "a\u{302}gée"              | "a\u{302}gée"
  semicolon | ";"                        | ";"
  keyword   | "any:"                     | "any:"
  number    | "no.#4"                    | "no.#4"
  hash      | `\#`                       | "#"
  brackets  | `\[sic\]`                  | "[sic]"
  braces    | `\{not:\}`                 | `{not:}`
  backslash | `a\\`                      | `a\`
  xml       | `<b>"R&amp;D's"</b>`       | `<b>"R&amp;D's"</b>`
  chinese   | "凡年滿六十五歲，"         | "凡年滿六十五歲，"
  repealed  | "【已廢除】："             | "【已廢除】："
  phrase    | "［see also：］"           | "［see also：］"
  quoted    | "「注：」"                 | "「注：」"
  note      | `\【注：\】\［a:\］`       | "【注：】［a:］"
  wide_not  | "\\\u{ff5b}not:\\\u{ff5d}" | "\u{ff5b}not:\u{ff5d}"
  arabic    | "المقيم"                   | "المقيم"
  compound  | "Rindfleischetikettierungsüberwachungsgesetz" | "Rindfleischetikettierungsüberwachungsgesetz"
}

// The ways that a label may be typed. Some labels differ only by an accent or by their last digit.
fn spellings(label: Label) -> List<Text> {
  match label {
    0 => ["Ou"]
    1 => ["Où", "Ou\u{300}"]
    2 => ["ordinarily-resident_here"]
    3 => ["s.4"]
    4 => ["居住"]
    else => ["c{label - 4}"]
  }
}

const gaps: List<Text> = [" ", " ", "   ", "\t", "\n", "\r\n", " \n  "]
const blank_lines: List<Text> = ["\n\n", "\r\n\r\n", " \n \t\n\n "]
const padding: List<Text> = ["", "", " ", "\u{a0}"]

// `prose` is the version's text without markup, with a line for each paragraph. `seen` has the
// labels in the order that they were first typed, and `names` has how.
type Typist {
  rng: random.Rng,
  text: Text = "",
  marks: List<Int> = [],
  prose: Text = "",
  seen: List<Label> = [],
  names: List<Text> = [],
  conditions: Int = 0,
}

fn Typist.one_of(edit self, options: [Text]) -> Text { options[@rng.below(options.size)] }

fn Typist.put(edit self, typed: Str, shown: Str) {
  @text.add(typed)
  @prose.add(shown)
}

fn Typist.version(edit self, name: Str, shape: Rule) -> Version {
  @text.add("## {name}\n")
  @prose.clear()
  @filler()
  rule = @rule(shape)
  @filler()
  @text.add("\n")
  paragraphs = @prose.split('\n').map(line => line.split(' ').filter(word => word != "").join(" "))
  Version { name, paragraphs: paragraphs.filter(paragraph => paragraph != ""), rule }
}

// Types what may come between two marks, which is often nothing but spacing.
fn Typist.filler(edit self) {
  if @rng.chance(0.4) {
    @gap()
    _ = @words()
  }

  match @rng.below(8) {
    0 => {}
    1 => @put(@one_of(blank_lines), "\n")
    else => @gap()
  }
}

fn Typist.gap(edit self) { @put(@one_of(gaps), " ") }

fn Typist.words(edit self) -> Text {
  var shown = List<Str>()
  for at in 0..@rng.between(1, 5) {
    if at > 0 { @gap() }
    word = Word.all[@rng.below(Word.all.size)]
    @put(word.typed, word.shown)
    shown.push(word.shown)
  }

  shown.join(" ")
}

fn Typist.mark(edit self, bracket: Str) {
  @marks.push(@text.size)
  @text.add(bracket)
}

fn Typist.open(edit self, bracket: Str, name: Str) {
  (before, after) = (@one_of(padding), @one_of(padding))
  @mark(bracket)
  @text.add("{before}{name}{after}: ")
}

fn Typist.rule(edit self, shape: Rule) -> Rule {
  match shape {
    :condition(condition) => :condition(@condition(condition.label))
    :exception(part) => :exception(@group("not", [part])[0])
    :all_of(parts) => :all_of(@group("all", parts))
    :any_of(parts) => :any_of(@group("any", parts))
  }
}

fn Typist.group(edit self, kind: Str, shapes: [Rule]) -> List<Rule> {
  @open("\{", kind)
  var parts = List<Rule>()
  for shape in shapes {
    @filler()
    parts.push(@rule(shape))
  }

  @filler()
  @mark("}")
  parts
}

fn Typist.condition(edit self, label: Label) -> Condition {
  name = @one_of(spellings(label))
  if not @seen.has(label) { @names.push(name) }
  @seen.push_unique(label)
  @open("[", name)
  if @rng.chance(0.2) { @gap() }
  words = @words()
  @conditions += 1
  @put(" ({@conditions})", " ({@conditions})")
  if @rng.chance(0.2) { @gap() }
  @mark("]")
  Condition {
    label: Label(@seen.find(label) else panic("it was just added")),
    wording: "{words} ({@conditions})",
  }
}
