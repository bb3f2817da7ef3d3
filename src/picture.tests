// These tests read the SVG back, as viewer.tests shows it.
import random
import ./areas { connects }
import ./drafter
import ./given { Given }
import ./own_case
import ./provision { Provision }
import ./rule { Condition, LabelCount, Rule }
import ./samples { Sketch, UpToLimit, any_givens, is_wrapping_of, keeps_all }
import ./viewer { Element, Hue, View }

fn view_of(text: Str) -> View { viewer.view(svg(Comparison.of(provision.parse(text)))) }

// Each box as "label: wording".
fn boxes(drawing: Element) -> List<Text> {
  drawing.all("gate").map(gate => "{name_of(gate)}: {gate.lines("wording").join(" ")}")
}

fn name_of(gate: Element) -> Text { gate.lines("label").join("") }

// Each run of lines on the page itself that have the class.
fn passages(view: View, class: Str) -> List<List<Text>> {
  view.page.children
    .split_where(child => not child.classes.has(class))
    .filter(run => not run.is_empty())
    .map(run => run.map(line => line.text))
}

fn label_of(gate: Element, labels: [Text]) -> Int {
  labels.find(name_of(gate)) else panic("no label is named {name_of(gate)}")
}

// The case that the boxes of both pathways give. They have to cover every label but those that are
// `unmarked`, and agree on it.
fn case_in_boxes(drawings: [Element], labels: [Text], unmarked: [Text] = []) -> Facts {
  gates = drawings.flat_map(drawing => drawing.all("gate"))
  var facts: Facts = 0
  for label, name in labels {
    var said =
      gates.filter(gate => label_of(gate, labels) == label).map(gate => gate.one("fact").text)
    said.dedup()
    expect if unmarked.has(name) {
      said == []
    } else {
      said == ["holds"] or said == ["doesn't hold"]
    }

    if said == ["holds"] { facts |= u32(1) << label }
  }

  facts
}

// The ends of each thick line in a pathway, measured from that pathway's own origin.
type ThickLines = List<List<Int>>

// The thick lines of each pair of pathways, down the page.
fn thick_lines(view: View) -> List<List<ThickLines>> {
  view.page.all("pathway").chunks(2).map(pair => pair.map(drawing => {
    drawing.all("traced")
      .map(wire => ["x1", "y1", "x2", "y2"].map(end => wire.number(end)))
      .sorted()
  }))
}

fn expect_no_thick_lines_repeat(view: View) {
  cases = thick_lines(view)
  expect cases.all(case => cases.count(other => other == case) == 1)
}

test "boxes correspond, and the text above them keeps its order" {
  page = view_of("""
    ## English
    If \{all: [a: the person is ordinarily resident in the province] and not \{not: [b: paid]}}.
    ## Français
    Sauf \{all: \{not: [b: paiement]}, si [a: elle réside]}.
    """).page
  expect page.all("pathway").map(boxes) == [
    ["a: the person is ordinarily resident in the province", "b: paid"],
    ["a: elle réside", "b: paiement"],
  ]
  expect page.lines("wording")[..2] == ["the person is ordinarily resident", "in the province"]
  expect page.lines("prose").last() == "Sauf paiement, si elle réside."
  expect page.lines("warning") == ["MUST NOT HOLD", "MUST NOT HOLD"]
}

// The labels in each pathway of the first pair, in the order that they're drawn.
fn drawn_labels(text: Str) -> List<Text> {
  view_of(text).page.all("pathway")[..2].map(drawing => drawing.lines("label").join(" "))
}

test "paragraphs stay opposite each other if one lacks a repeated label" {
  text = """
    ## English
    A grant is payable to \{any: (a) \{all: [resident: a resident] who [senior: is 65 or older]},
    (b) \{all: [resident: a resident] who [disabled: has a disability]}, or
    (c) \{all: [resident: a resident] who [veteran: is a veteran]}}.
    ## Français
    L’aide est versée \{any: a) \{all: [resident: au résident] [senior: âgé d’au moins 65 ans]},
    b) [disabled: à la personne handicapée] ou
    c) \{all: [resident: au résident] [veteran: ancien combattant]}}.
    """
  expect drawn_labels(text) == [
    "resident senior resident disabled resident veteran",
    "resident senior disabled resident veteran",
  ]
  expect report.summary(Comparison.of(provision.parse(text))).lines() == [
    "The versions differ.",
    "This case passes Français but fails English. Holds: disabled. Doesn't hold: resident, senior, veteran.",
  ]
}

test "branches stay opposite each other if a label is mistyped" {
  text = """
    ## English
    \{any: [student: a student], [senior: a senior] or [veteran: a veteran]}
    ## Français
    \{any: [studnet: un étudiant], [senior: un aîné] ou [veteran: un ancien combattant]}
    """
  expect drawn_labels(text) == ["student senior veteran", "studnet senior veteran"]
  expect report.summary(Comparison.of(provision.parse(text))).lines() == [
    "The versions differ.",
    "Marked only in English: student.",
    "Marked only in Français: studnet.",
    "This case passes English but fails Français. Holds: student. Doesn't hold: senior, veteran, studnet.",
    "This case passes Français but fails English. Holds: studnet. Doesn't hold: student, senior, veteran.",
  ]
}

test "French quotation marks stay with their words" {
  page = view_of("""
    ## English
    [home: the dwelling is a “principal residence”]
    ## Français
    [home: le logement est une « résidence principale »]
    """).page
  expect page.all("pathway")[1].lines("wording")
    == ["le logement est une", "« résidence principale »"]
  expect page.lines("good")[0].starts_with("The versions are equivalent")
}

test "wording follows its script's direction, and the findings don't" {
  page = view_of("## النص العربي الرسمي المعتمد للقانون\n[a: مقيم]\n## הנוסח העברי\n[b: תושב]").page
  expect page.all("case").size == 2
  expect page.all("wording").all(line => line.classes.has("reversed"))
  expect page.all("case").all(line => not line.classes.has("reversed"))
}

// The viewer undoes escapes, so this test also looks at the source.
test "wording can't become markup" {
  source = svg(Comparison.of(provision.parse("# <i>\n## <b>\n[a: <script> & co]\n## B\n[a: x]")))
  expect boxes(viewer.view(source).page)[0] == "a: <script> & co"
  expect source.contains(">&lt;script&gt; &amp; co</text>")
  expect ["<i>", "<b>", "<script>"].all(tag => not source.contains(tag))
}

test "every marked condition has one box in each drawing" (first: Sketch, second: Sketch) {
  marked = [first.markup(), second.markup()]
  drawings = view_of("## A\n{marked[0]}\n## B\n{marked[1]}").page.all("pathway")
  expect drawings.size >= 2
  for at, drawing in drawings {
    conditions = marked[at % 2].split('[').list()[1..].map(rest => Text(rest.cut(']').0))
    expect boxes(drawing).sorted() == conditions.sorted()
  }
}

const sketch_labels: List<Text> = ["c0", "c1", "c2", "c3", "c4"]

test "each case in the picture passes just the version that it says" (
  first: Sketch,
  second: Sketch,
) {
  text = "## A\n{first.markup()}\n## B\n{second.markup()}"
  unmarked = sketch_labels.filter(name => not text.contains("[{name}:"))
  page = view_of(text).page
  headings = page.lines("case")
  drawings = page.all("pathway")
  agree = List
    .filled_by(32, facts => u32(facts))
    .all(facts => first.is_true(facts) == second.is_true(facts))
  expect page.lines("good").any(line => line.starts_with("The versions are equivalent")) == agree
  expect headings.is_empty() == agree
  expect drawings.size == 2 * max(1, headings.size)

  for at, heading in headings {
    (left, right) = (drawings[2 * at], drawings[2 * at + 1])
    facts = case_in_boxes([left, right], sketch_labels, unmarked)
    endings = [left.lines("on-terminal")[1], right.lines("on-terminal")[1]]
    expect first.is_true(facts) != second.is_true(facts)
    expect left.all("stop").is_empty() == first.is_true(facts)
    expect right.all("stop").is_empty() == second.is_true(facts)
    if first.is_true(facts) {
      expect heading == "This case passes A but fails B" and endings == ["Passes", "Fails"]
    } else {
      expect heading == "This case passes B but fails A" and endings == ["Fails", "Passes"]
    }
  }
}

test "no two cases draw the same thick lines" (first: Sketch, second: Sketch) {
  expect_no_thick_lines_repeat(view_of("## A\n{first.markup()}\n## B\n{second.markup()}"))
}

// A condition as it was marked. It's an exception if it's in an odd number of {not: …} groups.
data Marked { condition: Condition, is_exception: Bool }

fn marked(rule: Rule, is_exception: Bool = false) -> List<Marked> {
  match rule {
    :condition(condition) => [Marked { condition, is_exception }]
    :all_of(parts) | :any_of(parts) => parts.flat_map(part => marked(part, is_exception))
    :exception(part) => marked(part, not is_exception)
  }
}

test "each box has its own version's wording, and is dashed just if it's an exception" (
  labels: UpToLimit,
  seed: u64,
) {
  typed = drafter.any_provision(labels, seed)
  view = view_of(typed.text)
  drawings = view.page.all("pathway")
  expect drawings.size >= 2
  for at, drawing in drawings {
    var left = marked(if at % 2 == 0 { typed.meant.first.rule } else { typed.meant.second.rule })
    for gate in drawing.all("gate") {
      lines = gate.lines("wording")
      found = left.find_where(mark => is_wrapping_of(lines, mark.condition.wording))
      mark = left.remove(found else panic("no other condition of this version says {lines}"))
      expect name_of(gate) == typed.meant.labels[mark.condition.label]
      expect is_dashed(view, gate) == mark.is_exception
      expect gate.lines("warning").join(" ") == if mark.is_exception { "MUST NOT HOLD" } else { "" }
      expect gate.all("wording").all(line => line.number("y") < gate.one("box").number("height"))
    }

    expect left == []
  }
}

fn holds_line(facts: Facts, labels: [Text]) -> Text {
  var holding = "", others = ""
  for label, name in labels {
    if (facts >> label) % 2 == 1 { holding.add(", {name}") } else { others.add(", {name}") }
  }

  [("Holds:", holding), ("Doesn't hold:", others)]
    .filter(((_, names)) => names != "")
    .map(((opening, names)) => "{opening}{names[1..]}.")
    .join(" ")
}

test "the picture and the findings word each case as its boxes show it" (
  labels: UpToLimit,
  seed: u64,
) {
  typed = drafter.any_provision(labels, seed)
  comparison = Comparison.of(provision.parse(typed.text))
  view = viewer.view(svg(comparison))
  findings = report.summary(comparison)
    .lines()
    .filter(line => line.starts_with("This case "))
    .map(line => Text(line))
  (headings, lists) = (passages(view, "case"), passages(view, "facts"))
  drawings = view.page.all("pathway")
  expect findings.size == headings.size and drawings.size == 2 * max(1, headings.size)

  for at, heading in headings {
    facts = case_in_boxes(drawings[2 * at..2 * at + 2], typed.meant.labels)
    passes_first = typed.meant.first.rule.passes(facts)
    expect typed.meant.second.rule.passes(facts) != passes_first
    outcome = "This case passes {if passes_first { "A but fails B" } else { "B but fails A" }}"
    line = holds_line(facts, typed.meant.labels)
    expect heading == [outcome]
    expect is_wrapping_of(lists[at], line)
    expect findings[at] == "{outcome}. {line}"
  }
}

fn is_dashed(view: View, gate: Element) -> Bool {
  view.style(gate.one("box"), "stroke-dasharray") is not none
}

fn lets_by(view: View, gate: Element, meant: Provision, facts: Facts) -> Bool {
  ((facts >> label_of(gate, meant.labels)) % 2 == 1) != is_dashed(view, gate)
}

fn hue_of(is_good: Bool) -> Hue {
  if is_good { :green } else { :red }
}

test "what lets a case by is green, and what doesn't is red" (labels: UpToLimit, seed: u64) {
  typed = drafter.any_provision(labels, seed)
  view = view_of(typed.text)
  drawings = view.page.all("pathway")
  if passages(view, "case").is_empty() {
    expect view.page.all("box").all(box => view.hue(box, "fill") == :neither)
    return
  }

  for pair in drawings.chunks(2) {
    facts = case_in_boxes(pair, typed.meant.labels)
    for column, version in [typed.meant.first, typed.meant.second] {
      drawing = pair[column]
      outcome = hue_of(version.rule.passes(facts))
      expect view.hue(drawing.one("ending"), "fill") == outcome
      expect drawing.all("traced").all(wire => view.hue(wire, "stroke") == outcome)
      for gate in drawing.all("gate") {
        hue = hue_of(lets_by(view, gate, typed.meant, facts))
        expect view.hue(gate.one("box"), "fill") == hue
        expect view.hue(gate.one("box"), "stroke") is :neither
          or view.hue(gate.one("box"), "stroke") == hue
        expect view.hue(gate.one("fact"), "fill") == hue
      }
    }
  }
}

test "each card has its own version's name and whole text" (labels: UpToLimit, seed: u64) {
  typed = drafter.any_provision(labels, seed)
  for at, card in view_of(typed.text).page.all("version") {
    version = if at % 2 == 0 { typed.meant.first } else { typed.meant.second }
    expect card.lines("name") == [version.name]
    if at < 2 {
      expect is_wrapping_of(card.lines("prose"), version.paragraphs.join(" "))
    }
  }
}

// True if the lines and the gates' boxes lead from the pathway's start to its end.
fn leads_through(drawing: Element, wires: [Element], gates: [Element]) -> Bool {
  [start, end] = drawing.all("terminal") else panic("a pathway has two ends")
  areas = wires.map(wire => wire.area()) + gates.map(gate => gate.one("box").area())
  connects(areas, start.area(), end.area())
}

test "the lines as drawn let through the cases that meet the version" (
  labels: UpToLimit,
  seed: u64,
) {
  typed = drafter.any_provision(labels, seed)
  view = view_of(typed.text)
  var rng = random.new(seed)
  for column, version in [typed.meant.first, typed.meant.second] {
    drawing = view.page.all("pathway")[column]
    for _ in 0..8 {
      facts = u32(rng.below(1 << labels))
      open = drawing.all("gate").filter(gate => lets_by(view, gate, typed.meant, facts))
      expect leads_through(drawing, drawing.all("wire"), open) == version.rule.passes(facts)
    }
  }
}

test "the thick lines as drawn get through one pathway, and are never drawn twice" (
  labels: UpToLimit,
  seed: u64,
) {
  typed = drafter.any_provision(labels, seed)
  view = view_of(typed.text)
  if passages(view, "case").is_empty() {
    expect view.page.all("traced").is_empty()
    return
  }

  for pair in view.page.all("pathway").chunks(2) {
    facts = case_in_boxes(pair, typed.meant.labels)
    for column, version in [typed.meant.first, typed.meant.second] {
      drawing = pair[column]
      thick = drawing.all("wire").filter(wire => view.style(wire, "stroke-width") == "6")
      green = drawing.all("gate").filter(gate => view.hue(gate.one("box"), "fill") == :green)
      expect leads_through(drawing, thick, green) == version.rule.passes(facts)
      for gate in drawing.all("gate") {
        box = gate.one("box")
        is_reached = thick.any(wire => wire.area().touches(box.area()))
        is_stopped = is_reached and view.hue(box, "fill") == :red
        expect gate.all("stop").size == if is_stopped { 1 } else { 0 }
      }
    }
  }

  expect_no_thick_lines_repeat(view)
}

test "the verdict is that of trying every combination" (labels: UpToLimit, seed: u64) {
  typed = drafter.any_provision(labels, seed)
  var agree = true
  for facts in 0..u32(1) << labels {
    agree = agree and typed.meant.first.rule.passes(facts) == typed.meant.second.rule.passes(facts)
  }

  lines = view_of(typed.text).page.children.map(child => child.text)
  expect lines.has("The versions differ.") != agree
  opening = "The versions are equivalent: all {(1 << labels).with_commas()} "
  expect lines.any(line => line.starts_with(opening)) == agree
}

test "boxes stay on their own card, and clear of each other" (labels: UpToLimit, seed: u64) {
  page = view_of(drafter.any_provision(labels, seed).text).page
  cards = page.all("card")
  for at, version in page.all("version") {
    card = cards[at].area()
    expect card.right < page.number("width") and card.bottom < page.number("height")
    boxes = (version.all("box") + version.all("terminal")).map(box => box.area())
    for box in boxes {
      expect card.left < box.left and box.right < card.right
      expect card.top < box.top and box.bottom < card.bottom
      expect boxes.count(other => other.touches(box)) == 1
    }
  }
}

test "every Given line is listed, between the findings and the versions' text" {
  page = view_of("""
    Given :  at most one  of a ,b
    Given:c\timplies\u{a0}a
    ## A
    \{all: [a: x] [b: x]}
    ## B
    \{all: [a: x] [b: x] [c: x]}
    """).page
  expect page.children.filter(child => child.tag == "text").map(line => line.text)[1..8] == [
    "The versions agree in all 4 possible combinations of 3 conditions, but only because of what's given.",
    "Relies on: at most one of a, b.",
    "Marked only in B: c.",
    "No possible case passes A.",
    "No possible case passes B.",
    "Given: at most one of a, b",
    "Given: c implies a",
  ]
  expect page.all("given").all(line => line.number("y") < page.all("card")[0].area().top)
}

// Up to `count` lines, leaving out each that would be refused.
fn usable_givens(count: Int, labels: LabelCount, seed: u64) -> List<Given> {
  var rng = random.new(seed), givens = List<Given>()
  for line in any_givens(count, labels, edit rng) {
    if given.first_stuck(givens + [line], labels) is none { givens.push(line) }
  }

  givens
}

type SeveralLabels = Int where 3 <= it <= 10
type SeveralLines = Int where 1 <= it <= 8

test "with Given lines, the picture's verdict, warnings and cases keep to what's possible" (
  labels: SeveralLabels,
  lines: SeveralLines,
  seed: u64,
) {
  typed = drafter.any_provision(labels, seed)
  (first, second) = (typed.meant.first.rule, typed.meant.second.rule)
  givens = usable_givens(lines, labels, seed)
  listed = givens.map(line => "Given: {line.wording(typed.meant.labels)}")
  view = view_of("{listed.join("\n")}\n{typed.text}")
  expect is_wrapping_of(view.page.lines("given"), listed.join(" "))

  all = List.filled_by(1 << labels, facts => u32(facts))
  possible = all.filter(facts => keeps_all(givens, facts))
  differing = all.filter(facts => first.passes(facts) != second.passes(facts))
  agree = differing.all(facts => not keeps_all(givens, facts))
  opening = if differing.is_empty() {
    "The versions are equivalent: all {all.size.with_commas()} combinations of {labels} "
  } else if agree {
    "The versions agree in all {possible.size} possible combinations of {labels} "
  } else {
    "The versions differ."
  }

  expect view.page.lines(if agree { "good" } else { "bad" })[0].starts_with(opening)
  expect view.page.all("reliance").is_empty() == (differing.is_empty() or not agree)
  for version in [typed.meant.first, typed.meant.second] {
    expect view.page.lines("warning").has("No possible case passes {version.name}.")
      == possible.all(facts => not version.rule.passes(facts))
  }

  expect view.page.all("traced").is_empty() == agree
  if agree { return }
  for pair in view.page.all("pathway").chunks(2) {
    facts = case_in_boxes(pair, typed.meant.labels)
    expect possible.has(facts) and differing.has(facts)
  }
}

const tenancy: Str = embed "../examples/tenancy.txt"

// What's on the page from the versions' text to the legend. A pair of pathways is given by their
// endings.
fn outline_with(list: Str, text: Str) -> List<Text> {
  parsed = provision.parse(text)
  page = viewer.view(svg(Comparison.of(parsed, own_case.parse(list, parsed)))).page
  start = page.children.find_where(child => child.classes.has("card")) else panic("there are cards")
  page.children[start..]
    .filter(child => child.tag != "rect" and not child.classes.has("note"))
    .map(child => {
      if child.tag == "text" {
        child.text
      } else {
        (child.lines("name") + child.lines("on-terminal")).join(" ")
      }
    })
}

test "the drafter's case is traced first" {
  expect outline_with("damage,winter", tenancy) == [
    "English",
    "Français",
    "Your case passes Français but fails English",
    "Holds: damage, winter. Doesn't hold: arrears, sublet.",
    "English Start Fails",
    "Français Start Passes",
    "This case passes Français but fails English",
    "Holds: arrears, winter. Doesn't hold: damage, sublet.",
    "English Start Fails",
    "Français Start Passes",
  ]
}

test "a case that's treated alike is only a line, before any pathways" {
  expect outline_with("sublet", tenancy) == [
    "English",
    "Français",
    "Your case passes both versions. Holds: sublet. Doesn't hold: arrears, damage, winter.",
    "This case passes Français but fails English",
    "Holds: arrears, winter. Doesn't hold: damage, sublet.",
    "English Start Fails",
    "Français Start Passes",
  ]
  expect outline_with("", "## A\n[a: x]\n## B\n[a: y]")
    == ["A", "B", "Your case fails both versions. Doesn't hold: a.", "A Start Met", "B Start Met"]
}

test "a case that would repeat the drafter's thick lines is given in words" {
  (list, facts) = each(
    ("arrears,winter", "Holds: arrears, winter. Doesn't hold: damage, sublet."),
    ("arrears,damage,winter", "Holds: arrears, damage, winter. Doesn't hold: sublet."),
  )

  expect outline_with(list, tenancy) == [
    "English",
    "Français",
    "Your case passes Français but fails English",
    facts,
    "English Start Fails",
    "Français Start Passes",
    "This case passes Français but fails English, and isn't drawn because its thick lines would repeat your case's",
    "Holds: arrears, winter. Doesn't hold: damage, sublet.",
  ]
}

type SomeLabels = Int where 1 <= it <= 10

// Half of the time it's a case that was found, or is one condition away, so that traces often
// clash.
fn any_own_case(plain: Comparison, seed: u64) -> Facts {
  var rng = random.new(seed)
  count = plain.provision.labels.size
  if plain.found.traced.is_empty() or rng.chance(0.5) { return u32(rng.below(1 << count)) }
  found = plain.found.traced[rng.below(plain.found.traced.size)].facts
  if rng.chance(0.3) { found } else { found ^ (u32(1) << rng.below(count)) }
}

test "the drafter's case is said and drawn as it is, hides nothing and repeats no thick lines" (
  labels: SomeLabels,
  seed: u64,
) {
  typed = drafter.any_provision(labels, seed)
  parsed = provision.parse(typed.text)
  plain = Comparison.of(parsed)
  facts = any_own_case(plain, seed)
  comparison = Comparison.of(parsed, facts)
  passes = [typed.meant.first.rule.passes(facts), typed.meant.second.rule.passes(facts)]
  outcome = match passes {
    [true, true] => "Your case passes both versions"
    [true, false] => "Your case passes A but fails B"
    [false, true] => "Your case passes B but fails A"
    else => "Your case fails both versions"
  }

  line = "{outcome}. {holds_line(facts, typed.meant.labels)}"
  var findings = report.summary(plain).lines().map(finding => Text(finding))
  findings.insert(
    findings.find_where(finding => finding.starts_with("This case")) else findings.size,
    line,
  )
  expect report.summary(comparison) == findings.join("\n")

  (view, plain_view) = (viewer.view(svg(comparison)), viewer.view(svg(plain)))
  expect passages(plain_view, "facts").all(list => passages(view, "facts").has(list))
  if passes[0] == passes[1] {
    expect is_wrapping_of(view.page.lines("alike"), line)
    expect thick_lines(view) == thick_lines(plain_view)
    return
  }

  expect view.page.all("alike").is_empty()
  expect view.page.lines("case").filter(heading => heading.starts_with("Your")) == [outcome]
  expect view.page.lines("case")[0] == outcome
  expect case_in_boxes(view.page.all("pathway")[..2], typed.meant.labels) == facts
  expect_no_thick_lines_repeat(view)
  expect thick_lines(plain_view).all(case => thick_lines(view).has(case))
}

// Each case in the picture: whose it is and whether it's traced, and what holds in it.
fn cases_with(list: Str, text: Str) -> List<Text> {
  lines = outline_with(list, text).filter(line => line.contains("case") or line.contains("Holds"))
  lines.chunks(2).map(case => {
    whose = if case[0].contains("isn't drawn") { "Undrawn" } else { case[0].cut(' ').0 }
    "{whose}: {case[1].trim_prefix("Holds: ").cut('.').0}"
  })
}

const two_slips: Str = """
  ## A
  \{all: \{all: [a: x] [b: x]} \{all: [c: x] [d: x]}}
  ## B
  \{all: \{any: [a: x] [b: x]} \{any: [c: x] [d: x]}}
  """

test "a pair whose case gives way to the drafter's gets its next simplest" {
  expect cases_with("a,c", two_slips)
    == ["Your: a, c", "This: a, b, c", "This: b, c, d", "Undrawn: a, c, d"]
}

test "a pair gets no stand-in if the drafter's case is due to it, or it has no other possible case" {
  expect cases_with("a,c,d", two_slips) == ["Your: a, c, d", "This: a, b, c", "Undrawn: a, c, d"]
  expect cases_with("a,c", "Given: b implies a\n{two_slips}")
    == ["Your: a, c", "This: a, b, c", "Undrawn: a, c, d"]
}
