// These tests read the SVG itself.
import ./drafter
import ./rule { Condition, Rule }
import ./samples { Sketch, UpToLimit, is_wrapping_of }
import ./viewer { Element, Hue, View }

fn picture_of(text: Str) -> Text { svg(Comparison.of(provision.parse(text))) }

// The lines of text in `source` whose classes begin with `class`.
fn texts(source: Str, class: Str) -> List<Str> {
  source.lines().filter(line => line.starts_with("<text class=\"{class} ")).map(line => {
    (_, content) = line.cut('>')
    (content else panic("a tag is closed")).trim_suffix("</text>")
  })
}

// The source of each pathway, from left to right and then down the page.
fn pathways(source: Str) -> List<Str> {
  source.split_text("<g class=\"pathway").list()[1..].map(rest => rest.cut_text("</g>\n</g>\n").0)
}

// Each box as "label: wording".
fn boxes(source: Str) -> List<Text> {
  source.split_text("<g class=\"gate").list()[1..].map(box => {
    "{texts(box, "label").join("")}: {texts(box, "wording").join(" ")}"
  })
}

test "boxes correspond, and the text above them keeps its order" {
  source = picture_of("""
    ## English
    If \{all: [a: the person is ordinarily resident in the province] and not \{not: [b: paid]}}.
    ## Français
    Sauf \{all: \{not: [b: paiement]}, si [a: elle réside]}.
    """)
  expect pathways(source).map(boxes) == [
    ["a: the person is ordinarily resident in the province", "b: paid"],
    ["a: elle réside", "b: paiement"],
  ]
  expect texts(source, "wording")[..2] == ["the person is ordinarily resident", "in the province"]
  expect texts(source, "prose").last() == "Sauf paiement, si elle réside."
  expect texts(source, "warning") == ["MUST NOT HOLD", "MUST NOT HOLD"]
}

test "wording follows its script's direction, and the findings don't" {
  source = picture_of("## النص العربي الرسمي المعتمد للقانون\n[a: مقيم]\n## הנוסח העברי\n[b: תושב]")
  expect texts(source, "case").size == 2
  for line in source.lines() {
    if line.contains("class=\"wording") { expect line.contains("reversed") }
    if line.contains("class=\"case") { expect not line.contains("reversed") }
  }
}

test "wording can't become markup" {
  source = picture_of("# <i>\n## <b>\n[a: <script> & co]\n## B\n[a: x]")
  expect boxes(source)[0] == "a: &lt;script&gt; &amp; co"
  expect ["<i>", "<b>", "<script>"].all(tag => not source.contains(tag))
}

test "every marked condition has one box in each drawing" (first: Sketch, second: Sketch) {
  marked = [first.markup(), second.markup()]
  drawings = pathways(picture_of("## A\n{marked[0]}\n## B\n{marked[1]}"))
  expect drawings.size >= 2
  for at, drawing in drawings {
    conditions = marked[at % 2].split('[').list()[1..].map(rest => Text(rest.cut(']').0))
    expect boxes(drawing).sorted() == conditions.sorted()
  }
}

// Reads the facts from the boxes of a pair of pathways, and the labels from their names, c0 to c4.
fn facts_shown(pair: Str) -> u32 {
  var holding: u32 = 0, not_holding: u32 = 0
  for box in pair.split_text("<g class=\"gate").list()[1..] {
    label = texts(box, "label")[0].trim_prefix("c").to_int() else panic("a label has a number")
    if texts(box, "fact") == ["holds"] {
      holding |= u32(1) << label
    } else {
      not_holding |= u32(1) << label
    }
  }

  expect holding & not_holding == 0
  holding
}

test "each case in the picture passes just the version that it says" (
  first: Sketch,
  second: Sketch,
) {
  source = picture_of("## A\n{first.markup()}\n## B\n{second.markup()}")
  headings = texts(source, "case")
  drawings = pathways(source)
  agree = List
    .filled_by(32, facts => u32(facts))
    .all(facts => first.is_true(facts) == second.is_true(facts))
  expect source.contains("The versions are equivalent") == agree
  expect headings.is_empty() == agree
  expect drawings.size == 2 * max(1, headings.size)

  for at, heading in headings {
    (left, right) = (drawings[2 * at], drawings[2 * at + 1])
    facts = facts_shown(left + "\n" + right)
    endings = [texts(left, "on-terminal")[1], texts(right, "on-terminal")[1]]
    expect first.is_true(facts) != second.is_true(facts)
    expect left.contains("\"stop\"") != first.is_true(facts)
    expect right.contains("\"stop\"") != second.is_true(facts)
    if first.is_true(facts) {
      expect heading == "This case passes A but fails B" and endings == ["Passes", "Fails"]
    } else {
      expect heading == "This case passes B but fails A" and endings == ["Fails", "Passes"]
    }
  }
}

fn thick_lines(drawing: Str) -> List<Str> {
  drawing.lines().filter(line => line.contains("\"wire traced\"")).sorted()
}

test "no two cases draw the same thick lines" (first: Sketch, second: Sketch) {
  drawings = pathways(picture_of("## A\n{first.markup()}\n## B\n{second.markup()}"))
  cases = drawings.map(thick_lines).chunks(2).list()
  expect cases.all(case => cases.count(other => other == case) == 1)
}

// A condition as it was marked. It's an exception if it's in an odd number of {not: …} groups.
data Marked { condition: Condition, is_exception: Bool }

fn marked(rule: Rule, is_exception: Bool = false) -> List<Marked> {
  match rule {
    :condition(condition) => [Marked { condition, is_exception }]
    :all_of(parts) | :any_of(parts) => parts.flat_map(part => marked(part, is_exception))
    :exception(part) => marked(part, not is_exception)
  }
}

test "each box has its own version's wording, and is dashed just if it's an exception" (
  labels: UpToLimit,
  seed: u64,
) {
  typed = drafter.any_provision(labels, seed)
  view = viewer.view(picture_of(typed.text))
  drawings = view.page.all("pathway")
  expect drawings.size >= 2
  for at, drawing in drawings {
    var left = marked(if at % 2 == 0 { typed.meant.first.rule } else { typed.meant.second.rule })
    for gate in drawing.all("gate") {
      lines = gate.lines("wording")
      found = left.find_where(mark => is_wrapping_of(lines, mark.condition.wording))
      mark = left.remove(found else panic("no other condition of this version says {lines}"))
      expect gate.lines("label").join("") == typed.meant.labels[mark.condition.label]
      expect (view.style(gate.one("box"), "stroke-dasharray") is not none) == mark.is_exception
      expect gate.lines("warning").join(" ") == if mark.is_exception { "MUST NOT HOLD" } else { "" }
      expect gate.all("wording").all(line => line.number("y") < gate.one("box").number("height"))
    }

    expect left == []
  }
}
