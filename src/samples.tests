// Rules for the tests of several modules.
import random
import ./given { Form, Given }
import ./pathway { Pathway }
import ./provision { Provision, Version }
import ./rule { Condition, Label, Rule, max_labels }

pub fn leaf(label: Label) -> Rule {
  :condition(Condition { label, wording: "condition {label}" })
}

// It has only what the comparison looks at.
pub fn provision_of(first: Rule, second: Rule, givens: [Given] = []) -> Provision {
  Provision {
    title: none,
    givens,
    labels: [],
    first: Version { name: "A", paragraphs: [], rule: first },
    second: Version { name: "B", paragraphs: [], rule: second },
  }
}

// A number of labels.
pub type UpToLimit = Int where 1 <= it <= max_labels

// There are only five labels, so that two generated rules often share them or repeat them.
pub type Sketch = leaf(FewLabels) | all_of(Sketches) | any_of(Sketches) | exception(Sketch)
pub type FewLabels = Int where 0 <= it < 5
pub type Sketches = List<Sketch> where it.size > 0

pub const sketch_cases: u32 = 32

pub fn Sketch.rule(self) -> Rule {
  match self {
    :leaf(label) => leaf(label)
    :all_of(parts) => :all_of(parts.map(part => part.rule()))
    :any_of(parts) => :any_of(parts.map(part => part.rule()))
    :exception(part) => :exception(part.rule())
  }
}

// A plain model of what a rule means, which calls none of the program's code.
pub fn Sketch.is_true(self, facts: u32) -> Bool {
  match self {
    :leaf(label) => Int(facts) / Int(2).pow(label) % 2 == 1
    :all_of(parts) => parts.count(part => part.is_true(facts)) == parts.size
    :any_of(parts) => parts.count(part => part.is_true(facts)) > 0
    :exception(part) => not part.is_true(facts)
  }
}

pub fn markup(rule: Rule) -> Text {
  match rule {
    :condition(condition) => "[c{condition.label}: {condition.wording}]"
    :all_of(parts) => "\{all: {parts.map(markup).join(" and ")}}"
    :any_of(parts) => "\{any: {parts.map(markup).join(" or ")}}"
    :exception(part) => "unless \{not: {markup(part)}}"
  }
}

pub fn Sketch.markup(self) -> Text { markup(@rule()) }

// Lines about the first `count` labels, of which there are at least three. They may contradict.
pub fn any_givens(lines: Int, count: Int, edit rng: random.Rng) -> List<Given> {
  var givens = List<Given>()
  for _ in 0..lines {
    form = Form.all[rng.below(Form.all.size)]
    size = match form {
      :implies => 2
      :means_any | :means_all => rng.between(3, min(count, 4))
      :at_most_one | :exactly_one => rng.between(2, min(count, 4))
    }

    labels = rng.sample(List.filled_by(count, label => Label(label)), size)
    givens.push(Given { form, labels })
  }

  givens
}

// A plain model of what Given lines mean, which calls none of the program's code.
pub fn keeps_all(givens: [Given], facts: u32) -> Bool {
  givens.all(line => {
    var holding = List<Int>()
    for at, label in line.labels {
      if (facts >> label) % 2 == 1 { holding.push(at) }
    }

    match line.form {
      :implies => holding != [0]
      :means_any => holding.is_empty() or (holding[0] == 0 and holding.size > 1)
      :means_all => holding.size == line.labels.size
        or (not holding.has(0) and holding.size < line.labels.size - 1)
      :at_most_one => holding.size < 2
      :exactly_one => holding.size == 1
    }
  })
}

// Writes a pathway briefly, as in "(0 & (1 | -2))", where 2 is an exception.
pub fn outline(pathway: Pathway) -> Text {
  match pathway {
    :gate(gate) => "{if gate.is_exception { "-" } else { "" }}{gate.condition.label}"
    :sequence(steps) => "({steps.map(outline).join(" & ")})"
    :choice(branches) => "({branches.map(outline).join(" | ")})"
  }
}

// True if the lines are exactly `text`, but for a space that may be left out between two of them.
pub fn is_wrapping_of(lines: [Text], text: Str) -> Bool {
  var rest = text
  for line in lines {
    rest = (rest.strip_prefix(line) else return false).trim_prefix(" ")
  }

  rest == ""
}
