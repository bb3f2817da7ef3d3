import ./rule { holds }
import ./samples { Sketch, leaf, outline }
import ./pathway

fn Item.outline(self) -> Text { outline(pathway.of_rule(@rule)) }

// Leaves out the pair of the whole versions.
fn paired(first: Rule, second: Rule) -> List<Text> {
  pairs(first, second)
    .filter(pair => not pair.first.path.is_empty())
    .map(pair => "{pair.first.outline()} ~ {pair.second.outline()}")
}

const both: Rule = :all_of([leaf(0), leaf(1)])
const either: Rule = :any_of([leaf(1), leaf(0)])

test "items pair off in any order, and inner pairs come first" {
  expect paired(:any_of([both, leaf(2)]), :any_of([leaf(2), either]))
    == ["2 ~ 2", "(0 & 1) ~ (1 | 0)"]
  expect paired(:any_of([both, leaf(2)]), :any_of([:exception(leaf(2)), both]))
    == ["2 ~ -2", "0 ~ 0", "1 ~ 1", "(0 & 1) ~ (0 & 1)"]
}

test "a pair may have labels that only one version has" {
  expect paired(:any_of([both, leaf(2)]), :any_of([leaf(2), leaf(1)])) == ["2 ~ 2", "(0 & 1) ~ 1"]
  expect paired(both, :all_of([leaf(2), leaf(0)])) == ["0 ~ 0", "1 ~ 2"]
}

test "a list is found inside groups that don't pair off" {
  expect paired(:any_of([leaf(2), both, leaf(2)]), :exception(:all_of([both])))
    == ["0 ~ 0", "1 ~ 1"]
}

test "lists don't pair off if they're joined differently, or an item or a label is left over" {
  expect paired(both, either) == []
  expect paired(both, :all_of([leaf(0), leaf(1), leaf(2)])) == []
  expect paired(:all_of([either, leaf(2)]), :all_of([leaf(0), :any_of([leaf(1), leaf(2)])])) == []
  expect paired(both, :any_of([both, leaf(0)])) == []
  expect paired(:all_of([either, leaf(0)]), :all_of([both, leaf(0)])) == []
}

test "lists that share no label aren't matched across paragraphs" {
  first: Rule = :any_of([:all_of([either, leaf(2)]), leaf(3)])
  second: Rule = :any_of([leaf(2), :all_of([:any_of([leaf(4), leaf(5)]), leaf(3)])])
  expect paired(first, second) == ["((1 | 0) & 2) ~ 2", "3 ~ ((4 | 5) & 3)"]
}

fn uses(rule: Rule, labels: LabelSet) -> Int {
  pathway.of_rule(rule).gates().count(gate => holds(labels, gate.condition.label))
}

test "a pair's labels are found nowhere else" (first: Sketch, second: Sketch, is_same: Bool) {
  (left, right) = (first.rule(), if is_same { first.rule() } else { second.rule() })
  for pair in pairs(left, right) {
    expect uses(left, pair.labels()) == uses(pair.first.rule, u32.max_value())
    expect uses(right, pair.labels()) == uses(pair.second.rule, u32.max_value())
  }
}
