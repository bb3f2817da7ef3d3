import random
import ./drafter
import ./rule { Rule }
import ./samples { Sketch, UpToLimit, leaf, outline }

fn outlines(first: Rule, second: Rule) -> (Text, Text) {
  (left, right) = to_match(pathway.of_rule(first), pathway.of_rule(second))
  (outline(left), outline(right))
}

test "the second version follows the first" {
  first: Rule = :all_of([leaf(0), :any_of([leaf(1), leaf(2)])])
  second: Rule = :any_of([leaf(2), :all_of([leaf(1), leaf(0)])])
  expect outlines(first, second) == ("(0 & (1 | 2))", "((0 & 1) | 2)")
}

test "the first version moves too, if the second can't follow it" {
  first: Rule = :any_of([leaf(0), leaf(1), leaf(2)])
  second: Rule = :any_of([leaf(1), :all_of([leaf(2), leaf(0)])])
  expect outlines(first, second) == ("(0 | 2 | 1)", "((0 & 2) | 1)")
}

test "where groups cross, the first version's stay together" {
  first: Rule = :any_of([:all_of([leaf(0), leaf(1)]), :all_of([leaf(2), leaf(3)])])
  second: Rule = :any_of([:all_of([leaf(3), leaf(1)]), :all_of([leaf(2), leaf(0)])])
  expect outlines(first, second) == ("((0 & 1) | (3 & 2))", "((0 & 2) | (1 & 3))")
}

fn shuffled(rule: Rule, edit rng: random.Rng) -> Rule {
  match rule {
    :condition(_) => rule
    :exception(part) => :exception(shuffled(part, edit rng))
    :all_of(parts) | :any_of(parts) => {
      var mixed = parts.map(part => shuffled(part, edit rng))
      rng.shuffle(edit mixed)
      if rule is :all_of(_) { :all_of(mixed) } else { :any_of(mixed) }
    }
  }
}

test "versions that differ only in order are drawn alike" (sketch: Sketch, seed: u64) {
  var rng = random.new(seed)
  (first, second) = outlines(sketch.rule(), shuffled(sketch.rule(), edit rng))
  expect first == second
}

test "so are those with many labels" (labels: UpToLimit, seed: u64) {
  var rng = random.new(seed)
  rule = drafter.any_rule(labels, edit rng)
  (first, second) = outlines(rule, shuffled(rule, edit rng))
  expect first == second
}

// Groups the labels at random, without changing their order.
fn grouped(labels: [Label], edit rng: random.Rng) -> Rule {
  if labels is [label] { return leaf(label) }
  cut = 1 + rng.below(labels.size - 1)
  parts: List<Rule> = [grouped(labels[..cut], edit rng), grouped(labels[cut..], edit rng)]
  if rng.below(2) == 0 { :all_of(parts) } else { :any_of(parts) }
}

test "if both versions can list their labels in one order, they do" (count: UpToLimit, seed: u64) {
  var rng = random.new(seed), labels = List.filled_by(count, label => Label(label))
  rng.shuffle(edit labels)
  first = pathway.of_rule(shuffled(grouped(labels, edit rng), edit rng))
  second = pathway.of_rule(shuffled(grouped(labels, edit rng), edit rng))
  (left, right) = to_match(first, second)
  expect left.gates() == right.gates()
}
