import ./rule { Label, max_labels }
import ./samples { Sketch, leaf, sketch_cases }

fn pathways_of(first: Rule, second: Rule) -> (Pathway, Pathway) {
  (pathway.of_rule(first), pathway.of_rule(second))
}

fn differences_of(first: Rule, second: Rule) -> List<Difference> {
  differences(first, second, pathways_of(first, second))
}

test "an and that reaches further in one version" {
  first: Rule = :all_of([leaf(0), :any_of([leaf(1), leaf(2)])])
  second: Rule = :any_of([:all_of([leaf(0), leaf(1)]), leaf(2)])
  expect differences_of(first, second) == [Difference { passed: :second, facts: 0b100 }]
}

test "different structures can be equivalent" {
  first: Rule = :exception(:any_of([leaf(0), leaf(1)]))
  second: Rule = :all_of([:exception(leaf(1)), :exception(leaf(0))])
  expect differences_of(first, second).is_empty()
}

test "at the limit, a difference in the very last combination is found" {
  all_hold: Rule = :all_of(List.filled_by(max_labels, label => leaf(Label(label))))
  impossible: Rule = :all_of([leaf(0), :exception(leaf(0))])
  expect differences_of(all_hold, impossible) == [Difference { passed: :first, facts: 0xfffff }]
}

test "two slips that widen the same version get a case each" {
  first: Rule = :all_of([leaf(0), :any_of([leaf(1), leaf(2)]), :exception(leaf(3))])
  second: Rule = :any_of([:all_of([leaf(0), leaf(1)]), :all_of([leaf(2), :exception(leaf(3))])])
  expect differences_of(first, second).map(found => found.facts) == [0b0100, 0b1011]
}

// A condition stands in the way if it and all the groups around it have the wrong value.
fn Sketch.in_the_way(self, facts: u32, wanted: Bool) -> List<Int> {
  if @is_true(facts) == wanted { return [] }
  match self {
    :leaf(label) => [label]
    :all_of(parts) | :any_of(parts) => parts.flat_map(part => part.in_the_way(facts, wanted))
    :exception(part) => part.in_the_way(facts, not wanted)
  }
}

fn model(passed: Sketch, failed: Sketch, side: Side) -> List<Difference> {
  var expected = List<Difference>(), shown = List<Int>()
  for size in 0..=5 {
    for facts in 0..sketch_cases {
      if facts.count_ones() != size or not passed.is_true(facts) { continue }
      labels = failed.in_the_way(facts, true)
      if labels.any(label => not shown.has(label)) {
        expected.push(Difference { passed: side, facts })
        shown.extend(labels)
      }
    }
  }

  expected
}

test "the cases are those that a plain model chooses" (first: Sketch, second: Sketch) {
  (left, right) = pathways_of(first.rule(), second.rule())
  var expected = List<Difference>(), seen = List<(Trace, Trace)>()
  for case in model(first, second, :first) + model(second, first, :second) {
    lines = (Trace.of(left, case.facts), Trace.of(right, case.facts))
    if not seen.has(lines) { expected.push(case) }
    seen.push(lines)
  }

  expect differences_of(first.rule(), second.rule()) == expected
}
