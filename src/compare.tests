import ./rule { Label, max_labels }
import ./samples { Sketch, leaf, sketch_cases }

test "an and that reaches further in one version" {
  first: Rule = :all_of([leaf(0), :any_of([leaf(1), leaf(2)])])
  second: Rule = :any_of([:all_of([leaf(0), leaf(1)]), leaf(2)])
  expect differences(first, second) == [Difference { passed: :second, facts: 0b100 }]
}

test "different structures can be equivalent" {
  first: Rule = :exception(:any_of([leaf(0), leaf(1)]))
  second: Rule = :all_of([:exception(leaf(1)), :exception(leaf(0))])
  expect differences(first, second).is_empty()
}

test "at the limit, a difference in the very last combination is found" {
  all_hold: Rule = :all_of(List.filled_by(max_labels, label => leaf(Label(label))))
  impossible: Rule = :all_of([leaf(0), :exception(leaf(0))])
  expect differences(all_hold, impossible) == [Difference { passed: :first, facts: 0xfffff }]
}

test "each direction has the simplest case that a plain model finds" (
  first: Sketch,
  second: Sketch,
) {
  cases =
    List.filled_by(Int(sketch_cases), facts => u32(facts)).sorted_by(facts => facts.count_ones())
  var expected = List<Difference>()
  if cases.first_where(facts => first.is_true(facts) and not second.is_true(facts)) is some(facts) {
    expected.push(Difference { passed: :first, facts })
  }

  if cases.first_where(facts => second.is_true(facts) and not first.is_true(facts)) is some(facts) {
    expected.push(Difference { passed: :second, facts })
  }

  expect differences(first.rule(), second.rule()) == expected
}
