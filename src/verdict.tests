import random
import ./rule { Label }
import ./samples { FewLabels, Sketch, any_givens, keeps_all, leaf, sketch_cases }

fn implies(one: Label, other: Label) -> Given { Given { form: :implies, labels: [one, other] } }

// These versions agree if 0 implies 2.
fn relied_on(givens: [Given]) -> List<Given> {
  :agree_as_given(agreement) =
    of_agreeing(:any_of([leaf(0), leaf(2)]), leaf(2), givens) else panic("they aren't equivalent")
  agreement.relies_on
}

test "where there's a choice, the later lines are dropped" {
  (direct, chain) = (implies(0, 2), [implies(1, 2), implies(0, 1)])
  expect relied_on([direct, chain[0], chain[1]]) == [direct]
  expect relied_on([chain[0], direct, chain[1]]) == [direct]
  expect relied_on([chain[0], chain[1], direct]) == chain
  expect relied_on([chain[0], chain[1], chain[0]]) == chain
}

const all_cases: List<Facts> = List.filled_by(sketch_cases, facts => u32(facts))

// Passes just these cases, of which there's at least one, and marks all five labels.
fn passing(cases: [Facts]) -> Sketch {
  :any_of(cases.map(facts => :all_of(List.filled_by(5, at => {
    condition = Sketch.leaf(FewLabels(at))
    if (facts >> at) % 2 == 1 { condition } else { :exception(condition) }
  }))))
}

fn model(first: Sketch, second: Sketch, givens: [Given]) -> Verdict {
  differing = all_cases.filter(facts => first.is_true(facts) != second.is_true(facts))
  if differing.is_empty() { return :equivalent }
  var relies_on = copy givens
  for at in reverse 0..givens.size {
    line = relies_on.remove(at)
    if differing.any(facts => keeps_all(relies_on, facts)) { relies_on.insert(at, line) }
  }

  :agree_as_given(Agreement {
    possible: all_cases.count(facts => keeps_all(givens, facts)),
    relies_on,
  })
}

test "the verdict is a plain model's" (first: Sketch, seed: u64) {
  var rng = random.new(seed)
  givens = any_givens(rng.between(1, 6), 5, edit rng)
  impossible = all_cases.filter(facts => not keeps_all(givens, facts))
  added = rng.sample(impossible, rng.between(1, min(impossible.size, 6)))
  second = Sketch.any_of([first, passing(added)])
  expect of_agreeing(first.rule(), second.rule(), givens) == model(first, second, givens)
  expect of_agreeing(second.rule(), first.rule(), givens) == model(first, second, givens)
}
