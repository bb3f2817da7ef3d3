import random
import ./samples { any_givens, keeps_all }

// Each combination of three labels that the line allows, with label 0 as its lowest bit.
fn allowed(form: Form, labels: List<Label>) -> List<Facts> {
  combinations(3).filter(facts => Given { form, labels }.allows(facts))
}

test "each form of Given line allows just the combinations that it should" {
  expect allowed(:implies, [1, 0]) == [0b000, 0b001, 0b011, 0b100, 0b101, 0b111]
  expect allowed(:means_any, [0, 1, 2]) == [0b000, 0b011, 0b101, 0b111]
  expect allowed(:means_all, [0, 1, 2]) == [0b000, 0b010, 0b100, 0b111]
  expect allowed(:at_most_one, [0, 1, 2]) == [0b000, 0b001, 0b010, 0b100]
  expect allowed(:exactly_one, [0, 1, 2]) == [0b001, 0b010, 0b100]
}

// The values that a label takes in the possible combinations of five.
fn values_of(label: Label, givens: [Given]) -> Set<Bool> {
  Set.of(
    combinations(5).filter(facts => keeps_all(givens, facts)).map(facts => holds(facts, label))
  )
}

fn are_all_free(givens: [Given]) -> Bool {
  labels: List<Label> = [0, 1, 2, 3, 4]
  labels.all(label => values_of(label, givens).size == 2)
}

test "the first line that leaves a condition stuck is found" (seed: u64) {
  var rng = random.new(seed)
  givens = any_givens(rng.below(6), 5, edit rng)
  match first_stuck(givens, 5) {
    none => { expect are_all_free(givens) }
    some(stuck) => {
      expect are_all_free(givens[..stuck.line])
      expect not values_of(stuck.label, givens[..stuck.line + 1]).has(not stuck.always_holds)
    }
  }
}
