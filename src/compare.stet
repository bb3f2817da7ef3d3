// Decides whether two versions agree, by trying every combination of their conditions.
import ./rule { Facts, LabelCount, Rule, holds, is_met }

pub type Side = first | second

// A case that passes the version on one side, and fails the other.
pub data Difference { passed: Side, facts: Facts }

pub spec fn passes_only(passed: Rule, failed: Rule, facts: Facts) -> Bool {
  is_met(passed, facts) and not is_met(failed, facts)
}

// Returns a case for each direction in which the versions differ, so none if they're equivalent.
pub fn differences(first: Rule, second: Rule) -> List<Difference> {
  claim result.is_empty() == every facts: Facts { is_met(first, facts) == is_met(second, facts) }
  claim every difference in result {
    match difference.passed {
      :first => passes_only(first, second, difference.facts)
      :second => passes_only(second, first, difference.facts)
    }
  }

  // Neither direction is left out.
  claim every facts: Facts {
    if passes_only(first, second, facts) { result.any(found => found.passed == :first) }
  }

  claim every facts: Facts {
    if passes_only(second, first, facts) { result.any(found => found.passed == :second) }
  }

  var found = List<Difference>()
  if simplest_case(first, second) is some(facts) {
    found.push(Difference { passed: :first, facts })
  }

  if simplest_case(second, first) is some(facts) {
    found.push(Difference { passed: :second, facts })
  }

  found
}

// Of the cases that pass one rule and fail the other, finds one in which the fewest conditions
// hold.
fn simplest_case(passed: Rule, failed: Rule) -> Facts? {
  claim if result is some(facts) { passes_only(passed, failed, facts) }
  claim if result is none {
    every facts: Facts { not passes_only(passed, failed, facts) }
  }

  count = max(label_count(passed), label_count(failed))
  end = u32(1) << count
  var simplest: Facts? = none
  for facts in 0..end {
    invariant if simplest is some(found) { passes_only(passed, failed, found) }
    invariant if simplest is none {
      every tried in 0..facts { not passes_only(passed, failed, tried) }
    }

    if simplest is some(found) and found.count_ones() <= facts.count_ones() { continue }
    if passed.passes(facts) and not failed.passes(facts) { simplest = facts }
  }

  // A case that wasn't tried only adds conditions that neither rule mentions.
  prove if simplest is none {
    every facts: Facts { not passes_only(passed, failed, facts) }
  } by {
    prove every facts: Facts { not passes_only(passed, failed, facts) } by {
      other_labels_are_ignored(passed, count, facts)
      other_labels_are_ignored(failed, count, facts)
      prove first_facts(facts, count) < end
    }
  }

  simplest
}

// One more than the highest label that the rule mentions.
fn label_count(rule: Rule) -> LabelCount {
  claim every count: LabelCount {
    if count >= result { has_labels_below(rule, count) }
  }

  match rule {
    :condition(condition) => condition.label + 1
    :exception(part) => label_count(part)
    :all_of(parts) | :any_of(parts) => {
      var count: LabelCount = 0
      for at, part in parts {
        invariant every above: LabelCount {
          if above >= count {
            every done in parts[..at] { has_labels_below(done, above) }
          }
        }

        count = max(count, label_count(part))
      }

      count
    }
  }
}

spec fn has_labels_below(rule: Rule, count: Int) -> Bool {
  match rule {
    :condition(condition) => condition.label < count
    :all_of(parts) | :any_of(parts) => every part in parts { has_labels_below(part, count) }
    :exception(part) => has_labels_below(part, count)
  }
}

spec fn first_facts(facts: Facts, count: LabelCount) -> Facts { facts & ((u32(1) << count) - 1) }

proof fn other_labels_are_ignored(rule: Rule, count: LabelCount, facts: Facts) {
  require has_labels_below(rule, count)
  claim is_met(rule, facts) == is_met(rule, first_facts(facts, count))

  match rule {
    :condition(condition) => {
      prove holds(facts, condition.label)
        == holds(first_facts(facts, count), condition.label) by bits
    }
    :all_of(parts) | :any_of(parts) => {
      prove every part in parts {
        is_met(part, facts) == is_met(part, first_facts(facts, count))
      } by {
        other_labels_are_ignored(part, count, facts)
      }
    }
    :exception(part) => other_labels_are_ignored(part, count, facts)
  }
}
