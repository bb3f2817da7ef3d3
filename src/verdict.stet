// Whether the versions agree, and whether that's only because of what's given.
import ./given { Given, combinations, is_possible }
import ./rule { Facts, Rule, is_met }

pub type Verdict = equivalent | agree_as_given(Agreement) | differ

// `possible` is the number of possible combinations.
pub data Agreement { possible: Int }

// With no lines, this covers every combination.
pub spec fn agree_under(givens: [Given], first: Rule, second: Rule) -> Bool {
  every facts: Facts {
    if is_possible(givens, facts) { is_met(first, facts) == is_met(second, facts) }
  }
}

// The verdict on versions that no possible case tells apart.
pub fn of_agreeing(first: Rule, second: Rule, givens: [Given]) -> Verdict {
  proved require agree_under(givens, first, second)
  claim result is not :differ
  claim (result is :equivalent) == agree_under([], first, second)

  if givens.is_empty() { return :equivalent }
  cases = combinations(given.labels_to_try(first, second, givens))
  differing = cases.filter(facts => first.passes(facts) != second.passes(facts))
  if differing.is_empty() { return :equivalent }
  :agree_as_given(Agreement { possible: cases.count(facts => given.all_allow(givens, facts)) })
}
