// Whether the versions agree, and whether that's only because of what's given.
import ./given { Given, combinations, is_possible }
import ./rule { Facts, Rule, is_met }

pub type Verdict = equivalent | agree_as_given(Agreement) | differ

// `possible` is the number of possible combinations.
pub data Agreement { possible: Int, relies_on: List<Given> }

// With no lines, this covers every combination.
pub spec fn agree_under(givens: [Given], first: Rule, second: Rule) -> Bool {
  every facts: Facts {
    if is_possible(givens, facts) { is_met(first, facts) == is_met(second, facts) }
  }
}

// The lines are enough to make the versions agree, and none can be spared.
pub spec fn are_just_enough(lines: [Given], first: Rule, second: Rule) -> Bool {
  agree_under(lines, first, second) and every at in 0..lines.size {
    not agree_under(lines[..at] + lines[at + 1..], first, second)
  }
}

// The verdict on versions that no possible case tells apart.
pub fn of_agreeing(first: Rule, second: Rule, givens: [Given]) -> Verdict {
  proved require agree_under(givens, first, second)
  claim result is not :differ
  claim (result is :equivalent) == agree_under([], first, second)
  claim if result is :agree_as_given(agreement) {
    are_just_enough(agreement.relies_on, first, second)
      and every line in agreement.relies_on { givens.has(line) }
  }

  if givens.is_empty() { return :equivalent }
  cases = combinations(given.labels_to_try(first, second, givens))
  differing = cases.filter(facts => first.passes(facts) != second.passes(facts))
  if differing.is_empty() { return :equivalent }
  :agree_as_given(Agreement {
    possible: cases.count(facts => given.all_allow(givens, facts)),
    relies_on: needed(givens, differing),
  })
}

// The lines that it takes to rule out all of `cases`. Earlier ones are preferred.
fn needed(givens: [Given], cases: [Facts]) -> List<Given> {
  var kept = copy givens
  for at in reverse 0..givens.size {
    others = kept[..at] + kept[at + 1..]

    // A case that this line allows is already ruled out by the others.
    if cases.all(facts => kept[at].allows(facts) or not given.all_allow(others, facts)) {
      kept = others
    }
  }

  kept
}

pub spec fn passes_none(rule: Rule, givens: [Given]) -> Bool {
  every facts: Facts { not (is_possible(givens, facts) and is_met(rule, facts)) }
}

// True if there are Given lines, and no possible case passes the rule.
pub fn is_ruled_out(rule: Rule, givens: [Given]) -> Bool {
  claim result == (not givens.is_empty() and passes_none(rule, givens))

  if givens.is_empty() { return false }
  cases = combinations(given.labels_to_try(rule, rule, givens))
  not cases.any(facts => given.all_allow(givens, facts) and rule.passes(facts))
}
