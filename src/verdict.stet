// Whether the versions agree, and whether that's only because of what's given.
import ./given { Given, combinations, is_possible }
import ./rule { Facts, Rule, is_met, labels_below, only_its_labels_matter }

pub type Verdict = equivalent | agree_as_given(Agreement) | differ

// `possible` is the number of possible combinations.
pub data Agreement { possible: Int, relies_on: List<Given> }

// With no lines, this covers every combination.
pub spec fn agree_under(givens: [Given], first: Rule, second: Rule) -> Bool {
  every facts: Facts {
    if is_possible(givens, facts) { is_met(first, facts) == is_met(second, facts) }
  }
}

// The lines are enough to make the versions agree, and none can be spared.
pub spec fn are_just_enough(lines: [Given], first: Rule, second: Rule) -> Bool {
  agree_under(lines, first, second) and every at in 0..lines.size {
    not agree_under(lines[..at] + lines[at + 1..], first, second)
  }
}

// The verdict on versions that no possible case tells apart.
pub fn of_agreeing(first: Rule, second: Rule, givens: [Given]) -> Verdict {
  proved require agree_under(givens, first, second)
  claim result is not :differ
  claim (result is :equivalent) == agree_under([], first, second)
  claim if result is :agree_as_given(agreement) {
    are_just_enough(agreement.relies_on, first, second)
      and every line in agreement.relies_on { givens.has(line) }
  }

  if givens.is_empty() { return :equivalent }
  count = given.labels_to_try(first, second, givens)
  cases = combinations(count)
  differing = cases.filter(facts => first.passes(facts) != second.passes(facts))
  prove every facts: Facts {
    differing.has(facts & labels_below(count)) == (is_met(first, facts) != is_met(second, facts))
  } by {
    // A rule treats a case like the one without its other labels, which was tried.
    prove cases.has(facts & labels_below(count))
    only_its_labels_matter(first, labels_below(count), facts)
    only_its_labels_matter(second, labels_below(count), facts)  // So does the other rule.
  }

  if differing.is_empty() { return :equivalent }
  relies_on = needed(givens, differing)
  prove every facts: Facts {
    if is_possible(relies_on, facts) { is_met(first, facts) == is_met(second, facts) }
  } by {
    given.unnamed_labels_are_ignored(relies_on, labels_below(count), facts)
  }

  :agree_as_given(Agreement {
    possible: cases.count(facts => given.all_allow(givens, facts)),
    relies_on,
  })
}

spec fn rule_out(lines: [Given], cases: [Facts]) -> Bool {
  every facts in cases { not is_possible(lines, facts) }
}

// Some case keeps all the lines but the one at `at`.
spec fn is_needed(lines: [Given], at: Int, cases: [Facts]) -> Bool {
  any facts in cases {
    every other, line in lines { other == at or given.is_kept(line, facts) }
  }
}

// The lines that it takes to rule out all of `cases`. Earlier ones are preferred.
fn needed(givens: [Given], cases: [Facts]) -> List<Given> {
  proved require rule_out(givens, cases)
  claim rule_out(result, cases)
  claim every at in 0..result.size { not rule_out(result[..at] + result[at + 1..], cases) }
  claim every line in result { givens.has(line) }

  var kept = copy givens
  for at in reverse 0..givens.size {
    // The lines that are left are always enough, and each that was looked at is needed.
    invariant rule_out(kept, cases)
    invariant every done in at..kept.size { is_needed(kept, done, cases) }

    others = kept[..at] + kept[at + 1..]

    // A case that this line allows is already ruled out by the others.
    if cases.all(facts => kept[at].allows(facts) or not given.all_allow(others, facts)) {
      kept = others
    }
  }

  kept
}

pub spec fn passes_none(rule: Rule, givens: [Given]) -> Bool {
  every facts: Facts { not (is_possible(givens, facts) and is_met(rule, facts)) }
}

// True if there are Given lines, and no possible case passes the rule.
pub fn is_ruled_out(rule: Rule, givens: [Given]) -> Bool {
  claim result == (not givens.is_empty() and passes_none(rule, givens))

  if givens.is_empty() { return false }
  count = given.labels_to_try(rule, rule, givens)
  prove every facts: Facts {
    is_met(rule, facts) == is_met(rule, facts & labels_below(count))
      and is_possible(givens, facts) == is_possible(givens, facts & labels_below(count))
  } by {
    // The rule and the lines treat a case like the one without its other labels, which is tried.
    only_its_labels_matter(rule, labels_below(count), facts)
    given.unnamed_labels_are_ignored(givens, labels_below(count), facts)
  }

  cases = combinations(count)
  not cases.any(facts => given.all_allow(givens, facts) and rule.passes(facts))
}
