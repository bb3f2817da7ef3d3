// Selects the few cases that show where two versions differ. It tries every possible combination of
// their conditions, so it selects none only if they agree.
import ./given { Given, is_possible }
import ./pairing { Pair, Reach, is_due_to }
import ./pathway { Pathway }
import ./rule {
  Facts, LabelCount, LabelSet, Rule, has_labels_below, holds, is_met, only,
  other_labels_are_ignored,
}
import ./trace { Trace }
import ./verdict { agree_under }

pub type Side = first | second

// A case that passes the version on one side, and fails the other.
pub data Difference { passed: Side, facts: Facts }

// A case that isn't possible doesn't count.
pub spec fn passes_only(passed: Rule, failed: Rule, givens: [Given], facts: Facts) -> Bool {
  is_possible(givens, facts) and is_met(passed, facts) and not is_met(failed, facts)
}

pub spec fn is_real(case: Difference, first: Rule, second: Rule, givens: [Given]) -> Bool {
  match case.passed {
    :first => passes_only(first, second, givens, case.facts)
    :second => passes_only(second, first, givens, case.facts)
  }
}

// A case that's given in words, as its trace would repeat another.
pub data Undrawn { case: Difference, reason: Reason }

// Either it was a pair's case, and `slip` has that pair's labels, or it gave way to the drafter's.
pub type Reason = slip(LabelSet) | repeats_own_case

pub data Selection { traced: List<Difference>, undrawn: List<Undrawn> }

// Covers all the possible cases that pass just the rule on `side`.
pub spec fn shows_every_pair(
  side: Side,
  passed: Rule,
  failed: Rule,
  givens: [Given],
  pairs: [Pair],
  traced: [Difference],
  undrawn: [Undrawn],
  pathways: (Pathway, Pathway),
) -> Bool {
  every pair in pairs {
    every reach: Reach {
      every facts: Facts {
        if passes_only(passed, failed, givens, facts) and is_within_labels(facts, passed, failed) {
          is_shown(
            Difference { passed: side, facts },
            pair,
            reach,
            pairs,
            traced,
            undrawn,
            pathways,
          )
        }
      }
    }
  }
}

// If `case` is due to the pair, so is a traced one that passes the same version. Failing that, it
// would only repeat a trace, and one that's due to the pair is given in words.
spec fn is_shown(
  case: Difference,
  pair: Pair,
  reach: Reach,
  pairs: [Pair],
  traced: [Difference],
  undrawn: [Undrawn],
  pathways: (Pathway, Pathway),
) -> Bool {
  if not is_due_to(pair, case.facts, reach, pairs) { return true }
  is_traced = any other in traced {
    other.passed == case.passed and is_due_to(pair, other.facts, reach, pairs)
  }

  is_in_words = any other in undrawn {
    other.case.passed == case.passed and is_due_to(pair, other.case.facts, reach, pairs)
  }

  is_traced
    or (is_in_words and any other in traced { look_alike(pathways, other.facts, case.facts) })
}

pub spec fn look_alike(pathways: (Pathway, Pathway), one: Facts, other: Facts) -> Bool {
  traces(pathways, one) == traces(pathways, other)
}

// Returns possible cases that show where the versions differ, so none if they agree. They'll be
// traced through `pathways`.
pub fn choose(
  first: Rule,
  second: Rule,
  givens: [Given],
  pathways: (Pathway, Pathway),
) -> Selection {
  claim result.traced.is_empty() == agree_under(givens, first, second)

  claim every case in result.traced { is_real(case, first, second, givens) }
  claim every undrawn in result.undrawn { is_real(undrawn.case, first, second, givens) }

  // Neither direction is left out.
  claim every facts: Facts {
    if passes_only(first, second, givens, facts) {
      result.traced.any(found => found.passed == :first)
    }
  }

  claim every facts: Facts {
    if passes_only(second, first, givens, facts) {
      result.traced.any(found => found.passed == :second)
    }
  }

  claim result.traced.all_distinct(found => (found.passed, traces(pathways, found.facts)))

  claim if pairing.pairs(first, second) returns pairs {
    shows_every_pair(:first, first, second, givens, pairs, result.traced, result.undrawn, pathways)
      and shows_every_pair(
        :second, second, first, givens, pairs, result.traced, result.undrawn, pathways,
      )
  }

  pairs = pairing.pairs(first, second)
  only_first = telling_cases(:first, first, second, givens, pairs, pathways)
  only_second = telling_cases(:second, second, first, givens, pairs, pathways)
  Selection {
    traced: only_first.traced + only_second.traced,
    undrawn: only_first.undrawn + only_second.undrawn,
  }
}

pub fn traces(pathways: (Pathway, Pathway), facts: Facts) -> (Trace, Trace) {
  (Trace.of(pathways.0, facts), Trace.of(pathways.1, facts))
}

pub fn has_new_trace(facts: Facts, chosen: [Difference], pathways: (Pathway, Pathway)) -> Bool {
  claim result or any other in chosen { look_alike(pathways, other.facts, facts) }

  wanted = traces(pathways, facts)
  chosen.all(other => traces(pathways, other.facts) != wanted)
}

// Chooses a few of the cases that pass one rule and fail the other, and lists the simplest first.
// `side` is that of the rule that they pass.
fn telling_cases(
  side: Side,
  passed: Rule,
  failed: Rule,
  givens: [Given],
  pairs: [Pair],
  pathways: (Pathway, Pathway),
) -> Selection {
  claim result.traced.all_distinct(case => traces(pathways, case.facts))
  claim every case in result.traced {
    case.passed == side and passes_only(passed, failed, givens, case.facts)
  }

  claim every undrawn in result.undrawn {
    undrawn.case.passed == side and passes_only(passed, failed, givens, undrawn.case.facts)
  }

  claim if result.traced.is_empty() {
    every facts: Facts { not passes_only(passed, failed, givens, facts) }
  }

  claim shows_every_pair(
    side, passed, failed, givens, pairs, result.traced, result.undrawn, pathways,
  )

  cases = cases_passing_only(passed, failed, givens).sorted_by(facts => facts.count_ones())
  if cases.is_empty() { return Selection { traced: [], undrawn: [] } }

  // Leaving out the pairs that always agree saves searching every case for each of them.
  slips = pairs.filter(pair => pair.ever_disagrees())
  prove every pair in pairs {
    every reach: Reach {
      every facts: Facts {
        is_due_to(pair, facts, reach, pairs)
          == (slips.has(pair) and is_due_to(pair, facts, reach, slips))
      }
    }
  }

  PairCases { traced, owners, undrawn } = cases_for_pairs(side, cases, slips, pathways)
  spec for_pairs = traced
  var chosen = traced, shown: LabelSet = 0

  // Slips that don't pair off get each case that's stopped by a condition that stopped none before
  // it. A case that's stopped by the slip in a pair that has its own would only show that again.
  for facts in cases {
    invariant chosen.all_distinct(case => traces(pathways, case.facts))

    stopped_by = obstacles(failed, facts, is_negated: false)
    is_telling = stopped_by & ~shown != 0 and not owners.any(owner => {
      stopped_by & slips[owner].labels() != 0 and slips[owner].disagrees(facts)
    })

    if chosen.is_empty() or is_telling {
      if has_new_trace(facts, chosen, pathways) { chosen.push(Difference { passed: side, facts }) }
      shown |= stopped_by
    }
  }

  chosen.sort_by(case => (case.facts.count_ones(), case.facts))

  // Adding cases and sorting them has lost none of the pairs' own.
  prove every case in for_pairs { chosen.has(case) }
  prove every reach: Reach {
    are_shown(side, cases, slips, reach, slips, chosen, undrawn, pathways)
  }

  Selection { traced: chosen, undrawn }
}

// For each traced case, `owners` has the position of the pair that it was chosen for.
data PairCases { traced: List<Difference>, owners: List<Int>, undrawn: List<Undrawn> }

// Gives each pair the first of `cases` that it causes, unless a case of a pair inside or around it
// already serves. Cases that a pair settles in both versions show it best, so they're chosen first.
fn cases_for_pairs(
  side: Side,
  cases: [Facts],
  pairs: [Pair],
  pathways: (Pathway, Pathway),
) -> PairCases {
  claim result.traced.all_distinct(case => traces(pathways, case.facts))
  claim every case in result.traced { case.passed == side and cases.has(case.facts) }
  claim every other in result.undrawn { other.case.passed == side and cases.has(other.case.facts) }
  claim every reach: Reach {
    are_shown(side, cases, pairs, reach, pairs, result.traced, result.undrawn, pathways)
  }

  var traced = List<Difference>(), owners = List<Int>(), undrawn = List<Undrawn>()
  for round, reach in Reach.all {
    for owner, pair in pairs {
      invariant every case in traced { case.passed == side }
      invariant every other in undrawn { other.case.passed == side }
      invariant every done in Reach.all[..round] {
        are_shown(side, cases, pairs, done, pairs, traced, undrawn, pathways)
      }

      invariant are_shown(side, cases, pairs[..owner], reach, pairs, traced, undrawn, pathways)

      if is_served(pair, reach, pairs, traced, owners) { continue }
      simplest = cases.find_where(facts => pair.causes(facts, reach, pairs)) else continue
      with_new_trace = cases[simplest..].first_where(facts => {
        pair.causes(facts, reach, pairs) and has_new_trace(facts, traced, pathways)
      })

      if with_new_trace is some(facts) {
        traced.push(Difference { passed: side, facts })
        owners.push(owner)
      } else if not traced.any(case => pair.causes(case.facts, reach, pairs))
          and not undrawn.any(other => pair.causes(other.case.facts, reach, pairs)) {
        case = Difference { passed: side, facts: cases[simplest] }
        undrawn.push(Undrawn { case, reason: :slip(pair.labels()) })
      }
    }
  }

  PairCases { traced, owners, undrawn }
}

fn is_served(pair: Pair, reach: Reach, pairs: [Pair], traced: [Difference], owners: [Int]) -> Bool {
  claim if result {
    any case in traced { is_due_to(pair, case.facts, reach, pairs) }
  }

  for at, case in traced {
    is_nested = pairs[owners[at]].labels() & pair.labels() != 0
    if is_nested and pair.causes(case.facts, reach, pairs) { return true }
  }

  false
}

spec fn are_shown(
  side: Side,
  cases: [Facts],
  some_pairs: [Pair],
  reach: Reach,
  pairs: [Pair],
  traced: [Difference],
  undrawn: [Undrawn],
  pathways: (Pathway, Pathway),
) -> Bool {
  every pair in some_pairs {
    every facts in cases {
      is_shown(Difference { passed: side, facts }, pair, reach, pairs, traced, undrawn, pathways)
    }
  }
}

// The labels of the conditions that keep a case from passing. It's empty if the case passes.
fn obstacles(rule: Rule, facts: Facts, is_negated: Bool) -> LabelSet {
  match rule {
    :condition(condition) => if holds(facts, condition.label) == is_negated {
      only(condition.label)
    } else {
      0
    }
    :exception(part) => obstacles(part, facts, not is_negated)
    :all_of(parts) | :any_of(parts) => {
      one_is_enough = (rule is :any_of(_)) != is_negated
      var labels: LabelSet = 0
      for part in parts {
        in_part = obstacles(part, facts, is_negated)
        if in_part == 0 and one_is_enough { return 0 }
        labels |= in_part
      }

      labels
    }
  }
}

pub fn cases_passing_only(passed: Rule, failed: Rule, givens: [Given]) -> List<Facts> {
  claim every facts in result { passes_only(passed, failed, givens, facts) }
  claim if result.is_empty() {
    every facts: Facts { not passes_only(passed, failed, givens, facts) }
  }

  claim every facts: Facts {
    if passes_only(passed, failed, givens, facts) and is_within_labels(facts, passed, failed) {
      result.has(facts)
    }
  }

  count = given.labels_to_try(passed, failed, givens)
  end = u32(1) << count
  var cases = List<Facts>()
  for facts in 0..end {
    invariant every tried in 0..facts {
      if passes_only(passed, failed, givens, tried) { cases.has(tried) }
    }

    if passed.passes(facts) and not failed.passes(facts) and given.all_allow(givens, facts) {
      cases.push(facts)
    }
  }

  // A case that wasn't tried only adds conditions that no rule or line mentions.
  prove if cases.is_empty() {
    every facts: Facts { not passes_only(passed, failed, givens, facts) }
  } by {
    prove every facts: Facts { not passes_only(passed, failed, givens, facts) } by {
      // The rules and the lines treat it like the case without those conditions, which was tried.
      given.unnamed_labels_are_ignored(givens, count, facts)
      other_labels_are_ignored(passed, count, facts)
      other_labels_are_ignored(failed, count, facts)
    }
  }

  cases
}

// No label holds that's numbered higher than all of those in the two rules.
pub spec fn is_within_labels(facts: Facts, one: Rule, other: Rule) -> Bool {
  every count: LabelCount {
    if has_labels_below(one, count) and has_labels_below(other, count) { facts < 1 << count }
  }
}
