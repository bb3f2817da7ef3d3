// Decides whether two versions agree, by trying every combination of their conditions.
import ./pairing { Pair, Reach }
import ./pathway { Pathway }
import ./rule { Facts, LabelCount, LabelSet, Rule, holds, is_met, only }
import ./trace { Trace }

pub type Side = first | second

// A case that passes the version on one side, and fails the other.
pub data Difference { passed: Side, facts: Facts }

pub spec fn passes_only(passed: Rule, failed: Rule, facts: Facts) -> Bool {
  is_met(passed, facts) and not is_met(failed, facts)
}

pub spec fn is_real(case: Difference, first: Rule, second: Rule) -> Bool {
  match case.passed {
    :first => passes_only(first, second, case.facts)
    :second => passes_only(second, first, case.facts)
  }
}

// A pair's case that can't be drawn, as its trace would repeat another. `slip` has the pair's
// labels.
pub data Undrawn { case: Difference, slip: LabelSet }

pub data Differences { traced: List<Difference>, undrawn: List<Undrawn> }

// Returns cases that show where the versions differ, so none if they're equivalent. They'll be
// traced through `pathways`.
pub fn differences(first: Rule, second: Rule, pathways: (Pathway, Pathway)) -> Differences {
  claim result.traced.is_empty()
    == every facts: Facts { is_met(first, facts) == is_met(second, facts) }

  claim every case in result.traced { is_real(case, first, second) }
  claim every undrawn in result.undrawn { is_real(undrawn.case, first, second) }

  // Neither direction is left out.
  claim every facts: Facts {
    if passes_only(first, second, facts) { result.traced.any(found => found.passed == :first) }
  }

  claim every facts: Facts {
    if passes_only(second, first, facts) { result.traced.any(found => found.passed == :second) }
  }

  claim result.traced.all_distinct(found => (found.passed, traces(pathways, found.facts)))

  pairs = pairing.pairs(first, second)
  only_first = telling_cases(first, second, pairs, pathways)
  only_second = telling_cases(second, first, pairs, pathways)
  Differences {
    traced: only_first.traced.map(facts => Difference { passed: :first, facts })
      + only_second.traced.map(facts => Difference { passed: :second, facts }),
    undrawn: only_first.undrawn.map(case => case.passing(:first))
      + only_second.undrawn.map(case => case.passing(:second)),
  }
}

pub fn traces(pathways: (Pathway, Pathway), facts: Facts) -> (Trace, Trace) {
  (Trace.of(pathways.0, facts), Trace.of(pathways.1, facts))
}

fn has_new_trace(facts: Facts, chosen: [Facts], pathways: (Pathway, Pathway)) -> Bool {
  wanted = traces(pathways, facts)
  chosen.all(other => traces(pathways, other) != wanted)
}

// `slip` has the labels of the pair that the case was chosen for.
data PairCase { slip: LabelSet, facts: Facts }

fn PairCase.passing(self, passed: Side) -> Undrawn {
  Undrawn { case: Difference { passed, facts: @facts }, slip: @slip }
}

data Choice { traced: List<Facts>, undrawn: List<PairCase> }

// Chooses a few of the cases that pass one rule and fail the other, and lists the simplest first.
fn telling_cases(
  passed: Rule,
  failed: Rule,
  pairs: [Pair],
  pathways: (Pathway, Pathway),
) -> Choice {
  claim result.traced.all_distinct(facts => traces(pathways, facts))
  claim every facts in result.traced { passes_only(passed, failed, facts) }
  claim every case in result.undrawn { passes_only(passed, failed, case.facts) }
  claim if result.traced.is_empty() {
    every facts: Facts { not passes_only(passed, failed, facts) }
  }

  cases = cases_passing_only(passed, failed).sorted_by(facts => facts.count_ones())
  if cases.is_empty() { return Choice { traced: [], undrawn: [] } }

  // Leaving out the pairs that always agree saves searching every case for each of them.
  slips = pairs.filter(pair => pair.ever_disagrees())
  (owned, undrawn) = cases_for_pairs(cases, slips, pathways)
  var chosen = owned.map(case => case.facts), shown: LabelSet = 0

  // Slips that don't pair off get each case that's stopped by a condition that stopped none before
  // it. A case that's stopped by the slip in a pair that has its own would only show that again.
  for facts in cases {
    stopped_by = obstacles(failed, facts, is_negated: false)
    is_telling = stopped_by & ~shown != 0 and not owned.any(case => {
      stopped_by & slips[case.owner].labels() != 0 and slips[case.owner].disagrees(facts)
    })

    if chosen.is_empty() or is_telling {
      if has_new_trace(facts, chosen, pathways) { chosen.push(facts) }
      shown |= stopped_by
    }
  }

  Choice { traced: chosen.sorted_by(facts => (facts.count_ones(), facts)), undrawn }
}

// `owner` is the position of the pair that the case was chosen for.
data OwnedCase { owner: Int, facts: Facts }

// Gives each pair the first of `cases` that it causes, unless a case of a pair inside or around it
// already serves. Cases that a pair settles in both versions show it best, so they're chosen first.
// Returns the cases to trace, and then those of the pairs that would only repeat a trace.
fn cases_for_pairs(
  cases: [Facts],
  pairs: [Pair],
  pathways: (Pathway, Pathway),
) -> (List<OwnedCase>, List<PairCase>) {
  claim result.0.all_distinct(case => traces(pathways, case.facts))
  claim every case in result.0 { cases.has(case.facts) }
  claim every case in result.1 { cases.has(case.facts) }

  var owned = List<OwnedCase>(), undrawn = List<PairCase>()
  for reach in Reach.all {
    for owner, pair in pairs {
      is_served = owned.any(case => {
        pairs[case.owner].labels() & pair.labels() != 0 and pair.causes(case.facts, reach, pairs)
      })

      if is_served { continue }
      simplest = cases.find_where(facts => pair.causes(facts, reach, pairs)) else continue
      chosen = owned.map(case => case.facts)
      with_new_trace = cases[simplest..].first_where(facts => {
        pair.causes(facts, reach, pairs) and has_new_trace(facts, chosen, pathways)
      })

      if with_new_trace is some(facts) {
        owned.push(OwnedCase { owner, facts })
      } else if not chosen.any(facts => pair.causes(facts, reach, pairs))
          and not undrawn.any(case => pair.causes(case.facts, reach, pairs)) {
        undrawn.push(PairCase { slip: pair.labels(), facts: cases[simplest] })
      }
    }
  }

  (owned, undrawn)
}

// The labels of the conditions that keep a case from passing. It's empty if the case passes.
fn obstacles(rule: Rule, facts: Facts, is_negated: Bool) -> LabelSet {
  match rule {
    :condition(condition) => if holds(facts, condition.label) == is_negated {
      only(condition.label)
    } else {
      0
    }
    :exception(part) => obstacles(part, facts, not is_negated)
    :all_of(parts) | :any_of(parts) => {
      one_is_enough = (rule is :any_of(_)) != is_negated
      var labels: LabelSet = 0
      for part in parts {
        in_part = obstacles(part, facts, is_negated)
        if in_part == 0 and one_is_enough { return 0 }
        labels |= in_part
      }

      labels
    }
  }
}

fn cases_passing_only(passed: Rule, failed: Rule) -> List<Facts> {
  claim every facts in result { passes_only(passed, failed, facts) }
  claim if result.is_empty() {
    every facts: Facts { not passes_only(passed, failed, facts) }
  }

  count = max(label_count(passed), label_count(failed))
  end = u32(1) << count
  var cases = List<Facts>()
  for facts in 0..end {
    invariant if cases.is_empty() {
      every tried in 0..facts { not passes_only(passed, failed, tried) }
    }

    if passed.passes(facts) and not failed.passes(facts) { cases.push(facts) }
  }

  // A case that wasn't tried only adds conditions that neither rule mentions.
  prove if cases.is_empty() {
    every facts: Facts { not passes_only(passed, failed, facts) }
  } by {
    prove every facts: Facts { not passes_only(passed, failed, facts) } by {
      // Both rules treat it like the case without those conditions, which was tried.
      other_labels_are_ignored(passed, count, facts)
      other_labels_are_ignored(failed, count, facts)
    }
  }

  cases
}

// One more than the highest label that the rule mentions.
fn label_count(rule: Rule) -> LabelCount {
  claim every count: LabelCount {
    if count >= result { has_labels_below(rule, count) }
  }

  match rule {
    :condition(condition) => condition.label + 1
    :exception(part) => label_count(part)
    :all_of(parts) | :any_of(parts) => {
      var count: LabelCount = 0
      for part in parts { count = max(count, label_count(part)) }

      count
    }
  }
}

spec fn has_labels_below(rule: Rule, count: Int) -> Bool {
  match rule {
    :condition(condition) => condition.label < count
    :all_of(parts) | :any_of(parts) => every part in parts { has_labels_below(part, count) }
    :exception(part) => has_labels_below(part, count)
  }
}

spec fn first_facts(facts: Facts, count: LabelCount) -> Facts { facts & ((u32(1) << count) - 1) }

proof fn other_labels_are_ignored(rule: Rule, count: LabelCount, facts: Facts) {
  require has_labels_below(rule, count)
  claim is_met(rule, facts) == is_met(rule, first_facts(facts, count))

  match rule {
    :condition(_) => {}
    :all_of(parts) | :any_of(parts) => {
      prove every part in parts {
        is_met(part, facts) == is_met(part, first_facts(facts, count))
      } by {
        other_labels_are_ignored(part, count, facts)
      }
    }
    :exception(part) => other_labels_are_ignored(part, count, facts)
  }
}
