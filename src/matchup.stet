// The two versions set against each other, and the cases that tell them apart.
import ./given { is_possible }
import ./pairing { Pair, Reach }
import ./pathway { Pathway }
import ./provision { Provision }
import ./rule {
  Facts, LabelCount, Rule, has_labels_in, is_met, labels_below, only_its_labels_matter,
}
import ./trace { Trace }

// The first version's and the second's, as they're drawn.
pub type Pathways = (Pathway, Pathway)

// All that the choice of cases depends on. They'll be traced through `pathways`.
pub data Matchup { provision: read Provision, pairs: [Pair], pathways: read Pathways }

pub type Side = first | second

// A case that passes the version on one side, and fails the other.
pub data Difference { passed: Side, facts: Facts }

// A case that isn't possible doesn't count.
pub spec fn passes_only(side: Side, provision: Provision, facts: Facts) -> Bool {
  is_possible(provision.givens, facts)
    and is_met(provision.first.rule, facts) == (side == :first)
    and is_met(provision.second.rule, facts) == (side == :second)
}

pub spec fn is_real(case: Difference, provision: Provision) -> Bool {
  passes_only(case.passed, provision, case.facts)
}

// No label holds that's numbered higher than all of those in the two versions.
pub spec fn is_within_labels(facts: Facts, provision: Provision) -> Bool {
  every count: LabelCount {
    if has_labels_in(provision.first.rule, labels_below(count))
        and has_labels_in(provision.second.rule, labels_below(count)) {
      facts < 1 << count
    }
  }
}

pub fn Matchup.rule_passed(self, side: Side) -> read Rule {
  if side == :first { @provision.first.rule } else { @provision.second.rule }
}

pub fn Matchup.rule_failed(self, side: Side) -> read Rule {
  if side == :first { @provision.second.rule } else { @provision.first.rule }
}

// The simplest come first, which are those in which the fewest conditions hold.
pub fn Matchup.cases_passing_only(self, side: Side) -> List<Facts> {
  claim every facts in result { passes_only(side, @provision, facts) }
  claim if result.is_empty() {
    every facts: Facts { not passes_only(side, @provision, facts) }
  }

  claim every facts: Facts {
    if passes_only(side, @provision, facts) and is_within_labels(facts, @provision) {
      result.has(facts)
    }
  }

  passed = @rule_passed(side)
  failed = @rule_failed(side)
  givens = @provision.givens
  count = given.labels_to_try(passed, failed, givens)
  end = u32(1) << count
  var cases = List<Facts>()
  for facts in 0..end {
    invariant every tried in 0..facts {
      if passes_only(side, @provision, tried) { cases.has(tried) }
    }

    if passed.passes(facts) and not failed.passes(facts) and given.all_allow(givens, facts) {
      cases.push(facts)
    }
  }

  // A case that wasn't tried only adds conditions that no rule or line mentions.
  prove if cases.is_empty() {
    every facts: Facts { not passes_only(side, @provision, facts) }
  } by {
    prove every facts: Facts { not passes_only(side, @provision, facts) } by {
      // The lines and a rule treat it like the case without those conditions, which was tried.
      given.unnamed_labels_are_ignored(givens, labels_below(count), facts)
      only_its_labels_matter(passed, labels_below(count), facts)
      only_its_labels_matter(failed, labels_below(count), facts)  // So does the other rule.
    }
  }

  cases.sorted_by(facts => facts.count_ones())
}

pub fn traces(pathways: Pathways, facts: Facts) -> (Trace, Trace) {
  (Trace.of(pathways.0, facts), Trace.of(pathways.1, facts))
}

pub spec fn look_alike(pathways: Pathways, one: Facts, other: Facts) -> Bool {
  traces(pathways, one) == traces(pathways, other)
}

pub fn Matchup.has_new_trace(self, facts: Facts, traced: [Difference]) -> Bool {
  claim result or any other in traced { look_alike(@pathways, other.facts, facts) }

  wanted = traces(@pathways, facts)
  traced.all(other => traces(@pathways, other.facts) != wanted)
}

// The first of `cases` that the pair causes, and that wouldn't repeat a trace.
pub fn Matchup.new_case_for(
  self,
  pair: Pair,
  reach: Reach,
  cases: [Facts],
  traced: [Difference],
) -> Facts? {
  cases.first_where(facts => pair.causes(facts, reach, @pairs) and @has_new_trace(facts, traced))
}
