// Selects the few cases that show where two versions differ. It tries every possible combination of
// their conditions, so it selects none only if they agree.
import ./matchup {
  Difference, Matchup, Side, is_real, is_within_labels, look_alike, passes_only, traces,
}
import ./pairing { Pair, Reach, is_due_to }
import ./rule { Facts, LabelSet, Rule, holds, only }
import ./verdict { agree_under }

// A case that's given in words, as its trace would repeat another.
pub data Undrawn { case: Difference, reason: Reason }

// Either it was a pair's case, and `slip` has that pair's labels, or it gave way to the drafter's.
pub type Reason = slip(LabelSet) | repeats_own_case

// The cases to show, each of which is either traced or given in words.
pub data Selection { traced: List<Difference>, undrawn: List<Undrawn> }

// No pair that changes the result is passed over, in either direction.
pub spec fn shows_pairs(selection: Selection, matchup: Matchup) -> Bool {
  shows_pairs_for(:first, selection, matchup) and shows_pairs_for(:second, selection, matchup)
}

// Covers all the possible cases that pass just the version on `side`.
pub spec fn shows_pairs_for(side: Side, selection: Selection, matchup: Matchup) -> Bool {
  every pair in matchup.pairs {
    every reach: Reach {
      every facts: Facts {
        if passes_only(side, matchup.provision, facts)
            and is_within_labels(facts, matchup.provision) {
          is_shown(Difference { passed: side, facts }, pair, reach, selection, matchup)
        }
      }
    }
  }
}

// If `case` is due to the pair, so is a traced one that passes the same version. Failing that, it
// would only repeat a trace, and one that's due to the pair is given in words.
spec fn is_shown(
  case: Difference,
  pair: Pair,
  reach: Reach,
  selection: Selection,
  matchup: Matchup,
) -> Bool {
  if not is_due_to(pair, case.facts, reach, matchup.pairs) { return true }
  is_traced = any other in selection.traced {
    other.passed == case.passed and is_due_to(pair, other.facts, reach, matchup.pairs)
  }

  is_in_words = any other in selection.undrawn {
    other.case.passed == case.passed and is_due_to(pair, other.case.facts, reach, matchup.pairs)
  }

  is_repeat = any other in selection.traced {
    look_alike(matchup.pathways, other.facts, case.facts)
  }

  is_traced or (is_in_words and is_repeat)
}

// Returns possible cases that show where the versions differ, so none if they agree.
pub fn choose(matchup: Matchup) -> Selection {
  claim result.traced.is_empty() == agree_under(
    matchup.provision.givens, matchup.provision.first.rule, matchup.provision.second.rule,
  )

  claim every case in result.traced { is_real(case, matchup.provision) }
  claim every undrawn in result.undrawn { is_real(undrawn.case, matchup.provision) }

  // Neither direction is left out.
  claim every side: Side {
    every facts: Facts {
      if passes_only(side, matchup.provision, facts) {
        result.traced.any(found => found.passed == side)
      }
    }
  }

  claim result.traced.all_distinct(found => (found.passed, traces(matchup.pathways, found.facts)))
  claim shows_pairs(result, matchup)

  only_first = telling_cases(:first, matchup)
  only_second = telling_cases(:second, matchup)
  Selection {
    traced: only_first.traced + only_second.traced,
    undrawn: only_first.undrawn + only_second.undrawn,
  }
}

// Chooses a few of the cases that pass just the version on `side`, and lists the simplest first.
fn telling_cases(side: Side, matchup: Matchup) -> Selection {
  claim result.traced.all_distinct(case => traces(matchup.pathways, case.facts))
  claim every case in result.traced { case.passed == side and is_real(case, matchup.provision) }
  claim every undrawn in result.undrawn {
    undrawn.case.passed == side and is_real(undrawn.case, matchup.provision)
  }

  claim if result.traced.is_empty() {
    every facts: Facts { not passes_only(side, matchup.provision, facts) }
  }

  claim shows_pairs_for(side, result, matchup)

  cases = matchup.cases_passing_only(side)
  if cases.is_empty() { return Selection { traced: [], undrawn: [] } }

  // Leaving out the pairs that always agree saves searching every case for each of them.
  slips = matchup.pairs.filter(pair => pair.ever_disagrees())
  prove every pair in matchup.pairs {
    every reach: Reach {
      every facts: Facts {
        is_due_to(pair, facts, reach, matchup.pairs)
          == (slips.has(pair) and is_due_to(pair, facts, reach, slips))
      }
    }
  }

  narrowed = Matchup { ..matchup, pairs: slips }
  PairCases { selection, owners } = cases_for_pairs(side, cases, narrowed)
  failed = matchup.rule_failed(side)
  spec for_pairs = selection.traced
  var chosen = selection, shown: LabelSet = 0

  // Slips that don't pair off get each case that's stopped by a condition that stopped none before
  // it. A case that's stopped by the slip in a pair that has its own would only show that again.
  for facts in cases {
    invariant chosen.traced.all_distinct(case => traces(matchup.pathways, case.facts))

    stopped_by = obstacles(failed, facts, is_negated: false)
    is_telling = stopped_by & ~shown != 0 and not owners.any(owner => {
      stopped_by & slips[owner].labels() != 0 and slips[owner].disagrees(facts)
    })

    if chosen.traced.is_empty() or is_telling {
      if matchup.has_new_trace(facts, chosen.traced) {
        chosen.traced.push(Difference { passed: side, facts })
      }

      shown |= stopped_by
    }
  }

  chosen.traced.sort_by(case => (case.facts.count_ones(), case.facts))

  // Adding cases and sorting them has lost none of the pairs' own.
  prove every case in for_pairs { chosen.traced.has(case) }
  prove every reach: Reach {
    every pair in slips { shows_pair(side, cases, pair, reach, chosen, narrowed) }
  }

  chosen
}

// For each traced case, `owners` has the position of the pair that it was chosen for.
data PairCases { selection: Selection, owners: List<Int> }

// Gives each pair the first of `cases` that it causes, unless a case of a pair inside or around it
// already serves. Cases that a pair settles in both versions show it best, so they're chosen first.
fn cases_for_pairs(side: Side, cases: [Facts], matchup: Matchup) -> PairCases {
  claim result.selection.traced.all_distinct(case => traces(matchup.pathways, case.facts))
  claim every case in result.selection.traced { case.passed == side and cases.has(case.facts) }
  claim every other in result.selection.undrawn {
    other.case.passed == side and cases.has(other.case.facts)
  }

  claim every reach: Reach {
    every pair in matchup.pairs {
      shows_pair(side, cases, pair, reach, result.selection, matchup)
    }
  }

  pairs = matchup.pairs
  var chosen = Selection { traced: [], undrawn: [] }, owners = List<Int>()
  for round, reach in Reach.all {
    for owner, pair in pairs {
      invariant every case in chosen.traced { case.passed == side }
      invariant every other in chosen.undrawn { other.case.passed == side }
      invariant every earlier in Reach.all[..round] {
        every done in pairs { shows_pair(side, cases, done, earlier, chosen, matchup) }
      }

      invariant every done in pairs[..owner] {
        shows_pair(side, cases, done, reach, chosen, matchup)
      }

      if is_served(pair, reach, pairs, chosen.traced, owners) { continue }
      simplest = cases.find_where(facts => pair.causes(facts, reach, pairs)) else continue
      if matchup.new_case_for(pair, reach, cases[simplest..], chosen.traced) is some(facts) {
        chosen.traced.push(Difference { passed: side, facts })
        owners.push(owner)
      } else if not chosen.traced.any(case => pair.causes(case.facts, reach, pairs))
          and not chosen.undrawn.any(other => pair.causes(other.case.facts, reach, pairs)) {
        case = Difference { passed: side, facts: cases[simplest] }
        chosen.undrawn.push(Undrawn { case, reason: :slip(pair.labels()) })
      }
    }
  }

  PairCases { selection: chosen, owners }
}

fn is_served(pair: Pair, reach: Reach, pairs: [Pair], traced: [Difference], owners: [Int]) -> Bool {
  claim if result {
    any case in traced { is_due_to(pair, case.facts, reach, pairs) }
  }

  for at, case in traced {
    is_nested = pairs[owners[at]].labels() & pair.labels() != 0
    if is_nested and pair.causes(case.facts, reach, pairs) { return true }
  }

  false
}

// Covers one pair, and just `cases`. It's what each step of a search through the pairs keeps true.
pub spec fn shows_pair(
  side: Side,
  cases: [Facts],
  pair: Pair,
  reach: Reach,
  selection: Selection,
  matchup: Matchup,
) -> Bool {
  every facts in cases {
    is_shown(Difference { passed: side, facts }, pair, reach, selection, matchup)
  }
}

// The labels of the conditions that keep a case from passing. It's empty if the case passes.
fn obstacles(rule: Rule, facts: Facts, is_negated: Bool) -> LabelSet {
  match rule {
    :condition(condition) => if holds(facts, condition.label) == is_negated {
      only(condition.label)
    } else {
      0
    }
    :exception(part) => obstacles(part, facts, not is_negated)
    :all_of(parts) | :any_of(parts) => {
      one_is_enough = (rule is :any_of(_)) != is_negated
      var labels: LabelSet = 0
      for part in parts {
        in_part = obstacles(part, facts, is_negated)
        if in_part == 0 and one_is_enough { return 0 }
        labels |= in_part
      }

      labels
    }
  }
}
