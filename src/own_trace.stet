// Makes room for the drafter's own case among those that the picture traces.
import ./selection {
  Difference, Selection, Side, Undrawn, cases_passing_only, has_new_trace, is_real,
  is_within_labels, look_alike, passes_only, shows_every_pair, traces,
}
import ./given { Given }
import ./pairing { Pair, Reach, is_due_to }
import ./pathway { Pathway }
import ./rule { Facts, Rule }

// The only change to the cases in words is that `case` is now the first of them.
pub spec fn gave_way(case: Difference, before: Selection, after: Selection) -> Bool {
  after.undrawn == [Undrawn { case, reason: :repeats_own_case }] + before.undrawn
}

// Covers the cases in both directions.
pub spec fn shows_pairs(
  first: Rule,
  second: Rule,
  givens: [Given],
  pairs: [Pair],
  traced: [Difference],
  undrawn: [Undrawn],
  pathways: (Pathway, Pathway),
) -> Bool {
  shows_every_pair(:first, first, second, givens, pairs, traced, undrawn, pathways)
    and shows_every_pair(:second, second, first, givens, pairs, traced, undrawn, pathways)
}

// Traces `own` first, and then the cases that were found, but for one with the same thick lines.
pub fn led_by(
  own: Difference,
  found: Selection,
  first: Rule,
  second: Rule,
  givens: [Given],
  pairs: [Pair],
  pathways: (Pathway, Pathway),
) -> Selection {
  proved require is_real(own, first, second, givens)
  proved require every case in found.traced { is_real(case, first, second, givens) }
  proved require found.traced.all_distinct(case => (case.passed, traces(pathways, case.facts)))
  proved require shows_pairs(first, second, givens, pairs, found.traced, found.undrawn, pathways)
  claim result.traced.first() == own
  claim every case in result.traced { is_real(case, first, second, givens) }
  claim result.traced.all_distinct(case => (case.passed, traces(pathways, case.facts)))
  claim every case in found.traced { result.traced.has(case) or gave_way(case, found, result) }
  claim result.undrawn == found.undrawn or any case in found.traced {
    gave_way(case, found, result) and look_alike(pathways, case.facts, own.facts)
  }

  claim shows_pairs(first, second, givens, pairs, result.traced, result.undrawn, pathways)

  taken = traces(pathways, own.facts)
  at = found.traced.find_where(
    case => case.passed == own.passed and traces(pathways, case.facts) == taken
  ) else return Selection { ..found, traced: [own] + found.traced }

  lost = found.traced[at]
  var traced = [own] + found.traced[..at] + found.traced[at + 1..]
  cases = match lost.passed {
    :first => cases_passing_only(first, second, givens)
    :second => cases_passing_only(second, first, givens)
  }

  simplest_first = cases.sorted_by(facts => facts.count_ones())
  add_stand_ins(edit traced, lost, simplest_first, pairs, pathways)
  undrawn = [Undrawn { case: lost, reason: :repeats_own_case }] + found.undrawn
  pictured = Selection { traced, undrawn }

  // Giving up `lost` has passed over no pair, in either direction.
  proof pairs_stay_shown(
    :first, first, second, givens, pairs, found, pictured, lost, simplest_first, pathways,
  )
  proof pairs_stay_shown(
    :second, second, first, givens, pairs, found, pictured, lost, simplest_first, pathways,
  )
  pictured
}

// The same thick lines may be due to different pairs. So each pair that's left with no traced case,
// now that `lost` isn't one, gets the first of `cases` that it causes and that has a new trace.
fn add_stand_ins(
  edit traced: List<Difference>,
  lost: Difference,
  cases: [Facts],
  pairs: [Pair],
  pathways: (Pathway, Pathway),
) {
  proved require traced.all_distinct(case => (case.passed, traces(pathways, case.facts)))
  claim traced.all_distinct(case => (case.passed, traces(pathways, case.facts)))
  claim traced.size >= old traced.size and traced[..old traced.size] == old traced
  claim every case in traced {
    (old traced).has(case) or (case.passed == lost.passed and cases.has(case.facts))
  }

  claim every reach: Reach {
    are_made_up_for(lost, cases, pairs, reach, pairs, traced, pathways)
  }

  for round, reach in Reach.all {
    for at, pair in pairs {
      invariant every done in Reach.all[..round] {
        are_made_up_for(lost, cases, pairs, done, pairs, traced, pathways)
      }

      invariant are_made_up_for(lost, cases, pairs[..at], reach, pairs, traced, pathways)

      is_served =
        traced.any(case => case.passed == lost.passed and pair.causes(case.facts, reach, pairs))
      if is_served or not pair.causes(lost.facts, reach, pairs) { continue }
      stand_in = cases.first_where(facts => {
        pair.causes(facts, reach, pairs) and has_new_trace(facts, traced, pathways)
      }) else continue

      traced.push(Difference { passed: lost.passed, facts: stand_in })
    }
  }
}

// Each of `some_pairs` that `lost` is due to has a traced case, unless all of its cases would
// repeat one.
spec fn are_made_up_for(
  lost: Difference,
  cases: [Facts],
  some_pairs: [Pair],
  reach: Reach,
  pairs: [Pair],
  traced: [Difference],
  pathways: (Pathway, Pathway),
) -> Bool {
  every pair in some_pairs {
    if is_due_to(pair, lost.facts, reach, pairs) {
      (any case in traced {
        case.passed == lost.passed and is_due_to(pair, case.facts, reach, pairs)
      })
        or every facts in cases {
          if is_due_to(pair, facts, reach, pairs) {
            any case in traced { look_alike(pathways, case.facts, facts) }
          }
        }
    }
  }
}

// Only the repeated case is no longer traced, and its thick lines are still drawn. So a pair that
// it showed has a stand-in or is given in words, and any other is shown as it was.
proof fn pairs_stay_shown(
  side: Side,
  passed: Rule,
  failed: Rule,
  givens: [Given],
  pairs: [Pair],
  found: Selection,
  pictured: Selection,
  lost: Difference,
  cases: [Facts],
  pathways: (Pathway, Pathway),
) {
  require shows_every_pair(
    side, passed, failed, givens, pairs, found.traced, found.undrawn, pathways,
  )
  require every case in found.traced { pictured.traced.has(case) or case == lost }
  require gave_way(lost, found, pictured)
    and (any case in pictured.traced { look_alike(pathways, case.facts, lost.facts) })
    and (every reach: Reach {
      are_made_up_for(lost, cases, pairs, reach, pairs, pictured.traced, pathways)
    })
    and every facts: Facts {
      if lost.passed == side
          and passes_only(passed, failed, givens, facts)
          and is_within_labels(facts, passed, failed) {
        cases.has(facts)
      }
    }

  claim shows_every_pair(
    side, passed, failed, givens, pairs, pictured.traced, pictured.undrawn, pathways,
  )
}
