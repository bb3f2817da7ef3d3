// Makes room for the drafter's own case among those that the picture traces.
import ./matchup {
  Difference, Matchup, Side, is_real, is_within_labels, look_alike, passes_only, traces,
}
import ./pairing { Pair, Reach, is_due_to }
import ./rule { Facts }
import ./selection { Selection, Undrawn, shows_pair, shows_pairs, shows_pairs_for }

// The only change to the cases in words is that `case` is now the first of them.
pub spec fn gave_way(case: Difference, before: Selection, after: Selection) -> Bool {
  after.undrawn == [Undrawn { case, reason: :repeats_own_case }] + before.undrawn
}

// Traces `own` first, and then the cases that were found, but for one with the same thick lines.
pub fn led_by(own: Difference, found: Selection, matchup: Matchup) -> Selection {
  proved require is_real(own, matchup.provision)
  proved require every case in found.traced { is_real(case, matchup.provision) }
  proved require found.traced.all_distinct(
    case => (case.passed, traces(matchup.pathways, case.facts))
  )
  proved require shows_pairs(found, matchup)
  claim result.traced.first() == own
  claim every case in result.traced { is_real(case, matchup.provision) }
  claim result.traced.all_distinct(case => (case.passed, traces(matchup.pathways, case.facts)))
  claim every case in found.traced { result.traced.has(case) or gave_way(case, found, result) }
  claim result.undrawn == found.undrawn or any case in found.traced {
    gave_way(case, found, result) and look_alike(matchup.pathways, case.facts, own.facts)
  }

  claim shows_pairs(result, matchup)

  taken = traces(matchup.pathways, own.facts)
  at = found.traced.find_where(
    case => case.passed == own.passed and traces(matchup.pathways, case.facts) == taken
  ) else return Selection { ..found, traced: [own] + found.traced }

  lost = found.traced[at]
  var pictured = Selection {
    traced: [own] + found.traced[..at] + found.traced[at + 1..],
    undrawn: [Undrawn { case: lost, reason: :repeats_own_case }] + found.undrawn,
  }

  cases = matchup.cases_passing_only(lost.passed)
  add_stand_ins(edit pictured, lost, cases, matchup)

  // Giving up `lost` has passed over no pair, in either direction.
  proof pairs_stay_shown(:first, found, pictured, lost, cases, matchup)
  proof pairs_stay_shown(:second, found, pictured, lost, cases, matchup)
  pictured
}

// The same thick lines may be due to different pairs. So each pair that's left with no traced case,
// now that `lost` isn't one, gets the first of `cases` that it causes and that has a new trace.
fn add_stand_ins(edit pictured: Selection, lost: Difference, cases: [Facts], matchup: Matchup) {
  proved require pictured.traced.all_distinct(
    case => (case.passed, traces(matchup.pathways, case.facts))
  )
  proved require any undrawn in pictured.undrawn { undrawn.case == lost }
  claim pictured.traced.all_distinct(case => (case.passed, traces(matchup.pathways, case.facts)))
  claim (old pictured.traced).is_prefix_of(pictured.traced)
    and pictured.undrawn == old pictured.undrawn
  claim every case in pictured.traced {
    (old pictured.traced).has(case) or (case.passed == lost.passed and cases.has(case.facts))
  }

  claim every reach: Reach {
    every pair in matchup.pairs { makes_up_for(lost, cases, pair, reach, pictured, matchup) }
  }

  pairs = matchup.pairs
  for reach in Reach.all {
    for at, pair in pairs {
      invariant every done in pairs[..at] {
        makes_up_for(lost, cases, done, reach, pictured, matchup)
      }

      is_served = pictured.traced.any(
        case => case.passed == lost.passed and pair.causes(case.facts, reach, pairs)
      )
      if is_served or not pair.causes(lost.facts, reach, pairs) { continue }
      facts = matchup.new_case_for(pair, reach, cases, pictured.traced) else continue
      pictured.traced.push(Difference { passed: lost.passed, facts })
    }
  }
}

// If `lost` is due to the pair, that pair is still shown.
spec fn makes_up_for(
  lost: Difference,
  cases: [Facts],
  pair: Pair,
  reach: Reach,
  pictured: Selection,
  matchup: Matchup,
) -> Bool {
  if is_due_to(pair, lost.facts, reach, matchup.pairs) {
    shows_pair(lost.passed, cases, pair, reach, pictured, matchup)
  }
}

// Only the repeated case is no longer traced, and its thick lines are still drawn. So a pair that
// it showed has a stand-in or is given in words, and any other is shown as it was.
proof fn pairs_stay_shown(
  side: Side,
  found: Selection,
  pictured: Selection,
  lost: Difference,
  cases: [Facts],
  matchup: Matchup,
) {
  require shows_pairs_for(side, found, matchup)
  require every case in found.traced { pictured.traced.has(case) or case == lost }
  require gave_way(lost, found, pictured)
    and (any case in pictured.traced { look_alike(matchup.pathways, case.facts, lost.facts) })
    and (every reach: Reach {
      every pair in matchup.pairs { makes_up_for(lost, cases, pair, reach, pictured, matchup) }
    })
    and every facts: Facts {
      if lost.passed == side
          and passes_only(side, matchup.provision, facts)
          and is_within_labels(facts, matchup.provision) {
        cases.has(facts)
      }
    }

  claim shows_pairs_for(side, pictured, matchup)
}
