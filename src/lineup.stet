// Makes room for the drafter's own case among those that the picture traces.
import ./compare { Difference, cases_passing_only, has_new_trace, traces }
import ./given { Given }
import ./pairing { Pair, Reach }
import ./pathway { Pathway }
import ./rule { Facts, Rule }

// `repeated` has any case that was found, and would only draw the drafter's thick lines again.
pub data Lineup { traced: List<Difference>, repeated: List<Difference> = [] }

pub fn led_by(
  own: Difference,
  found: [Difference],
  first: Rule,
  second: Rule,
  givens: [Given],
  pathways: (Pathway, Pathway),
) -> Lineup {
  taken = traces(pathways, own.facts)
  var traced = [own] + found.filter(case => traces(pathways, case.facts) != taken)
  repeated = found.filter(case => traces(pathways, case.facts) == taken)
  if repeated is [lost] {
    cases = match lost.passed {
      :first => cases_passing_only(first, second, givens)
      :second => cases_passing_only(second, first, givens)
    }

    simplest_first = cases.sorted_by(facts => facts.count_ones())
    add_stand_ins(edit traced, lost, simplest_first, pairing.pairs(first, second), pathways)
  }

  Lineup { traced, repeated }
}

// The same thick lines may be due to different pairs. So each pair that's left with no traced case,
// now that `lost` isn't one, gets the first of `cases` that it causes and that has a new trace.
fn add_stand_ins(
  edit traced: List<Difference>,
  lost: Difference,
  cases: [Facts],
  pairs: [Pair],
  pathways: (Pathway, Pathway),
) {
  for reach in Reach.all {
    for pair in pairs {
      is_served =
        traced.any(case => case.passed == lost.passed and pair.causes(case.facts, reach, pairs))
      if is_served or not pair.causes(lost.facts, reach, pairs) { continue }
      stand_in = cases.first_where(facts => {
        pair.causes(facts, reach, pairs) and has_new_trace(facts, traced, pathways)
      }) else continue

      traced.push(Difference { passed: lost.passed, facts: stand_in })
    }
  }
}
