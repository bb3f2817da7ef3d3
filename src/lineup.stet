// Makes room for the drafter's own case among those that the picture traces.
import ./compare { Difference, traces }
import ./pathway { Pathway }

// `repeated` has any case that was found, and would only draw the drafter's thick lines again.
pub data Lineup { traced: List<Difference>, repeated: List<Difference> = [] }

pub fn led_by(own: Difference, found: [Difference], pathways: (Pathway, Pathway)) -> Lineup {
  taken = traces(pathways, own.facts)
  Lineup {
    traced: [own] + found.filter(case => traces(pathways, case.facts) != taken),
    repeated: found.filter(case => traces(pathways, case.facts) == taken),
  }
}
