// Says where a case's thick lines go, without laying anything out.
import ./pathway { Pathway, lets_through }
import ./rule { Facts }

type Visit = not_reached | let_by | stopped

// Two cases draw the same thick lines in a pathway exactly when they have the same Trace.
pub type Trace { visits: List<Visit>, pub readonly reaches_end: Bool }

pub fn Trace.of(pathway: Pathway, facts: Facts) -> Trace {
  claim result.reaches_end == lets_through(pathway, facts)

  Trace { visits: visits(pathway, facts, is_reached: true), reaches_end: pathway.is_open(facts) }
}

// What happens at each gate, in the order that they're drawn.
fn visits(pathway: Pathway, facts: Facts, is_reached: Bool) -> List<Visit> {
  match pathway {
    :gate(_) if not is_reached => [:not_reached]
    :gate(gate) => [if gate.is_open(facts) { :let_by } else { :stopped }]
    :sequence(steps) => {
      last = steps.find_where(step => not step.is_open(facts)) else steps.size
      var all = List<Visit>()
      for at, step in steps { all.append(visits(step, facts, is_reached and at <= last)) }
      all
    }
    :choice(branches) => {
      taken = branches.find_where(branch => branch.is_open(facts))
      var all = List<Visit>()
      for at, branch in branches {
        all.append(visits(branch, facts, is_reached and (taken is none or taken == at)))
      }

      all
    }
  }
}
