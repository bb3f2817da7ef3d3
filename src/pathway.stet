// A rule in the shape that's drawn: gates in sequence and side by side. A case passes if there's a
// way through that only meets open gates.
import ./rule { Condition, Facts, Rule, holds, is_met, written }

// An exception's gate is open when its condition doesn't hold.
pub data Gate { condition: Condition, is_exception: Bool }

pub type Pathway = gate(Gate) | sequence(List<Pathway>) | choice(List<Pathway>)

pub fn Gate.is_open(self, facts: Facts) -> Bool { holds(facts, @condition.label) != @is_exception }

pub spec fn lets_through(pathway: Pathway, facts: Facts) -> Bool {
  match pathway {
    :gate(gate) => gate.is_open(facts)
    :sequence(steps) => every step in steps { lets_through(step, facts) }
    :choice(branches) => any branch in branches { lets_through(branch, facts) }
  }
}

pub fn Pathway.is_open(self, facts: Facts) -> Bool {
  claim result == lets_through(self, facts)

  match self {
    :gate(gate) => gate.is_open(facts)
    :sequence(steps) => steps.all(step => step.is_open(facts))
    :choice(branches) => branches.any(branch => branch.is_open(facts))
  }
}

// A pathway's conditions, in the order that they're drawn.
pub spec fn drawn(pathway: Pathway) -> [Condition] {
  match pathway {
    :gate(gate) => [gate.condition]
    :sequence(parts) | :choice(parts) => parts.flat_map(part => drawn(part))
  }
}

// An exception becomes the ways to escape it: "unless a and b" is "not a" beside "not b".
pub fn of_rule(rule: Rule, is_exception: Bool = false) -> Pathway {
  claim every facts: Facts {
    lets_through(result, facts) == (is_met(rule, facts) != is_exception)
  }

  claim drawn(result) == written(rule)

  match rule {
    :condition(condition) => :gate(Gate { condition, is_exception })
    :exception(part) => of_rule(part, not is_exception)
    :all_of(parts) | :any_of(parts) => {
      var pathways = List<Pathway>()
      for at, part in parts {
        invariant pathways.size == at
        invariant every i in 0..at {
          every facts: Facts {
            lets_through(pathways[i], facts) == (is_met(parts[i], facts) != is_exception)
          }
        }

        invariant pathways.flat_map(done => drawn(done))
          == parts[..at].flat_map(done => written(done))

        pathways.push(of_rule(part, is_exception))
      }

      if (rule is :all_of(_)) != is_exception {
        in_sequence(pathways)
      } else {
        side_by_side(pathways)
      }
    }
  }
}

// A sequence inside a sequence is merged into it, so that all their steps can be reordered freely.
fn in_sequence(parts: [Pathway]) -> Pathway {
  claim every facts: Facts {
    lets_through(result, facts) == every part in parts { lets_through(part, facts) }
  }

  claim drawn(result) == parts.flat_map(part => drawn(part))

  if parts is [part] { return part }
  var steps = List<Pathway>()
  for at, part in parts {
    invariant every facts: Facts {
      (every step in steps { lets_through(step, facts) })
        == every done in parts[..at] { lets_through(done, facts) }
    }

    invariant steps.flat_map(step => drawn(step)) == parts[..at].flat_map(done => drawn(done))

    if part is :sequence(inner) { steps.extend(inner) } else { steps.push(part) }
  }

  :sequence(steps)
}

// So is a choice inside a choice.
fn side_by_side(parts: [Pathway]) -> Pathway {
  claim every facts: Facts {
    lets_through(result, facts) == any part in parts { lets_through(part, facts) }
  }

  claim drawn(result) == parts.flat_map(part => drawn(part))

  if parts is [part] { return part }
  var branches = List<Pathway>()
  for at, part in parts {
    invariant every facts: Facts {
      (any branch in branches { lets_through(branch, facts) })
        == any done in parts[..at] { lets_through(done, facts) }
    }

    invariant branches.flat_map(branch => drawn(branch))
      == parts[..at].flat_map(done => drawn(done))

    if part is :choice(inner) { branches.extend(inner) } else { branches.push(part) }
  }

  :choice(branches)
}

pub fn Pathway.gates(self) -> List<Gate> {
  match self {
    :gate(gate) => [gate]
    :sequence(parts) | :choice(parts) => parts.flat_map(part => part.gates())
  }
}
