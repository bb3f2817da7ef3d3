// Reads the drafter's own case, which is a list of the conditions that hold.
import unicode
import ./given { is_possible }
import ./provision { Provision }
import ./rule { Facts, Label, holds, only }
import ./syntax { known_label }

pub data Refusal { message: Text }

// A case that breaks a Given line is refused, since it could tell apart versions that agree.
pub fn parse(list: Str, provision: Provision) -> Facts {
  claim if succeeds { is_possible(provision.givens, result) }

  facts = listed(items(list), provision.labels)
  broken = provision.givens.first_where(line => not line.allows(facts)) else return facts
  fail Refusal {
    message: "this case isn't possible, since it breaks \"Given: {broken.wording(provision.labels)}\". "
      + "List every condition that holds, even one that's implied",
  }
}

fn listed(names: [Str], labels: [Text]) -> Facts {
  // Just the conditions that are named hold.
  claim if succeeds {
    every label: Label {
      holds(result, label) == any name in names { known_label(labels, name) == label }
    }
  }

  var facts: Facts = 0
  for name in names {
    if name.is_empty() { fail Refusal { message: "the list has an empty item" } }
    label = known_label(labels, name)
      else fail Refusal { message: "neither version marks the label \"{name}\"" }

    if holds(facts, label) {
      fail Refusal { message: "the label \"{name}\" is listed twice" }
    }

    facts |= only(label)
  }

  facts
}

fn items(list: Str) -> List<Str> {
  if unicode.trim(list).is_empty() { [] } else { list.split(',').map(item => unicode.trim(item)) }
}
