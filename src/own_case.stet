// Reads the drafter's own case, which is a list of the conditions that hold.
import unicode
import ./provision { Provision, known_label }
import ./rule { Facts, holds, only }

pub data Refusal { message: Text }

pub fn parse(list: Str, provision: Provision) -> Facts {
  var facts: Facts = 0
  for name in items(list) {
    if name.is_empty() { fail Refusal { message: "the list has an empty item" } }
    label = known_label(provision.labels, name)
      else fail Refusal { message: "neither version marks the label \"{name}\"" }

    if holds(facts, label) {
      fail Refusal { message: "the label \"{name}\" is listed twice" }
    }

    facts |= only(label)
  }

  facts
}

fn items(list: Str) -> List<Str> {
  if unicode.trim(list).is_empty() { [] } else { list.split(',').map(item => unicode.trim(item)) }
}
