// Chooses one order of the labels for both pathways to follow.
//
// A pathway can only follow an order in which each of its groups has its labels together. So this
// searches for an order that keeps together the groups of both, and is otherwise as near as it can
// be to the order in which the labels were first written.
import ./pathway { Pathway }
import ./rule { Label, LabelSet, max_labels, only }

// Once a label of `members` is placed, the rest have to come before any of `outsiders`.
data Group { members: LabelSet, outsiders: LabelSet }

// Lists every label that either pathway uses.
pub fn shared(first: Pathway, second: Pathway) -> List<Label> {
  labels = labels_in(first) | labels_in(second)
  var kept = groups(first)
  var order = order_keeping(kept, labels) else panic("a pathway's groups can be kept together")

  // A group that crosses those before it is given up.
  for group in groups(second) {
    kept.push(group)
    if order_keeping(kept, labels) is some(better) { order = better } else { _ = kept.pop() }
  }

  order
}

fn labels_in(pathway: Pathway) -> LabelSet {
  var labels: LabelSet = 0
  for gate in pathway.gates() { labels |= only(gate.condition.label) }
  labels
}

// Inner groups come first. A label that's used twice has no one place, so it's in no group.
fn groups(pathway: Pathway) -> List<Group> {
  var seen: LabelSet = 0, repeated: LabelSet = 0
  for gate in pathway.gates() {
    repeated |= seen & only(gate.condition.label)
    seen |= only(gate.condition.label)
  }

  var found = List<Group>()
  add_groups(edit found, pathway, seen & ~repeated)
  found
}

fn add_groups(edit found: List<Group>, pathway: Pathway, used_once: LabelSet) {
  :sequence(parts) | :choice(parts) = pathway else return
  for part in parts { add_groups(edit found, part, used_once) }
  members = labels_in(pathway) & used_once
  if members.count_ones() > 1 {
    _ = found.push_unique(Group { members, outsiders: used_once & ~members })
  }
}

fn order_keeping(kept: [Group], labels: LabelSet) -> List<Label>? {
  var dead_ends = Set<LabelSet>()
  order_of_rest(kept, labels, edit dead_ends)
}

// What may come next depends only on which labels are left, so no set of them is tried twice.
fn order_of_rest(kept: [Group], left: LabelSet, edit dead_ends: Set<LabelSet>) -> List<Label>? {
  if left == 0 { return [] }
  if dead_ends.has(left) { return none }

  var allowed = left
  for group in kept {
    unplaced = group.members & left
    if unplaced != 0 and unplaced != group.members { allowed &= ~group.outsiders }
  }

  for label in 0..max_labels {
    if allowed & only(label) == 0 { continue }
    if order_of_rest(kept, left & ~only(label), edit dead_ends) is some(rest) {
      return [label] + rest
    }
  }

  _ = dead_ends.add(left)
  none
}
