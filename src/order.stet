// Chooses one order of the labels for both pathways to follow.
//
// A pathway can only follow an order in which each of its groups has its labels together. So this
// searches for an order that keeps together the groups of both, and is otherwise as near as it can
// be to the order in which the labels were first written.
import ./pairing { Pair }
import ./pathway { Pathway }
import ./rule { Label, LabelSet, holds, max_labels, only }

// Once a label of `members` is placed, the rest have to come before any of `outsiders`.
data Group { members: LabelSet, outsiders: LabelSet }

// `labels` has every label that either pathway uses. The anchors are those that each version marks
// exactly once, so they're the ones whose boxes can be drawn opposite each other.
pub data Order { labels: List<Label>, anchors: LabelSet }

// This is the first half of README.md's rules for lining up, and `sort_parts` in arrange.stet is
// the second.
//
// - If any order of the anchors suits both pathways, it's chosen. The search tries the labels in
//   the order of their numbers, so it finds the first version's written order if that will do.
// - Each pair's labels are together.
pub fn shared(first: Pathway, second: Pathway, pairs: [Pair]) -> Order {
  labels = labels_in(first) | labels_in(second)
  paired = pairs.map(pair => Group { members: pair.labels(), outsiders: ~pair.labels() })
  needed = paired + groups(first)

  // A label that the first version repeats isn't drawn toward its one place in the second.
  repeated = labels_in(first) & ~used_once(first)
  wanted = groups(second).filter_map(group => group.among(~repeated))

  // The labels that the first version marks once include the anchors. Their order is fixed first,
  // so that they don't move just to suit a repeated or missing label.
  fixed = best_order(used_once(first), needed, wanted, fixed: [])
  Order {
    labels: best_order(labels, needed, wanted, fixed),
    anchors: used_once(first) & used_once(second),
  }
}

// Keeps together all the `needed` groups, and each `wanted` one that it can. The labels in `fixed`
// stay in that order, and the others go among them.
fn best_order(labels: LabelSet, needed: [Group], wanted: [Group], fixed: [Label]) -> List<Label> {
  var kept = needed.filter_map(group => group.among(labels))
  var order = order_keeping(kept, labels, fixed)
    else panic("a pathway's groups and its pairs can be kept together")

  // A group that crosses those before it is given up.
  for group in wanted.filter_map(group => group.among(labels)) {
    kept.push(group)
    if order_keeping(kept, labels, fixed) is some(better) { order = better } else { _ = kept.pop() }
  }

  order
}

// It's none if any order of `labels` would keep the group together.
fn Group.among(self, labels: LabelSet) -> Group? {
  members = @members & labels
  if members.count_ones() > 1 { Group { members, outsiders: @outsiders } } else { none }
}

fn labels_in(pathway: Pathway) -> LabelSet {
  var labels: LabelSet = 0
  for gate in pathway.gates() { labels |= only(gate.condition.label) }
  labels
}

fn used_once(pathway: Pathway) -> LabelSet {
  var seen: LabelSet = 0, repeated: LabelSet = 0
  for gate in pathway.gates() {
    repeated |= seen & only(gate.condition.label)
    seen |= only(gate.condition.label)
  }

  seen & ~repeated
}

// Inner groups come first. A label that's used twice has no one place, so it's in no group.
fn groups(pathway: Pathway) -> List<Group> {
  var found = List<Group>()
  add_groups(edit found, pathway, used_once(pathway))
  found
}

fn add_groups(edit found: List<Group>, pathway: Pathway, once: LabelSet) {
  :sequence(parts) | :choice(parts) = pathway else return
  for part in parts { add_groups(edit found, part, once) }
  members = labels_in(pathway) & once
  if members.count_ones() > 1 {
    _ = found.push_unique(Group { members, outsiders: once & ~members })
  }
}

fn order_keeping(kept: [Group], labels: LabelSet, fixed: [Label]) -> List<Label>? {
  var dead_ends = Set<LabelSet>()
  order_of_rest(kept, labels, fixed, edit dead_ends)
}

// What may come next depends only on which labels are left, so no set of them is tried twice.
fn order_of_rest(
  kept: [Group],
  left: LabelSet,
  fixed: [Label],
  edit dead_ends: Set<LabelSet>,
) -> List<Label>? {
  if left == 0 { return [] }
  if dead_ends.has(left) { return none }

  var allowed = left
  for group in kept {
    unplaced = group.members & left
    if unplaced != 0 and unplaced != group.members { allowed &= ~group.outsiders }
  }

  for at, label in fixed {
    if at > 0 and holds(left, fixed[at - 1]) { allowed &= ~only(label) }
  }

  for label in 0..max_labels {
    if allowed & only(label) == 0 { continue }
    if order_of_rest(kept, left & ~only(label), fixed, edit dead_ends) is some(rest) {
      return [label] + rest
    }
  }

  _ = dead_ends.add(left)
  none
}
