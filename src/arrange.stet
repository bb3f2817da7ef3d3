// Reorders the steps and branches of two pathways, so that they correspond.
import ./order
import ./pairing { Pair }
import ./pathway { Pathway, drawn, lets_through }
import ./rule { Condition, Facts, Label, LabelSet, holds }

// The same cases get through, and the same wordings are there under the same labels.
pub spec fn is_rearrangement(after: Pathway, before: Pathway) -> Bool {
  is_permutation(drawn(after), drawn(before))
    and every facts: Facts { lets_through(after, facts) == lets_through(before, facts) }
}

pub fn to_match(first: Pathway, second: Pathway, pairs: [Pair]) -> (Pathway, Pathway) {
  claim is_rearrangement(result.0, first) and is_rearrangement(result.1, second)

  labels = order.shared(first, second, pairs)
  anchors = order.used_once(first) & order.used_once(second)
  (in_order(first, labels, anchors), in_order(second, labels, anchors))
}

// `anchors` are the labels that each version marks exactly once.
fn in_order(pathway: Pathway, labels: [Label], anchors: LabelSet) -> Pathway {
  claim is_rearrangement(result, pathway)

  :sequence(parts) | :choice(parts) = pathway else return pathway
  var arranged = List<Pathway>()
  for at, part in parts {
    invariant arranged.size == at
    invariant every i in 0..at { is_rearrangement(arranged[i], parts[i]) }

    arranged.push(in_order(part, labels, anchors))
  }

  spec unsorted = arranged
  sort_parts(edit arranged, labels, anchors)
  proof permutation_flat_map(unsorted, parts, part => drawn(part))
  proof reordering_keeps_wording(arranged, unsorted)
  proof permutation_has_same_items(arranged, unsorted)
  if pathway is :sequence(_) { :sequence(arranged) } else { :choice(arranged) }
}

proof fn reordering_keeps_wording(after: [Pathway], before: [Pathway]) {
  require is_permutation(after, before)
  claim is_permutation(after.flat_map(part => drawn(part)), before.flat_map(part => drawn(part)))

  spec drawn_after = after.flat_map(part => drawn(part))
  spec drawn_before = before.flat_map(part => drawn(part))
  prove every condition in drawn_after + drawn_before {
    drawn_after.count_of(condition) == drawn_before.count_of(condition)
  } by {
    // Each count is a sum over the parts.
    counts_add_up(after, condition)
    counts_add_up(before, condition)

    // A sum doesn't depend on their order.
    permutation_sum(after, before, part => drawn(part).count_of(condition))
  }
}

proof fn counts_add_up(parts: [Pathway], condition: Condition) {
  claim parts.flat_map(part => drawn(part)).count_of(condition)
    == parts.sum(part => drawn(part).count_of(condition))
}

// Each part is placed somewhere among its own labels, so a pair's parts go where that pair does.
fn sort_parts(edit parts: List<Pathway>, labels: [Label], anchors: LabelSet) {
  claim is_permutation(parts, old parts)

  parts.sort_by(part => (mean(positions(part, labels)), shape(part)))

  // Other labels may have pulled the anchors out of order. If so, only the anchors count. A part
  // that has none goes by its last label, since those before it may be repeated from other parts.
  if parts.filter_map(part => anchor_position(part, labels, anchors)).is_sorted() { return }
  parts.sort_by(part => {
    anchor_position(part, labels, anchors)
      else F64(positions(part, labels).max() else panic("a part has a gate"))
  })
}

fn anchor_position(pathway: Pathway, labels: [Label], anchors: LabelSet) -> F64? {
  anchored = positions(pathway, labels).filter(at => holds(anchors, labels[at]))
  if anchored.is_empty() { none } else { mean(anchored) }
}

// Where each gate's label is in `labels`.
fn positions(pathway: Pathway, labels: [Label]) -> List<Int> {
  pathway.gates()
    .map(gate => labels.find(gate.condition.label) else panic("every label has a place"))
}

fn mean(numbers: [Int]) -> F64 { F64(numbers.sum()) / F64(numbers.size) }

// Breaks ties without regard to wording or written order, so both versions break them alike.
fn shape(pathway: Pathway) -> Text {
  match pathway {
    :gate(gate) => "{gate.condition.label} {gate.is_exception}"
    :sequence(steps) => "({steps.map(shape).join(",")})"
    :choice(branches) => "[{branches.map(shape).join(",")}]"
  }
}
