// Reorders the steps and branches of two pathways, so that they correspond.
import ./order { Order }
import ./pairing { Pair }
import ./pathway { Pathway, drawn, lets_through }
import ./rule { Condition, Facts, holds }

// The same cases get through, and the same wordings are there under the same labels.
pub spec fn is_rearrangement(after: Pathway, before: Pathway) -> Bool {
  is_permutation(drawn(after), drawn(before))
    and every facts: Facts { lets_through(after, facts) == lets_through(before, facts) }
}

pub fn to_match(first: Pathway, second: Pathway, pairs: [Pair]) -> (Pathway, Pathway) {
  claim is_rearrangement(result.0, first) and is_rearrangement(result.1, second)

  shared = order.shared(first, second, pairs)
  (in_order(first, shared), in_order(second, shared))
}

fn in_order(pathway: Pathway, order: Order) -> Pathway {
  claim is_rearrangement(result, pathway)

  :sequence(parts) | :choice(parts) = pathway else return pathway
  var arranged = List<Pathway>()
  for at, part in parts {
    invariant arranged.size == at
    invariant every i in 0..at { is_rearrangement(arranged[i], parts[i]) }

    arranged.push(in_order(part, order))
  }

  spec unsorted = arranged
  sort_parts(edit arranged, order)
  proof permutation_flat_map(unsorted, parts, part => drawn(part))
  proof reordering_keeps_wording(arranged, unsorted)
  proof permutation_has_same_items(arranged, unsorted)
  if pathway is :sequence(_) { :sequence(arranged) } else { :choice(arranged) }
}

proof fn reordering_keeps_wording(after: [Pathway], before: [Pathway]) {
  require is_permutation(after, before)
  claim is_permutation(after.flat_map(part => drawn(part)), before.flat_map(part => drawn(part)))

  spec drawn_after = after.flat_map(part => drawn(part))
  spec drawn_before = before.flat_map(part => drawn(part))
  prove every condition in drawn_after + drawn_before {
    drawn_after.count_of(condition) == drawn_before.count_of(condition)
  } by {
    // Each count is a sum over the parts.
    counts_add_up(after, condition)
    counts_add_up(before, condition)

    // A sum doesn't depend on their order.
    permutation_sum(after, before, part => drawn(part).count_of(condition))
  }
}

proof fn counts_add_up(parts: [Pathway], condition: Condition) {
  claim parts.flat_map(part => drawn(part)).count_of(condition)
    == parts.sum(part => drawn(part).count_of(condition))
}

// Puts one group's parts in the shared order, which gives README.md's three rules for lining up.
//
// - The anchors come in that order, since they decide wherever other labels would cross them.
// - So do a list's pairs, since their labels are together, and a part goes among its own labels.
// - Versions that differ only in order are drawn alike, since ties are broken by shape.
fn sort_parts(edit parts: List<Pathway>, order: Order) {
  claim is_permutation(parts, old parts)

  do_anchors_decide = would_cross_anchors(parts, order)
  parts.sort_by(part => {
    places = positions(part, order)
    (if do_anchors_decide { by_anchors(places, order) } else { 0.0 }, mean(places), shape(part))
  })
}

// Where each gate's label is in the shared order.
fn positions(part: Pathway, order: Order) -> List<Int> {
  part.gates()
    .map(gate => order.labels.find(gate.condition.label) else panic("every label has a place"))
}

fn mean_of_anchors(places: [Int], order: Order) -> F64? {
  anchored = places.filter(at => holds(order.anchors, order.labels[at]))
  if anchored.is_empty() { none } else { mean(anchored) }
}

// A part with no anchors goes by its last label, since those before it may be repeated from other
// parts.
fn by_anchors(places: [Int], order: Order) -> F64 {
  mean_of_anchors(places, order) else F64(places.max() else panic("a part has a gate"))
}

// A part that has anchors, with their mean position and that of all its labels.
data Anchored { part: read Pathway, anchor: F64, middle: F64 }

// True if going by all of their labels would put two parts' anchors out of order.
fn would_cross_anchors(parts: [Pathway], order: Order) -> Bool {
  var anchored = List<Anchored>()
  for part in parts {
    places = positions(part, order)
    anchor = mean_of_anchors(places, order) else continue
    anchored.push(Anchored { part, anchor, middle: mean(places) })
  }

  anchored.any(one => anchored.any(other => one.anchor < other.anchor and one.is_later(other)))
}

fn Anchored.is_later(self, other: Anchored) -> Bool {
  if @middle == other.middle { shape(@part) > shape(other.part) } else { @middle > other.middle }
}

fn mean(numbers: [Int]) -> F64 { F64(numbers.sum()) / F64(numbers.size) }

// Breaks ties without regard to wording or written order, so both versions break them alike.
fn shape(pathway: Pathway) -> Text {
  match pathway {
    :gate(gate) => "{gate.condition.label} {gate.is_exception}"
    :sequence(steps) => "({steps.map(shape).join(",")})"
    :choice(branches) => "[{branches.map(shape).join(",")}]"
  }
}
