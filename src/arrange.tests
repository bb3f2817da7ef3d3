import random
import ./drafter
import ./pairing
import ./provision
import ./rule { Label, Rule, holds, max_labels }
import ./samples { Sketch, UpToLimit, leaf, markup, outline }

fn matched(first: Rule, second: Rule) -> (Pathway, Pathway) {
  to_match(pathway.of_rule(first), pathway.of_rule(second), pairing.pairs(first, second))
}

fn outlines(first: Rule, second: Rule) -> (Text, Text) {
  (left, right) = matched(first, second)
  (outline(left), outline(right))
}

test "the second version follows the first" {
  first: Rule = :all_of([leaf(0), :any_of([leaf(1), leaf(2)])])
  second: Rule = :any_of([leaf(2), :all_of([leaf(1), leaf(0)])])
  expect outlines(first, second) == ("(0 & (1 | 2))", "((0 & 1) | 2)")
}

test "the first version moves too, if the second can't follow it" {
  first: Rule = :any_of([leaf(0), leaf(1), leaf(2)])
  second: Rule = :any_of([leaf(1), :all_of([leaf(2), leaf(0)])])
  expect outlines(first, second) == ("(0 | 2 | 1)", "((0 & 2) | 1)")
}

test "where groups cross, the first version's stay together" {
  first: Rule = :any_of([:all_of([leaf(0), leaf(1)]), :all_of([leaf(2), leaf(3)])])
  second: Rule = :any_of([:all_of([leaf(3), leaf(1)]), :all_of([leaf(2), leaf(0)])])
  expect outlines(first, second) == ("((0 & 1) | (3 & 2))", "((0 & 2) | (1 & 3))")
}

test "the first version doesn't move to suit a label that's repeated or missing" {
  paragraphs = List.filled_by(3, at => Rule.all_of([leaf(0), leaf(Label(at + 1))]))
  expect outlines(:any_of(paragraphs), :any_of([leaf(1), leaf(2), paragraphs[2]]))
    == ("((0 & 1) | (0 & 2) | (0 & 3))", "(1 | 2 | (0 & 3))")

  flat: Rule = :any_of([leaf(0), leaf(1), leaf(2)])
  expect outlines(flat, :any_of([:all_of([leaf(3), leaf(0)]), leaf(1)]))
    == ("(0 | 1 | 2)", "((0 & 3) | 1)")
}

test "a repeated label stays last if the other version has it after the list" {
  first: Rule = :any_of([:all_of([leaf(0), leaf(1)]), :all_of([leaf(2), leaf(1)])])
  second: Rule = :all_of([:any_of([leaf(0), leaf(2)]), leaf(1)])
  expect outlines(first, second) == ("((0 & 1) | (2 & 1))", "((0 | 2) & 1)")
}

fn shuffled(rule: Rule, edit rng: random.Rng) -> Rule { drafter.translated(rule, 0.0, edit rng) }

test "versions that differ only in order are drawn alike" (sketch: Sketch, seed: u64) {
  var rng = random.new(seed)
  (first, second) = outlines(sketch.rule(), shuffled(sketch.rule(), edit rng))
  expect first == second
}

test "versions with many labels that differ only in order are drawn alike" (
  labels: UpToLimit,
  seed: u64,
) {
  var rng = random.new(seed)
  rule = drafter.any_rule(labels, edit rng)
  (first, second) = outlines(rule, shuffled(rule, edit rng))
  expect first == second
}

// Groups the labels at random, without changing their order.
fn nested_in_twos(labels: [Label], edit rng: random.Rng) -> Rule {
  if labels is [label] { return leaf(label) }
  cut = 1 + rng.below(labels.size - 1)
  parts: List<Rule> = [
    nested_in_twos(labels[..cut], edit rng),
    nested_in_twos(labels[cut..], edit rng),
  ]
  if rng.below(2) == 0 { :all_of(parts) } else { :any_of(parts) }
}

test "if both versions can list their labels in one order, they do" (count: UpToLimit, seed: u64) {
  var rng = random.new(seed), labels = List.filled_by(count, label => Label(label))
  rng.shuffle(edit labels)
  first = shuffled(nested_in_twos(labels, edit rng), edit rng)
  second = shuffled(nested_in_twos(labels, edit rng), edit rng)
  (left, right) = matched(first, second)
  expect left.gates() == right.gates()
}

// Now and then it changes a condition's label, marks it twice or adds another condition to it. The
// new labels are below `limit`, so some are repeated and some are missing from the other version.
fn with_label_slips(rule: Rule, limit: Int, edit rng: random.Rng) -> Rule {
  match rule {
    :condition(_) => {
      other = leaf(Label(rng.below(limit)))
      match rng.below(16) {
        0 | 1 => other
        2 => :all_of([rule, rule])
        3 => :all_of([other, rule])
        4 => :any_of([rule, other])
        else => rule
      }
    }
    :exception(part) => :exception(with_label_slips(part, limit, edit rng))
    :all_of(parts) => :all_of(parts.map(part => with_label_slips(part, limit, edit rng)))
    :any_of(parts) => :any_of(parts.map(part => with_label_slips(part, limit, edit rng)))
  }
}

// They're read from markup, so that their labels are numbered as in a real provision.
fn as_read(first: Rule, second: Rule) -> (Rule, Rule) {
  parsed = provision.parse("## A\n{markup(first)}\n## B\n{markup(second)}")
  (parsed.first.rule, parsed.second.rule)
}

fn any_versions(count: Int, edit rng: random.Rng) -> (Rule, Rule) {
  one = drafter.any_rule(count, edit rng)
  other = if rng.chance(0.3) {
    drafter.any_rule(count, edit rng)
  } else {
    drafter.translated(one, 0.2, edit rng)
  }

  limit = min(2 * count + 2, max_labels)
  as_read(with_label_slips(one, limit, edit rng), with_label_slips(other, limit, edit rng))
}

fn labels_of(pathway: Pathway) -> List<Label> { pathway.gates().map(gate => gate.condition.label) }

fn marked_once_in_each(first: Pathway, second: Pathway) -> List<Label> {
  (left, right) = (labels_of(first), labels_of(second))
  left.filter(label => [left, right].all(all => all.count(other => other == label) == 1))
}

fn order_of(labels: [Label], pathway: Pathway) -> List<Label> {
  labels_of(pathway).filter(label => labels.has(label))
}

// A plain model, which lists the order of `labels` in every arrangement of the pathway.
fn every_order_of(labels: [Label], pathway: Pathway) -> List<List<Label>> {
  :sequence(parts) | :choice(parts) = pathway else return [order_of(labels, pathway)]
  joined_in_every_order(
    parts.map(part => every_order_of(labels, part)).filter(orders => orders != [[]])
  )
}

fn joined_in_every_order(parts: [List<List<Label>>]) -> List<List<Label>> {
  if parts.is_empty() { return [[]] }
  var orders = List<List<Label>>()
  for at, part in parts {
    for rest in joined_in_every_order(parts[..at] + parts[at + 1..]) {
      for start in part { orders.push(start + rest) }
    }
  }

  orders
}

type FewEnoughToList = Int where 2 <= it <= 6

test "if any arrangement has the labels that each marks once in one order, this one does" (
  count: FewEnoughToList,
  seed: u64,
) {
  var rng = random.new(seed)
  for _ in 0..10 {
    (first, second) = any_versions(count, edit rng)
    (left, right) = matched(first, second)
    once = marked_once_in_each(left, right)
    (lefts, rights) = (every_order_of(once, left), Set.of(every_order_of(once, right)))
    expect (order_of(once, left) == order_of(once, right)) == lefts.any(one => rights.has(one))

    // The first version keeps their written order if the second can follow it.
    written = order_of(once, pathway.of_rule(first))
    if rights.has(written) { expect order_of(once, left) == written }
  }
}

test "many labels that each marks once are lined up, whatever others are repeated or missing" (
  count: UpToLimit,
  seed: u64,
) {
  var rng = random.new(seed), labels = List.filled_by(count, label => Label(label))

  // Those that are kept out of the shared order are all used twice, or else in just one version.
  (ordered, others) = (labels[..count.ceil_div(2)], labels[count.ceil_div(2)..])
  var lists: List<List<Label>> = [ordered, ordered]
  for label in others {
    times = rng.choice([[1, 0], [0, 1], [2, 0], [0, 2], [2, 1], [1, 2], [3, 2]])
      else panic("there are some")
    for side in 0..2 {
      for _ in 0..times[side] { lists[side].insert(rng.below(lists[side].size + 1), label) }
    }
  }

  [one, other] = lists.map(list => shuffled(nested_in_twos(list, edit rng), edit rng))
    else panic("there are two")
  (first, second) = as_read(one, other)
  (left, right) = matched(first, second)
  once = marked_once_in_each(left, right)
  expect once.size == ordered.size and order_of(once, left) == order_of(once, right)
}

// Which of `pairs` each box is in, with one entry for each run of boxes.
fn order_of_pairs(pairs: [pairing.Pair], pathway: Pathway) -> List<Int> {
  var found =
    labels_of(pathway).filter_map(label => pairs.find_where(pair => holds(pair.labels(), label)))
  found.dedup()
  found
}

test "in a list that pairs off, the pairs come whole and in one order" (
  labels: UpToLimit,
  seed: u64,
) {
  var rng = random.new(seed)
  for _ in 0..10 {
    (first, second) = any_versions(labels, edit rng)
    (left, right) = matched(first, second)
    items = pairing.pairs(first, second).filter(pair => not pair.first.path.is_empty())
    for _, list in items.group_by(pair => pair.list_labels) {
      expect order_of_pairs(list, left) == order_of_pairs(list, right)
      expect order_of_pairs(list, left).size == list.size
    }
  }
}
