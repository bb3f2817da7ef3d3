import random
import ./given { Given }
import ./pathway { Pathway }
import ./rule { Label, max_labels }
import ./samples { FewLabels, Sketch, any_givens, keeps_all, leaf, provision_of, sketch_cases }
import ./trace { Trace }

fn pathways_of(first: Rule, second: Rule) -> (Pathway, Pathway) {
  (pathway.of_rule(first), pathway.of_rule(second))
}

fn selection_of(first: Rule, second: Rule, givens: [Given] = []) -> Selection {
  provision = provision_of(first, second, givens)
  pairs = pairing.pairs(first, second)
  pathways = pathways_of(first, second)
  choose(Matchup { provision, pairs, pathways })
}

fn differences_of(first: Rule, second: Rule, givens: [Given] = []) -> List<Difference> {
  selection_of(first, second, givens).traced
}

test "an and that reaches further in one version gets its simplest case" {
  first: Rule = :all_of([leaf(0), :any_of([leaf(1), leaf(2)])])
  second: Rule = :any_of([:all_of([leaf(0), leaf(1)]), leaf(2)])
  expect differences_of(first, second) == [Difference { passed: :second, facts: 0b100 }]
}

test "different structures can be equivalent" {
  first: Rule = :exception(:any_of([leaf(0), leaf(1)]))
  second: Rule = :all_of([:exception(leaf(1)), :exception(leaf(0))])
  expect differences_of(first, second).is_empty()
}

test "at the limit, a difference in the very last combination is found" {
  all_hold: Rule = :all_of(List.filled_by(max_labels, label => leaf(Label(label))))
  impossible: Rule = :all_of([leaf(0), :exception(leaf(0))])
  expect differences_of(all_hold, impossible) == [Difference { passed: :first, facts: 0xfffff }]
}

test "two slips that widen the same version get a case each" {
  first: Rule = :all_of([leaf(0), :any_of([leaf(1), leaf(2)]), :exception(leaf(3))])
  second: Rule = :any_of([:all_of([leaf(0), leaf(1)]), :all_of([leaf(2), :exception(leaf(3))])])
  expect differences_of(first, second).map(found => found.facts) == [0b0100, 0b1011]
}

fn facts_of(first: Rule, second: Rule) -> List<Facts> {
  differences_of(first, second).map(found => found.facts)
}

const tight: Rule = :any_of([:all_of([leaf(1), leaf(2)]), :all_of([leaf(3), leaf(4)])])
const loose: Rule = :any_of([:any_of([leaf(1), leaf(2)]), :any_of([leaf(3), leaf(4)])])

test "a condition that's dropped beside a list doesn't hide behind the list's slips" {
  first: Rule = :any_of([:all_of([leaf(0), tight]), leaf(5)])
  expect facts_of(first, :any_of([loose, leaf(5)])) == [0b00011, 0b00110, 0b01001]
}

test "pairs get their cases inside a group that's joined differently" {
  expect facts_of(:all_of([leaf(0), tight]), :any_of([leaf(0), loose]))
    == [0b00001, 0b00010, 0b01000]
}

test "a flat list isn't regrouped to pair off with a grouped one" {
  expect facts_of(tight, loose) == [0b00010, 0b01000]
  expect facts_of(tight, :any_of([leaf(1), leaf(2), leaf(3), leaf(4)])) == [0b00010, 0b00100]
}

test "a pair that always disagrees doesn't hide a slip elsewhere" {
  first: Rule = :any_of([:all_of([leaf(0), leaf(1)]), leaf(2), leaf(3)])
  second: Rule = :any_of([:all_of([leaf(0), :exception(leaf(1))]), leaf(2)])
  expect facts_of(first, second) == [0b1000, 0b0011, 0b0001]
}

test "slips that only matter together get one case in each direction" {
  halves: List<Rule> = [:any_of([leaf(0), leaf(1)]), :any_of([leaf(2), leaf(3)])]
  expect facts_of(:all_of(halves), :all_of(halves.map(half => :exception(half)))) == [0b0101, 0]
}

// A condition stands in the way if it and all the groups around it have the wrong value.
fn Sketch.in_the_way(self, facts: u32, wanted: Bool) -> List<Int> {
  if @is_true(facts) == wanted { return [] }
  match self {
    :leaf(label) => [label]
    :all_of(parts) | :any_of(parts) => parts.flat_map(part => part.in_the_way(facts, wanted))
    :exception(part) => part.in_the_way(facts, not wanted)
  }
}

// The result if the item that `path` leads to is taken to give `answer`.
fn Sketch.is_true_with(self, path: [Int], answer: Bool, facts: u32) -> Bool {
  if path.is_empty() { return answer }
  match self {
    :leaf(_) => panic("the path is too long")
    :exception(part) => not part.is_true_with(path, answer, facts)
    :all_of(parts) | :any_of(parts) => {
      var answers = parts.map(part => part.is_true(facts))
      answers[path[0]] = parts[path[0]].is_true_with(path[1..], answer, facts)
      if self is :all_of(_) { not answers.has(false) } else { answers.has(true) }
    }
  }
}

fn leads_into(outer: [Int], inner: [Int]) -> Bool { inner.first_items(outer.size) == outer }

fn are_nested(one: Pair, other: Pair) -> Bool {
  leads_into(one.first.path, other.first.path) or leads_into(other.first.path, one.first.path)
}

// In how many versions the difference would go if this pair alone took the other's wording. It's 0
// if another pair disagrees, in its list or in one around it.
fn mends(first: Sketch, second: Sketch, pair: Pair, pairs: [Pair], facts: u32) -> Int {
  for other in pairs {
    if are_nested(other, pair) or not other.disagrees(facts) { continue }
    if leads_into(other.first.path[..other.first.path.size - 1], pair.first.path) { return 0 }
  }

  [
    first.is_true_with(pair.first.path, pair.second.rule.passes(facts), facts)
      == second.is_true(facts),
    second.is_true_with(pair.second.path, pair.first.rule.passes(facts), facts)
      == first.is_true(facts),
  ].count(agree => agree)
}

fn model(first: Sketch, second: Sketch, givens: [Given], side: Side) -> List<Difference> {
  (first_rule, second_rule) = (first.rule(), second.rule())
  pairs = pairing.pairs(first_rule, second_rule)
  (left, right) = pathways_of(first_rule, second_rule)
  lines = List.filled_by(sketch_cases, n => (Trace.of(left, u32(n)), Trace.of(right, u32(n))))
  (passed, failed) = if side == :first { (first, second) } else { (second, first) }
  var cases = List<u32>()
  for size in 0..=5 {
    for facts in 0..sketch_cases {
      if not keeps_all(givens, facts) { continue }
      if facts.count_ones() == size and passed.is_true(facts) and not failed.is_true(facts) {
        cases.push(facts)
      }
    }
  }

  var chosen = List<u32>(), owners = List<Int>()
  for needed in [2, 1] {
    for at, pair in pairs {
      own = cases.filter(facts => mends(first, second, pair, pairs, facts) >= needed)
      if own.any(facts => chosen.find(facts) is some(n) and are_nested(pairs[owners[n]], pair)) {
        continue
      }

      if own.first_where(facts => chosen.all(other => lines[other] != lines[facts]))
          is some(facts) {
        chosen.push(facts)
        owners.push(at)
      }
    }
  }

  var shown = List<Int>()
  for facts in cases {
    labels = failed.in_the_way(facts, true)
    slips = owners.filter(at => pairs[at].disagrees(facts))
    if slips.any(at => labels.any(label => holds(pairs[at].labels(), Label(label)))) { continue }
    if labels.all(label => shown.has(label)) { continue }
    shown.extend(labels)
    if chosen.all(other => lines[other] != lines[facts]) { chosen.push(facts) }
  }

  cases.filter(facts => chosen.has(facts)).map(facts => Difference { passed: side, facts })
}

fn expect_model(first: Sketch, second: Sketch, givens: [Given] = []) {
  expect differences_of(first.rule(), second.rule(), givens)
    == model(first, second, givens, :first) + model(first, second, givens, :second)
}

test "the cases are those that a plain model chooses" (first: Sketch, second: Sketch) {
  expect_model(first, second)
}

// Uses each label once, and makes a slip in some groups. Unrelated rules seldom pair off.
fn with_slips(labels: [FewLabels], edit rng: random.Rng) -> (Sketch, Sketch) {
  if labels is [label] { return (:leaf(label), :leaf(label)) }
  cut = rng.between(1, labels.size - 1)
  (a, other_a) = with_slips(labels[..cut], edit rng)
  (b, other_b) = with_slips(labels[cut..], edit rng)
  is_all = rng.chance(0.5)
  second: Sketch = match rng.below(8) {
    0 => other_a
    1 => joined(is_all, other_a, :exception(other_b))
    2 | 3 => joined(not is_all, other_b, other_a)
    else => joined(is_all, other_b, other_a)
  }

  (joined(is_all, a, b), second)
}

fn joined(is_all: Bool, one: Sketch, other: Sketch) -> Sketch {
  if is_all { :all_of([one, other]) } else { :any_of([one, other]) }
}

test "the cases are the model's where some slips pair off and some don't" (seed: u64) {
  var rng = random.new(seed), labels: List<FewLabels> = [0, 1, 2, 3, 4]
  rng.shuffle(edit labels)
  (first, second) = with_slips(labels, edit rng)
  expect_model(first, second)
}

test "with Given lines, the model chooses from the possible cases" (
  first: Sketch,
  second: Sketch,
  seed: u64,
) {
  var rng = random.new(seed), labels: List<FewLabels> = [0, 1, 2, 3, 4]
  givens = any_givens(rng.between(1, 3), 5, edit rng)
  rng.shuffle(edit labels)
  (tidy, slipped) = with_slips(labels, edit rng)
  expect_model(tidy, slipped, givens)

  // Only labels that are marked can be named, so these are made to mark them all.
  expect_model(:all_of([first, tidy]), :any_of([second, tidy]), givens)
}

// Returns how many cases were only given in words.
fn expect_no_slip_is_missed(first: Sketch, second: Sketch) -> Int {
  (first_rule, second_rule) = (first.rule(), second.rule())
  pairs = pairing.pairs(first_rule, second_rule)
  found = selection_of(first_rule, second_rule)
  given = found.traced + found.undrawn.map(undrawn => undrawn.case)
  for facts in 0..sketch_cases {
    if first.is_true(facts) == second.is_true(facts) { continue }
    cases = given.filter(case => (case.passed == :first) == first.is_true(facts))
    for pair in pairs {
      needed = mends(first, second, pair, pairs, facts)
      expect cases.any(case => mends(first, second, pair, pairs, case.facts) >= needed)
    }
  }

  found.undrawn.size
}

test "each slip has a case, though the thick lines may never reach its list" {
  wordings = [(1, 2), (3, 4)].map(((x, y)) => {
    [Sketch.leaf(x), joined(true, :leaf(x), :leaf(y)), joined(false, :leaf(x), :leaf(y))]
  })

  var versions = List<Sketch>(), undrawn = 0
  for at in 0..3 {
    for is_all in [true, false] {
      list = joined(is_all, wordings[0][at], wordings[1][at])
      versions.push(:all_of([:leaf(0), list, :leaf(0)]))
      versions.push(joined(true, :exception(:leaf(0)), list))
      versions.push(joined(false, :leaf(0), list))
    }
  }

  for first in versions {
    for second in versions { undrawn += expect_no_slip_is_missed(first, second) }
  }

  expect undrawn > 0
}
