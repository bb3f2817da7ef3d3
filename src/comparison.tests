// These tests plant slips in paragraphs that are known to pair off, and ask which are traced.
import random
import ./rule { Label, max_labels }
import ./samples { leaf, provision_of }

// Both versions of a paragraph or a list of them.
type Draft = paragraph(Rule, Rule) | list(is_all: Bool, List<Draft>) | exception(Draft)

// The paragraphs have no lists that pair off inside them. Most have a slip.
fn any_paragraph(x: Rule, y: Rule, edit rng: random.Rng) -> Draft {
  wordings: List<Rule> = [x, :all_of([x, y]), :any_of([x, y]), :exception(x)]
  always_true: Rule = :any_of([x, :exception(x)])
  (one, other) = match rng.below(6) {
    0 => (x, x)
    1 => (always_true, x)
    2 => (:all_of([x, y]), :any_of([x, :exception(y)]))
    else => {
      chosen = rng.sample(wordings, 2)
      (chosen[0], chosen[1])
    }
  }

  if rng.chance(0.5) { :paragraph(one, other) } else { :paragraph(other, one) }
}

// Each paragraph has two of the labels to itself.
fn any_draft(labels: [Label], edit rng: random.Rng) -> Draft {
  if labels is [x, y] { return any_paragraph(leaf(x), leaf(y), edit rng) }
  var items = List<Draft>(), start = 0
  while start < labels.size {
    end = start + 2 * rng.between(1, (labels.size - max(start, 2)) / 2)
    items.push(any_draft(labels[start..end], edit rng))
    start = end
  }

  list: Draft = :list(rng.chance(0.5), items)
  if rng.chance(0.25) { :exception(list) } else { list }
}

// The second version has its items in reverse.
fn Draft.version(self, is_first: Bool) -> Rule {
  match self {
    :paragraph(first, second) => if is_first { first } else { second }
    :exception(draft) => :exception(draft.version(is_first))
    :list(is_all, items) => {
      var parts = items.map(item => item.version(is_first))
      if not is_first { parts.reverse() }
      if is_all { :all_of(parts) } else { :any_of(parts) }
    }
  }
}

// The cases that the pairs inside this draft should get. `cases` are those that pass just one
// version because of the draft, simplest first.
fn Draft.cases_of_pairs(self, cases: [Facts]) -> List<Facts> {
  match self {
    :paragraph(_, _) => []
    :exception(draft) => draft.cases_of_pairs(cases)
    :list(_, items) => {
      pairs = items.map(item => (item.version(true), item.version(false)))
      var expected = List<Facts>()
      for at, item in items {
        expected.append(item.cases_owed(cases.filter(facts => {
          disagree = pairs.map(((first, second)) => first.passes(facts) != second.passes(facts))
          disagree[at] and disagree.count(it_does => it_does) == 1
        })))
      }

      expected
    }
  }
}

// An inner pair's case also serves the pairs around it.
fn Draft.cases_owed(self, cases: [Facts]) -> List<Facts> {
  inner = @cases_of_pairs(cases)
  if inner.is_empty() { cases.first_items(1) } else { inner }
}

fn simplest_first(cases: [Facts]) -> List<Facts> {
  cases.sorted_by(facts => (facts.count_ones(), facts))
}

fn passing_only(passed: Rule, failed: Rule, labels: Int) -> List<Facts> {
  all = List.filled_by(Int(2).pow(labels), facts => u32(facts))
  simplest_first(all.filter(facts => passed.passes(facts) and not failed.passes(facts)))
}

fn traced(first: Rule, second: Rule, side: Side) -> List<Facts> {
  comparison = Comparison.of(provision_of(first, second))
  comparison.found.traced.filter(case => case.passed == side).map(case => case.facts)
}

type Paragraphs = Int where 2 <= it <= 4

fn shuffled_labels(count: Int, edit rng: random.Rng) -> List<Label> {
  var labels = List.filled_by(count, label => Label(label))
  rng.shuffle(edit labels)
  labels
}

fn expect_just_the_pairs_cases(paragraphs: Int, seed: u64) {
  var rng = random.new(seed)
  draft = any_draft(shuffled_labels(2 * paragraphs, edit rng), edit rng)
  (first, second) = (draft.version(true), draft.version(false))
  for (side, passed, failed) in [(Side.first, first, second), (Side.second, second, first)] {
    owed = draft.cases_owed(passing_only(passed, failed, 2 * paragraphs))
    expect traced(first, second, side) == simplest_first(owed)
  }
}

test "where everything pairs off, each pair gets its case, and there are no others" (
  paragraphs: Paragraphs,
  seed: u64,
) {
  expect_just_the_pairs_cases(paragraphs, seed)
}

// Near the limit a run takes seconds, so these sizes get only a few seeds.
test "where up to 20 labels all pair off, each pair gets its case and there are no others" {
  set_time_limit(120s)
  expect_just_the_pairs_cases(each(5..=max_labels / 2), u64(each(0..6)))
}

// What a list may be put in. No two of these pair off.
type Setting = alone | required | alternative | repeating

fn Setting.around(self, list: Rule, x: Rule, y: Rule) -> Rule {
  match self {
    :alone => list
    :required => :all_of([x, list, y])
    :alternative => :any_of([:all_of([list, x]), :exception(y)])
    :repeating => :any_of([:all_of([x, list]), :all_of([x, y])])
  }
}

fn expect_cases_in_any_setting(label_count: Int, seed: u64) {
  var rng = random.new(seed)
  labels = shuffled_labels(label_count, edit rng)
  draft = any_draft(labels[2..], edit rng)
  (x, y) = (leaf(labels[0]), leaf(labels[1]))
  settings = rng.sample(Setting.all, 2)
  first = settings[0].around(draft.version(true), x, y)
  second = settings[1].around(draft.version(false), x, y)

  // The slip in the list is all that matters if the versions would agree with either wording of it.
  first_mended = settings[0].around(draft.version(false), x, y)
  second_mended = settings[1].around(draft.version(true), x, y)
  for (side, passed, failed) in [(Side.first, first, second), (Side.second, second, first)] {
    cases = passing_only(passed, failed, label_count).filter(facts => {
      first_mended.passes(facts) == second.passes(facts)
        and second_mended.passes(facts) == first.passes(facts)
    })

    found = traced(first, second, side)
    expect draft.cases_of_pairs(cases).filter(facts => not found.has(facts)) == []
  }
}

test "each pair gets its case though what's around its list doesn't pair off" (seed: u64) {
  expect_cases_in_any_setting(8, seed)
}

test "with up to 20 labels, each pair gets its case whatever is around its list" {
  set_time_limit(120s)
  expect_cases_in_any_setting(each(12, 16, max_labels), u64(each(0..6)))
}
