// What the drafter says of how conditions are related.
import ./rule { Facts, Label, LabelCount, LabelSet, Rule, has_labels_in, holds, labels_below, only }

pub type Form = implies | means_any | means_all | at_most_one | exactly_one

// One Given line. Its labels are in the order that they were written.
pub data Given { form: Form, labels: List<Label> } where labels.size >= 2

// The line without its "Given:". `label_names` has the name of each of the provision's labels.
pub fn Given.wording(self, label_names: [Text]) -> Text {
  names = @labels.map(label => label_names[label])
  match @form {
    :implies => names.join(" implies ")
    :means_any => "{names[0]} means {names[1..].join(" or ")}"
    :means_all => "{names[0]} means {names[1..].join(" and ")}"
    :at_most_one => "at most one of {names.join(", ")}"
    :exactly_one => "exactly one of {names.join(", ")}"
  }
}

// What a Given line means. All the claims about what's possible are in terms of this.
pub spec fn is_kept(line: Given, facts: Facts) -> Bool {
  (subject, others) = (line.labels[0], line.labels[1..])
  match line.form {
    :implies => if holds(facts, subject) {
      every label in others { holds(facts, label) }
    }
    :means_any => holds(facts, subject) == any label in others { holds(facts, label) }
    :means_all => holds(facts, subject) == every label in others { holds(facts, label) }
    :at_most_one => line.labels.count(label => holds(facts, label)) <= 1
    :exactly_one => line.labels.count(label => holds(facts, label)) == 1
  }
}

pub spec fn is_possible(givens: [Given], facts: Facts) -> Bool {
  every line in givens { is_kept(line, facts) }
}

pub fn Given.allows(self, facts: Facts) -> Bool {
  claim result == is_kept(self, facts)

  (subject_holds, others) = (holds(facts, @labels[0]), @labels[1..])
  match @form {
    :implies => not subject_holds or others.all(label => holds(facts, label))
    :means_any => subject_holds == others.any(label => holds(facts, label))
    :means_all => subject_holds == others.all(label => holds(facts, label))
    :at_most_one => @labels.count(label => holds(facts, label)) <= 1
    :exactly_one => @labels.count(label => holds(facts, label)) == 1
  }
}

pub fn all_allow(givens: [Given], facts: Facts) -> Bool {
  claim result == is_possible(givens, facts)

  givens.all(line => line.allows(facts))
}

pub spec fn names_labels_in(givens: [Given], labels: LabelSet) -> Bool {
  every line in givens {
    every label in line.labels { holds(labels, label) }
  }
}

pub proof fn unnamed_labels_are_ignored(givens: [Given], labels: LabelSet, facts: Facts) {
  require names_labels_in(givens, labels)
  claim is_possible(givens, facts) == is_possible(givens, facts & labels)
}

// One more than the highest label that the rules or the lines mention.
pub fn labels_to_try(first: Rule, second: Rule, givens: [Given]) -> LabelCount {
  claim has_labels_in(first, labels_below(result)) and has_labels_in(second, labels_below(result))
  claim names_labels_in(givens, labels_below(result))

  labels = first.labels() | second.labels() | named_by(givens)
  count = LabelCount(labels.bit_width())
  prove labels & ~labels_below(count) == 0
  count
}

fn named_by(givens: [Given]) -> LabelSet {
  claim every wider: LabelSet {
    if result & ~wider == 0 { names_labels_in(givens, wider) }
  }

  var labels: LabelSet = 0
  for line in givens {
    for label in line.labels { labels |= only(label) }
  }

  labels
}

// Every combination of the first `count` labels.
pub fn combinations(count: LabelCount) -> List<Facts> {
  claim every facts: Facts { result.has(facts) == (facts < 1 << count) }

  List.filled_by(1 << count, facts => u32(facts))
}

// A condition that's unable to hold or unable to fail, once the Given line at `line` is added.
pub data Stuck { line: Size, label: Label, always_holds: Bool }

// Some possible combination of the first `count` labels gives the condition this value.
spec fn can_be(value: Bool, label: Label, givens: [Given], count: LabelCount) -> Bool {
  any facts: Facts {
    facts < 1 << count and is_possible(givens, facts) and holds(facts, label) == value
  }
}

spec fn are_all_free(givens: [Given], count: LabelCount) -> Bool {
  every label: Label {
    if label < count {
      can_be(true, label, givens, count) and can_be(false, label, givens, count)
    }
  }
}

// Looks at the first `count` labels. Lines that contradict each other leave all of them stuck.
pub fn first_stuck(givens: [Given], count: LabelCount) -> Stuck? {
  claim if result is none and not givens.is_empty() { are_all_free(givens, count) }
  claim if result is some(stuck) {
    stuck.line < givens.size
      and not can_be(not stuck.always_holds, stuck.label, givens[..stuck.line + 1], count)
      and (stuck.line == 0 or are_all_free(givens[..stuck.line], count))
  }

  if givens.is_empty() { return none }
  var possible = combinations(count)
  for at, line in givens {
    invariant every facts: Facts {
      possible.has(facts) == (facts < 1 << count and is_possible(givens[..at], facts))
    }

    invariant at == 0 or are_all_free(givens[..at], count)

    possible.retain(facts => line.allows(facts))

    // The line's own labels come first, since the drafter will look for them there.
    labels = line.labels + List.filled_by(count, label => Label(label))
    if labels.first_where(label => not varies(label, possible)) is some(label) {
      return Stuck { line: at, label, always_holds: possible.any(facts => holds(facts, label)) }
    }

    prove every label: Label {
      if label < count {
        labels[line.labels.size + label] == label and varies(label, possible)
      }
    }
  }

  none
}

fn varies(label: Label, cases: [Facts]) -> Bool {
  cases.any(facts => holds(facts, label)) and cases.any(facts => not holds(facts, label))
}
