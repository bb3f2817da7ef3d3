// The logic of one version of a provision, and the cases that it can be applied to.

// The stated limit. Comparing two versions tries every combination of this many conditions.
pub const max_labels = 20

// Labels are numbered in the order that they first appear. Both versions share the numbers.
pub type Label = Int where 0 <= it < max_labels
pub type LabelCount = Int where 0 <= it <= max_labels

pub data Condition { label: Label, wording: Text }

pub type Rule = condition(Condition) | all_of(List<Rule>) | any_of(List<Rule>) | exception(Rule)

// Bit n stands for label n.
pub type LabelSet = u32

pub fn only(label: Label) -> LabelSet { u32(1) << label }

pub spec fn labels_below(count: LabelCount) -> LabelSet { (u32(1) << count) - 1 }

// A case is the set of conditions that hold.
pub type Facts = LabelSet

pub fn holds(facts: Facts, label: Label) -> Bool { (facts >> label) & 1 == 1 }

// Any one condition can be changed without the others, so Facts covers every combination.
pub proof fn conditions_are_independent(facts: Facts, changed: Label, label: Label) {
  claim holds(facts ^ only(changed), label) == (holds(facts, label) != (label == changed))
}

// What a rule means. All the claims about verdicts and pathways are in terms of this.
pub spec fn is_met(rule: Rule, facts: Facts) -> Bool {
  match rule {
    :condition(condition) => holds(facts, condition.label)
    :all_of(parts) => every part in parts { is_met(part, facts) }
    :any_of(parts) => any part in parts { is_met(part, facts) }
    :exception(part) => not is_met(part, facts)
  }
}

pub fn Rule.passes(self, facts: Facts) -> Bool {
  claim result == is_met(self, facts)

  match self {
    :condition(condition) => holds(facts, condition.label)
    :all_of(parts) => parts.all(part => part.passes(facts))
    :any_of(parts) => parts.any(part => part.passes(facts))
    :exception(part) => not part.passes(facts)
  }
}

pub spec fn has_labels_in(rule: Rule, labels: LabelSet) -> Bool {
  match rule {
    :condition(condition) => holds(labels, condition.label)
    :all_of(parts) | :any_of(parts) => every part in parts { has_labels_in(part, labels) }
    :exception(part) => has_labels_in(part, labels)
  }
}

pub proof fn only_its_labels_matter(rule: Rule, labels: LabelSet, facts: Facts) {
  require has_labels_in(rule, labels)
  claim is_met(rule, facts) == is_met(rule, facts & labels)

  match rule {
    :condition(_) => {}
    :all_of(parts) | :any_of(parts) => {
      prove every part in parts { is_met(part, facts) == is_met(part, facts & labels) } by {
        only_its_labels_matter(part, labels, facts)
      }
    }
    :exception(part) => only_its_labels_matter(part, labels, facts)
  }
}

pub fn Rule.labels(self) -> LabelSet {
  claim every wider: LabelSet {
    if result & ~wider == 0 { has_labels_in(self, wider) }
  }

  match self {
    :condition(condition) => only(condition.label)
    :all_of(parts) | :any_of(parts) => {
      var labels: LabelSet = 0
      for part in parts { labels |= part.labels() }

      labels
    }
    :exception(part) => part.labels()
  }
}

// A rule's conditions, in the order that they were written.
pub spec fn written(rule: Rule) -> [Condition] {
  match rule {
    :condition(condition) => [condition]
    :all_of(parts) | :any_of(parts) => parts.flat_map(part => written(part))
    :exception(part) => written(part)
  }
}
