// Finds the lists that both versions join in the same way, and pairs off their items.
import ./rule { Facts, LabelSet, Rule, has_labels_in, is_met, only_its_labels_matter }

// One version's half of a pair. `path` has the position that leads to it in each list around it.
pub data Item { version: read Rule, path: List<Int>, rule: read Rule, labels: LabelSet }

// Its labels are found nowhere else in the provision. `list_labels` are those of its whole list.
pub data Pair { first: Item, second: Item, list_labels: LabelSet }

// A list in one version, each of whose items has its labels to itself.
data Listing { is_all: Bool, items: List<Item>, labels: LabelSet }

// A pair comes before those around it.
pub fn pairs(first: Rule, second: Rule) -> List<Pair> {
  (whole_first, whole_second) = (Item.whole(first), Item.whole(second))
  in_both = whole_first.labels & whole_second.labels
  seconds = listings(whole_second, in_both)
  var found = List<Pair>()
  for left in listings(whole_first, in_both) {
    right = seconds.first_where(other => {
      left.pairs_off_with(other, in_both) and found.all(pair => pair.is_alike_to(left, other))
    }) else continue

    list_labels = left.labels | right.labels
    for at, item in left.items {
      found.push(Pair { first: item, second: right.items[at], list_labels })
    }
  }

  // A provision that's all one such list is a pair too, in case its slips only matter together.
  all_labels = whole_first.labels | whole_second.labels
  if found.any(pair => pair.list_labels == all_labels) {
    found.push(Pair { first: whole_first, second: whole_second, list_labels: all_labels })
  }

  found.sorted_by(pair => pair.labels().count_ones())
}

fn Item.whole(version: Rule) -> Item {
  Item { version, path: [], rule: version, labels: version.labels() }
}

// Outer lists come first. Items are sorted by the labels that both versions have, so that they line
// up with the other version's. `repeated` has the labels that are also used outside `within`.
fn listings(take within: Item, in_both: LabelSet, repeated: LabelSet = 0) -> List<Listing> {
  if within.labels & ~repeated == 0 { return [] }
  match within.rule {
    :condition(_) => []
    :exception(part) => listings(Item { ..within, rule: part }, in_both, repeated)
    :all_of(parts) | :any_of(parts) => {
      var items = List<Item>(), seen: LabelSet = 0, shared = repeated
      for at, part in parts {
        labels = part.labels()
        items.push(Item { version: within.version, path: within.path + [at], rule: part, labels })
        shared |= seen & labels
        seen |= labels
      }

      var inner = List<Listing>()
      for item in items { inner.append(listings(item, in_both, shared)) }
      if items.size == 1 or seen & shared != 0 { return inner }
      items.sort_by(item => item.labels & in_both)
      [Listing { is_all: within.rule is :all_of(_), items, labels: seen }] + inner
    }
  }
}

fn Listing.pairs_off_with(self, other: Listing, in_both: LabelSet) -> Bool {
  @is_all == other.is_all
    and @items.map(item => item.labels & in_both) == other.items.map(item => item.labels & in_both)
}

// Lists that share few labels could be matched in several ways. This keeps two that are matched
// both inside the pair, or both clear of it.
fn Pair.is_alike_to(self, left: Listing, right: Listing) -> Bool {
  (@first.labels & left.labels == 0) == (@second.labels & right.labels == 0)
}

pub fn Pair.labels(self) -> LabelSet { @first.labels | @second.labels }

pub spec fn is_at_odds(pair: Pair, facts: Facts) -> Bool {
  is_met(pair.first.rule, facts) != is_met(pair.second.rule, facts)
}

pub fn Pair.disagrees(self, facts: Facts) -> Bool {
  claim result == is_at_odds(self, facts)

  @first.rule.passes(facts) != @second.rule.passes(facts)
}

// Tries each combination of just the pair's own labels.
pub fn Pair.ever_disagrees(self) -> Bool {
  claim if not result {
    every facts: Facts { not is_at_odds(self, facts) }
  }

  labels = @first.rule.labels() | @second.rule.labels()
  var facts = labels
  while not @disagrees(facts) {
    invariant facts & labels == facts
    invariant every any_facts: Facts {
      if any_facts & labels > facts { not is_at_odds(self, any_facts & labels) }
    }

    if facts == 0 {
      prove every any_facts: Facts { not is_at_odds(self, any_facts) } by {
        // Both halves treat it like the case without other labels, which was tried.
        only_its_labels_matter(@first.rule, labels, any_facts)
        only_its_labels_matter(@second.rule, labels, any_facts)
      }

      return false
    }

    facts = (facts - 1) & labels
  }

  true
}

// A pair can settle the result in both versions, or in just one if there's also a slip around it.
pub type Reach = both_versions | either_version

// True if a case that passes just one version does so because of this pair, while the other pairs
// agree, both in its list and in the lists around it.
pub spec fn is_due_to(pair: Pair, facts: Facts, reach: Reach, all_pairs: [Pair]) -> Bool {
  opaque
  in_first = is_decisive(pair.first.version, pair.first.path, facts)
  in_second = is_decisive(pair.second.version, pair.second.path, facts)
  is_at_odds(pair, facts)
    and (if reach is :both_versions { in_first and in_second } else { in_first or in_second })
    and every other in all_pairs {
      if other.is_beside(pair) { not is_at_odds(other, facts) }
    }
}

spec fn is_decisive(rule: Rule, path: [Int], facts: Facts) -> Bool {
  is_met_with(rule, path, true, facts) != is_met_with(rule, path, false, facts)
}

// The rule's result if the item that `path` leads to is taken to give `answer`.
spec fn is_met_with(rule: Rule, path: [Int], answer: Bool, facts: Facts) -> Bool {
  next = path.first() else return answer
  match rule {
    :condition(_) => is_met(rule, facts)
    :exception(part) => not is_met_with(part, path, answer, facts)
    :all_of(parts) => every at, part in parts {
      if at == next { is_met_with(part, path[1..], answer, facts) } else { is_met(part, facts) }
    }
    :any_of(parts) => any at, part in parts {
      if at == next { is_met_with(part, path[1..], answer, facts) } else { is_met(part, facts) }
    }
  }
}

pub fn Pair.causes(self, facts: Facts, reach: Reach, all_pairs: [Pair]) -> Bool {
  claim result == is_due_to(self, facts, reach, all_pairs)

  if not @disagrees(facts) { return false }
  settles = match reach {
    :both_versions => @first.settles(facts) and @second.settles(facts)
    :either_version => @first.settles(facts) or @second.settles(facts)
  }

  settles and all_pairs.all(other => not (other.is_beside(self) and other.disagrees(facts)))
}

fn Pair.is_beside(self, other: Pair) -> Bool {
  @list_labels & other.labels() != 0 and @labels() & other.labels() == 0
}

// True if the version's result would change with this item's.
fn Item.settles(self, facts: Facts) -> Bool { turns_on(@version, @path, facts) }

fn turns_on(rule: Rule, path: [Int], facts: Facts) -> Bool {
  claim result == is_decisive(rule, path, facts)

  next = path.first() else return true
  match rule {
    :condition(_) => panic("a path only leads through groups")
    :exception(part) => turns_on(part, path, facts)
    :all_of(parts) | :any_of(parts) => {
      for at, part in parts {
        if at != next and part.passes(facts) != (rule is :all_of(_)) { return false }
      }

      turns_on(parts[next], path[1..], facts)
    }
  }
}
