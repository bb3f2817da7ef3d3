import ./samples { leaf, outline }

test "an exception is drawn as the ways to escape it" {
  expect outline(of_rule(:exception(:all_of([leaf(0), leaf(1)])))) == "(-0 | -1)"
  expect outline(of_rule(:exception(:any_of([leaf(0), leaf(1)])))) == "(-0 & -1)"
}

test "an exception to an exception is a way through" {
  expect outline(of_rule(:exception(:all_of([leaf(0), :exception(leaf(1))])))) == "(-0 | 1)"
}

test "groups that add nothing are merged" {
  nested: Rule = :all_of([leaf(0), :any_of([:all_of([leaf(1), leaf(2)])])])
  expect outline(of_rule(nested)) == "(0 & 1 & 2)"
  expect outline(of_rule(:any_of([leaf(0), :exception(nested)]))) == "(0 | -0 | -1 | -2)"
}
