fn facts_of(list: Str, givens: Str = "") -> Facts {
  parse(list, provision.parse("{givens}## A\n\{all: [card: x] [aîné: x]}\n## B\n[s.4: x]"))
}

fn refusal_of(list: Str, givens: Str = "") -> Text {
  _ = facts_of(list, givens) catch Refusal(refusal) { return refusal.message }
  panic("the list was accepted")
}

test "just the listed conditions hold, whatever their order and spacing" {
  expect facts_of("card") == 0b001
  expect facts_of(each("card,s.4", "s.4,card", " s.4\t,\u{a0}card ")) == 0b101
  expect facts_of(each("", " ")) == 0
}

test "accents may be typed either way, but capitals must agree" {
  expect facts_of(each("a\u{ee}n\u{e9}", "ai\u{302}ne\u{301}")) == 0b010
  name = each("Card", "AÎNÉ", "aine", "car", "card s.4")
  expect refusal_of("s.4, {name}") == "neither version marks the label \"{name}\""
}

test "a label that's listed twice is named" {
  expect refusal_of("card,s.4, card") == `the label "card" is listed twice`
  expect refusal_of("ai\u{302}ne\u{301},aîné") == `the label "aîné" is listed twice`
}

test "an empty item is refused" {
  expect refusal_of(each("card,,s.4", "card,", ",card", "card, ", ","))
    == "the list has an empty item"
}

test "a case that isn't possible is refused, with the first Given line that it breaks" {
  givens = "Given: aîné implies card\nGiven: exactly one of card, s.4\n"
  expect facts_of("aîné,card", givens) == 0b011
  expect refusal_of(each("aîné", "aîné,s.4"), givens)
    == `this case isn't possible, since it breaks "Given: aîné implies card". `
      + "List every condition that holds, even one that's implied"
  expect refusal_of(each("", "card,s.4"), givens).contains("Given: exactly one of card, s.4")
}
