# Notes

## Open questions
- Where two matches of lists exclude each other, should the one with shared labels pair off? Today
  the one that begins first in the first version does, and only its pairs are lined up. In
  "(p or q) and (x or a or b)" against "y or a or (b and (r or s))", that's p, q with r, s, so x isn't
  drawn opposite y. It was left, since the other choice would change which cases are found.

## Rules that must always hold
A combination of conditions, or a case, is *possible* if it keeps every Given line.

1. The versions are said to agree exactly when every possible combination gives the same result.
   They're called equivalent only if every combination does, possible or not.
2. A case that's traced or given in words is possible. It passes exactly one version, and that's the
   one that the picture names. Only the drafter's own case may pass both or neither, and then it
   isn't traced.
3. A drawn pathway lets through exactly the cases that its version does, however it was rearranged.
4. Every condition is drawn once for each time that it's marked, in the drafter's own words.
5. Versions that differ only in the order of their branches are drawn alike.
6. Markup that's unclear or over the limit is refused with its line, and never guessed at.
7. No two cases draw the same thick lines in both pathways.
8. Each paired item whose disagreement can change the result by itself, in a possible case, has a
   traced case of its own. If all of those cases would repeat a trace, and so break rule 7, its case
   is given in words.
9. A version that alone passes some possible case gets a traced one.
10. `-o` never destroys a provision, however the input arrived.
11. Two labels are one condition only if they're spelled the same, however their accents were typed.
12. A condition or group that's marked with `[ ] { }` is counted or refused with its line, and never
    passed over. In a version's text, `｛`, `［` or `【` is refused with its line if one word that could
    be a label follows it, and then `:` or `：`. Otherwise it's only a word, even if it was meant as
    markup.
13. Wrapping never changes the wording.
14. The "Relies on" lines are enough to make the versions agree, and none can be spared.
15. Given lines are refused if they leave a condition unable to hold or unable to fail.
16. What's said of the drafter's own case is what each version really gives it.
17. A drafter's case that's accepted changes neither the verdict nor the exit code, and hides no
    disagreement that's reported without it.
18. If the labels that each version marks exactly once can be drawn in the same order, they are.
19. In a list that pairs off, the pairs are drawn in the same order in both pathways.

## Other rules
- Cases that pass the first version are listed first, and then by how few conditions hold. In a tie,
  the case that does without the later label comes first, going by where each label is first marked.
- Lists pair off as they're marked, and not as they're drawn, so a flat list isn't regrouped to
  match the other version's. A group of one item isn't a list. Items that share no label with the
  other version pair off in the order that they're written.
- A pair that settles the result in only one version still gets a case, as when "x and the list"
  stands against "x or the list". A case that it settles in both versions is preferred.
- If a pair's simplest case would repeat another pair's trace, it gets the next simplest. If all
  of them would, its simplest is given in words, unless it also causes a case that's already given.
- If a pair's case gives way to the drafter's, and no traced case is due to that pair, it gets its
  next simplest too. That's traced after all the others, and isn't in the findings.
- If a provision is all one paired list, and its slips only change the result together, it gets just
  the simplest case in each direction.
- A label may have letters, digits, `-`, `_` and `.`, and is shown as it was first marked. Two that
  differ only in case are refused, with both spellings and the line where the second first appears.
  Case is Unicode's default, so Turkish `ı` and `I` are two labels, as are `i` and `İ`.
- After a label's colon, a tab, a line break or any of Unicode's spaces counts as a space, but a
  zero-width character doesn't. With only one colon, `[3:1 text]` has the label `3`.
- The versions' names are compared without regard to case or to how an accent was typed.
- A label that only one version has is named in a warning, and is compared like any other.
- Given lines don't change how lists pair off, the order of labels or branches, or the "Marked only
  in" warnings.
- A Given line's own words are in English, with just the capitals shown in README.md, and its colon
  and commas are the ASCII ones. It has no full stop, since that would be part of its last label.
- A Given line is shown with one space between words, and none before a colon or a comma.
- Of several mistakes, one in a Given line's form or a label that it names twice is reported first,
  then one in a version, then a label that isn't marked, and then a condition that's unable to hold
  or to fail. That condition is one of the line's own, if any of them is.
- The findings come in this order: the verdict, "Relies on", "Marked only in", "No possible case
  passes", the drafter's case, and the cases that were found. A warning doesn't change the exit code,
  and is given with any verdict.
- A `--case` of nothing but spaces lists no labels. The argument after `--case` is always its list,
  since a label may begin with `-`.
- A mistake in the provision is reported before one in the list of `--case`. There the first bad item
  is reported, and then the first Given line that the case breaks.
- A line that has only markup on it isn't blank, so it starts no paragraph.
- A title or a heading is taken as it's typed, with no escapes. It's refused if `:` or `：` comes
  between an opening bracket and the next bracket, since that looks like markup. The brackets are
  `[ ] { } ｛ ｝ ［ ］ 【 】`. It's also refused if its last one is followed by a word and a colon that
  run on to a later line, and `｝`, `］` or `】` comes anywhere after that.
- Runs of spaces and line breaks in wording become one space. No-break spaces are kept. A control
  character is refused, since SVG can't hold it.
- Wherever text is wrapped, a `«` with any kind of space after it stays with the next word, and a `»`
  with one before it stays with the word before. If together they're too wide for a line, they're
  split like a long word. Marks that touch their word, as in German `»Wohnsitz«` or `»Ja.«`, aren't
  tied to the words outside them. The `«` in `l’« eau »` is French.
- An exception with several conditions is drawn as the ways to escape it: "unless a and b" is "not
  a" beside "not b".
- Either version may be reordered, and steps in a sequence move as well as alternatives. The first
  version's order is preferred, but a box whose label is repeated may move toward that label's first
  use. The full text above the pathways is never reordered.
- A branch or a step with only labels that the first version lacks is usually drawn last in its
  group, unless it's in a pair.
- A traced case takes the first branch that lets it through. If none does, it's stopped in each.
- Wording that's mostly in a right-to-left script is set right to left. The program's own words
  are in English.
- A provision that's refused writes no picture. If the file after `-o` has just the text that was
  read, the refusal says that it's the provision, and comes before any mistake in it. Any other file
  that can't be replaced is named, after any mistake in the provision or in `--case`.
- `-o /dev/stdout` or `-o /dev/stderr` adds to that stream, even if it's redirected to a file.
