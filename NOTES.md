# Notes

## Rules that must always hold
A combination of conditions, or a case, is *possible* if it keeps every Given line.

1. The versions are said to agree exactly when every possible combination gives the same result.
   They're called equivalent only if every combination does, possible or not. If they agree without
   being equivalent, the "Relies on" lines are enough to make them agree, and none can be spared.
2. A case that's traced or given in words is possible. It passes exactly one version, and that's the
   one that the picture names. Only the drafter's own case may pass both or neither, and then it
   isn't traced.
3. No two cases draw the same thick lines in both pathways.
4. A version that alone passes some possible case gets a traced one. So does each paired item whose
   disagreement can change the result by itself, in a possible case. If all of that item's cases
   would repeat a trace, and so break rule 3, its case is given in words.
5. What's said of the drafter's own case is what each version really gives it. Once it's accepted, it
   changes neither the verdict nor the exit code, and hides no disagreement that's reported without
   it.
6. Rearranging and wrapping change neither meaning nor wording. A drawn pathway lets through exactly
   the cases that its version does, and has every condition once for each time that it's marked, in
   the drafter's own words.
7. The pathways are lined up. The labels that each version marks exactly once are drawn in the same
   order if they can be, and the pairs of a list that pairs off always are. Versions that differ only
   in the order of their branches are drawn alike.
8. Markup is never guessed at or passed over. A condition or group that's marked with `[ ] { }` is
   counted, or is refused with its line if it's unclear or over the limit. In a version's text, `｛`,
   `［` or `【` is refused with its line if one word that could be a label follows it, and then `:` or
   `：`. Otherwise it's only a word, even if it was meant as markup.
9. Two labels are one condition only if they're spelled the same, however their accents were typed.
10. Given lines are refused if they leave a condition unable to hold or unable to fail.
11. `-o` never destroys a provision, however the input arrived.

## Other rules

### Reading a provision
- A label may have letters, digits, `-`, `_` and `.`, and is shown as it was first marked. The refusal
  of two that differ only in case has both spellings, and the line where the second first appears.
  Case is Unicode's default, so Turkish `ı` and `I` are two labels, as are `i` and `İ`.
- After a label's colon, a tab, a line break or any of Unicode's spaces counts as a space, but a
  zero-width character doesn't. With only one colon, `[3:1 text]` has the label `3`.
- The versions' names have to differ, without regard to case or to how an accent was typed.
- In a title or a heading, a colon is inside brackets if `:` or `：` comes between an opening bracket
  and the next bracket. The brackets are `[ ] { } ｛ ｝ ［ ］ 【 】`. It's also refused if its last one is
  followed by a word and a colon that run on to a later line, and `｝`, `］` or `】` comes anywhere
  after that.
- A line that has only markup on it isn't blank, so it starts no paragraph.
- Runs of spaces and line breaks in wording become one space. No-break spaces are kept. A control
  character is refused, since SVG can't hold it.
- A Given line's own words are in English, with just the capitals shown in README.md, and its colon
  and commas are the ASCII ones. It has no full stop, since that would be part of its last label.

### Choosing cases
- Lists pair off as they're marked, and not as they're drawn, so a flat list isn't regrouped to
  match the other version's. A group of one item isn't a list. Items that share no label with the
  other version pair off in the order that they're written.
- A pair that settles the result in only one version still gets a case, as when "x and the list"
  stands against "x or the list". A case that it settles in both versions is preferred.
- If a pair's simplest case would repeat another pair's trace, it gets the next simplest. If all of
  them would, it's the simplest that's given in words.
- A case that a pair gets because its own gave way to the drafter's is traced after all the others,
  and isn't in the findings.
- If a provision is all one paired list, and its slips only change the result together, it gets just
  the simplest case in each direction.

### The findings
- They come in this order: the verdict, "Relies on", "Marked only in", "No possible case passes", the
  drafter's case, and the cases that were found. A warning doesn't change the exit code, and is given
  with any verdict.
- Cases that pass the first version are listed first, and then by how few conditions hold. In a tie,
  the case that does without the later label comes first, going by where each label is first marked.
- A label that only one version has is named in a warning, and is compared like any other.
- A Given line is shown with one space between words, and none before a colon or a comma.

### The picture
- An exception with several conditions is drawn as the ways to escape it: "unless a and b" is "not
  a" beside "not b".
- Either version may be reordered, and steps in a sequence move as well as alternatives. The first
  version's order is preferred, but a box whose label is repeated may move toward that label's first
  use. The full text above the pathways is never reordered.
- A branch or a step with only labels that the first version lacks is usually drawn last in its
  group, unless it's in a pair.
- A traced case takes the first branch that lets it through. If none does, it's stopped in each.
- Wherever text is wrapped, a `«` with any kind of space after it stays with the next word, and a `»`
  with one before it stays with the word before. If together they're too wide for a line, they're
  split like a long word. Marks that touch their word, as in German `»Wohnsitz«` or `»Ja.«`, aren't
  tied to the words outside them. The `«` in `l’« eau »` is French.
- Wording that's mostly in a right-to-left script is set right to left. The program's own words
  are in English.

### The command line and refusals
- A `--case` of nothing but spaces lists no labels. The argument after `--case` is always its list,
  since a label may begin with `-`.
- `-o /dev/stdout` or `-o /dev/stderr` adds to that stream, even if it's redirected to a file.
- A run that's refused writes no picture. Of several problems, the first in this list is reported:
  1. The file after `-o` has just the text that was read. The refusal says that it's the provision.
  2. A Given line is in none of the forms, or names a label twice.
  3. A version has a mistake. But a control character is reported before any other mistake in
     the text.
  4. A Given line names a label that isn't marked.
  5. A Given line leaves a condition unable to hold or to fail. The condition that's named is one of
     the line's own, if any of them is.
  6. The list of `--case` has a bad item. The first one is reported.
  7. The case breaks a Given line. The first one is reported.
  8. The file after `-o` is any other that can't be replaced. The refusal names it.
