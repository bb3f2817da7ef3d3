# Notes

## Open questions
- The spec traces a case "wherever the two structures disagree", which may mean one case or one for
  each place. The program shows each place: every condition that helps to stop some case in just
  one version does so in a traced case. Cases in which fewer conditions hold are chosen first. One
  slip can give more than one case. Structures that differ but always agree get no case.
- The spec asks for a stated limit, and gives no number. It's 20 different labels across both
  versions. A provision with more is refused, and isn't drawn.
- Conditions are taken to be independent. If one implies another ("over 70" and "over 65"), a
  traced case may be one that can't occur in life.

## Rules that must always hold
1. The versions are called equivalent only if every combination of conditions gives the same result.
2. A traced case passes exactly one version, and it's the one that the picture names.
3. A drawn pathway lets through exactly the cases that its version does, however it was rearranged.
4. Every condition is drawn once for each time that it's marked, in the drafter's own words.
5. Versions that differ only in the order of their branches are drawn alike.
6. Markup that's unclear or over the limit is refused with its line, and never guessed at.
7. No two cases draw the same thick lines in both pathways.

## Other rules
- Labels, and the versions' names, are compared without regard to case or to how an accent was
  typed. A label is shown as it was first spelled. It may have letters, digits, `-`, `_` and `.`.
- A label that only one version has is named in a warning, and is compared like any other.
- Runs of spaces and line breaks in wording become one space. No-break spaces are kept. A control
  character is refused, since SVG can't hold it.
- An exception with several conditions is drawn as the ways to escape it: "unless a and b" is "not
  a" beside "not b".
- Either version may be reordered, and steps in a sequence move as well as alternatives. The first
  version's order is preferred. The full text above the pathways is never reordered.
- A traced case takes the first branch that lets it through. If none does, it's stopped in each.
- Wording that's mostly in a right-to-left script is set right to left. The program's own words
  are in English.
- A provision that's refused writes no picture, and `-o` may not name the input file.
