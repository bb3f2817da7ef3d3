# Reviews

## 2027-01-09, after `--case` was added

**No bug was found.**

### What was tried
All of it went through the built program.

- 130,000 random provisions of up to 9 labels, against a separate model. About a third had Given
  lines, and each that was accepted was also run with up to five `--case` lists. The model checked
  the verdict, the exit code, "Relies on", the refusals and each pair's cases. It followed the wires
  in each SVG, and looked for repeated thick lines.
- 3,000 provisions whose versions differ only in order. Each pair of pathways was drawn alike.
- 20,000 damaged copies of provisions, three examples cut short at every character, and 20,000 odd
  wordings read back after wrapping. None gave a panic, broken XML or changed wording.
- Text that resembles markup, XML or a heading, a provision given twice, labels in many scripts or
  named like a Given line's own words, CRLF, a byte order mark, and going past each limit.
- Odd arguments to `--case` and `-o`, a full or closed output, and the picture piped back in.
- 1,000 random provisions of up to 20 labels, which each took under 1 s. The slowest that was built
  by hand took 5 s, with 3,600 boxes and 40 Given lines.
- One picture in Chromium, with Arabic, Hebrew, German, Cyrillic, Georgian and Inuktitut.

### For the owner to decide
README.md or NOTES.md allows each of these, but they could hurt a user. The worst is first.

1. **A typing slip in wide brackets can give "equivalent", with exit 0 and no warning.** Here the
   Chinese version has an exception that lacks its colon, and it's read as a requirement:

       ## English
       {all: [adult: is an adult] and [paid: was paid]}
       ## 中文
       {all: [adult: 成年] ｛not [paid: 已獲付款]｝}

   A condition is also left out if its label isn't one that's allowed, as in `【low income：低收入】`
   or `【b(1)：…】`, or if an invisible direction mark follows the bracket. In ASCII brackets, such
   slips are refused. Rule 12 in NOTES.md reads as if these would be too. `「not：[b: …]」` and
   `(not: [b: …])` lose their exception in the same way. Should any of these get a warning?
2. **A provision that's piped through a filter can be lost.** `sed 's/$/\r/' p.txt | tmp/main -o p.txt`
   replaces p.txt with the picture, and doesn't say so. Should `-o` refuse to replace a file that's
   neither empty nor an SVG?
3. **A Given line just below a heading is ignored without a warning.** Move the one in
   examples/old-age-allowance.txt under `## English`, and the versions "differ" for someone who's
   over 70 but not over 65. The picture still shows the line, as part of the English text. Should
   that be refused, or get a warning?
4. **A slip may be in no case, and the output doesn't say that there may be more.** "(a and b) or
   (c and d)" against "a or b or c or d" traces a and b, and nothing for c or d. A drafter who mends
   those and doesn't run it again keeps the second slip. Should the findings say to run it again?

One smaller thing may puzzle a reader. With examples/tenancy.txt and `--case arrears,winter`, the
picture traces that case, and then says of the very same case that it "isn't drawn". A line that
begins "A slip in" can do the same.
