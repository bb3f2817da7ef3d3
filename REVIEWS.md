# Reviews

## 2027-01-09, after `--case` was added

**No bug was found.**

### What was tried
All of it went through the built program.

- 130,000 random provisions of up to 9 labels, against a separate model. About a third had Given
  lines, and each that was accepted was also run with up to five `--case` lists. The model checked
  the verdict, the exit code, "Relies on", the refusals and each pair's cases. It followed the wires
  in each SVG, and looked for repeated thick lines.
- 3,000 provisions whose versions differ only in order. Each pair of pathways was drawn alike.
- 20,000 damaged copies of provisions, three examples cut short at every character, and 20,000 odd
  wordings read back after wrapping. None gave a panic, broken XML or changed wording.
- Text that resembles markup, XML or a heading, a provision given twice, labels in many scripts or
  named like a Given line's own words, CRLF, a byte order mark, and going past each limit.
- Odd arguments to `--case` and `-o`, a full or closed output, and the picture piped back in.
- 1,000 random provisions of up to 20 labels, which each took under 1 s. The slowest that was built
  by hand took 5 s, with 3,600 boxes and 40 Given lines.
- One picture in Chromium, with Arabic, Hebrew, German, Cyrillic, Georgian and Inuktitut.

### For the owner to decide
README.md or NOTES.md allows each of these, but they could hurt a user. The worst is first.

1. **A typing slip in wide brackets can give "equivalent", with exit 0 and no warning.** Here the
   Chinese version has an exception that lacks its colon, and it's read as a requirement:

       ## English
       {all: [adult: is an adult] and [paid: was paid]}
       ## 中文
       {all: [adult: 成年] ｛not [paid: 已獲付款]｝}

   A condition is also left out if its label isn't one that's allowed, as in `【low income：低收入】`
   or `【b(1)：…】`, or if an invisible direction mark follows the bracket. In ASCII brackets, such
   slips are refused. Rule 12 in NOTES.md reads as if these would be too. `「not：[b: …]」` and
   `(not: [b: …])` lose their exception in the same way. Should any of these get a warning?
2. **A provision that's piped through a filter can be lost.** `sed 's/$/\r/' p.txt | tmp/main -o p.txt`
   replaces p.txt with the picture, and doesn't say so. Should `-o` refuse to replace a file that's
   neither empty nor an SVG?
3. **A Given line just below a heading is ignored without a warning.** Move the one in
   examples/old-age-allowance.txt under `## English`, and the versions "differ" for someone who's
   over 70 but not over 65. The picture still shows the line, as part of the English text. Should
   that be refused, or get a warning?
4. **A slip may be in no case, and the output doesn't say that there may be more.** "(a and b) or
   (c and d)" against "a or b or c or d" traces a and b, and nothing for c or d. A drafter who mends
   those and doesn't run it again keeps the second slip. Should the findings say to run it again?

One smaller thing may puzzle a reader. With examples/tenancy.txt and `--case arrears,winter`, the
picture traces that case, and then says of the very same case that it "isn't drawn". A line that
begins "A slip in" can do the same.

## 2027-01-09, a second review

**Two bugs were found, both in the picture.** The verdict and the exit code are right in each.

### Bugs

1. **Versions that are written in the same order are drawn in different orders,** if a label is
   repeated and one paragraph lacks it.

       ## English
       A grant is payable to {any: (a) {all: [resident: a resident] who [senior: is 65 or older]},
       (b) {all: [resident: a resident] who [disabled: has a disability]}, or
       (c) {all: [resident: a resident] who [veteran: is a veteran]}}.
       ## Français
       L’aide est versée {any: a) {all: [resident: au résident] [senior: âgé d’au moins 65 ans]},
       b) [disabled: à la personne handicapée] ou
       c) {all: [resident: au résident] [veteran: ancien combattant]}}.

   *The right answer:* both pathways have their branches in one order, such as senior, disabled,
   veteran. SPEC.md says that they're reordered "so that the versions correspond", and here they
   correspond as they're written.

   *What it did:* English is drawn as senior, disabled, veteran, and Français as senior, **veteran,
   disabled**. So (b) stands opposite c), and (c) opposite b), though (c) and c) are the same. The
   picture's legend still says that any reordering is so that the versions correspond.

   It's common. With three to six such paragraphs, it happened whenever the one that lacks
   `resident` wasn't the last, which is 14 of 18 provisions. It also happens with a repeated
   exception, and where English has `resident` just once, before the list. README.md says that
   finding a shared order is tested only where no label is repeated, but neither it nor NOTES.md
   says that an order which already matches may be broken.

2. **An invisible character in a version's name can make a case's heading read the wrong way round.**
   It takes a right-to-left embedding or isolate (U+202B or U+2067) that isn't closed, as pasted text
   may have, so it's rare. Here one comes before the Arabic name:

       printf '## עברית\n{all: [a: x] [b: y]}\n## \342\200\253العربية\n[a: x]\n' | tmp/main > p.svg

   *The right answer:* the heading shows that the case passes the Arabic version and fails the Hebrew
   one, or else the name is refused. By rule 2 in NOTES.md, the version that's passed is "the one
   that the picture names".

   *What it did:* in Chromium the heading reads "This case passes *(Hebrew)* but fails *(Arabic)*",
   above pathways that show the opposite. There's no warning, though standard error has the names in
   the right order, with the character as `\xe2\x80\xab`. With `## English` as the first version, the
   heading reads "This case passes but fails English *(Arabic)*". It's right if the embedding is
   closed, or if the name has just the mark U+200F.

### For the owner to decide
The four questions of the first review still stand. These are new, and the worse is first.

1. **Labels with a colon in them become one condition, which can give "equivalent" with exit 0 and no
   warning.** Finnish and Swedish drafters cite a chapter and section as 3:1.

       ## Suomi
       {all: [3:1: asuu Suomessa] ja [3:2: on täyttänyt 65 vuotta]}
       ## Svenska
       {any: [3:1: bor i Finland] eller [3:2: har fyllt 65 år]}

   Each label is read as `3`, and the rest as wording. The only hint in the findings is "all 2
   combinations of 1 condition". NOTES.md allows no colon in a label, but README.md only asks for
   "one word". Should this be refused as unclear, by rule 6?
2. **A label that only one version has can shift the branches that match.** "x or a or b" against
   "y or a or b", as when a label is mistyped, is drawn as x, a, b against a, b, y. So no branch
   stands opposite its match, though the "Marked only in" warnings do name x and y. Should such a
   branch keep its place?

### What was tried
All of it went through the built program, and nothing else was found.

- The order of the drawn branches where the versions differ, with repeated and unmatched labels.
- 20,000 random provisions of up to 13 labels, with boxes of mixed heights. No box overlapped another
  or left its card, and no wire crossed a box. The cases were real and in the order that NOTES.md
  gives. Each provision was also run with its versions swapped, and with up to two of its found
  cases as `--case`.
- 200 pictures in Chromium, in nine scripts, with each line of text measured. None overflowed its
  box or card. There's still no font here for Chinese, Thai or the Indic scripts.
- Right-to-left names and labels in the program's own sentences, with and without direction marks.
- About 70 commands with odd files and arguments: other spellings of the provision's path for `-o`,
  dangling and looping links, names that aren't UTF-8, a save cut short, eight saves at once, closed
  streams, UTF-16 and lines that end in just CR. `-o` never replaced the provision.
- A search for slow provisions, which kept changing the slowest so far, with up to 20 labels and 40
  boxes a version. The slowest of about 4,800 took 1.5 s. Wordings of up to 2 MB took under 1 s.
