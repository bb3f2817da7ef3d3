# Two Languages, One Provision

This command is for people who draft or check legislation in two languages. It finds out whether an
"and", an "or" or an exception reaches further in one version of a provision than in the other.

You mark the conditions in both versions, and give equivalent ones the same label. The command tries
every combination of them, and draws the versions as matching pathways in an SVG picture. If they
disagree, it traces a case that passes one and fails the other.

## An example

This is examples/tenancy.txt. Each `[label: wording]` is a condition. `{all: …}` holds requirements,
`{any: …}` holds alternatives, and `{not: …}` is an exception.

    # Residential Tenancies Act, s. 27

    ## English
    A landlord may end a tenancy if {all: {any: (a) [arrears: the rent is overdue], (b) [damage: the
    tenant has caused damage] or (c) [sublet: the tenant has sublet]}, unless {not: [winter: it would
    end in winter]}}.

    ## Français
    Le locateur peut résilier le bail si {any: a) [arrears: le loyer est en souffrance], b) [damage: le
    locataire a causé des dommages] ou c) {all: [sublet: il a sous-loué], sauf {not: [winter: en
    hiver]}}}.

Build the program and run it, from the top of this project:

    stet build
    tmp/main examples/tenancy.txt -o tmp/tenancy.svg

It prints these findings:

    The versions differ.
    This case passes Français but fails English. Holds: arrears, winter. Doesn't hold: damage, sublet.

In English the exception for winter limits all three grounds, but in French it limits only the last.
So a tenant whose rent is overdue can be put out in winter under the French version alone. A mistake
of this kind is called a *slip*, and a *case* is a choice of which conditions hold.

Open tmp/tenancy.svg in a browser to see it. Required conditions come in sequence, alternatives are
side by side, and a thick line follows the case through each version. One slip can hide another, so
mend what's shown, and run the command again until the versions agree.

## Running it

    tmp/main [FILE] [-o SVG] [--case LABELS]

Without a FILE it reads standard input, and without `-o` it prints the picture. The findings always
go to standard error too. The exit code is 0 if the versions agree, 1 if they differ, and 2 if
there's a problem, such as a mistake in the markup. A provision may have up to 20 different labels.

There are more provisions to try in examples/:

    tmp/main examples/heating-grant.txt -o tmp/grant.svg    # the versions differ in two places
    tmp/main < examples/late-appeal.txt > tmp/appeal.svg    # they're worded differently, and agree

## How far you can trust it

The comparison is proved. Once your markup has been read, the versions are found to agree exactly
when every possible combination gives the same result. All are possible unless you say how the
conditions are related. Each case that's found really passes just one version, and rearranging a
pathway changes neither its meaning nor its wording.

Reading the markup, wording the findings and drawing the picture are, for the most part, only
tested. Nothing checks that your markup says what the words do. [What's proved](#whats-proved) and
[What's only tested](#whats-only-tested) give the details, after the rules that follow.

## Marking up a provision

Put the original text of each version under a `##` heading, and mark it in place. The title is
optional, and a blank line starts a new paragraph.

    # Reduced fare

    ## English
    The fare is reduced for {all: {any: [student: students] and [senior: seniors]} who
    [resident: live in the city]}.

    ## Français
    Le tarif est réduit pour {any: [student: les étudiants] et {all: [senior: les aînés] qui
    [resident: habitent la ville]}}.

Here a student from out of town passes the French version and fails the English one.

| Write | For |
|-|-|
| `[label: wording]` | A condition. Give equivalent conditions the same one-word label |
| `{all: …}` | Conditions or groups that are all required |
| `{any: …}` | Alternatives |
| `{not: …}` | An exception: one condition or group that must not hold. Put it in an `{all: …}` with what it limits |
| `\[ \] \{ \} \# \\` | Those characters themselves |
| `\｛ \｝ \［ \］ \【 \】` | Those characters themselves |

Only the markup has meaning, so the "and" between students and seniors above is just a word. Keep a
label's sense the same everywhere: `unless {not: [jailed: in prison]}` matches
`n'est pas {not: [jailed: en prison]}`. Spell a label the same way each time, though it doesn't
matter how its accents are typed. Labels that differ only in case, such as `a` and `A` or `Maße` and
`Masse`, are refused, since they could mean one condition or two.

**A label can't have a colon,** so cite section 3:1 as `[3.1: …]`. A condition is refused if no space
follows its first colon and it has another `:` or `：`, as in `[3:1: …]`. `[a:x]` and
`[late: 17:00 or later]` are fine.

**The limit is 20 different labels** across both versions, which is 1,048,576 combinations. A label
may be used any number of times, and groups may be nested 100 deep. Conditions are taken to be
independent, unless you say how they're related.

### Headings

Nothing can be marked in a title or a heading. A heading may be indented with spaces or tabs, and
any other indented `#` in a version is a word.

A version's name can't have the invisible characters U+202A to U+202E or U+2066 to U+2069, which
could make a case read the wrong way round. The marks U+200E and U+200F are allowed.

### Brackets from a Chinese keyboard

Markup's brackets and colons are the ASCII ones. In a version's text, a Chinese keyboard's `｛`, `［`
or `【` is refused if one word that could be a label follows it, and then `:` or `：`, with or without
spaces, as in `【senior：年滿65歲】`. Otherwise it's just a word, as in `【已廢除】`. To draw
`【注：已廢除】`, type `\【注：已廢除】`. A title or a heading has no escapes, and is refused if it has a
colon inside any of these brackets. **Other brackets, such as `「 」`, are always words,** so a
condition that's marked with them is left out of the comparison.

## How the pathways are lined up

Read a pathway's steps from top to bottom, and its branches from left to right, finishing each before
the next.

- Take the labels that each version marks exactly once. If any arrangement has those in the same
  order in both pathways, the picture does, whatever other labels are repeated or missing. That's the
  first version's order, if the second can follow it.
- In a list that pairs off (see below), the pairs come in the same order in both pathways, even a
  pair that shares no label.
- Versions that differ only in order are drawn alike.

## Saying how conditions are related

Nobody is over 70 without being over 65. Say so in a Given line, as examples/old-age-allowance.txt
does:

    # Old Age Allowance Act, s. 3
    Given: over70 implies over65

    ## English
    An allowance is payable to a person who {any: (a) [over70: is 70 or older], or
    (b) {all: [over65: is 65 or older] and [lowincome: has a low income]}}.

    ## Français
    L’allocation est versée à la personne {all: [over65: âgée d’au moins 65 ans] qui
    {any: [lowincome: a un faible revenu] ou [over70: a au moins 70 ans]}}.

Without that line, the versions differ for someone who's over 70 but not over 65. With it, the
command exits with 0 and says:

    The versions agree in all 6 possible combinations of 3 conditions, but only because of what's given.
    Relies on: over70 implies over65.

Up to 40 Given lines go after any title and before the first version, and may have blank lines
between them. Inside a version, such a line is only words.

| Write | For |
|-|-|
| `Given: a implies b` | Whenever a holds, b does |
| `Given: a means b or c` | a holds just when any of the others does |
| `Given: a means b and c` | a holds just when all of the others do |
| `Given: at most one of a, b` | No two hold together |
| `Given: exactly one of a, b` | One holds, and no more |

Each list has two labels or more, and any label can be named, even `or`. Spacing is free within the
line. A combination, or a case, is *possible* if it keeps every Given line.

- The versions are only called *equivalent* if every combination gives the same result, possible or
  not. They *differ* if a possible one doesn't, and only possible cases are shown.
- Otherwise they agree because of what's given, so **double-check each "Relies on" line.** To find
  those, each Given line is dropped, from the last to the first, if the versions agree without it.
- If there are Given lines and no possible case passes a version, a warning says so, as in
  `No possible case passes English.` That catches "citizens and permanent residents" marked as all
  required.
- The picture has these findings too, and lists every Given line above the versions' text.

A Given line is refused if it's in none of these forms, mixes `and` with `or`, names a label twice,
or names one that neither version marks. Capitals must agree, as in markup. So is the first line
that, with those above it, leaves some condition unable to hold or unable to fail, since lines that
contradict each other would make any two versions agree.

## Trying a case of your own

`--case` lists the conditions that hold, with commas between them. No other condition holds, so in
`--case ""` none does. Order doesn't matter, nor do spaces around a label. Accents may be typed
either way, but capitals must agree.

    tmp/main examples/tenancy.txt --case damage,winter -o tmp/tenancy.svg

The findings get one more line, before the cases that the program finds. The verdict, the exit code
and the other lines stay as they are.

    The versions differ.
    Your case passes Français but fails English. Holds: damage, winter. Doesn't hold: arrears, sublet.
    This case passes Français but fails English. Holds: arrears, winter. Doesn't hold: damage, sublet.

The picture traces your case first. If the versions treat it alike, the line begins `Your case passes
both versions.` or `Your case fails both versions.`, and the picture only has that line, above the
pathways.

No trace is drawn twice, so a case that would repeat your case's thick lines is given in words, below
the traced ones. If that leaves a pair (see below) with no traced case, the picture also traces the
simplest of that pair's cases that has new thick lines, if it has any.

These are refused, with exit code 2 and no picture:

- A label that neither version marks, or that's listed twice.
- An empty item, as in `a,,b` or `a,`.
- A second `--case`.
- A case that breaks a Given line. **List implied conditions too:** with `Given: over70 implies
  over65`, write `--case over70,over65`.

## Saving the picture

`-o` only replaces an ordinary file if it's empty or begins with `<svg`, so it can't destroy a
provision. Any other is refused and left as it is. `-o` may also name a new file, a device or a pipe.

## Which cases are traced

Here a case is always a possible one, and an implied condition counts among those that hold.

A list *pairs off* if both versions join it in the same way, and its items match one to one, in any
order, with each pair using labels found nowhere else. It may be at any depth, or in an exception.
Lists that share few labels or none can be matched in ways that exclude each other, and then only
the one that begins first in the first version pairs off.

Each pair that disagrees gets the case with the fewest conditions holding that passes just one
version because of that pair, while the other pairs agree, in its list and in the lists around it.
It gets one in each direction that has such a case. An inner pair's case also serves the pairs
around it. If Given lines only let a pair disagree when another does too, it has no case of its own,
and is treated like a slip that doesn't pair off.

Rarely, all of a pair's cases would draw the same thick lines as one that's already traced. Its case
is then given in words, after the traced ones, in a line that begins "A slip in". That line is left
out if a case that's already given is due to this pair too.

Slips that don't pair off have one rule. The cases that aren't stopped by a slip that a pair has
already shown are taken simplest first, and one is traced if a condition stops it that stopped none
before it. **Such slips can't always be told apart.** Two may share a case, even inside one pair,
one may get several, and **one may be in no case at all**. "(a and b) or (c and d)" against the flat
list "a or b or c or d" traces only a and b. So mend what's shown, and run the command again until
the versions agree.

A version that alone passes some case always gets a traced one, and no trace is drawn twice.

## What's proved

The proofs cover the comparison itself, for every provision. Reading the provision, wording the
findings and drawing the picture are only tested, apart from the three steps of reading at the end
of this section. It isn't proved that a run finishes.

The verdict:

- The versions are found to agree exactly when every possible combination of conditions gives the
  same result. They're found equivalent exactly when every combination does.
- The "Relies on" lines are among your Given lines. They're enough to make the versions agree, and
  none can be spared. Which are chosen where there's a choice, their order, and the count of
  possible combinations are only tested.
- If there are Given lines, a version gets the "No possible case" warning exactly when no possible
  case passes it.

The pathways:

- After rearranging, each pathway lets through exactly the cases that its version does.
- It has the same wordings under the same labels, each as many times as it was marked.

The cases that the program finds:

- Each is possible, and passes just the version that it names, whether it's traced or given in words.
- If some possible case passes only one version, that version gets such a case traced.
- No two traced cases take the same routes through both pathways.
- If some possible case passes only one version because of a pair, then so does a traced case, for
  the same version. If all such cases would repeat a traced case's routes, one may be given in words
  instead.

Your own case:

- What each version is found to give it is what that version really gives it.
- It's possible, and it's traced, first, exactly when the versions treat it differently.
- It changes neither whether the versions agree nor which cases are found. Each of those is still
  traced, or is given in words if it takes the same routes as yours.
- The four rules above for the program's cases still hold with yours among them.

These rules take the routes and the pairs on trust. Working out a case's routes, finding the pairs,
and telling which other pairs have to agree for a case to be due to one, are only tested.

Three steps of reading:

- Two labels are matched as one condition only if they're spelled the same, however their accents
  were typed. That such labels are always matched is only tested, as is picking them out of the text.
- If Given lines leave a condition unable to hold or unable to fail, that's always noticed, no later
  than the first line that does it. The refusal itself, and that sound lines are accepted, are only
  tested.
- A `--case` list that's accepted keeps every Given line. Once it's split into items, just the
  conditions that they name are taken to hold. Splitting it, handing the case on to the comparison,
  and that a good list is accepted are only tested.

## What's only tested

These are tested on generated provisions of up to 20 labels:

- Reading the markup, with escapes and odd spacing, and refusing a mistake with its line.
- Finding the lists that pair off, and that each pair's case is its own, and its simplest.
- The three rules for lining up the pathways. That the first version's order is kept is tested on
  smaller ones, against a plain model that lists every arrangement.
- The picture, read back from its SVG and its style sheet. Each box has its own version's wording,
  with its spaces, and is dashed and says "MUST NOT HOLD" just if it's an exception. The lines
  connect as the rule does, the thick ones get through just the version that's passed, and the green
  and red agree with the case.
- The verdict's words, and that a traced case's "Holds:" and "Doesn't hold:" line agrees with its
  boxes, both in the picture and on standard error.

Smaller generated provisions test the rule for slips that don't pair off, against a plain model.
They also test that a condition is counted or refused wherever it's marked, in ASCII or in a Chinese
keyboard's brackets, that a label with punctuation is read whole or refused, and that `-o` only
replaces a picture or an empty file. The exit codes, the limits, the warnings, the "A slip in" line
and refusing labels that differ only in case or names with invisible characters are tested on fixed
provisions. That `«` and `»` stay with their words is tested on fixed phrases, at many widths.

With Given lines, generated provisions of up to 10 labels test the picture's verdict, warnings, list
of lines and cases. Those of 5 labels test the choice of cases and of "Relies on" lines against
plain models. Reading Given lines, and refusing them, is tested on fixed ones.

With `--case`, generated provisions of up to 10 labels test the wording of your case, its boxes, that
the findings get just that line, and that the picture loses no case and repeats no thick lines. The
exit code, the refusals and which other case a pair gets are tested on fixed ones.

No test renders the picture. Text widths are estimated for Arial or Liberation Sans, so another font
may fit less well.

## Finding your way in the code

A run goes through the modules in src/ in this order. NOTES.md has the rules that a change has to
keep, and `stet prove --thorough` and `stet test --thorough --scripts` check it.

| Job | Modules |
|-|-|
| Reading the command line, and guarding `-o` | main, out_file |
| Reading the provision and `--case` | provision, heading, given_lines, syntax, own_case |
| Saying what versions and Given lines mean | rule, given |
| Finding the pairs, and lining up the pathways | pairing, pathway, order, arrange |
| Choosing the cases | matchup, trace, selection, own_trace |
| Reaching the verdict, and gathering all that was found | verdict, comparison |
| Wording the findings, and drawing the picture | report, picture, panel, layout, typeset, canvas |
