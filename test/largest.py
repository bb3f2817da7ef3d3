#!/usr/bin/env python3
"""Runs the built program on provisions at its limits, and reads each picture as XML."""
import os
import subprocess
import xml.etree.ElementTree as xml

LABELS = [f"[c{n}: condition <{n}> & so on]" for n in range(20)]


def group(kind, *parts):
    return "{" + kind + ": " + " ".join(parts) + "}"


def check(first, second, exit_code, cases, givens=(), own=None):
    text = "".join(f"Given: {line}\n" for line in givens) + f"## A\n{first}\n## B\n{second}\n"
    options = [] if own is None else ["--case", ",".join(f"c{n}" for n in own)]
    run = subprocess.run([os.environ["PROGRAM"], *options], input=text.encode(), capture_output=True, timeout=50)
    assert run.returncode == exit_code, run.stderr
    classes = [element.get("class", "") for element in xml.fromstring(run.stdout).iter()]
    assert classes.count("pathway passes") == classes.count("pathway fails") == cases, run.stderr
    assert classes.count("gate") == max(1, cases) * text.count("[")
    return run.stderr.decode()


# All 1,048,576 combinations agree.
check(group("all", *LABELS), group("all", *reversed(LABELS)), 0, 0)

# All but two of them differ.
check(group("all", *LABELS), group("any", *LABELS), 1, 2)

# The groups of the last six labels cross, so the search for a shared order meets many dead ends.
pairs = [group("all", LABELS[n], LABELS[n + 1]) for n in (14, 16, 18)]
threes = [group("all", *LABELS[n::2]) for n in (14, 15)]
check(group("any", *LABELS[:14], *pairs), group("any", *LABELS[:14], *threes), 1, 4)

# The same, with the other labels repeated, so that they're placed around those six.
check(group("any", *LABELS[:14], *LABELS[:14], *pairs), group("any", *LABELS[:14], *threes), 1, 4)

# Each of ten paragraphs has the same slip.
tight = [group("all", *LABELS[n:n + 2]) for n in range(0, 20, 2)]
loose = [group("any", *LABELS[n:n + 2]) for n in range(0, 20, 2)]
findings = check(group("any", *tight), group("any", *loose), 1, 10)
assert all(f"passes B but fails A. Holds: c{n}." in findings for n in range(0, 20, 2)), findings

# Lists pair off 18 deep, around one slip.
tight, loose = tight[0], loose[0]
for n in range(2, 20):
    tight, loose = (group("any" if n % 2 else "all", inner, LABELS[n]) for inner in (tight, loose))
check(tight, loose, 1, 1)

# Groups are nested as deep as they may be, and use each label several times.
deep = LABELS[0]
for depth in range(100):
    deep = group("all" if depth % 2 else "any", deep, LABELS[depth % 20])
check(deep, deep, 0, 0)

# Forty lines, of which the first 19 are needed to make c0 imply c19.
chain = [f"c{n} implies c{n + 1}" for n in range(19)]
shortcuts = [f"c{n} implies c{min(n + gap, 19)}" for gap in (2, 3) for n in range(19)][:21]
anything = group("any", *LABELS, group("not", LABELS[0]))
findings = check(group("any", LABELS[19], group("not", LABELS[0])), anything, 0, 0, chain + shortcuts)
assert "agree in all 21 possible combinations of 20 conditions" in findings, findings
assert [line for line in findings.splitlines() if "Relies" in line] == [f"Relies on: {line}." for line in chain]

# Forty long lines that leave half of the combinations possible.
meaning = ["c0 means " + " and ".join(f"c{n}" for n in range(1, 20))] * 40
findings = check(LABELS[0], group("all", *LABELS[1:]), 0, 0, meaning)
assert "agree in all 524,288 possible" in findings and findings.count("Relies on") == 1, findings
check(group("all", *LABELS), group("any", *LABELS), 1, 2, meaning)

# The drafter's case lists every label, or has new thick lines, or has those of a case that was found.
every, some = group("all", *LABELS), group("any", *LABELS)
assert "Your case passes both versions." in check(every, some, 1, 2, meaning, own=range(20))
check(every, some, 1, 3, own=range(2, 20))
check(every, some, 1, 2, own=range(1, 20))
check(every, some, 1, 2, meaning, own=[1, 19])

# It has the thick lines of the first of ten paragraphs' cases, but has the slip in all ten. So that
# paragraph gets another case.
tight, loose = ([group(kind, *LABELS[n:n + 2]) for n in range(0, 20, 2)] for kind in ("all", "any"))
findings = check(group("all", *tight), group("all", *loose), 1, 11, own=range(0, 20, 2))
assert findings.count("This case") == 10, findings
