// These tests run the real main on a simulated machine.
import sim
import server/scenarios { CommandResult, read_file, read_file_bytes, run_command, write_file }
import ./drafter
import ./viewer

const grant: Str = embed "../examples/heating-grant.txt"
const appeal: Str = embed "../examples/late-appeal.txt"
const allowance: Str = embed "../examples/old-age-allowance.txt"
const tenancy: Str = embed "../examples/tenancy.txt"

const grant_summary = """
  The versions differ.
  This case passes Français but fails English. Holds: disability. Doesn't hold: resident, senior, subsidy.
  This case passes Français but fails English. Holds: resident, senior, subsidy. Doesn't hold: disability.

  """

fn with_tool(scene: fn()) {
  scenarios.run(main, autostart: false, files: [("grant", grant), ("appeal", appeal)], scene)
}

fn bilingual(english: Str, french: Str, givens: Str = "") -> Text {
  "{givens}\n## English\n{english}\n## Français\n{french}\n"
}

data Answer { exit_code: Int, findings: List<Text> }

// Runs the tool on a provision that it accepts, and has it save the picture as p.svg.
fn answer_to(text: Str, options: Str = "") -> Answer {
  result = run_command("{options} -o p.svg", input: text)
  findings = result.stderr.lines().map(line => Text(line))
  expect result.stdout == ""
  expect result.exit_code
    == if findings.any(line => line.starts_with("This case ")) { 1 } else { 0 }
  Answer { exit_code: result.exit_code, findings }
}

// The findings after the verdict and any unmatched labels.
fn Answer.cases(self) -> List<Text> {
  @findings[1..].filter(line => not line.starts_with("Marked only"))
}

fn saved_page() -> viewer.Element {
  viewer.view(read_file("p.svg") else panic("a picture was saved")).page
}

fn refused(message: Str) -> CommandResult {
  CommandResult { exit_code: 2, stderr: "provision: {message}\n" }
}

// A provision that's refused prints nothing and saves no picture. Returns what's said of it.
fn refusal_of(text: Str) -> Text {
  write_file("p.txt", text)
  result = run_command("p.txt -o p.svg")
  expect result.exit_code == 2 and result.stdout == ""
  expect read_file("p.svg") is none
  result.stderr.trim_prefix("provision: ").trim_end()
}

// --- The verdict and the command line ---

test "the tenancy in README.md gives the findings that it shows" with scenarios {
  with_tool(() => {
    expect answer_to(tenancy).findings == [
      "The versions differ.",
      "This case passes Français but fails English. Holds: arrears, winter. Doesn't hold: damage, sublet.",
    ]
  })
}

test "versions that differ exit with 1, and equivalent ones with 0" with scenarios {
  with_tool(() => {
    expect run_command("appeal -o a.svg") == CommandResult {
      stderr: "The versions are equivalent: all 64 combinations of 6 conditions give the same result.\n",
    }

    expect run_command("grant -o g.svg") == CommandResult { exit_code: 1, stderr: grant_summary }
  })
}

test "a case is given for each direction, and unmatched labels are named" with scenarios {
  with_tool(() => {
    result = run_command("", input: "## A\n[adult: x]\n## B\n[adlut: y]")
    expect result.exit_code == 1
    expect result.stderr.lines() == [
      "The versions differ.",
      "Marked only in A: adult.",
      "Marked only in B: adlut.",
      "This case passes A but fails B. Holds: adult. Doesn't hold: adlut.",
      "This case passes B but fails A. Holds: adlut. Doesn't hold: adult.",
    ]
  })
}

test "the picture is printed, or saved with -o" with scenarios {
  with_tool(() => {
    printed = run_command("grant").stdout
    expect printed.starts_with("<svg ") and printed.ends_with("</svg>\n")
    expect run_command("grant --out g.svg").stdout == ""
    expect read_file("g.svg") == printed
  })
}

test "the help explains --case, and only -o may be repeated" with scenarios {
  with_tool(() => {
    help = run_command("--help")
    expect help.exit_code == 0 and help.stderr == ""
    expect help.stdout.lines().has(
      `  --case LABELS  try a case of your own, in which just these hold, as in damage,winter ("" for none)`
    )

    expect run_command("appeal -o a.svg -o b.svg --case ''").exit_code == 0
    expect read_file("a.svg") is none and read_file("b.svg") is not none
  })
}

// --- Markup that's accepted ---

test "a provision may have a byte order mark and CR LF" with scenarios {
  with_tool(() => {
    lines = [
      "\u{feff}## English",
      `{all: [late: A late appeal] is heard unless {not: {all: [notified: notice was given] and [able: the appellant could act]}}}.`,
      "## Français",
      `{all: [late: L’appel tardif] est entendu si {any: l’appelant ne {not: [able: pouvait agir]} ou n’a pas {not: [notified: été avisé]}}}.`,
    ]

    expect run_command("-o p.svg", input: lines.join("\r\n") + "\r\n") == CommandResult {
      stderr: "The versions are equivalent: all 8 combinations of 3 conditions give the same result.\n",
    }
  })
}

test "both headings may be indented" with scenarios {
  with_tool(() => {
    text = "  ## English\n  [resident: lives in building\n  #3]\n"
      + " \t## Français\n  [resident: habite l’immeuble 3]\n"
    expect run_command("-o p.svg", input: text) == CommandResult {
      stderr: "The versions are equivalent: all 2 combinations of 1 condition give the same result.\n",
    }
  })
}

test "a label is the same however its accents were typed" with scenarios {
  with_tool(() => {
    text = bilingual(
      "\{all: [\u{e2}g\u{e9}: is 65] and [resident: lives here]}",
      "\{all: [resident: réside ici] et [a\u{302}ge\u{301}: a 65 ans]}",
    )
    expect answer_to(text).cases().is_empty()
    expect (read_file("p.svg") else "").contains("all 4 combinations of 2 conditions")
  })
}

test "wording may have colons, and may touch its label's colon if it has none" with scenarios {
  with_tool(() => {
    text = bilingual(
      `{all:[3.1:is filed] [late: 17:00 or later: see the schedule]}`,
      "\{all: [late\u{a0}:\u{a0}à 17:00 ou après] [3.1:est déposé]}",
    )
    expect answer_to(text).cases().is_empty()
    expect (read_file("p.svg") else "").contains("all 4 combinations of 2 conditions")
  })
}

test "wide brackets are words if they're escaped, or don't look like markup" with scenarios {
  with_tool(() => {
    text = """
      # 津貼條例［1990］
      ## English
      \{all: [resident: lives here] and [senior: is 65]}
      ## 中文
      \{all: (a) [resident: 居於本地]；(b)【已廢除】；(c) \\【注：已廢除】；及 (d) [senior: 年滿65歲\\［注：按周歲計\\］]}
      """
    result = run_command("", input: text)
    expect result.exit_code == 0 and result.stderr.contains("all 4 combinations of 2 conditions")
    page = viewer.view(result.stdout).page
    expect page.lines("title") == ["津貼條例［1990］"]
    expect page.lines("prose").join("").contains("(b)【已廢除】；(c) 【注：已廢除】；")
    expect page.lines("wording").join("").contains("年滿65歲［注：按周歲計］")
  })
}

// --- Which cases are given ---

test "a condition that the thick lines never reach gives no second case" with scenarios {
  with_tool(() => {
    damage = `{all: [damage: there is damage] not {not: [repaired: repaired]}}`
    text = bilingual(
      "\{any: \{all: [landlord: moves in] [goodfaith: in good faith]}, or {damage}}",
      "\{any: [landlord: emménage], ou {damage}}",
    )
    expect answer_to(text).cases() == [
      "This case passes Français but fails English. Holds: landlord. Doesn't hold: goodfaith, damage, repaired.",
    ]
  })
}

const en_a: Str = `{all: [senior: is 65] and [resident: lives here]}`
const en_b: Str = `{all: [student: studies] and [parent: has a child]}`
const fr_a: Str = `{any: [senior: a 65 ans] ou [resident: réside ici]}`
const fr_b: Str = `{any: [student: étudie] ou [parent: a un enfant]}`

test "each paragraph that disagrees gets one case" with scenarios {
  with_tool(() => {
    text = bilingual("\{any: (a) {en_a}; or (b) {en_b}}", "\{any: a) {fr_a}; b) {fr_b}}")
    expect answer_to(text).cases() == [
      "This case passes Français but fails English. Holds: senior. Doesn't hold: resident, student, parent.",
      "This case passes Français but fails English. Holds: student. Doesn't hold: senior, resident, parent.",
    ]
  })
}

test "in a paragraph's case, the other required paragraphs are met" with scenarios {
  with_tool(() => {
    text = bilingual("\{all: {en_a} and {en_b}}", "\{all: {fr_a} et {fr_b}}")
    expect answer_to(text).cases() == [
      "This case passes Français but fails English. Holds: senior, resident, student. Doesn't hold: parent.",
      "This case passes Français but fails English. Holds: senior, student, parent. Doesn't hold: resident.",
    ]
  })
}

test "paragraphs pair off in any order, and inside another list" with scenarios {
  with_tool(() => {
    en_c = `{all: [veteran: is a veteran] and [wounded: was wounded]}`
    french = `{any: [veteran: est ancien combattant] ou [senior: a 65 ans] ou [student: étudie]}`
    text = bilingual(
      "\{all: [applied: has applied] and \{any: {en_a} or {en_b} or {en_c}}}",
      "\{all: {french} et [applied: a fait une demande]}",
    )
    expect answer_to(text).cases().map(case => Text(case.cut_text(" Doesn't").0)) == [
      "This case passes Français but fails English. Holds: applied, senior.",
      "This case passes Français but fails English. Holds: applied, student.",
      "This case passes Français but fails English. Holds: applied, veteran.",
    ]
  })
}

test "paragraphs pair off inside an exception" with scenarios {
  with_tool(() => {
    text = bilingual(
      "\{all: [applied: has applied] and unless \{not: \{all: {en_a} and {en_b}}}}",
      "\{all: [applied: a fait une demande] et sauf \{not: \{all: {fr_b} et {fr_a}}}}",
    )
    expect answer_to(text).cases() == [
      "This case passes English but fails Français. Holds: applied, senior, resident, student. Doesn't hold: parent.",
      "This case passes English but fails Français. Holds: applied, senior, student, parent. Doesn't hold: resident.",
    ]
  })
}

test "a paragraph whose slip can't change the result gets no case" with scenarios {
  with_tool(() => {
    anyone = `{any: [applied: has applied] or unless {not: [applied: has applied]}}`
    text = bilingual("\{any: {en_a} or {anyone}}", "\{any: {fr_a} ou {anyone}}")
    expect answer_to(text).cases().is_empty()
  })
}

test "of two matches of lists that exclude each other, the one that begins first pairs off"
    with scenarios {
  with_tool(() => {
    text = bilingual(
      `{all: {any: [citizen: a citizen] or [resident: a resident]} who is `
        + `{any: [student: a student], [senior: a senior] or [veteran: a veteran]}}`,
      `{any: [pupil: un élève], [senior: un aîné] ou {all: [veteran: un ancien combattant] `
        + `{any: [wounded: blessé] ou [retired: retraité]}}}`,
    )
    expect answer_to(text).cases() == [
      "This case passes English but fails Français. Holds: citizen, veteran. Doesn't hold: resident, student, senior, pupil, wounded, retired.",
      "This case passes English but fails Français. Holds: resident, veteran. Doesn't hold: citizen, student, senior, pupil, wounded, retired.",
      "This case passes English but fails Français. Holds: citizen, student, wounded. Doesn't hold: resident, senior, veteran, pupil, retired.",
      "This case passes Français but fails English. Holds: senior. Doesn't hold: citizen, resident, student, veteran, pupil, wounded, retired.",
      "This case passes Français but fails English. Holds: pupil. Doesn't hold: citizen, resident, student, senior, veteran, wounded, retired.",
      "This case passes Français but fails English. Holds: veteran, wounded. Doesn't hold: citizen, resident, student, senior, pupil, retired.",
      "This case passes Français but fails English. Holds: veteran, retired. Doesn't hold: citizen, resident, student, senior, pupil, wounded.",
    ]
  })
}

const not_drawn: Str = "which isn't drawn because its thick lines would repeat another's"

test "a slip that the thick lines never reach is given in words" with scenarios {
  with_tool(() => {
    text = bilingual(
      `{all: {not: [x: x]} {all: [a: a] [c: c]}}`,
      `{all: [x: x] {all: {all: [a: a] [b: b]} {all: [c: c] [d: d]}} [y: y]}`,
    )
    expect answer_to(text).cases() == [
      "This case passes English but fails Français. Holds: a, c, d. Doesn't hold: x, b, y.",
      "This case passes Français but fails English. Holds: x, a, c, b, d, y.",
      "A slip in c, d also gives a case that passes English but fails Français, {not_drawn}. Holds: a, c, b. Doesn't hold: x, d, y.",
    ]

    page = saved_page()
    expect page.lines("undrawn")[0]
      .starts_with("A slip in c, d also gives a case that passes English but fails Français")
    expect page.lines("facts").last() == "Holds: a, c, b. Doesn't hold: x, d, y."
  })
}

test "a slip that would repeat another list's thick lines is given in words" with scenarios {
  with_tool(() => {
    text = bilingual(
      `{all: {all: [a: a] [b: b]} {all: [c: c] [d: d]}}`,
      `{any: {all: [a: a] {not: [b: b]}} {all: {all: [c: c] {not: [d: d]}} [y: y] [y: y]}}`,
    )
    expect answer_to(text).cases().filter(line => line.contains("passes English")) == [
      "This case passes English but fails Français. Holds: a, b, c, d. Doesn't hold: y.",
      "A slip in d also gives a case that passes English but fails Français, {not_drawn}. Holds: a, b, c, d, y.",
    ]
  })
}

test "a case in words is the same in the picture as in the findings" with scenarios {
  with_tool(() => {
    text = bilingual(
      `{all: unless {not: [exempt: is exempt]}, {all: [resident: lives here] and [student: studies]}}`,
      `{all: [exempt: est exempté], {all: {all: [resident: réside ici] et [adult: est majeur]} et `
        + `{all: [student: étudie] et [fulltime: à temps plein]}} et [applied: a fait une demande]}`,
    )
    Answer { exit_code, findings } = answer_to(text)

    slip = "A slip in student, fulltime also gives a case that passes English but fails Français, {not_drawn}"
    facts = "Holds: resident, student, adult. Doesn't hold: exempt, fulltime, applied."
    expect exit_code == 1 and findings.last() == "{slip}. {facts}"
    page = saved_page()
    expect page.lines("undrawn").join(" ") == slip and page.lines("facts").last() == facts
  })
}

test "slips in two lists share a case that's the only one for both" with scenarios {
  with_tool(() => {
    text = bilingual(
      `{all: {all: [a: a] [b: b]} {all: [c: c] [d: d]}}`,
      `{any: {all: [a: a] {not: [b: b]}} {all: [c: c] {not: [d: d]}}}`,
    )
    expect answer_to(text).cases() == [
      "This case passes English but fails Français. Holds: a, b, c, d.",
      "This case passes Français but fails English. Holds: a, b, c. Doesn't hold: d.",
      "This case passes Français but fails English. Holds: a, c, d. Doesn't hold: b.",
    ]
  })
}

// --- Given lines ---

const en_bands: Str = `{any: [over70: is 70], or {all: [over65: is 65] and [lowincome: is poor]}}`

const fr_bands: Str =
  `{all: [over65: a 65 ans] et {any: [lowincome: est pauvre] ou [over70: a 70 ans]}}`

test "versions that only differ in cases that aren't possible agree" with scenarios {
  with_tool(() => {
    expect answer_to(bilingual(en_bands, fr_bands)).exit_code == 1
    text = bilingual(en_bands, fr_bands, "# Allowance\nGiven: over70 implies over65\n")
    expect answer_to(text) == Answer {
      exit_code: 0,
      findings: [
        "The versions agree in all 6 possible combinations of 3 conditions, but only because of what's given.",
        "Relies on: over70 implies over65.",
      ],
    }

    expect saved_page().all("traced").is_empty()
  })
}

test "the old age allowance in README.md relies on its Given line" with scenarios {
  with_tool(() => {
    expect run_command("-o p.svg", input: allowance) == CommandResult {
      stderr: "The versions agree in all 6 possible combinations of 3 conditions, "
        + "but only because of what's given.\nRelies on: over70 implies over65.\n",
    }
  })
}

test "only the Given lines that are needed are relied on" with scenarios {
  with_tool(() => {
    givens = """
      Given: at most one of married, partner
      Given: spouse means married or partner

      Given :  exactly one of adult,   minor
      """
    text = bilingual(
      `{all: [spouse: is the member’s spouse] and [adult: is an adult]}`,
      `{all: {any: [married: est l’époux] ou [partner: le conjoint]}, sauf {not: [minor: mineur]}}`,
      givens,
    )
    Answer { exit_code, findings } = answer_to(text)

    expect exit_code == 0
    expect findings == [
      "The versions agree in all 6 possible combinations of 5 conditions, but only because of what's given.",
      "Relies on: spouse means married or partner.",
      "Relies on: exactly one of adult, minor.",
      "Marked only in English: spouse, adult.",
      "Marked only in Français: married, partner, minor.",
    ]

    page = saved_page()
    expect page.lines("good") == findings[..1] and page.lines("reliance") == findings[1..3]
  })
}

test "versions that agree without what's given are equivalent, in every combination"
    with scenarios {
  with_tool(() => {
    text = bilingual(
      `{any: [qualified: is qualified], or {all: [licensed: is licensed] and [insured: is insured]}}`,
      `{any: {all: [insured: est assuré] et [licensed: a un permis]}, ou [qualified: est qualifié]}`,
      "Given: qualified means licensed and insured",
    )
    expect answer_to(text) == Answer {
      exit_code: 0,
      findings: [
        "The versions are equivalent: all 8 combinations of 3 conditions give the same result.",
      ],
    }
  })
}

test "an implied condition is among those that hold" with scenarios {
  with_tool(() => {
    text = bilingual(
      `{all: [resident: lives here] {any: {all: [over65: is 65] [lowincome: is poor]} [over70: is 70]}}`,
      `{any: [over70: a 70 ans] {all: [over65: a 65 ans] [lowincome: est pauvre] [resident: réside ici]}}`,
      "Given: over70 implies over65",
    )
    expect answer_to(text) == Answer {
      exit_code: 1,
      findings: [
        "The versions differ.",
        "This case passes Français but fails English. Holds: over65, over70. Doesn't hold: resident, lowincome.",
      ],
    }
  })
}

test "each paragraph gets its simplest possible case" with scenarios {
  with_tool(() => {
    text = bilingual(
      `{any: {all: [over70: is 70] [resident: lives here]} {all: [over65: is 65] [lowincome: is poor]}}`,
      `{any: {any: [over70: a 70 ans] [resident: réside ici]} {any: [over65: a 65 ans] [lowincome: est pauvre]}}`,
      "Given: over70 implies over65",
    )
    expect answer_to(text) == Answer {
      exit_code: 1,
      findings: [
        "The versions differ.",
        "This case passes Français but fails English. Holds: resident. Doesn't hold: over70, over65, lowincome.",
        "This case passes Français but fails English. Holds: over65. Doesn't hold: over70, resident, lowincome.",
      ],
    }
  })
}

test "a case that's given in words keeps the Given lines" with scenarios {
  with_tool(() => {
    text = bilingual(
      `{all: {not: [x: x]} {all: [a: a] [c: c]}}`,
      `{all: [x: x] {all: {all: [a: a] [b: b]} {all: [c: c] [d: d]}} [y: y]}`,
      "Given: b implies y",
    )
    findings = answer_to(text).findings

    expect findings.filter(line => line.starts_with("A slip in")) == [
      "A slip in c, d also gives a case that passes English but fails Français, {not_drawn}. Holds: a, c, b, y. Doesn't hold: x, d.",
    ]
  })
}

const both_statuses: Str = `{all: [citizen: citizens] and [permanent: permanent residents]}`
const either_status: Str = `{any: [citizen: le citoyen] ou [permanent: le résident permanent]}`
const one_status: Str = "Given: at most one of citizen, permanent"

test "a version that no possible case passes is named, after any unmatched labels" with scenarios {
  with_tool(() => {
    text = bilingual(both_statuses, "\{all: {either_status} [adult: majeur]}", one_status)
    Answer { exit_code, findings } = answer_to(text)
    expect exit_code == 1
    expect findings[..3] == [
      "The versions differ.",
      "Marked only in Français: adult.",
      "No possible case passes English.",
    ]

    expect findings[3..].all(line => line.starts_with("This case passes Français"))
    expect saved_page().lines("warning") == findings[1..3]
    expect answer_to(bilingual(both_statuses, either_status, one_status)).findings[1]
      == "No possible case passes English."
    expect answer_to(bilingual(either_status, both_statuses, one_status)).findings[1]
      == "No possible case passes Français."
  })
}

test "the warning that no case passes comes with any verdict, but only with Given lines"
    with scenarios {
  with_tool(() => {
    nobody = "\{all: {both_statuses} \{not: [citizen: x]}}"
    warnings: List<Text> = ["No possible case passes English.", "No possible case passes Français."]
    Answer { exit_code, findings } = answer_to(bilingual(nobody, both_statuses, one_status))
    expect exit_code == 0 and findings[1] == "Relies on: at most one of citizen, permanent."
    expect findings[2..] == warnings
    text = bilingual(nobody, nobody, "Given: citizen implies permanent")
    expect answer_to(text).findings[1..] == warnings
    expect answer_to(bilingual(nobody, nobody)).findings[1..] == []
  })
}

// --- The drafter's own case ---

test "the drafter's case comes before those that are found" with scenarios {
  with_tool(() => {
    found = "This case passes Français but fails English. Holds: arrears, winter. Doesn't hold: damage, sublet."
    expect answer_to(tenancy, "--case 'damage,winter'") == Answer {
      exit_code: 1,
      findings: [
        "The versions differ.",
        "Your case passes Français but fails English. Holds: damage, winter. Doesn't hold: arrears, sublet.",
        found,
      ],
    }

    expect answer_to(tenancy, "--case 'sublet'") == Answer {
      exit_code: 1,
      findings: [
        "The versions differ.",
        "Your case passes both versions. Holds: sublet. Doesn't hold: arrears, damage, winter.",
        found,
      ],
    }
  })
}

test "the drafter's case comes after the warnings, with its labels as they were marked"
    with scenarios {
  with_tool(() => {
    fare = """
      ## English
      The fare is reduced for \{all: [card: a cardholder] who is \{any: \{all: \{any: [étudiant: a student]
      or [aîné: a senior]} and [resident: lives here]}, or [veteran: a veteran]}}.
      ## Français
      Le tarif est réduit pour \{all: [card: le titulaire d’une carte] qui est \{any: [étudiant: étudiant]
      ou [aîné: aîné]}}.
      """
    expect answer_to(fare, "--case ' ai\u{302}ne\u{301} , card'") == Answer {
      exit_code: 1,
      findings: [
        "The versions differ.",
        "Marked only in English: resident, veteran.",
        "Your case passes Français but fails English. Holds: card, aîné. Doesn't hold: étudiant, resident, veteran.",
        "This case passes English but fails Français. Holds: card, veteran. Doesn't hold: étudiant, aîné, resident.",
        "This case passes Français but fails English. Holds: card, étudiant. Doesn't hold: aîné, resident, veteran.",
      ],
    }
  })
}

test "a case that gives way to the drafter's in the picture is still in the findings"
    with scenarios {
  with_tool(() => {
    expect answer_to(tenancy, "--case 'arrears,damage,winter'") == Answer {
      exit_code: 1,
      findings: [
        "The versions differ.",
        "Your case passes Français but fails English. Holds: arrears, damage, winter. Doesn't hold: sublet.",
        "This case passes Français but fails English. Holds: arrears, winter. Doesn't hold: damage, sublet.",
      ],
    }

    page = saved_page()
    expect page.lines("case") == ["Your case passes Français but fails English"]
    expect page.lines("undrawn")[0].starts_with("This case passes Français but fails English, and")
  })
}

test "versions that agree still exit with 0, whatever they give the drafter's case" with scenarios {
  with_tool(() => {
    reordered = """
      ## English
      \{all: [adult: is an adult] and [resident: lives here]}
      ## Français
      \{all: [resident: réside ici] et [adult: est majeur]}
      """
    expect answer_to(reordered, "--case ''") == Answer {
      exit_code: 0,
      findings: [
        "The versions are equivalent: all 4 combinations of 2 conditions give the same result.",
        "Your case fails both versions. Doesn't hold: adult, resident.",
      ],
    }

    expect answer_to(allowance, "--case 'over65,over70'") == Answer {
      exit_code: 0,
      findings: [
        "The versions agree in all 6 possible combinations of 3 conditions, but only because of what's given.",
        "Relies on: over70 implies over65.",
        "Your case passes both versions. Holds: over70, over65. Doesn't hold: lowincome.",
      ],
    }
  })
}

test "the drafter's case may begin with a dash, as a label may" with scenarios {
  with_tool(() => {
    expect answer_to("## A\n[-o: x]\n## B\n[-o: y]", "--case '-o'").findings[1]
      == "Your case passes both versions. Holds: -o."
  })
}

// --- Refusing a provision or a case ---

test "input that can't be used exits with 2" with scenarios {
  with_tool(() => {
    write_file("latin1", [u8(0xe9)])
    expect run_command("latin1") == refused("the provision isn't UTF-8 text")
    expect run_command("x") == refused("\"x\": no such file or folder")
    expect run_command("", input: "## A\né [a: x")
      == refused("line 2, column 3: this condition has no closing ]")
  })
}

test "labels that differ only in case are refused" with scenarios {
  with_tool(() => {
    in_one_version = """
      ## English
      \{all: (a) [a: lives here] and (A) [A: is 65]}
      ## Français
      \{any: a) [a: réside ici] ou (A) [A: a 65 ans]}
      """
    expect refusal_of(in_one_version)
      == `line 2, column 36: the labels "a" and "A" differ only in case. `
        + "Spell them alike if they're one condition, or rename one"

    one_in_each = """
      ## English
      \{all: [Senior: is 65] and [resident: lives here]}
      ## Français
      \{all: [resident: réside ici] et
      [senior: a 65 ans]}
      """
    expect refusal_of(one_in_each).starts_with(`line 5, column 2: the labels "Senior" and "senior"`)
    expect refusal_of("## A\n[Maße: x]\n## B\n[\n  Masse: x]")
      .starts_with(`line 5, column 3: the labels "Maße" and "Masse"`)
  })
}

test "a label with a colon is refused" with scenarios {
  with_tool(() => {
    finnish = """
      ## Suomi
      \{all: [3:1: asuu Suomessa] ja [3:2: on täyttänyt 65 vuotta]}
      ## Svenska
      \{any: [3:1: bor i Finland] eller [3:2: har fyllt 65 år]}
      """
    expect refusal_of(finnish)
      == "line 2, column 7: a label can't have a colon. "
        + "If the second colon is part of the wording, put a space after the first"
  })
}

test "a 21st label is refused, though it's the second version's" with scenarios {
  with_tool(() => {
    twenty = List.filled_by(20, at => "[c{at + 1}: item {at + 1}]").join(" ")
    french = "\{any: [c1: article 1] ou\n[c21: article 21]}"
    expect refusal_of("## English\n\{any: {twenty}}\n## Français\n{french}\n")
      == "line 5, column 1: the limit is 20 different labels, and this is one more"
  })
}

test "a name that could turn a case's heading around is refused" with scenarios {
  with_tool(() => {
    text = "## עברית\n\{all: [adult: בגיר] [resident: תושב]}\n## \u{202b}العربية\n[adult: بالغ]\n"
    expect refusal_of(text)
      == "line 3, column 4: a version's name can't have the invisible character U+202B, "
        + "which could reverse the words around the name"
  })
}

test "markup that's typed with a Chinese keyboard's brackets is refused" with scenarios {
  with_tool(() => {
    exception = """
      ## English
      \{all: [resident: lives here] and [jailed: is in prison]}
      ## 中文
      \{all: [resident: 居於本地]，\u{ff5b}not: [jailed: 正在服刑]\u{ff5d}者除外}
      """
    expect refusal_of(exception)
      == "line 4, column 24: markup can't be typed with \u{ff5b}. "
        + `Type [ ] for a condition or { } for a group, with : for the colon. `
        + "For the bracket itself, type \\\u{ff5b}"

    english = "## English\n[resident: lives here]\n"
    expect refusal_of(english + "## 中文\n\{all: [resident: 居於本地]\n及【 senior ：年滿65歲】}\n")
      .starts_with("line 5, column 2: markup can't be typed with 【.")
    expect refusal_of(english + "## 中文\n[resident: 居於本地［senior：年滿65歲］]\n")
      .starts_with("line 4, column 16: markup can't be typed with ［.")
    expect refusal_of(english + "## 中文 [senior：年滿65歲]\n[resident: 居於本地]\n")
      == "line 3, column 7: a condition or a group can't be marked in a heading"
  })
}

test "Given lines that can't be used are refused" with scenarios {
  with_tool(() => {
    contradiction = """
      # Allowance
      Given: over70 implies over65
      Given: at most one of over65, over70
      Given: over65 implies over70
      """
    versions = "\n## English\n{en_bands}\n## Français\n{fr_bands}\n"
    expect refusal_of(contradiction + versions)
      == `line 3, column 1: with those above it, this Given line leaves "over70" unable to hold`
    expect refusal_of("Given: over70 implies over60" + versions)
      == `line 1, column 1: neither version marks the label "over60"`
  })
}

test "a case that can't be used exits with 2, and gives no picture" with scenarios {
  with_tool(() => {
    out = each("", "-o p.svg")
    expect run_command("--case damage,Winter {out}", input: tenancy)
      == refused(`--case: neither version marks the label "Winter"`)
    expect run_command("--case sublet,damage,sublet {out}", input: tenancy)
      == refused(`--case: the label "sublet" is listed twice`)
    expect run_command("--case damage,,winter {out}", input: tenancy)
      == refused("--case: the list has an empty item")
    expect run_command("--case over70 {out}", input: allowance) == refused(
      `--case: this case isn't possible, since it breaks "Given: over70 implies over65". `
        + "List every condition that holds, even one that's implied"
    )

    twice = run_command("--case damage --case={each("winter", "damage", "")} {out}", input: tenancy)
    expect twice.exit_code == 2 and twice.stdout == ""
    expect twice.stderr.contains("--case: can only be given once")
    expect read_file("p.svg") is none
  })
}

test "a mistake in the provision is reported before one in --case or -o" with scenarios {
  with_tool(() => {
    text = "Given: adult implies over16\n## English\n[adult: is an adult]\n"
      + "## Français\n[adult: est majeur\n"
    write_file("p.txt", text)
    write_file("notes.txt", "Check section 4.\n")
    expect run_command("p.txt --case minor -o notes.txt")
      == refused("line 5, column 1: this condition has no closing ]")
    expect read_file("p.txt") == text and read_file("notes.txt") == "Check section 4.\n"
  })
}

// --- Refusing to replace a file ---

test "a run that's refused replaces no file" with scenarios {
  with_tool(() => {
    expect run_command("grant -o ./grant") == refused("the picture would replace the provision")
    expect run_command("-o grant", input: "no markup").exit_code == 2
    expect read_file("grant") == grant
  })
}

test "a provision on standard input isn't replaced by its picture" with scenarios {
  with_tool(() => {
    result = run_command("-o grant", input: grant)
    expect read_file("grant") == grant
    expect result == refused("the picture would replace the provision")
  })
}

test "-o that names the provision is refused before any mistake in it" with scenarios {
  with_tool(() => {
    text = "## English\n[adult: is an adult\n## Français\n[adult: est majeur]\n"
    write_file("p.txt", text)
    expect run_command("p.txt -o p.txt") == refused("the picture would replace the provision")
    expect read_file("p.txt") == text
  })
}

fn not_replaced(name: Str) -> CommandResult {
  refused(
    "\"{name}\" wasn't replaced, since -o only replaces a file that's empty or begins with <svg"
  )
}

test "-o replaces neither a provision that's piped through a filter nor another one"
    with scenarios {
  with_tool(() => {
    filtered = run_command("-o grant", input: grant.replace("\n", "\r\n"))
    expect read_file("grant") == grant and filtered == not_replaced("grant")
    other = run_command("appeal -o grant")
    expect read_file("grant") == grant and other == not_replaced("grant")
    expect run_command("grant -o g.svg") == CommandResult { exit_code: 1, stderr: grant_summary }
  })
}

type Source = named | standard_input | filtered

// What -o may name. `lookalike` is as long as the provision, and `longer` begins with it.
table Target        | is_replaced: Bool {
  the_provision     | false
  missing           | true
  empty             | true
  old_picture       | true
  start_of_picture  | true
  lookalike         | false
  longer            | false
  another_provision | false
  almost_a_picture  | false
  not_text          | false
}

test "-o only saves over a picture or an empty file, however the provision arrived" (
  seed: u64,
  source: Source,
  target: Target,
) with scenarios {
  text = drafter.any_provision(5, seed).text
  with_tool(() => {
    printed = run_command("", input: text)
    write_file("p", text)
    match target {
      :the_provision | :missing => {}
      :empty => write_file("out", "")
      :old_picture => write_file("out", printed.stdout + "\n")
      :start_of_picture => write_file("out", "<svg")
      :lookalike => write_file("out", text[..text.size - 1] + ".")
      :longer => write_file("out", text + ".")
      :another_provision => write_file("out", "# <svg\n{drafter.any_provision(3, seed).text}")
      :almost_a_picture => write_file("out", sim.one_of([
        "<sv",
        "\n",
        " <svg>",
        "<SVG>",
        "\u{feff}<svg>",
        "<?xml?><svg>",
      ]))
      :not_text => write_file("out", [u8(0xff), 0, 0xe9, 0, 0])
    }

    out = if target == :the_provision { "p" } else { "out" }
    before = read_file_bytes(out)
    result = match source {
      :named => run_command("p -o {out}")
      :standard_input => run_command("-o {out}", input: text)
      :filtered => run_command("-o {out}", input: "\u{feff}{text}")
    }

    expect read_file("p") == text
    if target.is_replaced {
      expect result == CommandResult { ..printed, stdout: "" }
      expect read_file("out") == printed.stdout
    } else {
      expect read_file_bytes(out) == before
      expect result
        == if target == :the_provision and source != :filtered {
          refused("the picture would replace the provision")
        } else {
          not_replaced(out)
        }
    }
  })
}
