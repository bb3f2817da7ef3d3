// The findings in words.
import ./comparison { Comparison, OwnCase }
import ./matchup { Difference }
import ./provision { Provision }
import ./rule { Facts, Label, LabelSet, holds }
import ./selection { Undrawn }

pub fn verdict(comparison: Comparison) -> Text {
  count = comparison.provision.labels.size
  conditions = count.with_noun("condition", "conditions")
  combinations = Int(2).pow(count).with_commas()
  match comparison.verdict {
    :differ => "The versions differ."
    :equivalent => "The versions are equivalent: all {combinations} combinations of {conditions} give the same result."
    :agree_as_given(agreement) =>
      "The versions agree in all {agreement.possible.with_commas()} possible combinations of "
        + "{conditions}, but only because of what's given."
  }
}

pub fn reliances(comparison: Comparison) -> List<Text> {
  :agree_as_given(agreement) = comparison.verdict else return []
  agreement.relies_on.map(line => "Relies on: {line.wording(comparison.provision.labels)}.")
}

pub fn outcome(provision: Provision, difference: Difference) -> Text {
  "This case {passes_and_fails(provision, difference)}"
}

pub fn own_outcome(provision: Provision, own: OwnCase) -> Text {
  match own.difference() {
    some(difference) => "Your case {passes_and_fails(provision, difference)}"
    none => "Your case {if own.passes_first { "passes" } else { "fails" }} both versions"
  }
}

pub fn own_finding(provision: Provision, own: OwnCase) -> Text {
  "{own_outcome(provision, own)}. {facts(provision, own.facts)}"
}

pub fn undrawn_outcome(provision: Provision, undrawn: Undrawn) -> Text {
  why = "isn't drawn because its thick lines would repeat"
  match undrawn.reason {
    :repeats_own_case => "{outcome(provision, undrawn.case)}, and {why} your case's"
    :slip(labels) => "A slip in {names_of(provision, labels).join(", ")} also gives a case that "
      + "{passes_and_fails(provision, undrawn.case)}, which {why} another's"
  }
}

// They're in the order that they were first marked.
fn names_of(provision: Provision, labels: LabelSet) -> List<Str> {
  var names = List<Str>()
  for label, name in provision.labels {
    if holds(labels, Label(label)) { names.push(name) }
  }

  names
}

fn passes_and_fails(provision: Provision, difference: Difference) -> Text {
  (passed, failed) = match difference.passed {
    :first => (provision.first.name[..], provision.second.name[..])
    :second => (provision.second.name[..], provision.first.name[..])
  }

  "passes {passed} but fails {failed}"
}

// Says of every label whether it holds, as in "Holds: a, c. Doesn't hold: b."
pub fn facts(provision: Provision, case: Facts) -> Text {
  (holding, others) = (names_of(provision, case), names_of(provision, ~case))
  var sentences = List<Text>()
  if not holding.is_empty() { sentences.push("Holds: {holding.join(", ")}.") }
  if not others.is_empty() { sentences.push("Doesn't hold: {others.join(", ")}.") }
  sentences.join(" ")
}

pub fn warnings(comparison: Comparison) -> List<Text> {
  provision = comparison.provision
  var lines = unmatched_labels(provision)
  if comparison.first_is_ruled_out {
    lines.push("No possible case passes {provision.first.name}.")
  }

  if comparison.second_is_ruled_out {
    lines.push("No possible case passes {provision.second.name}.")
  }

  lines
}

// A label that's in just one version is either a missing condition or a typing mistake.
fn unmatched_labels(provision: Provision) -> List<Text> {
  var lines = List<Text>()
  for (version, other) in [
    (provision.first, provision.second),
    (provision.second, provision.first),
  ] {
    names = names_of(provision, ~other.rule.labels())
    if not names.is_empty() {
      lines.push("Marked only in {version.name}: {names.join(", ")}.")
    }
  }

  lines
}

pub fn summary(comparison: Comparison) -> Text {
  provision = comparison.provision
  cases = comparison.found.traced.map(
    found => "{outcome(provision, found)}. {facts(provision, found.facts)}"
  )
  undrawn = comparison.found.undrawn.map(found => {
    "{undrawn_outcome(provision, found)}. {facts(provision, found.case.facts)}"
  })

  var lines = [verdict(comparison)] + reliances(comparison) + warnings(comparison)
  if comparison.own_case is some(own) { lines.push(own_finding(provision, own)) }
  (lines + cases + undrawn).join("\n")
}
