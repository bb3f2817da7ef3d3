// All that's found out about a provision. The report and the picture are both made from this.
import ./arrange
import ./given { is_possible }
import ./matchup { Difference, Matchup, Pathways, Side, is_real, look_alike, passes_only, traces }
import ./own_trace { gave_way }
import ./pairing
import ./pathway { Pathway, drawn, lets_through }
import ./provision { Provision }
import ./rule { Facts, Rule, is_met, written }
import ./selection { Selection, shows_pairs }
import ./verdict { Verdict, agree_under, are_just_enough, passes_none }

// The drafter's own case, and what each version gives it.
pub data OwnCase { facts: Facts, passes_first: Bool, passes_second: Bool }

// It's none if the versions treat the case alike.
pub fn OwnCase.difference(self) -> Difference? {
  claim (result is none) == (@passes_first == @passes_second)
  claim if result is some(case) {
    case.facts == @facts and (case.passed == :first) == @passes_first
  }

  if @passes_first == @passes_second { return none }
  Difference { passed: if @passes_first { :first } else { :second }, facts: @facts }
}

pub type Comparison {
  pub readonly provision: Provision,
  pub readonly pathways: Pathways,
  pub readonly verdict: Verdict,
  pub readonly first_is_ruled_out: Bool,
  pub readonly second_is_ruled_out: Bool,
  pub readonly own_case: OwnCase?,
  pub readonly found: Selection,     // the program's own cases, which the findings give
  pub readonly pictured: Selection,  // the same, once room has been made for the drafter's case
}
  // Rearranging changed neither version's meaning or wording.
  claim stands_for(@pathways.0, @provision.first.rule)
    and stands_for(@pathways.1, @provision.second.rule)

  // The versions are said to agree exactly when every possible combination gives the same result,
  // and just then there's no case to trace.
  claim (@verdict is not :differ)
    == agree_under(@provision.givens, @provision.first.rule, @provision.second.rule)
  claim @found.traced.is_empty() == (@verdict is not :differ)

  // They're called equivalent exactly when every combination does, possible or not.
  claim (@verdict is :equivalent) == every facts: Facts {
    is_met(@provision.first.rule, facts) == is_met(@provision.second.rule, facts)
  }

  // The lines that it relies on were given, and are just enough.
  claim if @verdict is :agree_as_given(agreement) {
    are_just_enough(agreement.relies_on, @provision.first.rule, @provision.second.rule)
      and every line in agreement.relies_on { @provision.givens.has(line) }
  }

  // A version is ruled out exactly when there are Given lines, and no possible case passes it.
  claim @first_is_ruled_out
    == (not @provision.givens.is_empty() and passes_none(@provision.first.rule, @provision.givens))
  claim @second_is_ruled_out
    == (not @provision.givens.is_empty() and passes_none(@provision.second.rule, @provision.givens))

  // A traced case is possible.
  claim every case in @found.traced { is_possible(@provision.givens, case.facts) }

  // A traced case gets through the pathway that it names, and not through the other.
  claim every case in @found.traced {
    lets_through(@pathways.0, case.facts) == (case.passed == :first)
      and lets_through(@pathways.1, case.facts) == (case.passed == :second)
  }

  // A case that's only given in words is also possible, and passes just the version that it names.
  claim every undrawn in @found.undrawn { is_real(undrawn.case, @provision) }

  // A version that alone passes some possible case gets a traced one.
  claim every side: Side {
    every facts: Facts {
      if passes_only(side, @provision, facts) { @found.traced.any(case => case.passed == side) }
    }
  }

  // The drafter's case is possible, and what's said of it is what each version gives it.
  claim if @own_case is some(own) {
    is_possible(@provision.givens, own.facts)
      and own.passes_first == is_met(@provision.first.rule, own.facts)
      and own.passes_second == is_met(@provision.second.rule, own.facts)
  }

  // If the versions treat it differently it's traced first. If not, just the usual cases are.
  claim if @own_case is some(own) and own.passes_first != own.passes_second {
    @pictured.traced.first()?.facts == own.facts
  } else {
    @pictured == @found
  }

  // It hides no case that was found, and whatever is traced with it is possible, and gets through
  // just the pathway that it names.
  claim every case in @found.traced {
    @pictured.traced.has(case) or gave_way(case, @found, @pictured)
  }

  claim @pictured.undrawn == @found.undrawn
    or any case in @found.traced { gave_way(case, @found, @pictured) }
  claim every case in @pictured.traced {
    is_possible(@provision.givens, case.facts)
      and lets_through(@pathways.0, case.facts) == (case.passed == :first)
      and lets_through(@pathways.1, case.facts) == (case.passed == :second)
  }

pub fn Comparison.agrees(self) -> Bool { @verdict is not :differ }

spec fn stands_for(pathway: Pathway, rule: Rule) -> Bool {
  is_permutation(drawn(pathway), written(rule))
    and every facts: Facts { lets_through(pathway, facts) == is_met(rule, facts) }
}

spec fn take_different_routes(pathways: Pathways, cases: [Difference]) -> Bool {
  every at, case in cases {
    every earlier in cases[..at] {
      if traces(pathways, case.facts) returns routes {
        if traces(pathways, earlier.facts) returns earlier_routes { routes != earlier_routes }
      }
    }
  }
}

pub fn Comparison.of(provision: Provision, own_facts: Facts? = none) -> Comparison {
  proved require if own_facts is some(facts) { is_possible(provision.givens, facts) }
  claim result.provision == provision
  claim result.own_case?.facts == own_facts

  // The drafter's case has no part in which cases are found.
  claim if pairing.pairs(provision.first.rule, provision.second.rule) returns pairs {
    matchup = Matchup { provision, pairs, pathways: result.pathways }
    if selection.choose(matchup) returns found { result.found == found }
  }

  // No two cases take the same routes through both pathways, with or without the drafter's case.
  claim take_different_routes(result.pathways, result.found.traced)
  claim take_different_routes(result.pathways, result.pictured.traced)

  // Only a case that takes the routes of the drafter's gives way to it.
  claim result.pictured.undrawn == result.found.undrawn or any case in result.found.traced {
    gave_way(case, result.found, result.pictured)
      and own_facts is some(facts)
      and look_alike(result.pathways, case.facts, facts)
  }

  // No pair that changes the result is passed over, with or without the drafter's case.
  claim if pairing.pairs(provision.first.rule, provision.second.rule) returns pairs {
    matchup = Matchup { provision, pairs, pathways: result.pathways }
    shows_pairs(result.found, matchup) and shows_pairs(result.pictured, matchup)
  }

  (first_rule, second_rule) = (provision.first.rule, provision.second.rule)
  pairs = pairing.pairs(first_rule, second_rule)
  pathways = arrange.to_match(pathway.of_rule(first_rule), pathway.of_rule(second_rule), pairs)
  matchup = Matchup { provision, pairs, pathways }
  found = selection.choose(matchup)
  own_case = own_facts.map(facts => OwnCase {
    facts,
    passes_first: first_rule.passes(facts),
    passes_second: second_rule.passes(facts),
  })

  pictured = match own_case?.difference() {
    some(own) => own_trace.led_by(own, found, matchup)
    none => found
  }

  prove shows_pairs(pictured, matchup)

  Comparison {
    provision,
    pathways,
    verdict: if found.traced.is_empty() {
      verdict.of_agreeing(first_rule, second_rule, provision.givens)
    } else {
      :differ
    },
    first_is_ruled_out: verdict.is_ruled_out(first_rule, provision.givens),
    second_is_ruled_out: verdict.is_ruled_out(second_rule, provision.givens),
    own_case,
    found,
    pictured,
  }
}
