# Heating Grant Act, section 4 · Loi sur l’aide au chauffage, article 4

## English
A person is entitled to the grant if {all: [resident: the person is ordinarily resident in the
province] and {any: [senior: is 65 years of age or older] or [disability: receives a disability
pension]}, unless {not: [subsidy: the person’s heating is paid for by a public body]}}.

## Français
A droit à l’aide la personne {any: {all: [disability: qui touche une pension d’invalidité], sauf
{not: [subsidy: si son chauffage est payé par un organisme public]},} ou {all: [senior: qui est
âgée d’au moins 65 ans] et [resident: qui réside habituellement dans la province]}}.
