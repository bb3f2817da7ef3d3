# Appeals Ordinance, section 12 · Berufungsordnung, § 12

## English
The tribunal may hear a late appeal if {all: {any: [illness: the appellant was seriously ill],
[notice: the decision was not properly served] or [consent: every other party consents]} and
[year: less than one year has passed], but not if {not: {all: [enforced: the decision has been
enforced] and [harm: a third party would be prejudiced]}}}.

## Deutsch
Sofern {all: {any: nicht {not: [harm: ein Dritter benachteiligt würde]} oder nicht {not: [enforced:
die Entscheidung bereits vollstreckt wurde]}}, kann das Gericht eine verspätete Berufung zulassen,
wenn [year: weniger als ein Jahr vergangen ist] und {any: [consent: alle übrigen Beteiligten
zustimmen], [illness: der Berufungsführer schwer erkrankt war] oder [notice: die Entscheidung nicht
ordnungsgemäß zugestellt wurde]}}.
