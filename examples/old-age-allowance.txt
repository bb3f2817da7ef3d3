# Old Age Allowance Act, s. 3
Given: over70 implies over65

## English
An allowance is payable to a person who {any: (a) [over70: is 70 or older], or
(b) {all: [over65: is 65 or older] and [lowincome: has a low income]}}.

## Français
L’allocation est versée à la personne {all: [over65: âgée d’au moins 65 ans] qui
{any: [lowincome: a un faible revenu] ou [over70: a au moins 70 ans]}}.
