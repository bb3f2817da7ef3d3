# Residential Tenancies Act, s. 27

## English
A landlord may end a tenancy if {all: {any: (a) [arrears: the rent is overdue], (b) [damage: the
tenant has caused damage] or (c) [sublet: the tenant has sublet]}, unless {not: [winter: it would
end in winter]}}.

## Français
Le locateur peut résilier le bail si {any: a) [arrears: le loyer est en souffrance], b) [damage: le
locataire a causé des dommages] ou c) {all: [sublet: il a sous-loué], sauf {not: [winter: en
hiver]}}}.
