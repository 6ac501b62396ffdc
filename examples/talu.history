# Five centuries of Talu, an invented language, and of its two offshoots.
vowels a e i o u
consonants p t k b d g s ʃ tʃ h m n l r
class Stop = p t k
class Voiced = b d g
class Front = i e
onsets pr tr kr br dr gr

language Talu
word kapita head
word lupe wolf
word tekala star
word makina hand
word sontra river
word imaru night

century 1
change Talu lenition: Stop > Voiced / V _ V

century 2
change Talu apocope: e > 0 / _ #
change Talu devoicing: Voiced > Stop / _ #

century 3
borrow Talu sukate sugar
split Coast from Talu
change Coast harmony: a > e / Front C _

century 4
split Hill from Talu
change Hill syncope: a > 0 / V C _ C V
change Hill spirantization: Stop > h / V _ V

century 5
change Talu devoicing: Voiced > Stop / _ #
change Coast palatalization: {t s} > {tʃ ʃ} / _ Front
