vowels a e u
consonants l p b
language Talu
word lupe wolf
word pala stone

century 1
change Talu lenition: p > b / V _ V

century 2
change Talu apocope: e > 0 / _ #
change Talu devoicing: b > p / _ #
