# Modular forms of level 1: Eisenstein series and the discriminant.
E4 = 1 + 240*sigma(3)
E6 = 1 - 504*sigma(5)
E8 = 1 + 480*sigma(7)
E10 = 1 - 264*sigma(9)
Delta = q * prod(1 - q^n)^24
E12 = 1 + 65520/691*sigma(11)
