# The j-invariant, as a rational function of an eta quotient.
let eta = q^(1/24)*prod(1 - q^n)
let E4 = 1 + 240*sigma(3)
let E6 = 1 - 504*sigma(5)
j = 1728*E4^3/(E4^3 - E6^2)
t = (eta/eta(q^2))^24
