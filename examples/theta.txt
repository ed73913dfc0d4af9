# Jacobi's theta functions, and the counts of ways to write n as a sum of squares.
let theta = prod(1 - q^(2n)) * prod(1 + q^(2n-1))^2
let s = sigma(1)

t3 = theta^2
t4 = theta(-q)^2
t2_fourth = 16*q * prod(1 - q^(4n))^8 / prod(1 - q^(2n))^4
two_squares = sigma(0, [1, 0, -1, 0])
four_squares = s - 4*s(q^4)
