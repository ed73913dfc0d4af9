# The elliptic curve y^2 + y = x^3 - x^2 has these coefficients. Are they an eta product's?
curve = [0, 1, -2, -1, 2, 1, 2, -2, 0, -2, -2, 1, -2, 4, 4, -1, -4, -2, 4, 0, 2, 2, -2, -1, 0]
eta = q * prod(1 - q^n)^2 * prod(1 - q^(11n))^2
