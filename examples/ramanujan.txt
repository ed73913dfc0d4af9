# Ramanujan's differential equations for the Eisenstein series.
P = 1 - 24*sigma(1)
Q = 1 + 240*sigma(3)
R = 1 - 504*sigma(5)
dP = D(P)
dQ = D(Q)
dR = D(R)
