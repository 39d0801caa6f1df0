% A few English patterns, with some faults for the audit to find.
hy3ph he2n hena4 hen5at 1na n2at 1tio 2io o2n
a1b b1l
.ex1 4m1p
z1z
