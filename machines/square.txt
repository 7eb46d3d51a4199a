// A solid square braid, with three tracks across a grid of nine wheels.
wheel A 4 at 0 0
wheel B 4 at 8 0
wheel C 4 at 16 0
wheel D 4 at 0 8
wheel E 4 at 8 8
wheel F 4 at 16 8
wheel G 4 at 0 16
wheel H 4 at 8 16
wheel I 4 at 16 16
switch all=pass
bobbins teal A.1 F.4 I.3 D.2
bobbins orange D.1 H.4 F.3 B.2
bobbins ivory B.3 C.2 H.1 G.4
