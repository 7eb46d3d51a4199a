// A flat braid of nine strands. The end wheels have an odd number of notches, to turn them around.
wheel A 5
wheel B 4 on A 90
wheel C 4 on B 90
wheel D 5 on C 90
switch all=pass
bobbins royalblue A.1 B.3 C.4
bobbins gold D.4 D.2 D.5
bobbins crimson C.3 B.4 A.4
