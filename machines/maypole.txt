// A round braid. Eight red bobbins go one way around the ring, and eight white ones go the other.
ring 4 A B C D E F G H
switch all=pass
bobbins crimson A.1 B.3 C.2 D.4 E.3 F.1 G.4 H.2
bobbins ivory H.1 H.3 F.4 F.2 D.3 D.1 B.2 B.4
