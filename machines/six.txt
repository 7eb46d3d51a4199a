// A machine for trying the switches. It has 128 settings, and 24 of them run without a collision.
wheel A 4 at 0 0
wheel B 4 at 8 0
wheel C 4 at 16 0
wheel D 4 at 0 8
wheel E 4 at 8 8
wheel F 4 at 16 8
switch all=pass
bobbins crimson A.3 D.2
bobbins gold D.3 D.4
bobbins teal C.1 C.2
bobbins ivory C.4 F.1
