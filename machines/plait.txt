// The three-strand plait: one track, in a figure of eight.
wheel A 3
wheel B 3 on A 90
switch all=pass
bobbins crimson A.1
bobbins gold B.2
bobbins teal A.2
