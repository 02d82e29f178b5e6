<0:10>
A: mshit [l ssou9]
B:       [ah]
C:       [fin]
A: f rbat [7da ddar]
B:        [ah wakha]
<0:20>
