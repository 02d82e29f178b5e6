stretch 0:10.000 to 0:12.000
  A, from line 2: mshit l ssou9
    0:10.000 - 0:10.920   mshit
    0:10.920 - 0:11.080   l
    0:11.080 - 0:12.000   ssou9
