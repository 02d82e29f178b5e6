stretch 0:10.000 to 0:20.000
  A, from line 2: mshit l ssou9
    0:10.000 - 0:12.173   mshit
    0:12.173 - 0:12.607   l (overlap 1)
    0:12.607 - 0:14.781   ssou9 (overlap 1)
  A, from line 5: f rbat 7da ddar
    0:14.781 - 0:15.215   f
    0:15.215 - 0:16.955   rbat
    0:16.955 - 0:18.260   7da (overlap 2)
    0:18.260 - 0:20.000   ddar (overlap 2)
  B, from line 3: ah
    0:12.173 - 0:14.781   ah (overlap 1)
  B, from line 6: ah wakha
    0:16.955 - 0:17.825   ah (overlap 2)
    0:17.825 - 0:20.000   wakha (overlap 2)
  C, from line 4: fin
    0:12.173 - 0:14.781   fin (overlap 1)
