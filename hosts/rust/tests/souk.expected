stretch 0:10.000 to 0:14.000
  Amina, from line 2: mshit l ssou9 w shrit 7out
    0:10.000 - 0:10.951   mshit
    0:10.951 - 0:11.142   l
    0:11.142 - 0:12.094   ssou9 (overlap 1)
    0:12.094 - 0:12.284   w
    0:12.284 - 0:13.237   shrit
    0:13.237 - 0:14.000   7out
  3ziz, from line 3: fin?
    0:11.142 - 0:12.094   fin? (overlap 1)
stretch 0:14.000 to ?
  3ziz, from line 6: bsh7al?
    after 0:14.000        bsh7al?
  warning at 6:7: this bracket is never closed
  warning at 6:7: no other speaker has a bracket to go with this one
