<0:10>
A: mshit l ssou9
<0:12>
