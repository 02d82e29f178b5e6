<0:10>
Amina: mshit l [ssou9] w=
3ziz:          [fin?]
Amina: =shrit 7out
<0:14>
3ziz: [bsh7al?
