# Notes

## Open questions
SPEC.md is a brief, so these were decided here. The survey's own conventions may differ.

1. **Does every timestamp close a stretch?** One on a line of its own does. One in a line of speech does too, unless a bracket came before it in the same exchange. Otherwise `<0:03> B: [wah]` would cut B's bracket off from its partner on the line above.
2. **What does a timestamp that runs backward do?** It gets a warning and still closes the stretch, whose words then have no times. The next stretch starts from it, so that one slip doesn't spoil the rest of the file.
3. **How are three voices at once written?** Brackets pair two by two, so a third voice needs a second kind of bracket. A third bracket of the same kind waits for a partner of its own.
4. **Can a continuation mark join two speakers,** as `=` does for latching in some conventions? No. It only joins a speaker's own lines, and both marks of a latch get warnings.

## Rules that must always hold
1. What I typed comes back letter for letter. Only white space, speakers' names and the notation's marks are taken out.
2. Each speaker's words come back once each, in the order that I typed them.
3. An estimated time lies between the written timestamps around it. Where one is missing, or they contradict each other, there's no estimate.
4. A bracket without a partner is reported at its own line, and no bracket is paired across a closed stretch.
5. An ordering that can't have happened gets a warning.
6. A stretch is released as soon as the line that closes it ends, however the file was cut into chunks.
