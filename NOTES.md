# Notes

## Rules that must always hold
1. What I typed comes back letter for letter. That's so with or without a list of speakers. Only white space, speakers' names and the notation's marks are taken out.
2. Each speaker's words come back once each, in the order that I typed them.
3. An estimated time lies between the written timestamps around it. Where one is missing, or they contradict each other, there's no estimate.
4. Every opening bracket is in exactly one overlap, or else is reported at its own line. No overlap reaches across a closed stretch.
5. An ordering that can't have happened gets a warning.
6. A stretch is released as soon as the line that closes it ends, however the file was cut into chunks.
7. A line that begins with a timestamp, a name and a word never has a bracket paired with one above it.
8. If I list the speakers, no word or overlap is ever given to a name that isn't on my list.
9. In a lined-up transcript, an overlap's opening brackets are all of one kind and at one position, and no speaker is in it twice.
10. If I don't say that a transcript is lined up, positions change no answer, and every overlap has two sides.
11. A step changes nothing but estimated starts and ends. A step of 1 is the same as none.
12. Words in a stretch that begin or end together with no step still do so with one, and no word begins before its speaker's last one has ended.
13. A damaged timestamp always gets a warning and comes back as I typed it. It never makes a speaker or a side of an overlap.
14. A timestamp between two closing brackets, or two opening ones, times both, unless another timestamp times one of them.
15. Invisible characters never change an estimate, unless one splits a mark of several characters or is inside a name.

## Other rules
- The timestamps "around" a word are those that its order puts around it. Within an exchange, another speaker's timestamp only bounds it through their overlaps, wherever that was typed.
- A timestamp may lead its line from either side of a resuming mark. It never leads a line that has no name, such as one whose name isn't on the list.
- If timestamps are only typed after overlaps, at the ends of their lines, no stretch is released until the file ends.
- Words before the first timestamp or after the last get one bound and no estimate. The recording isn't assumed to start at 0.
- A timestamp that runs backward gets a warning and still closes the stretch. It only takes a word's times away if that leaves the word's earliest bound after its latest. The next stretch starts from it, so that one slip doesn't spoil the rest of the file.
- A timestamp that closes a stretch only begins the next one, and doesn't time a bracket after it. So with `A: a <0:03> [b]` above `B: c [d]`, c is put after 0:03 and the overlap after c, with no warning.
- Equal timestamps with words between them are taken to be rounded. Those words take no time, and there's no warning.
- With a step, a time whose nearest multiple is outside its word's bounds goes to the multiple on its other side, and if that's outside too, it isn't moved. With a step of 40, a word right after `<0:10.010>` starts at 0:10.040. Times that rule 12 ties to it go the same way.
- Words in different stretches are never "together" for rule 12. In `<0:10> A: a <0:12.010> b <0:12.010>`, both words end at 0:12.010, but with a step of 40, a ends at 0:12.
- With a step, a word may end before a timestamp that isn't a multiple, and the next begin after it, which leaves a gap. Where a timestamp runs backward, a step doesn't keep the stretches on either side of it in order.
- A step that's given after some text has been read applies to the stretches that haven't been released. If several are given, the last counts, and the small importer only passes that one on.
- Digits alone, as in `<3>`, are letters and never a time. A fraction may follow a point or a comma, and is cut to milliseconds.
- A damaged timestamp's warning is at the start of the word that it begins in, and a word gets only one.
- No continuation mark takes any of a damaged timestamp's four parts or its closing mark, and nor does a longer bracket. With `[ ]` for timestamps, and both `[ ]` and `[[ ]]` for overlaps, `[[0:75]]` is the word `[0:75]` in single brackets. But `[[0:05]]` is the word `0:05` in double ones, with the warning for a damaged timestamp.
- If the notation's timestamps have no closing mark, white space or the line's end has to follow each one.
- Where two marks could match, a timestamp wins, and then the longer mark.
- A continuation mark is a letter unless it's before a line's first letter or after its last. The outermost characters are the mark, so if it's `--`, then `l---` is the word `l-` breaking off.
- The text before a line's first speaker mark is a name if two of these hold: it's at the margin, white space follows the mark, and it has been a name before. A name has at most 200 characters and no overlap bracket or timestamp in it, and neither begins by resuming a turn nor ends by breaking one off. No damaged timestamp begins in it or in its mark, so even if `<3` is listed, `<3: 3afak` has no name. Names are trimmed of white space and invisible characters, and compared exactly.
- With no list, a wrong guess at a name gets no warning. A new name that's indented is read as a word of the speaker above, and `w gal: safi` at the margin makes a new speaker.
- Every listed name counts as having been a name before, from the first line on. A listed speaker who says nothing in a stretch has no timeline there. Repeating a name changes nothing, and the list's order only decides which bad name an error gives.
- A listed name is refused if it's empty, has white space or an invisible character at an end, holds the speaker mark, a line break or a damaged timestamp, or breaks the rule for names above. A bad notation is reported before a bad name.
- A line with no name that isn't indented under another gets a warning, and its words go to a timeline with no speaker. There are no comment or header lines, so an importer passes a blank line for each.
- A bracket that's never closed still pairs or joins. It covers its speaker's words until their next bracket of its kind, or the end of the exchange. The sides of its overlap that are closed still end together, even if it's the first.
- In a lined-up transcript, only the nearest bracket above with the same kind and position is tried. If that can't be joined, none further up is, and the new bracket is the nearest for those below.
- In deciding whether a line is lined up by chance, all that comes back as a word is speech, so a damaged timestamp or a name that isn't listed is too. A name, a timestamp, a continuation mark or a closing bracket isn't.
- All lines with no name count as one speaker's, so two of them never share an overlap.
- A continuation mark only joins a speaker's own lines. Where `=` is typed to latch two speakers, both marks get warnings.
- A turn can't break off inside a word, so `sa=` and `=lam` are spelled `sa lam`.
- A resuming mark with no broken turn gets a warning and joins no turn. But if its speaker has a bracket open, the line stays in the exchange, as though the first mark was just forgotten.
- A resuming mark on an indented line is taken out with no warning, whether or not the line above broke off.
- A timestamp between a closing and an opening bracket times the first of them, however it's spaced, unless that has a timestamp already.
- For rule 14, another timestamp only times a bracket from beside it or its row, and not through an overlap. In `} <0:05> ] <0:09> )`, the first bracket is at 0:05, and the other two are at 0:09.
- Overlaps that cross keep their sides, and each side but the first gets a warning that names the first. The words caught between them have no times, and the sides' other words needn't begin or end together there.
- A byte order mark, or any of Unicode's direction marks, embeddings and isolates, stays if it follows a word's letters or is inside a name, and is otherwise dropped. It has no width, and changes nothing else, unless it splits a mark of several characters. If a notation's continuation mark has one, a word can be all invisible, and then counts as one letter.
- Lines end with LF or CR LF. A lone CR is white space, so an importer has to convert a file whose lines end with it. A stretch with no words, overlaps or warnings isn't released.
- A warning about a name, a continuation mark or a damaged timestamp comes with the stretch that's open when the line that reveals it begins. So one about a turn that's never resumed may come stretches after its own line.
