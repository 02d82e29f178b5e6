# Notes

## Rules that must always hold
1. Each speaker's words come back once each, letter for letter, in the order that I typed them. Only white space, speakers' names and the notation's marks are taken out.
2. An estimated time lies between the written timestamps around it. Where one is missing, or they contradict each other, there's no estimate.
3. Every opening bracket is in exactly one overlap, or else is reported at its own line. No overlap reaches across a closed stretch, or back past a line that begins with a timestamp, a name and a word.
4. An ordering that can't have happened gets a warning.
5. A stretch is released as soon as the line that closes it ends, however the file was cut into chunks.
6. If I list the speakers, no word or overlap is ever given to a name that isn't on my list.
7. No speaker is in an overlap twice. If I say that a transcript is lined up, an overlap's opening brackets are all of one kind and at one position. If I don't, it has two sides, and positions change no answer.
8. A step changes nothing but estimated starts and ends, and a step of 1 is the same as none. Words in a stretch that begin or end together with no step still do so with one, and no word begins before its speaker's last one has ended.
9. A damaged timestamp always gets a warning and comes back as I typed it. It never makes a speaker or a side of an overlap.
10. A timestamp between two closing brackets, or two opening ones, times both, unless another timestamp times one of them.
11. Invisible characters never change an estimate, unless one splits a mark of several characters or is inside a name.

## Other rules

### Marks and invisible characters
- Where two marks could match, a timestamp wins, and then the longer mark.
- An invisible character stays if it follows a word's letters or is inside a name, and is otherwise dropped. It changes nothing else, unless it splits a mark of several characters. If a notation's continuation mark has one, a word can be all invisible, and then counts as one letter.

### Names
- A name has at most 200 characters and no overlap bracket or timestamp in it, and neither begins by resuming a turn nor ends by breaking one off. No damaged timestamp begins in it or in its mark, so even if `<3` is listed, `<3: 3afak` has no name. Names are trimmed of white space and invisible characters, and compared exactly. Such text before a line's first speaker mark is a name if two of these hold: it's at the margin, white space follows the mark, and it's listed or has been a name before.
- A list is refused for a name that has what the rule above forbids, is empty, would be trimmed, or holds the speaker mark, a line break or a damaged timestamp. A bad notation is reported first. Repeating a name changes nothing, and the list's order only decides which bad name an error gives. A listed speaker who says nothing in a stretch has no timeline there.
- A line with no name that isn't indented under another gets a warning, and its words go to a timeline with no speaker. All such lines count as one speaker's, so two of them never share an overlap.

### Turns
- A continuation mark is a letter unless it's before a line's first letter or after its last. The outermost characters are the mark, so if it's `--`, then `l---` is the word `l-` breaking off.
- A resuming mark with no broken turn gets a warning and joins no turn. But if its speaker has a bracket open, the line stays in the exchange, as though the first mark was just forgotten. On an indented line, the mark is taken out with no warning, whether or not the line above broke off.

### Overlaps
- A bracket that's never closed still pairs or joins. It covers its speaker's words until their next bracket of its kind, or the end of the exchange. The sides of its overlap that are closed still end together, even if it's the first.
- In a lined-up transcript, if the nearest bracket above can't be joined, none further up is, and the new bracket is the nearest for those below. In deciding whether a line is lined up by chance, all that comes back as a word is speech, so a damaged timestamp or a name that isn't listed is too. A name, a timestamp, a continuation mark or a closing bracket isn't.
- Overlaps that cross keep their sides, and each side but the first gets a warning that names the first. The words caught between them have no times, and the sides' other words needn't begin or end together there.

### Timestamps
- Digits alone, as in `<3>`, are letters and never a time. A fraction may follow a point or a comma, and is cut to milliseconds. If the notation's timestamps have no closing mark, white space or the line's end has to follow each one.
- A damaged timestamp's warning is at the start of the word that it begins in, and a word gets only one. No continuation mark takes any of its four parts or its closing mark, and nor does a longer bracket. A longer mark can take the start of a good timestamp, which then gets the same warning. So with `[ ]` for timestamps, and both `[ ]` and `[[ ]]` for overlaps, `[[0:75]]` is the word `[0:75]` in single brackets, and `[[0:05]]` is the word `0:05` in double ones.
- A timestamp may lead its line from either side of a resuming mark. It never leads a line that has no name, such as one whose name isn't on the list.
- A timestamp between a closing and an opening bracket times the first of them, however it's spaced, unless that has a timestamp already. For rule 10, another timestamp only times a bracket from beside it or its row, and not through an overlap. In `} <0:05> ] <0:09> )`, the first bracket is at 0:05, and the other two are at 0:09.
- A timestamp that closes a stretch only begins the next one, and doesn't time a bracket after it. So with `A: a <0:03> [b]` above `B: c [d]`, c is put after 0:03 and the overlap after c, with no warning.

### Times
- The timestamps "around" a word are those that its order puts around it. Within an exchange, another speaker's timestamp only bounds it through their overlaps, wherever that was typed. Words before the first timestamp or after the last get one bound, since the recording isn't assumed to start at 0.
- A timestamp that runs backward gets a warning and still closes the stretch. It only takes a word's times away if that leaves the word's earliest bound after its latest. The next stretch starts from it, so that one slip doesn't spoil the rest of the file.
- A step moves each stretch by itself. So in `<0:10> A: a <0:12.010> b <0:12.010>`, both words end at 0:12.010, but with a step of 40, a ends at 0:12. Where a timestamp runs backward, a step doesn't keep the stretches on either side of it in order. A word may end before a timestamp that isn't a multiple, and the next begin after it, which leaves a gap.
- A step that's given after some text has been read applies to the stretches that haven't been released. If several are given, the last counts, and the small importer only passes that one on.

### What's released
- A stretch with no words, overlaps or warnings isn't released.
- A warning about a name, a continuation mark or a damaged timestamp comes with the stretch that's open when the line that reveals it begins. So one about a turn that's never resumed may come stretches after its own line.
