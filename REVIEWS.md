# Reviews

## 2027-01-09, at 70b950a
Four bugs, all from odd text. None loses a word or panics. Inputs are in the small importer's notation, with no list of speakers, unless they say otherwise.

### What was tried
- 24,000 conversations typed from known times, in three notations, lined up and not, with steps of 1, 40 and 1000, and in chunks of 1 character, 7 and the whole text. Each word came back with its speaker, its overlap and bounds around its true time, and there was no warning. The steps kept the ticket's rules.
- Fourteen large shapes of 200,000 repeats each, such as one long line, tied or backward timestamps, waiting brackets and crossed overlaps. Time grew in step with size, and none took over 4 s.
- By hand: damaged timestamps, the largest time and step, marks that share characters, Unicode spaces and direction marks, a transcript typed twice, bad arguments, and the gaps that README.md and NOTES.md name.

### Bugs
**1. A space in a timestamp makes a speaker, who then takes other lines, with no warning.**

```text
<0:10>
A: salam
<0: 12> B: labas
<0:75> A: safi
<0:20>
```

- Right: lines 3 and 4 get warnings, and keep their text as typed. NOTES.md says so of anything that "begins like a timestamp but isn't one". Without line 3, `<0:75>` does get that warning, and comes back whole.
- Seen: there's no warning at all. A speaker named `<0` says `12> B: labas` and `75> A: safi`. Line 3 alone might pass as a wrong guess at a name, but line 4 can't. In a line of speech, `<0:O5>` (with the letter O) gets no warning either.

**2. A timestamp between two closing brackets, or two opening ones, doesn't time the second.**

```text
<0:00>
A: [mshit {l ssou9} <0:05>]
B: [ah wakha] <0:09>
C: {fin}
<0:10>
```

- Right: a warning, since one overlap can't end at both 0:05 and 0:09 (rule 5). README.md says that a timestamp times a bracket that's right beside it, and NOTES.md only makes an exception between a closing and an opening one. There is a warning if line 2 ends in `}] <0:05>`, or if its braces and line 4 are left out.
- Seen: no warning. In the same overlap, A's last word ends at 0:05 and B's at 0:09. Likewise, `A: x [<0:02>{a}]` above `B: [b]` and `C: mshit l ssou9 {c}`, between 0:00 and 0:10, starts `b` at 0:02 and `a` at 0:09.166.

**3. If timestamps share their marks with a bracket, a damaged one becomes a side of an overlap.** The notation is the small importer's, with `[ ]` for timestamps too, which is accepted.

```text
[0:10]
A: mshit [l ssou9]
[0:75]
B: [wah]
[0:20]
```

- Right: `[0:75]` gets a warning and "is kept as it was typed" (NOTES.md), and A overlaps nobody on line 3.
- Seen: it gets the warning, but comes back as `0:75`, and is paired with A's bracket as an overlap.

**4. An invisible direction mark changes the estimates.** The input is `<0:10>`, `A: ah` with U+200F after it, `B: la` and `<0:15>`, on four lines.

- Right: `ah` ends at 0:12.500, as it does without the mark. NOTES.md says that such a mark "has no width, and changes nothing else", and the typist can't see it.
- Seen: `ah` ends at 0:13. The same happens if an editor wraps the line in U+202B and U+202C. In `A: و mshit` between 0:10 and 0:16, U+2069 and U+200E after `و` move its end from 0:11 to 0:12.250. tests/directions.tests leaves estimates out of its comparison.

### For the owner to decide
These follow README.md or NOTES.md, but could hurt a user. A slash separates lines.

- **Guessed names give words to the wrong person, with no warning.** `Amina: salam` / ` 3ziz: labas` is all Amina's. `w gal: safi` makes a speaker. `Si Mo` with a direction mark inside is a second speaker who looks the same. Even with a list, an indented ` amina: wah` goes to the speaker above.
- **The small importer doesn't convert lone CRs.** Such a file is read as one line, and `A: salam` / `B: labas` is all A's, with no warning.
- **One slip can spoil the rest of a file** whose timestamps all come after overlaps. After `<40:00>` for `<0:04>`, every later word up to the last timestamp is impossible, and each good timestamp gets a warning. Nor is any stretch released until the file ends.
- **A timestamp that closes a stretch doesn't time the bracket beside it.** `<0:10> A: [mshit]` / `<0:12> B: [ah]` starts `mshit` at 0:12, with no warning. Between 0:00 and 0:10, `A: a <0:03> [b]` / `B: c [d]` starts `b` at 0:06.500.
- **Words before an answering bracket reach back to the start of the exchange.** Between 0:00 and 1:00, `A: salam [3likom]` / `B: [wah] mshit <0:50> l ssou9 [lbare7]` / `C: ah [safi]` has `ah` run from 0:00 to 0:54.999.
- **A stray bracket takes the next one's partner.** In `A: [a]` / `B: b [c]` / `A: [d]`, the warning is on line 3.
- **Brackets that are lined up by chance are joined.** `A: mshit [l ssou9]` / `B: w ana [f dar]`, with C's bracket under B's, is one overlap of three, with no warning.
- **A word that's broken off comes back as two.** `A: sa=` / `A: =lam` is spelled `sa lam`, with no warning.
- **A timestamp that's pasted twice** leaves all the words between with no length, however many they are, and no warning.
- **A timestamp that's between two frames** leaves a gap between words, or times that aren't frames. Those are the two open questions in NOTES.md.

## 2027-01-09, at db66f39
A second review of the same code, which looked where the one above didn't. Two more bugs, both small. Neither panics or loses a word in the library's answers. The four above are still open.

### What was tried
- **The crate, from a Rust caller.** 16 threads with 64 KB stacks, and one reader handed from thread to thread, all gave the same answers. Memory stayed flat over a million stretches, and over 300,000 readers that were finished, dropped or refused a step. An open stretch took 81 to 382 times its text, as README.md says. `stet release --lib rust` passes.
- **31,000 random notations that are accepted,** on 156,000 jumbles of their own marks. No call failed, and neither chunks nor CR LF changed an answer.
- **Orderings that can't have happened.** 30,000 random exchanges of two or three speakers, half of them impossible, were compared with a separate solver. The warnings for crossed overlaps and backward times came just when it said. In the rest, each estimate was in order and between the right timestamps.
- **Steps between timestamps that aren't multiples.** In 29,000 exchanges, a time left its nearest multiple only where a bound or rule 12 forced it to, and went where NOTES.md says.
- **By hand:** long recordings, the small importer's print, a slow pipe, a file cut short, the importer piped into itself, and notations with tabs, digits or no closing mark.

### Bugs
**1. From 1:40:00 on, the small importer prints each estimated word stuck to its end time.** A word that begins with a digit then reads as part of the time.

```text
<1:40:00>
A: 3likom 7na
<1:40:02>
```

- Right: the time and the word are apart, as they are earlier in a recording. SPEC.md says that digits serve as letters, and that spelling is never altered.
- Seen, with `--step 40`: `100:00.000 - 100:01.3203likom` and `100:01.320 - 100:02.0007na`. Those read as `likom` and `na`, at times that aren't frames. It happens with no step too. The turn's own line is spelled rightly.

**2. A stretch that's closed by a backward timestamp can keep its estimates.** Here `<0:12>` is a slip for `<0:32>`.

```text
<0:10>
A: mshit [l ssou9] <0:25>
B:       [ah]
<0:12>
```

- Right: the words have no times. NOTES.md says that a timestamp which runs backward "still closes the stretch, whose words then have no times". They have none if line 4 is `<0:02>`.
- Seen: line 4 gets its warning, but all four words have estimates, squeezed in before the time that's reported. `ssou9` and `ah` end at 0:12, though the timestamp beside their bracket says 0:25. If the owner wants that, it's the line in NOTES.md that's wrong.

### For the owner to decide
These follow README.md or NOTES.md, but could hurt a user.

- **A timestamp that's damaged before its second number gets no warning.** In speech, `<0;12>`, `< 0:13>` and `<٠:١٤>` (Arabic-Indic digits) are words. With no list, `<0;12> B: labas` makes a speaker named `<0;12> B`, and `<012> A: safi` does likewise.
- **Numbered brackets take a word's digit.** With `[3` and `3]` as one kind, `[3likom]` comes back as `likom`. The warnings only say that brackets are unmatched, and the notation is accepted.
- **One estimate can take nearly all of another speaker's time.** Between 0:00 and 0:12, take `A: [ah] … <0:11>`, with ten words for the dots, above `B: [mshit] l <0:10>`. `ah` lasts 8.3 s, and A's ten words share 2.7 s.
- **Vowel marks count as letters in the estimates.** Between 0:00 and 0:11, `مْشِيتْ` gets 7 s, and the same word with no marks gets 4 s.
- **Other line breaks are white space, as a lone CR is.** After U+000B or U+2028, which word processors write, `B: labas` goes to the speaker before it, with no warning.
- **A notation has to have continuation marks, and a bracket's two marks have to differ.** So `*ah*` can't mark an overlap, and a survey with no continuation marks has to make some up.
