// What's true of a whole transcript, and what a reader keeps true on the way.

part of overlap

// Makes the calls that an importer does, with the text cut into any chunks. It's here for its
// claims, and nothing calls it.
pub fn read_all(
  chunks: [Text],
  notation: Notation,
  speakers: [Text],
  layout: Layout,
  step: Int?,
) -> List<Stretch> fails BadNotation | BadName | BadStep {
  spec text = chunks.flat_map(chunk => chunk.bytes)

  // Each speaker's words come back once each, letter for letter, and in the order they were typed.
  // Every bound is a written timestamp, and an opening bracket is paired or reported. No pair
  // reaches back past a line that begins with a timestamp, a name and a word. No speaker is in an
  // overlap twice, and a lined-up one has one kind of bracket at one position.
  claim if succeeds { transcripts.are_faithful(result, text, notation, layout) }

  // An estimate lies between its own bounds, and those lie between its stretch's timestamps.
  claim if succeeds {
    every stretch in result { stretch.is_well_timed() }
  }

  // With a list, no word or overlap is given to a name that isn't on it.
  claim if succeeds and not speakers.is_empty() {
    every name: Text {
      if any stretch in result { stretch.has_speaker(name) } { speakers.has(name) }
    }
  }

  var reader = match layout {
    :free => Reader.with_speakers(notation, speakers)
    :lined_up => Reader.lined_up(notation, speakers)
  }

  if step is some(millis) { reader = reader.with_step(millis) }

  var released = List<Stretch>()
  for at, chunk in chunks {
    invariant reader.is_faithful() and reader.notation == notation and reader.released == released
    invariant reader.layout() == layout
    invariant reader.pushed == chunks[..at].flat_map(done => done.bytes)
    invariant every stretch in released { reader.allows_speakers_of(stretch) }

    released.append(reader.push(chunk))
  }

  released + reader.finish()
}

// Whether all that has been pushed is accounted for, as it is between calls.
spec fn Reader.is_faithful(self) -> Bool { @closed.is_empty() and @accounts_for(@pushed) }

spec fn Reader.accounts_for(self, text: [u8]) -> Bool {
  transcripts.text_of(@readings) + @unfinished_line.bytes == text
    and not @unfinished_line.bytes.has('\n')
    and (every line in @readings { transcripts.is_whole_line(line.text) })
    and @has_every_word()
    and @cites_only_written_times()
    and @has_every_bracket()
    and @honors_fresh_starts()
    and @honors_layout()
}

// Whether each word in the lines that have been read is in a stretch, or else in the draft.
spec fn Reader.has_every_word(self) -> Bool {
  @turns.speaker() == transcripts.last_speaker(@readings)
    and (every line in @readings { line.loses_no_letter(@notation) })
    and every speaker: Speaker {
      @said_by(speaker) == transcripts.typed_for(speaker, @readings)
    }
}

spec fn Reader.said_by(self, speaker: Speaker) -> [Said] {
  transcripts.released_for(speaker, @released + @closed) + @draft.said_by(speaker)
}

// Whether the words that this reader has beyond `before` are just these pieces' letters, and are
// the last speaker's.
spec fn Reader.has_added(self, before: Reader, pieces: [Piece]) -> Bool {
  every speaker: Speaker {
    added: [Said] = if speaker == @turns.speaker() { lines.words_in(pieces) } else { [] }
    @said_by(speaker) == before.said_by(speaker) + added
  }
}

spec fn Reader.cites_only_written_times(self) -> Bool {
  every time: Millis {
    if @cites(time) { transcripts.is_written(time, @readings) }
  }
}

spec fn Reader.cites(self, time: Millis) -> Bool {
  transcripts.are_citing(@released + @closed, time) or @draft.has_timestamp(time)
}

// Whether each time that this reader has beyond `before` is from one of the line's timestamps.
spec fn Reader.has_new_times_from(self, before: Reader, line: Line) -> Bool {
  every time: Millis {
    if @cites(time) {
      before.cites(time) or any piece in line.pieces { piece.kind == :timestamp(time) }
    }
  }
}

spec fn Reader.has_every_bracket(self) -> Bool {
  every place: Place {
    if transcripts.is_bracket(place, @readings) { @has_bracket_at(place) }
  }
}

// Whether the bracket has been paired or reported, or is still in the draft.
spec fn Reader.has_bracket_at(self, place: Place) -> Bool {
  transcripts.are_settling(@released + @closed, place) or @draft.has_bracket_at(place)
}

spec fn Reader.keeps_brackets_of(self, before: Reader) -> Bool {
  every place: Place {
    if before.has_bracket_at(place) { @has_bracket_at(place) }
  }
}

// Whether the draft has each opening bracket among these pieces.
spec fn Reader.holds_brackets_in(self, pieces: [Piece]) -> Bool {
  every piece in pieces {
    if piece.kind is :opens(_) {
      @draft.is_amid_overlap() and @draft.has_bracket_at(piece.place)
    }
  }
}

// Whether no pair reaches back past a line that starts afresh, or on to one that isn't read yet.
spec fn Reader.honors_fresh_starts(self) -> Bool {
  every line: Int {
    (if transcripts.starts_afresh(line, @readings) { @is_cut_at(line) })
      and if line > @readings.size { @is_above(line) }
  }
}

// Whether no brackets have been paired across the start of this line, and none can be any more.
spec fn Reader.is_cut_at(self, line: Int) -> Bool {
  not transcripts.are_pairing_across(@released + @closed, line) and every place: Place {
    if @draft.has_bracket_at(place) { place.line >= line }
  }
}

// Whether no brackets have been paired across the start of this line, and the draft's are above it.
spec fn Reader.is_above(self, line: Int) -> Bool {
  not transcripts.are_pairing_across(@released + @closed, line) and every place: Place {
    if @draft.has_bracket_at(place) { place.line < line }
  }
}

// Whether what was so of `before` is still so, if only the line with this number was read since.
spec fn Reader.keeps_cuts_of(self, before: Reader, number: Int) -> Bool {
  every line: Int {
    (if line <= number and before.is_cut_at(line) { @is_cut_at(line) })
      and if line > number and before.is_above(line) { @is_above(line) }
  }
}

spec fn Reader.layout(self) -> Layout { @draft.pairing.layout }

// Whether each overlap so far fits the layout, and each bracket in the draft has the kind and the
// position that it was typed with.
spec fn Reader.honors_layout(self) -> Bool {
  transcripts.are_laid_out(@released + @closed, @layout(), @readings)
    and is_as_typed(@draft.pairing, @readings)
}

spec fn is_as_typed(pairing: Pairing, lines: [Reading]) -> Bool {
  every bracket in pairing.brackets {
    transcripts.opens_at(bracket.place, bracket.kind, bracket.position, lines)
  }
}

proof fn sound_overlap_fits(overlap: Overlap, pairing: Pairing, lines: [Reading]) {
  require overlap.is_sound_for(pairing) and is_as_typed(pairing, lines)

  claim transcripts.fits(overlap, pairing.layout, lines)

  // The kind and the position that all the sides share are those of one bracket.
  prove every first in pairing.brackets {
    if overlap.is_under(first, pairing.brackets) {
      every side in overlap.all_sides() {
        transcripts.opens_at(side.place, first.kind, first.position, lines)
      }
    }
  }
}

spec fn Reader.lists(self, speakers: [Text]) -> Bool {
  @speakers.is_empty() == speakers.is_empty()
    and every name: Text { @speakers.has(name) == speakers.has(name) }
}

spec fn Reader.allows(self, speaker: Speaker) -> Bool {
  if speaker is some(name) { @speakers.is_empty() or @speakers.has(name) }
}

spec fn Reader.allows_speakers_of(self, stretch: Stretch) -> Bool {
  every speaker: Speaker {
    if stretch.has_speaker(speaker) { @allows(speaker) }
  }
}

spec fn Reader.has_only_step_changed(self, other: Reader) -> Bool {
  identical(self, Reader { ..other, step: @step })
}

// Whether the two differ only in what they've made of their input.
spec fn Reader.has_same_input(self, other: Reader) -> Bool {
  identical(self, Reader { ..other, names: @names, turns: @turns, draft: @draft, closed: @closed })
    and @layout() == other.layout()
}
