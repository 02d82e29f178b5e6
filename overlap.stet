// Reads a conversation transcript as it streams in, and makes a timeline for each speaker.

part src/reader_proofs

import ./src/bounds { Stamp }
import ./src/drafts { Draft }
import ./src/lines { Line, Piece }
import ./src/names { can_be_name }
import ./src/notation { BadNotation, Notation }
import ./src/pairing { Layout, Pairing }
import ./src/readings { Reading }
import ./src/steps { Step }
import ./src/stretches { Overlap, Stretch }
import ./src/timelines { Said, Speaker, TurnId, Word }
import ./src/times { Millis }
import ./src/transcripts { Transcript }
import ./src/turns { Turns }
import ./src/warnings { Place, Warning }

// A listed name that could never be read as one in the reader's notation.
pub data BadName { name: Text }

pub BadName is Shown {
  fn text(self) -> Text { "\"{@name}\" could never be read as a speaker's name" }
}

// A step that's below 1.
pub data BadStep { step: Int }

pub BadStep is Shown {
  fn text(self) -> Text { "a step has to be at least 1 ms, and {@step} isn't" }
}

// Reads one transcript. It holds the open stretch, and forgets each one that it releases.
pub unique type Reader {
  notation: Notation,
  // The importer's list, which is empty if it gave none.
  speakers: Set<Text> = Set(),
  step: Step = 1,
  unfinished_line: Text = "",
  line_number: Int = 0,
  names: Set<Text> = Set(),
  turns: Turns = Turns(),
  draft: Draft,
  closed: List<Stretch> = [],
  // What the claims need to remember. None of this is built.
  pushed: ProofOnly<List<u8>> = proof_only([]),
  readings: ProofOnly<List<Reading>> = proof_only([]),
  released: ProofOnly<List<Stretch>> = proof_only([]),
}
  claim @line_number == @readings.size
  claim every stretch in @closed { stretch.is_well_timed() and @allows_speakers_of(stretch) }
  claim every speaker: Speaker {
    if @draft.has_speaker(speaker) or @turns.speaker() == speaker { @allows(speaker) }
  }

// Makes a reader that guesses the speakers' names.
export fn Reader.new(notation: Notation) -> Reader fails BadNotation {
  claim if succeeds { result.is_faithful() and result.notation == notation }
  claim if succeeds { result.pushed.is_empty() and result.released.is_empty() }
  claim if succeeds { result.layout() is :free }

  notation.validate()
  Reader { notation, draft: Draft(none, :free) }
}

// Makes a reader that takes only these names for speakers. An empty list is the same as no list.
export fn Reader.with_speakers(notation: Notation, speakers: [Text]) -> Reader
    fails BadNotation | BadName {
  claim if succeeds { result.is_faithful() and result.notation == notation }
  claim if succeeds { result.pushed.is_empty() and result.released.is_empty() }
  claim if succeeds { result.lists(speakers) and result.layout() is :free }

  new_reader(notation, speakers, :free)
}

// Makes a reader for a transcript that shows who overlaps whom by typing one bracket under another.
// Any number of voices can then make one overlap. If `speakers` is empty, the names are guessed.
export fn Reader.lined_up(notation: Notation, speakers: [Text]) -> Reader
    fails BadNotation | BadName {
  claim if succeeds { result.is_faithful() and result.notation == notation }
  claim if succeeds { result.pushed.is_empty() and result.released.is_empty() }
  claim if succeeds { result.lists(speakers) and result.layout() is :lined_up }

  new_reader(notation, speakers, :lined_up)
}

fn new_reader(notation: Notation, speakers: [Text], layout: Layout) -> Reader {
  notation.validate()
  for name in speakers {
    if not can_be_name(name, notation) { fail BadName { name } }
  }

  Reader { notation, speakers: Set.of(speakers), draft: Draft(none, layout) }
}

// Returns a reader that gives estimated starts and ends in multiples of `step` milliseconds, such
// as a video's frames, wherever the written timestamps leave room for one.
export fn Reader.with_step(take self, step: Int) -> Reader fails BadStep {
  claim fails == (step < 1)
  claim if succeeds {
    result.step == step and result.has_only_step_changed(old self)
  }

  @step = Step.of(step) else fail BadStep { step }
  self
}

// Reads the next part of the transcript, which may end anywhere in a line. Returns the stretches
// that were closed by the lines that it completes.
export fn Reader.push(edit self, chunk: Str) -> List<Stretch> {
  claim every stretch in result { stretch.is_well_timed() and @allows_speakers_of(stretch) }
  claim @pushed == old @pushed + chunk.bytes and @released == old @released + result
  claim @notation == old @notation and identical(@speakers, old @speakers)
  claim @layout() == (old self).layout()
  claim if (old self).is_faithful() { @is_faithful() }

  var rest = chunk
  while rest.bytes.find('\n') is some(at) {
    invariant if (old self).is_faithful() { @accounts_for(@pushed) }

    @add_text(rest[..at + 1])
    @end_line()
    rest = rest[at + 1..]
  }

  @add_text(rest)
  @released = proof_only(@released + @closed)
  replace(edit @closed, [])
}

// Ends the transcript, and returns the stretches that are left.
export fn Reader.finish(take self) -> List<Stretch> {
  claim every stretch in result {
    stretch.is_well_timed() and (old self).allows_speakers_of(stretch)
  }

  claim if (old self).is_faithful() {
    transcripts.are_faithful(
      old @released + result,
      old @pushed,
      old @notation,
      (old self).layout(),
    )
  }

  @end_line()
  @draft.warn(@turns.unfinished())
  @close_stretch(none)
  prove if (old self).is_faithful() {
    Transcript { lines: @readings }.explains(@released + @closed, @pushed, @notation, @layout())
  }

  @closed
}

fn Reader.add_text(edit self, text: Str) {
  @unfinished_line.add(text)
  @pushed = proof_only(@pushed + text.bytes)
}

fn Reader.end_line(edit self) {
  claim @unfinished_line.is_empty()
  claim @readings.last() is some(last)
    and last.text == (old @unfinished_line).bytes
    and identical(@readings, old @readings + [last])
  claim identical((@notation, @pushed, @released), (old @notation, old @pushed, old @released))
  claim identical(@speakers, old @speakers) and @layout() == (old self).layout()
  claim if (old self).has_every_word() { @has_every_word() }
  claim if (old self).cites_only_written_times() { @cites_only_written_times() }
  claim if (old self).has_every_bracket() { @has_every_bracket() }
  claim if (old self).honors_fresh_starts() { @honors_fresh_starts() }
  claim if (old self).honors_layout() { @honors_layout() }

  text = replace(edit @unfinished_line, "")
  @line_number += 1
  line = lines.read(text, @line_number, @notation, @names, @speakers)
  @readings = proof_only(@readings + [line.reading])
  prove if (old self).honors_layout() { @honors_layout() }
  proof lines.pieces_have_the_words(line, line.pieces.size)
  if line.opening is :silent { @read_timestamps(line) } else { @read_speech(line) }
}

fn Reader.read_timestamps(edit self, line: Line) {
  claim @has_same_input(old self) and identical(@turns, old @turns) and @has_added(old self, [])
  claim @has_new_times_from(old self, line) and @keeps_brackets_of(old self)
  claim @keeps_cuts_of(old self, line.number)
  claim if (old self).honors_layout() { @honors_layout() }

  // A timestamp on a line of its own always closes the stretch.
  claim if line.pieces.any(piece => piece.kind is :timestamp(_)) { @draft.is_blank() }

  for piece in line.pieces {
    if piece.kind is :timestamp(time) { @close_stretch(Stamp { time, place: piece.place }) }
  }
}

fn Reader.read_speech(edit self, line: Line) {
  proved require line.is_as_read()
  proved require line.number == @readings.size and identical(@readings.last(), line.reading)
  proved require if line.opening is :named(name) { @allows(name) }

  spec is_fresh = line.starts_afresh() and (old self).is_above(line.number)

  claim @has_same_input(old self) and @has_added(old self, line.pieces)
  claim @has_new_times_from(old self, line)
  claim @keeps_brackets_of(old self) and @holds_brackets_in(line.pieces)
  claim @turns.speaker() == (old @turns).speaker_of(line)
  claim @keeps_cuts_of(old self, line.number) and if is_fresh { @is_cut_at(line.number) }
  claim if (old self).honors_layout() { @honors_layout() }

  if line.opening is :named(name) { @names.add(name) }
  var warnings = line.damaged_timestamps.map(place => Warning { place, problem: :bad_timestamp })
  turn = @turns.follow(line, edit warnings)
  @draft.warn(warnings)
  @draft.begin_line(turn.speaker, line)

  var is_in_word = false
  for at, piece in line.pieces {
    invariant @has_same_input(old self) and @turns.speaker() == turn.speaker
    invariant @has_added(old self, line.pieces[..at]) and @has_new_times_from(old self, line)
    invariant @keeps_brackets_of(old self) and @holds_brackets_in(line.pieces[..at])
    invariant @keeps_cuts_of(old self, line.number)
    invariant if (old self).honors_layout() { @honors_layout() }

    // On a fresh line, nothing keeps the first timestamp from closing the stretch.
    invariant if is_fresh {
      if any done in 0..at { line.pieces[done].kind is :timestamp(_) } {
        @is_cut_at(line.number)
      } else {
        @is_above(line.number) and not @draft.is_amid_overlap()
      }
    }

    match piece.kind {
      :letters => {
        @draft.add_word(turn, piece, continues_word: is_in_word)
        is_in_word = true
      }
      :space => is_in_word = false
      :opens(kind) => @draft.open_bracket(turn.speaker, kind, piece.place, line.stance_of(piece))
      :closes(kind) => @draft.close_bracket(turn.speaker, kind, piece.place)
      :timestamp(time) => {
        stamp = Stamp { time, place: piece.place }
        if @draft.is_amid_overlap() {
          @draft.add_timestamp(turn.speaker, stamp)
        } else {
          @close_stretch(stamp)
        }
      }
      :resumes | :breaks | :invisible => {}
    }
  }
}

fn Reader.close_stretch(edit self, end: Stamp?) {
  // No bracket is carried over into the next stretch, and no word is left behind.
  claim @draft.is_blank() and @keeps_brackets_of(old self)

  claim every line: Int {
    if (old self).is_cut_at(line) or (old self).is_above(line) {
      @is_cut_at(line) and @is_above(line)
    }
  }

  // A stretch that has an unmatched bracket is released, however little else is in it.
  claim (old @closed).is_prefix_of(@closed)
  claim (old @draft).pairing.are_reported_in(
    @closed[(old @closed).size..].flat_map(stretch => stretch.warnings)
  )

  claim if (old self).honors_layout() { @honors_layout() }

  // No word is lost, and no time is made up.
  claim @has_same_input(old self) and identical(@turns, old @turns) and @has_added(old self, [])
  claim every time: Millis {
    if @cites(time) { (old self).cites(time) or end?.time == time }
  }

  next = Draft(end, @draft.pairing.layout)
  stretch = replace(edit @draft, next).close(end, @step)
  prove every line: Int {
    if (old self).is_cut_at(line) or (old self).is_above(line) { not stretch.pairs_across(line) }
  }

  prove every overlap in stretch.overlaps {
    if (old self).honors_layout() { transcripts.fits(overlap, @layout(), @readings) }
  } by {
    sound_overlap_fits(overlap, (old @draft).pairing, @readings)
  }

  if not stretch.is_empty() { @closed.push(stretch) }
}
