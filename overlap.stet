// Reads a conversation transcript as it streams in, and makes a timeline for each speaker.

import ./src/bounds { Stamp }
import ./src/lines { Line }
import ./src/notation { BadNotation, Notation }
import ./src/stretches { Draft, Stretch }
import ./src/timelines { TurnId, Word }
import ./src/turns { Turns }
import ./src/warnings { Place, Warning }

// Reads one transcript. It holds the open stretch, and forgets each one that it releases.
pub unique type Reader {
  notation: Notation,
  unfinished_line: Text = "",
  line_number: Int = 0,
  names: Set<Text> = Set(),
  turns: Turns = Turns(),
  draft: Draft = Draft(none),
  closed: List<Stretch> = [],
}
  claim every stretch in @closed { stretch.is_well_timed() }

export fn Reader.new(notation: Notation) -> Reader fails BadNotation {
  notation.validate()
  Reader { notation }
}

// Reads the next part of the transcript, which may end anywhere in a line. Returns the stretches
// that were closed by the lines that it completes.
export fn Reader.push(edit self, chunk: Str) -> List<Stretch> {
  claim every stretch in result { stretch.is_well_timed() }

  for part in chunk.split_inclusive('\n') {
    @unfinished_line.add(part)
    if part.ends_with("\n") { @end_line() }
  }

  replace(edit @closed, [])
}

// Ends the transcript, and returns the stretches that are left.
export fn Reader.finish(take self) -> List<Stretch> {
  claim every stretch in result { stretch.is_well_timed() }

  @end_line()
  @draft.warn(@turns.unfinished())
  @close_stretch(none)
  @closed
}

fn Reader.end_line(edit self) {
  text = replace(edit @unfinished_line, "")
  @line_number += 1
  line = lines.read(text, @line_number, @notation, @names)
  if line.opening is :silent {
    for piece in line.pieces {
      if piece.kind is :timestamp(time) { @close_stretch(Stamp { time, place: piece.place }) }
    }
  } else {
    @read_speech(line)
  }
}

fn Reader.read_speech(edit self, line: Line) {
  if line.opening is :named(name) { @names.add(name) }
  var warnings = line.bad_timestamps.map(place => Warning { place, problem: :bad_timestamp })
  turn = @turns.follow(line, edit warnings)
  @draft.warn(warnings)
  @draft.begin_line(turn.speaker, line)

  var is_in_word = false
  for piece in line.pieces {
    match piece.kind {
      :letters => {
        @draft.add_word(turn, piece, continues_word: is_in_word)
        is_in_word = true
      }
      :space => is_in_word = false
      :opens(kind) => @draft.open_bracket(turn.speaker, kind, piece.place)
      :closes(kind) => @draft.close_bracket(turn.speaker, kind, piece.place)
      :timestamp(time) => {
        stamp = Stamp { time, place: piece.place }
        if @draft.is_amid_overlap() {
          @draft.add_timestamp(turn.speaker, stamp)
        } else {
          @close_stretch(stamp)
        }
      }
      :resumes | :breaks | :invisible => {}
    }
  }
}

fn Reader.close_stretch(edit self, end: Stamp?) {
  // No bracket is carried over into the next stretch.
  claim @draft.pairing.brackets.is_empty()

  stretch = replace(edit @draft, Draft(end)).close(end)
  if not stretch.is_empty() { @closed.push(stretch) }
}
