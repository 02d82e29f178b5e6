// Gathers what's said between one closing timestamp and the next.

import ./bounds { Stamp }
import ./lines { Line, Piece }
import ./order { Event, Order }
import ./timelines { Spoken, Timeline, TurnId, Word }
import ./times { Millis }
import ./warnings { Place, Warning }

// A finished part of the conversation, which nothing later in the transcript can change.
pub data Stretch {
  // The timestamp that closed the stretch before. It's none before the first timestamp.
  start: Millis?,
  // The timestamp that closed this stretch. It's none if the transcript's end did.
  end: Millis?,
  // One for each speaker who says something here, in the order that they first do.
  timelines: List<Timeline>,
  // In the order of their places.
  warnings: List<Warning>,
}

pub fn Stretch.is_empty(self) -> Bool { @timelines.is_empty() and @warnings.is_empty() }

// A word that has no time yet.
type Heard { turn: TurnId, text: Text, place: Place, continues_word: Bool, event: Event }

// The stretch that's still open.
pub type Draft {
  start: Millis?,
  order: Order,
  heard: List<Heard> = [],
  warnings: List<Warning> = [],
}

pub fn Draft.new(start: Stamp?) -> Draft { Draft { start: start?.time, order: Order(start) } }

// Each line that isn't indented follows all that came before it.
pub fn Draft.begin_line(edit self, line: Line) {
  if line.opening is not :indented { @order.end_exchange() }
  @order.begin_line()
}

pub fn Draft.add_word(edit self, turn: TurnId, piece: Piece, continues_word: Bool) {
  event = @order.add_word(turn.speaker, piece.text.char_count())
  @heard.push(Heard { turn, text: piece.text, place: piece.place, continues_word, event })
}

pub fn Draft.warn(edit self, warnings: [Warning]) { @warnings.extend(warnings) }

pub fn Draft.close(take self, end: Stamp?) -> Stretch {
  solution = @order.solve(end)
  spoken = @heard.map(heard => {
    Heard { turn, text, place, continues_word, event } = heard
    Spoken { turn, word: Word { text, place, continues_word, timing: solution.timings[event] } }
  })

  warnings = @warnings + solution.warnings
  Stretch {
    start: @start,
    end: end?.time,
    timelines: timelines.arrange(spoken),
    warnings: warnings.sorted_by(warning => (warning.place.line, warning.place.column)),
  }
}
