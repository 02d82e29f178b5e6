// Gathers what's said between one closing timestamp and the next.

import ./timelines { Spoken, Timeline, TurnId, Word }
import ./times { Millis }
import ./warnings { Warning }

// A finished part of the conversation, which nothing later in the transcript can change.
pub data Stretch {
  // The timestamp that closed the stretch before. It's none before the first timestamp.
  start: Millis?,
  // The timestamp that closed this stretch. It's none if the transcript's end did.
  end: Millis?,
  // One for each speaker who says something here, in the order that they first do.
  timelines: List<Timeline>,
  // In the order of their places.
  warnings: List<Warning>,
}

pub fn Stretch.is_empty(self) -> Bool { @timelines.is_empty() and @warnings.is_empty() }

// The stretch that's still open.
pub type Draft { start: Millis?, spoken: List<Spoken> = [], warnings: List<Warning> = [] }

pub fn Draft.new(start: Millis?) -> Draft { Draft { start } }

pub fn Draft.add_word(edit self, turn: TurnId, take word: Word) {
  @spoken.push(Spoken { turn, word })
}

pub fn Draft.warn(edit self, warnings: [Warning]) { @warnings.extend(warnings) }

pub fn Draft.close(take self, end: Millis?) -> Stretch {
  Stretch {
    start: @start,
    end,
    timelines: timelines.arrange(@spoken),
    warnings: @warnings.sorted_by(warning => (warning.place.line, warning.place.column)),
  }
}
