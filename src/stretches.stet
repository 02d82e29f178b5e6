// What a reader releases: a stretch of the conversation, with its overlaps.

part stretches_proofs

import ./pairing { Bracket, Pairing }
import ./timelines { Speaker, Timeline }
import ./times { Millis }
import ./warnings { Place, Warning }

// One speaker's opening bracket.
pub data Side { speaker: Speaker, place: Place }

// Two or more speakers talking at once. `first`, `second` and `others` are in the order typed.
pub data Overlap { first: Side, second: Side, others: List<Side> }

// Returns all of the overlap's sides, in the order that they were typed.
export fn Overlap.sides(self) -> List<Side> {
  claim result == @all_sides()

  [@first, @second] + @others
}

// A finished part of the conversation, which nothing later in the transcript can change.
pub data Stretch {
  // The timestamp that closed the stretch before. It's none before the first timestamp.
  start: Millis?,
  // The timestamp that closed this stretch. It's none if the transcript's end did.
  end: Millis?,
  // One for each speaker who says something here, in the order that they first do.
  timelines: List<Timeline>,
  // In the order of their first sides.
  overlaps: List<Overlap>,
  // In the order of their places.
  warnings: List<Warning>,
}

pub fn Stretch.is_empty(self) -> Bool {
  @timelines.is_empty() and @overlaps.is_empty() and @warnings.is_empty()
}
