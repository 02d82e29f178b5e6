// Decides where an exchange ends. An exchange is a run of lines that may be simultaneous. Any other
// line begins a new one, and so follows all that came before it.

import ./lines { Line }
import ./pairing { Pairing }
import ./timelines { Speaker }

// Whether this speaker's line stays in the exchange above it, whose brackets `pairing` has.
pub fn stays_in_exchange(line: Line, speaker: Speaker, pairing: Pairing) -> Bool {
  line.opening is :indented
    or answers_bracket(line, speaker, pairing)
    or resumes_bracket(line, speaker, pairing)
}

fn answers_bracket(line: Line, speaker: Speaker, pairing: Pairing) -> Bool {
  // A leading timestamp closes the stretch unless its line begins inside an overlap, so a bracket
  // later in that line has nothing above it to answer.
  answering = if line.has_leading_timestamp() {
    line.before_first_letter()
  } else {
    line.pieces[..]
  }

  answering.any(piece => {
    piece.kind is :opens(kind)
      and pairing.partner_for(kind, speaker, line.stance_of(piece)) is not none
  })
}

fn resumes_bracket(line: Line, speaker: Speaker, pairing: Pairing) -> Bool {
  line.place_of(:resumes) is not none and not pairing.open_for(speaker).is_empty()
}
