// What the tests of several modules share.

import ./notation { Brackets, Notation }

// Has two kinds of overlap bracket, [ ] and ⌈ ⌉, and timestamps such as <0:05>.
pub fn survey() -> Notation {
  Notation {
    speaker_end: ":",
    overlaps: [Brackets { open: "[", close: "]" }, Brackets { open: "⌈", close: "⌉" }],
    turn_breaks: "=",
    turn_resumes: "=",
    timestamp: Brackets { open: "<", close: ">" },
  }
}

pub fn with_timestamp(open: Str, close: Str) -> Notation {
  Notation { ..survey(), timestamp: Brackets { open, close } }
}

pub fn with_overlap(open: Str, close: Str) -> Notation {
  var notation = survey()
  notation.overlaps.push(Brackets { open, close })
  notation
}
