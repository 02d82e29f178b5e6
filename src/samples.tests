// What the tests of several modules share.

import ./notation { Brackets, Notation }

// The small importer's notation. It has two kinds of overlap bracket, [ ] and { }, and timestamps
// such as <0:05>.
pub fn survey() -> Notation {
  Notation {
    speaker_end: ":",
    overlaps: [Brackets { open: "[", close: "]" }, Brackets { open: "\{", close: "}" }],
    turn_breaks: "=",
    turn_resumes: "=",
    timestamp: Brackets { open: "<", close: ">" },
  }
}

// Has ⌈ ⌉ for its second kind of bracket, so that a mark takes several bytes.
pub fn with_corners() -> Notation {
  var notation = survey()
  notation.overlaps[1] = Brackets { open: "⌈", close: "⌉" }
  notation
}

pub fn with_timestamp(open: Str, close: Str) -> Notation {
  Notation { ..survey(), timestamp: Brackets { open, close } }
}

pub fn with_overlap(open: Str, close: Str) -> Notation {
  var notation = survey()
  notation.overlaps.push(Brackets { open, close })
  notation
}
