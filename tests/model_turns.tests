// A slow, plain reading of README.md's rules for turns. It looks back over the rows, and keeps no
// state.

import /src/warnings { Place, Warning }
import ./scripts { Row }

// Returns the number of the line where this row's turn began.
pub fn first_line(rows: [Row], at: Int) -> Int {
  before = own_row_before(rows, at) else return at + 1
  is_joined = rows[before].place_of(:breaks) is not none and rows[at].place_of(:resumes) is not none
  if is_joined or rows[at].opening is :indented { first_line(rows, before) } else { at + 1 }
}

// Returns the warnings about names and continuation marks that this row gives rise to.
pub fn revealed_by(rows: [Row], at: Int) -> List<Warning> {
  row = rows[at]
  before = own_row_before(rows, at)
  if row.opening is :silent or (row.opening is :indented and before is not none) { return [] }

  var warnings = List<Warning>()
  if row.speaker is none {
    warnings.push(Warning { place: Place { line: at + 1, column: 1 }, problem: :no_speaker })
  }

  broken_at = if before is some(own) { rows[own].place_of(:breaks) } else { none }
  match (broken_at, row.place_of(:resumes)) {
    (some(place), none) => warnings.push(Warning { place, problem: :never_resumed })
    (none, some(place)) => warnings.push(Warning { place, problem: :nothing_to_resume })
    else => {}
  }

  warnings
}

// Returns a warning for each speaker whose last line breaks off.
pub fn revealed_by_end(rows: [Row]) -> List<Warning> {
  spoken = rows.filter(row => row.opening is not :silent)
  spoken.group_by(row => row.speaker).filter_map((_, own) => {
    Warning { place: try own[own.size - 1].place_of(:breaks), problem: :never_resumed }
  })
}

fn own_row_before(rows: [Row], at: Int) -> Int? {
  rows[..at].find_last_where(row => row.opening is not :silent and row.speaker == rows[at].speaker)
}
