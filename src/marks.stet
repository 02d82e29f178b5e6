// Decides which of the brackets and timestamps in a run are at the same instant, and so which
// brackets a timestamp times. A run is the marks on one line with no word between them.
//
// Brackets in a row that face the same way mark one point in the speech. A timestamp times the row
// just before it, or else the row just after it if the first is missing or has a timestamp already.
// Between two rows that face the same way it times both, unless either has a timestamp of its own.

// Which end of an overlap a bracket is.
pub type Edge = opening | closing

pub type Mark = timestamp | bracket(Edge)

// The marks at the last instant so far, in the order typed.
pub type Marks =
  // No run has begun.
  | nothing
  | timestamp
  | row(Edge)
  // A row that shares the timestamp before it with an earlier row.
  | sharing_row(Edge)
  | timestamp_then_row(Edge)
  | row_then_timestamp(Edge)

// Where a new mark is.
pub type Placing =
  | at_last_instant
  | at_new_instant
  // It's at a new instant, which is the same as the last unless a timestamp follows its row.
  | starts_sharing
  // It's that timestamp. So it's at the last instant, which is no longer the same as the one
  // before.
  | ends_sharing

// Returns where the next mark is, and the marks that are at its instant with it.
pub fn place(last: Marks, next: Mark) -> (Placing, Marks) {
  match next {
    :bracket(edge) => match last {
      // <t>[
      :timestamp => (:at_last_instant, :timestamp_then_row(edge))
      // [{
      :row(facing) | :sharing_row(facing) | :timestamp_then_row(facing) if facing == edge =>
        (:at_last_instant, last)
      // }<t>]
      :row_then_timestamp(facing) if facing == edge => (:starts_sharing, :sharing_row(edge))
      // ][ or ]<t>[
      else => (:at_new_instant, :row(edge))
    }
    :timestamp => match last {
      // ]<t>
      :row(edge) => (:at_last_instant, :row_then_timestamp(edge))
      // }<t>]<t>
      :sharing_row(edge) => (:ends_sharing, :row_then_timestamp(edge))
      // <t><t> or <t>[<t>
      else => (:at_new_instant, :timestamp)
    }
  }
}
