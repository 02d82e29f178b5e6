// What a reader reports about a transcript. No warning stops it, or costs a word.

// Both count from 1, and a column is one Unicode code point.
pub data Place { line: Int, column: Int }

pub Place is Shown {
  fn text(self) -> Text { "{@line}:{@column}" }
}

pub type Problem =
  // This line has no speaker's name, and doesn't go on from a line above it.
  | no_speaker
  // Something here begins like a timestamp but isn't one, so it wasn't read as a time.
  | bad_timestamp
  // A turn broke off here, and its speaker's next line, if any, doesn't resume it.
  | never_resumed
  // This mark resumes a turn, but its speaker had broken none off.
  | nothing_to_resume
  // No other speaker has a bracket to go with this one.
  | unpaired_bracket
  // This opening bracket has no closing one.
  | unclosed_bracket
  // This closing bracket has no opening one.
  | unopened_bracket
  // This bracket's overlap has its first side at that place, but other overlaps keep its sides
  // from beginning or ending together.
  | crossed_overlap(Place)
  // This timestamp is earlier than the one at that place, which it has to follow.
  | time_runs_backward(Place)

pub data Warning { place: Place, problem: Problem }

pub spec fn Warning.is_unmatched_bracket(self) -> Bool {
  @problem is :unpaired_bracket | :unclosed_bracket | :unopened_bracket
}

pub Warning is Shown {
  fn text(self) -> Text { "{@place}: {describe(@problem)}" }
}

fn describe(problem: Problem) -> Text {
  match problem {
    :no_speaker => "this line has no speaker"
    :bad_timestamp => "this looks like a timestamp, but can't be read as one"
    :never_resumed => "this turn breaks off, and is never resumed"
    :nothing_to_resume => "this speaker has no broken turn to resume"
    :unpaired_bracket => "no other speaker has a bracket to go with this one"
    :unclosed_bracket => "this bracket is never closed"
    :unopened_bracket => "this bracket was never opened"
    :crossed_overlap(other) => "this overlap with {other} crosses another one"
    :time_runs_backward(other) =>
      "this time is earlier than the one at {other}, which it has to follow"
  }
}
