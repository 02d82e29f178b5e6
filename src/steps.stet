// Moves estimated times to multiples of a step, such as the length of a video's frame.

import ./bounds { Span }
import ./times { Millis }

// In milliseconds.
pub type Step = Int where it >= 1

// Returns the multiple of the step that's nearest to the time, or the later of two that are as
// near. If that's outside `room`, it returns the one on the time's other side, and if that's
// outside too, the time itself.
fn move_time(time: Millis, room: Span, step: Step) -> Millis {
  require room.start <= time <= room.end

  // These are distances, since the next multiple may be too large for an Int.
  back = time % step
  ahead = if back == 0 { 0 } else { step - back }
  can_go_back = back <= time - room.start
  can_go_ahead = ahead <= room.end - time
  if can_go_ahead and (ahead <= back or not can_go_back) { return time + ahead }
  if can_go_back { time - back } else { time }
}
