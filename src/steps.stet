// Moves estimated times to multiples of a step, such as the length of a video's frame.

import ./bounds { Link, Slot, Span }
import ./times { Millis }

// In milliseconds.
pub type Step = Int where it >= 1

// A time at which events start, or one at which words end. Those that share a point move together.
data Point { time: Millis, is_end: Bool }

// Says that one point can't be moved past another.
data Succession { first: Point, second: Point }

// How far each point may be moved, where anything limits it.
type Rooms { spans: Map<Point, Span> = Map() }

const anywhere = Span { start: 0, end: Int.max_value() }

// Moves the estimates of the words among these events, which `bounds.solve` has given slots.
//
// Where a timestamp isn't a multiple of the step, the nearest multiple may be outside a word's
// bounds. Keeping each word inside its own would part those that start or end together, so each
// is held by the others' bounds too.
pub fn move_words(
  take slots: List<Slot>,
  is_word: [Bool],
  links: [Link],
  step: Step,
) -> List<Slot> {
  if step == 1 { return slots }

  var rooms = own_rooms(slots, is_word)
  rooms.keep_order(successions_of(slots, is_word, links))
  List.filled_by(slots.size, event => {
    if is_word[event] { move_word(slots[event], rooms, step) } else { slots[event] }
  })
}

fn start_of(span: Span) -> Point { Point { time: span.start, is_end: false } }

// A mark takes no time, so it ends at the point where it starts. It only passes on an order.
fn end_of(span: Span, is_word: Bool) -> Point { Point { time: span.end, is_end: is_word } }

// Limits each point to the bounds of the words that start or end there.
fn own_rooms(slots: [Slot], is_word: [Bool]) -> Rooms {
  var rooms = Rooms {}
  for event, slot in slots {
    if is_word[event] and slot.estimate is some(span) {
      window = bounds.window(slot.earliest, slot.latest) else panic("an estimate has both bounds")
      rooms.narrow(start_of(span), window)
      rooms.narrow(end_of(span, is_word: true), window)
    }
  }

  rooms
}

// Each event starts before it ends, and ends before the next starts. These are sorted by time.
fn successions_of(slots: [Slot], is_word: [Bool], links: [Link]) -> List<Succession> {
  var found = List<Succession>()
  for event, slot in slots {
    if slot.estimate is some(span) {
      found.push(Succession { first: start_of(span), second: end_of(span, is_word[event]) })
    }
  }

  for link in links {
    if slots[link.before].estimate is some(before) and slots[link.after].estimate is some(after) {
      found.push(Succession {
        first: end_of(before, is_word[link.before]),
        second: start_of(after),
      })
    }
  }

  found.sort_by(each => (each.first.time, each.second.time))
  found
}

fn Rooms.at(self, point: Point) -> Span { @spans.get(point) else anywhere }

fn Rooms.narrow(edit self, point: Point, limit: Span) {
  room = @at(point)
  @spans[point] = Span { start: max(room.start, limit.start), end: min(room.end, limit.end) }
}

// Narrows the rooms until none starts or ends later than one that has to follow it. One round is
// enough if the successions are sorted by time.
fn Rooms.keep_order(edit self, successions: [Succession]) {
  while not successions.all(each => is_no_later(@at(each.first), @at(each.second))) {
    for each in successions {
      @narrow(each.second, Span { ..anywhere, start: @at(each.first).start })
    }

    for each in reverse successions {
      @narrow(each.first, Span { ..anywhere, end: @at(each.second).end })
    }
  }
}

fn is_no_later(a: Span, b: Span) -> Bool { a.start <= b.start and a.end <= b.end }

fn move_word(slot: Slot, rooms: Rooms, step: Step) -> Slot {
  span = slot.estimate else return slot
  start = move_time(span.start, rooms.at(start_of(span)), step)
  end = move_time(span.end, rooms.at(end_of(span, is_word: true)), step)
  Slot { ..slot, estimate: Span { start, end } }
}

// Returns the multiple of the step that's nearest to the time, or the later of two that are as
// near. If that's outside `room`, it returns the one on the time's other side, and if that's
// outside too, the time itself.
fn move_time(time: Millis, room: Span, step: Step) -> Millis {
  require room.start <= time <= room.end

  // These are distances, since the next multiple may be too large for an Int.
  back = time % step
  ahead = if back == 0 { 0 } else { step - back }
  can_go_back = back <= time - room.start
  can_go_ahead = ahead <= room.end - time
  if can_go_ahead and (ahead <= back or not can_go_back) { return time + ahead }
  if can_go_back { time - back } else { time }
}
