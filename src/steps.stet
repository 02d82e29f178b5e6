// Moves estimated times to multiples of a step, such as the length of a video's frame.

part steps_proofs

import ./bounds { Link, Slot, Span }
import ./times { Millis }

// In milliseconds.
pub type Step = Int where it >= 1

// A time at which words start, or one at which they end. Those that share a point move together. A
// mark only passes on an order, so it shares its point with nothing.
data Point { time: Millis, role: Role }

type Role = start | end | mark(Size)

// Says that one point can't be moved past another.
data Succession { first: Point, second: Point }

// How far each point may be moved, where anything limits it.
type Rooms { spans: Map<Point, Span> = Map() }
  claim every point, room in @spans { room.start <= point.time <= room.end }

const anywhere = Span { start: 0, end: Int.max_value() }

// Moves the estimates of the words among these events, which `bounds.solve` has given slots.
//
// Where a timestamp isn't a multiple of the step, the nearest multiple may be outside a word's
// bounds. Keeping each word inside its own would part those that start or end together, so each
// is held by the others' bounds too.
pub fn move_words(
  take slots: List<Slot>,
  is_word: [Bool],
  links: [Link],
  step: Step,
) -> List<Slot> {
  proved require are_solved(slots, is_word, links)

  // Nothing changes but the words' estimates, and those stay in order between their bounds.
  claim result.size == slots.size and if step == 1 { result == slots }
  claim every event, slot in result {
    slot.earliest == slots[event].earliest
      and slot.latest == slots[event].latest
      and (is_word[event] or slot == slots[event])
      and is_within_bounds(slot)
  }

  // Each goes to the nearest multiple unless a word's bound is in the way, and never a step away.
  claim every event, slot in result {
    if is_word[event] and slots[event].estimate is some(was) and slot.estimate is some(now) {
      is_moved(was.start, now.start, step, slots, is_word)
        and is_moved(was.end, now.end, step, slots, is_word)
    }
  }

  // Words that started or ended together still do.
  claim every a in 0..slots.size {
    every b in 0..slots.size {
      if is_word[a] and is_word[b] {
        stay_together(slots[a].estimate, slots[b].estimate, result[a].estimate, result[b].estimate)
      }
    }
  }

  // No word starts before one that it has to follow has ended, whatever lies between them.
  claim every a in 0..slots.size {
    every b in 0..slots.size {
      if step > 1 and is_word[a] and is_word[b] and leads_to(a, b, links) {
        bounds.ends_before(result[a].estimate, result[b].estimate)
      }
    }
  }

  if step == 1 { return slots }

  var rooms = own_rooms(slots, is_word)
  rooms.keep_order(successions_of(slots, is_word, links))
  proof order_carries_on(rooms, slots, is_word, links)
  List.filled_by(slots.size, event => {
    if is_word[event] { move_word(slots[event], rooms, step) } else { slots[event] }
  })
}

fn start_of(span: Span) -> Point { Point { time: span.start, role: :start } }

fn end_of(span: Span) -> Point { Point { time: span.end, role: :end } }

// Returns the points at which any event starts and ends.
fn points_of(event: Size, span: Span, is_word: [Bool]) -> Succession {
  proved require event < is_word.size

  if is_word[event] {
    return Succession { first: start_of(span), second: end_of(span) }
  }

  role = Role.mark(event)
  Succession { first: Point { time: span.start, role }, second: Point { time: span.end, role } }
}

// Returns the points on either side of a link between events that have these estimates.
fn points_across(link: Link, before: Span, after: Span, is_word: [Bool]) -> Succession {
  proved require link.before < is_word.size and link.after < is_word.size

  Succession {
    first: points_of(link.before, before, is_word).second,
    second: points_of(link.after, after, is_word).first,
  }
}

// Limits each point to the bounds of the words that start or end there.
fn own_rooms(slots: [Slot], is_word: [Bool]) -> Rooms {
  proved require is_word.size == slots.size and every slot in slots { is_within_bounds(slot) }

  claim every event, slot in slots {
    if is_word[event] { result.confines(slot) }
  }

  claim result.is_drawn_from(slots, is_word)

  var rooms = Rooms {}
  for event, slot in slots {
    invariant every done in 0..event {
      if is_word[done] { rooms.confines(slots[done]) }
    }

    if is_word[event] and slot.estimate is some(span) {
      window = bounds.window(slot.earliest, slot.latest) else panic("an estimate has both bounds")
      rooms.narrow(start_of(span), window)
      rooms.narrow(end_of(span), window)
    }
  }

  rooms
}

// Each event starts before it ends, and ends before the next starts. These are sorted by time.
fn successions_of(slots: [Slot], is_word: [Bool], links: [Link]) -> List<Succession> {
  proved require are_solved(slots, is_word, links)

  claim every each in result { each.first.time <= each.second.time }
  claim lists_all(result, slots, is_word, links)

  var found = List<Succession>()
  for event, slot in slots {
    if slot.estimate is some(span) { found.push(points_of(event, span, is_word)) }
  }

  for link in links {
    if slots[link.before].estimate is some(before) and slots[link.after].estimate is some(after) {
      found.push(points_across(link, before, after, is_word))
    }
  }

  found.sort_by(each => (each.first.time, each.second.time))
  found
}

fn Rooms.at(self, point: Point) -> Span { @spans.get(point) else anywhere }

fn Rooms.narrow(edit self, point: Point, limit: Span) {
  proved require limit.start <= point.time <= limit.end

  room = @at(point)
  @spans[point] = Span { start: max(room.start, limit.start), end: min(room.end, limit.end) }
}

// Narrows the rooms until none starts or ends later than one that has to follow it. That takes few
// rounds if the successions are sorted by time.
fn Rooms.keep_order(edit self, successions: [Succession]) {
  proved require every each in successions { each.first.time <= each.second.time }

  claim every each in successions { is_no_later(@at(each.first), @at(each.second)) }
  claim @is_narrowed_from(old self)

  while not successions.all(each => is_no_later(@at(each.first), @at(each.second))) {
    invariant @is_narrowed_from(old self)

    for each in successions {
      invariant @is_narrowed_from(old self)

      @narrow(each.second, Span { ..anywhere, start: @at(each.first).start })
    }

    for each in reverse successions {
      invariant @is_narrowed_from(old self)

      @narrow(each.first, Span { ..anywhere, end: @at(each.second).end })
    }
  }
}

fn is_no_later(a: Span, b: Span) -> Bool { a.start <= b.start and a.end <= b.end }

fn move_word(slot: Slot, rooms: Rooms, step: Step) -> Slot {
  span = slot.estimate else return slot
  start = move_time(span.start, rooms.at(start_of(span)), step)
  end = move_time(span.end, rooms.at(end_of(span)), step)
  Slot { ..slot, estimate: Span { start, end } }
}

// Returns the multiple of the step that's nearest to the time, or the later of two that are as
// near. If that's outside `room`, it returns the one on the time's other side, and if that's
// outside too, the time itself.
fn move_time(time: Millis, room: Span, step: Step) -> Millis {
  proved require room.start <= time <= room.end

  spec below = multiple_below(time, step)
  spec above = if below == time { time } else { below + step }
  spec nearest = nearest_multiple(time, step)
  spec other = if nearest == below { above } else { below }

  claim result
    == if room.start <= nearest <= room.end {
      nearest
    } else if room.start <= other <= room.end {
      other
    } else {
      time
    }

  // These are distances, since the next multiple may be too large for an Int.
  back = time % step
  ahead = if back == 0 { 0 } else { step - back }
  can_go_back = back <= time - room.start
  can_go_ahead = ahead <= room.end - time
  if can_go_ahead and (ahead <= back or not can_go_back) { return time + ahead }
  if can_go_back { time - back } else { time }
}
