// The terms that the claims about steps use.

part of steps

// What `bounds.solve` gives, and `move_words` relies on.
pub spec fn are_solved(slots: [Slot], is_word: [Bool], links: [Link]) -> Bool {
  is_word.size == slots.size
    and (every slot in slots { is_within_bounds(slot) })
    and bounds.hands_on_bounds(slots, links)
    and every link in links {
      bounds.ends_before(slots[link.before].estimate, slots[link.after].estimate)
    }
}

// Whether there's an estimate exactly when both bounds are known and agree, and it's between them.
pub spec fn is_within_bounds(slot: Slot) -> Bool {
  if slot.earliest is some(low) and slot.latest is some(high) and low.time <= high.time {
    slot.estimate is some(span) and low.time <= span.start <= span.end <= high.time
  } else {
    slot.estimate is none
  }
}

spec fn multiple_below(time: Int, step: Step) -> Int { time / step * step }

spec fn nearest_multiple(time: Int, step: Step) -> Int {
  below = multiple_below(time, step)
  if time - below < below + step - time { below } else { below + step }
}

spec fn is_moved(was: Int, now: Int, step: Step, slots: [Slot], is_word: [Bool]) -> Bool {
  nearest = nearest_multiple(was, step)
  (now == was or now % step == 0)
    and was - step < now < was + step
    and if is_clear(was, nearest, slots, is_word) { now == nearest }
}

// Whether a time can go from one place to another without passing any word's bound.
spec fn is_clear(was: Int, now: Int, slots: [Slot], is_word: [Bool]) -> Bool {
  every time: Millis {
    if is_earliest(time, slots, is_word) { not now < time <= was }
  }
    and every time: Millis {
      if is_latest(time, slots, is_word) { not was <= time < now }
    }
}

spec fn is_earliest(time: Millis, slots: [Slot], is_word: [Bool]) -> Bool {
  any event, slot in slots { is_word.get(event) == true and slot.earliest?.time == time }
}

spec fn is_latest(time: Millis, slots: [Slot], is_word: [Bool]) -> Bool {
  any event, slot in slots { is_word.get(event) == true and slot.latest?.time == time }
}

spec fn stay_together(a: Span?, b: Span?, moved_a: Span?, moved_b: Span?) -> Bool {
  (if a?.start == b?.start { moved_a?.start == moved_b?.start })
    and if a?.end == b?.end { moved_a?.end == moved_b?.end }
}

// Whether the rooms keep this word's start and end inside its bounds.
spec fn Rooms.confines(self, slot: Slot) -> Bool {
  if slot.estimate is some(span) and slot.earliest is some(low) and slot.latest is some(high) {
    (start, end) = (@at(start_of(span)), @at(end_of(span)))
    low.time <= start.start
      and start.end <= high.time
      and low.time <= end.start
      and end.end <= high.time
  }
}

// Whether each limit on a room is a word's bound.
spec fn Rooms.is_drawn_from(self, slots: [Slot], is_word: [Bool]) -> Bool {
  every point: Point {
    room = @at(point)
    (room.start == anywhere.start or is_earliest(room.start, slots, is_word))
      and (room.end == anywhere.end or is_latest(room.end, slots, is_word))
  }
}

// Whether no room has grown, and each limit is one that some room had before.
spec fn Rooms.is_narrowed_from(self, before: Rooms) -> Bool {
  every point: Point {
    room = @at(point)
    before.at(point).start <= room.start
      and room.end <= before.at(point).end
      and (any other: Point { before.at(other).start == room.start })
      and any other: Point { before.at(other).end == room.end }
  }
}

spec fn lists_all(found: [Succession], slots: [Slot], is_word: [Bool], links: [Link]) -> Bool {
  (every event, slot in slots {
    if slot.estimate is some(span) { found.has(points_of(event, span, is_word)) }
  })
    and every link in links {
      if slots[link.before].estimate is some(before) and slots[link.after].estimate is some(after) {
        found.has(points_across(link, before, after, is_word))
      }
    }
}

// Whether one or more links lead from the first event to the second.
spec fn leads_to(first: Size, second: Size, links: [Link]) -> Bool {
  decreases second

  any link in links {
    link.before < link.after == second
      and (link.before == first or leads_to(first, link.before, links))
  }
}

// Whether the second point can't be moved to before the first.
spec fn Rooms.are_in_order(self, points: Succession) -> Bool {
  Succession { first, second } = points
  first.time <= second.time and is_no_later(@at(first), @at(second))
}

// Whether each event's start and end are in order, and so are those on either side of each link.
spec fn Rooms.follow_links(self, slots: [Slot], is_word: [Bool], links: [Link]) -> Bool {
  (every event, slot in slots {
    if slot.estimate is some(span) { @are_in_order(points_of(event, span, is_word)) }
  })
    and every link in links {
      if slots[link.before].estimate is some(before) and slots[link.after].estimate is some(after) {
        @are_in_order(points_across(link, before, after, is_word))
      }
    }
}

// Whether the event `b` is kept after the word `a`. If an event between them has no estimate, their
// bounds do that, and otherwise their rooms do.
spec fn Rooms.keep_after(self, a: Size, b: Size, slots: [Slot], is_word: [Bool]) -> Bool {
  (word, later) = (slots[a], slots[b])
  if word.estimate is some(first) and word.latest is some(limit) and later.latest is some(high) {
    limit.time <= high.time
      and later.earliest is some(low)
      and (limit.time < low.time
        or (later.estimate is some(second)
          and @are_in_order(points_across(Link { before: a, after: b }, first, second, is_word))))
  }
}

proof fn order_carries_on(rooms: Rooms, slots: [Slot], is_word: [Bool], links: [Link]) {
  require are_solved(slots, is_word, links) and rooms.follow_links(slots, is_word, links)

  claim every a in 0..slots.size {
    every b in 0..slots.size {
      if is_word[a] and leads_to(a, b, links) { rooms.keep_after(a, b, slots, is_word) }
    }
  } by {
    order_reaches(a, b, rooms, slots, is_word, links)
  }
}

proof fn order_reaches(
  a: Size,
  b: Size,
  rooms: Rooms,
  slots: [Slot],
  is_word: [Bool],
  links: [Link],
) {
  require are_solved(slots, is_word, links) and rooms.follow_links(slots, is_word, links)
  require a < slots.size and b < slots.size

  claim if is_word[a] and leads_to(a, b, links) { rooms.keep_after(a, b, slots, is_word) }
  decreases b

  last = links.first_where(link => {
    link.before < link.after == b and (link.before == a or leads_to(a, link.before, links))
  })

  if last is some(link) { order_reaches(a, link.before, rooms, slots, is_word, links) }
}
