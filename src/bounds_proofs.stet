// What follows from `solve`'s claims, and the terms that its helpers' claims use.

part of bounds

// However far apart a timestamp and an event are, the event's estimate is on the right side of it.
pub proof fn estimates_respect_timestamps(
  letters: [Size],
  pins: [Pin],
  links: [Link],
  path: [Size],
  pin: Pin,
) {
  require pins.all(each => each.event < letters.size) and is_in_order(links, letters.size)
  require is_path(path, links, letters.size) and pins.has(pin)

  spec first = path[0]
  spec last = path[path.size - 1]

  claim if solve(letters, pins, links) returns slots {
    (if pin.event == first and slots[last].estimate is some(span) { pin.stamp.time <= span.start })
      and (if pin.event == last and slots[first].estimate is some(span) {
        span.end <= pin.stamp.time
      })
  }

  if solve(letters, pins, links) returns slots { bounds_follow_path(slots, links, path) }
}

proof fn bounds_follow_path(slots: [Slot], links: [Link], path: [Size]) {
  require is_path(path, links, slots.size)
  require every link in links {
    link.before < link.after < slots.size
      and is_at_least(slots[link.after].earliest, slots[link.before].earliest)
      and is_at_most(slots[link.before].latest, slots[link.after].latest)
  }

  claim is_at_least(slots[path[path.size - 1]].earliest, slots[path[0]].earliest)
  claim is_at_most(slots[path[0]].latest, slots[path[path.size - 1]].latest)

  if path.size > 1 { bounds_follow_path(slots, links, path[..path.size - 1]) }
}

// Each of `solve`'s bounds is a pin's timestamp. An upper bound's pin follows its event, so if the
// event's bounds contradict each other, that pin is earlier than its own lower bound.
pub proof fn bounds_are_pinned(slots: [Slot], pins: [Pin], links: [Link]) {
  require every event, slot in slots { is_written(slot, event, pins, links, slots.size) }
  require hands_on_bounds(slots, links)

  claim every event, slot in slots {
    (if slot.earliest is some(stamp) {
      any pin in pins { pin.stamp == stamp }
    }) and (if slot.latest is some(stamp) { has_pin_after(slot, stamp, pins, slots) })
  } by {
    if slot.earliest is some(stamp) { lower_bound_is_pinned(stamp, event, pins, links) }
    if slot.latest is some(stamp) { upper_bound_is_pinned(stamp, event, pins, links, slots) }
  }
}

spec fn has_pin_after(slot: Slot, stamp: Stamp, pins: [Pin], slots: [Slot]) -> Bool {
  any pin in pins {
    pin.stamp == stamp
      and pin.event < slots.size
      and is_at_least(slots[pin.event].earliest, slot.earliest)
  }
}

proof fn lower_bound_is_pinned(stamp: Stamp, event: Size, pins: [Pin], links: [Link]) {
  require is_written_before(stamp, event, pins, links)

  claim any pin in pins { pin.stamp == stamp }
  decreases event

  previous = links.first_where(link => {
    link.before < event and is_written_before(stamp, link.before, pins, links)
  })

  if previous is some(link) { lower_bound_is_pinned(stamp, link.before, pins, links) }
}

proof fn upper_bound_is_pinned(
  stamp: Stamp,
  event: Size,
  pins: [Pin],
  links: [Link],
  slots: [Slot],
) {
  require event < slots.size and is_written_after(stamp, event, pins, links, slots.size)
  require hands_on_bounds(slots, links)

  claim has_pin_after(slots[event], stamp, pins, slots)
  decreases slots.size - event

  next = links.first_where(link => {
    event == link.before < link.after
      and is_written_after(stamp, link.after, pins, links, slots.size)
  })

  if next is some(link) { upper_bound_is_pinned(stamp, link.after, pins, links, slots) }
}

// Whether each link hands on its events' bounds, in both directions.
pub spec fn hands_on_bounds(slots: [Slot], links: [Link]) -> Bool {
  every link in links {
    link.before < slots.size
      and link.after < slots.size
      and is_at_least(slots[link.after].earliest, slots[link.before].earliest)
      and is_at_most(slots[link.before].latest, slots[link.after].latest)
  }
}

// Whether these are one or more events, and each is linked to the next.
spec fn is_path(path: [Size], links: [Link], event_count: Size) -> Bool {
  path.size > 0
    and path.all(event => event < event_count)
    and every at in 1..path.size { links.has(Link { before: path[at - 1], after: path[at] }) }
}

// Whether there's a span exactly when there's a window, and the span is inside it.
spec fn fits(span: Span?, window: Span?) -> Bool {
  if window is some(outer) {
    span is some(inner) and outer.start <= inner.start <= inner.end <= outer.end
  } else {
    span is none
  }
}

// Whether the first window ends no later than the second.
spec fn closes_first(a: Span?, b: Span?) -> Bool {
  if a is some(first) and b is some(second) { first.end <= second.end } else { true }
}
