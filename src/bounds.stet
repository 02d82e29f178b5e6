// Works out when events can have happened, from their order and the timestamps on some of them.
// An event is a word or an instant, and is known by its number.

part bounds_proofs

import ./times { Millis }
import ./warnings { Place }

// A written timestamp.
pub data Stamp { time: Millis, place: Place }

// Says when an event happened.
pub data Pin { event: Size, stamp: Stamp }

// Says that one event ends no later than another begins.
pub data Link { before: Size, after: Size }

pub data Span { start: Millis, end: Millis }

pub data Slot {
  // The latest timestamp that the event is at or after.
  earliest: Stamp?,
  // The earliest timestamp that the event is at or before.
  latest: Stamp?,
  estimate: Span?,
}

// Returns a slot for each event. `letters` has the length of each, which is 0 for an instant.
pub fn solve(letters: [Size], pins: [Pin], links: [Link]) -> List<Slot> {
  require pins.all(pin => pin.event < letters.size)
  require is_in_order(links, letters.size)

  claim result.size == letters.size

  // A timestamp bounds its own event, and all that the links lead to or from.
  claim every pin in pins {
    is_at_least(result[pin.event].earliest, pin.stamp)
      and is_at_most(result[pin.event].latest, pin.stamp)
  }

  claim every link in links {
    is_at_least(result[link.after].earliest, result[link.before].earliest)
      and is_at_most(result[link.before].latest, result[link.after].latest)
  }

  // There's no other bound, so each is the nearest timestamp that the links lead from or to.
  claim every event, slot in result { is_written(slot, event, pins, links, letters.size) }

  // There's an estimate exactly when both bounds are known and agree, and it lies between them.
  claim every slot in result {
    if slot.earliest is some(low) and slot.latest is some(high) and low.time <= high.time {
      slot.estimate is some(span) and low.time <= span.start <= span.end <= high.time
    } else {
      slot.estimate is none
    }
  }

  claim every link in links {
    ends_before(result[link.before].estimate, result[link.after].estimate)
  }

  earliest = lower_bounds(letters.size, pins, links)
  latest = upper_bounds(letters.size, pins, links)
  windows = List.filled_by(letters.size, event => window(earliest[event], latest[event]))

  // The first estimate places the instants, by whoever has most to say between them. The second
  // spreads each speaker's words between those, so that both sides of an overlap end together.
  rough = estimate(letters, windows, links)
  estimates = estimate(letters, fix_instants(letters, windows, rough, links), links)
  List.filled_by(letters.size, event => {
    Slot { earliest: earliest[event], latest: latest[event], estimate: estimates[event] }
  })
}

// A missing bound is no bound at all.
pub spec fn is_at_least(bound: Stamp?, other: Stamp?) -> Bool {
  if other is some(limit) { bound is some(stamp) and stamp.time >= limit.time } else { true }
}

pub spec fn is_at_most(bound: Stamp?, other: Stamp?) -> Bool {
  if other is some(limit) { bound is some(stamp) and stamp.time <= limit.time } else { true }
}

spec fn is_written(slot: Slot, event: Size, pins: [Pin], links: [Link], event_count: Size) -> Bool {
  (if slot.earliest is some(stamp) { is_written_before(stamp, event, pins, links) })
    and (if slot.latest is some(stamp) { is_written_after(stamp, event, pins, links, event_count) })
}

// Whether the timestamp is on this event, or on one from which links lead here.
spec fn is_written_before(stamp: Stamp, event: Size, pins: [Pin], links: [Link]) -> Bool {
  decreases event

  pins.has(Pin { event, stamp }) or any link in links {
    link.before < link.after == event and is_written_before(stamp, link.before, pins, links)
  }
}

// Whether the timestamp is on this event, or on one that links lead to from here.
spec fn is_written_after(
  stamp: Stamp,
  event: Size,
  pins: [Pin],
  links: [Link],
  event_count: Size,
) -> Bool {
  decreases event_count - event

  pins.has(Pin { event, stamp }) or any link in links {
    event == link.before < link.after < event_count
      and is_written_after(stamp, link.after, pins, links, event_count)
  }
}

pub spec fn ends_before(a: Span?, b: Span?) -> Bool {
  if a is some(first) and b is some(second) { first.end <= second.start } else { true }
}

// Whether the links all lead to higher numbers, and are sorted by where they lead. One pass over
// such links has finished with an event before it follows a link out of it, in either direction.
fn is_in_order(links: [Link], event_count: Size) -> Bool {
  links.all(link => link.before < link.after < event_count)
    and every index in 1..links.size { links[index - 1].after <= links[index].after }
}

fn lower_bounds(event_count: Size, pins: [Pin], links: [Link]) -> List<Stamp?> {
  proved require pins.all(pin => pin.event < event_count) and is_in_order(links, event_count)

  claim result.size == event_count
  claim every pin in pins { is_at_least(result[pin.event], pin.stamp) }
  claim every link in links { is_at_least(result[link.after], result[link.before]) }
  claim every event, bound in result {
    if bound is some(stamp) { is_written_before(stamp, event, pins, links) }
  }

  var bounds = List<Stamp?>.filled(event_count, none)
  for pin in pins { bounds[pin.event] = later(bounds[pin.event], pin.stamp) }

  for link in links {
    bounds[link.after] = later(bounds[link.after], bounds[link.before])
  }

  bounds
}

fn upper_bounds(event_count: Size, pins: [Pin], links: [Link]) -> List<Stamp?> {
  proved require pins.all(pin => pin.event < event_count) and is_in_order(links, event_count)

  claim result.size == event_count
  claim every pin in pins { is_at_most(result[pin.event], pin.stamp) }
  claim every link in links { is_at_most(result[link.before], result[link.after]) }
  claim every event, bound in result {
    if bound is some(stamp) { is_written_after(stamp, event, pins, links, event_count) }
  }

  var bounds = List<Stamp?>.filled(event_count, none)
  for pin in pins { bounds[pin.event] = earlier(bounds[pin.event], pin.stamp) }

  for link in reverse links {
    bounds[link.before] = earlier(bounds[link.before], bounds[link.after])
  }

  bounds
}

fn later(a: Stamp?, b: Stamp?) -> Stamp? {
  first = a else return b
  if b is some(second) and second.time > first.time { b } else { a }
}

fn earlier(a: Stamp?, b: Stamp?) -> Stamp? {
  first = a else return b
  if b is some(second) and second.time < first.time { b } else { a }
}

// The time that an event has to fit in, if its bounds are both known and agree.
pub fn window(earliest: Stamp?, latest: Stamp?) -> Span? {
  span = Span { start: (try earliest).time, end: (try latest).time }
  if span.start <= span.end { span } else { none }
}

// Starts each event as soon as those before it have ended, and gives it a share of the time that's
// left in its window.
fn estimate(letters: [Size], windows: [Span?], links: [Link]) -> List<Span?> {
  proved require windows.size == letters.size and is_in_order(links, letters.size)
  proved require every window in windows { fits(window, window) }
  proved require every link in links { closes_first(windows[link.before], windows[link.after]) }

  claim result.size == letters.size
  claim every event, span in result { fits(span, windows[event]) }
  claim every link in links { ends_before(result[link.before], result[link.after]) }

  ahead = letters_ahead(letters, windows, links)
  var spans = List.filled_by(letters.size, event => {
    windows[event].map(window => share(window.start, window.end, letters[event], ahead[event]))
  })

  for at, link in links {
    invariant every event, span in spans { fits(span, windows[event]) }
    invariant every done in links[..at] { ends_before(spans[done.before], spans[done.after]) }

    event = link.after
    if spans[link.before] is some(before)
        and spans[event] is some(span)
        and windows[event] is some(window)
        and before.end > span.start {
      spans[event] = share(before.end, window.end, letters[event], ahead[event])
    }
  }

  spans
}

// Narrows each instant's window to its estimate, and ends each word's window at the next instant.
fn fix_instants(letters: [Size], windows: [Span?], rough: [Span?], links: [Link]) -> List<Span?> {
  proved require windows.size == letters.size and rough.size == letters.size
  proved require is_in_order(links, letters.size)
  proved require every event, span in rough { fits(span, windows[event]) }
  proved require every link in links { ends_before(rough[link.before], rough[link.after]) }

  claim result.size == letters.size
  claim every event, window in result { fits(window, windows[event]) }
  claim every link in links { closes_first(result[link.before], result[link.after]) }

  var narrowed = List.filled_by(letters.size, event => {
    if letters[event] == 0 { rough[event] } else { windows[event] }
  })

  for at, link in reverse links {
    invariant every event, window in narrowed {
      fits(rough[event], window) and fits(window, windows[event])
    }

    invariant every done in links[at..] {
      closes_first(narrowed[done.before], narrowed[done.after])
    }

    if narrowed[link.before] is some(first) and narrowed[link.after] is some(second) {
      narrowed[link.before] = Span { ..first, end: min(first.end, second.end) }
    }
  }

  narrowed
}

// For each event, the most letters that have to be said after it and before its window ends.
fn letters_ahead(letters: [Size], windows: [Span?], links: [Link]) -> List<Size> {
  var ahead = List<Size>.filled(letters.size, 0)
  for link in reverse links {
    if windows[link.before] is some(first)
        and windows[link.after] is some(second)
        and second.start < second.end
        and second.end == first.end {
      ahead[link.before] = max(ahead[link.before], letters[link.after] + ahead[link.after])
    }
  }

  ahead
}

// Assumes that every letter between `start` and `deadline` takes as long as any other.
fn share(start: Millis, deadline: Millis, letters: Size, ahead: Size) -> Span {
  require start <= deadline

  claim start == result.start and start <= result.end <= deadline

  if letters == 0 { return Span { start, end: start } }
  length = (deadline - start).mul_div(letters, letters + ahead, :floor) else never
  Span { start, end: start + length }
}
