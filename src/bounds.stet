// Works out when events can have happened, from their order and the timestamps on some of them.
// An event is a word or an instant, and is known by its number.

import ./times { Millis }
import ./warnings { Place }

// A written timestamp.
pub data Stamp { time: Millis, place: Place }

// Says when an event happened.
pub data Pin { event: Size, stamp: Stamp }

// Says that one event ends no later than another begins.
pub data Link { before: Size, after: Size }

pub data Span { start: Millis, end: Millis }

pub data Slot {
  // The latest timestamp that the event is at or after.
  earliest: Stamp?,
  // The earliest timestamp that the event is at or before.
  latest: Stamp?,
  estimate: Span?,
}

// Returns a slot for each event. `letters` has the length of each, which is 0 for an instant.
pub fn solve(letters: [Size], pins: [Pin], links: [Link]) -> List<Slot> {
  require pins.all(pin => pin.event < letters.size)
  require is_in_order(links, letters.size)

  earliest = lower_bounds(letters.size, pins, links)
  latest = upper_bounds(letters.size, pins, links)
  windows = List.filled_by(letters.size, event => window(earliest[event], latest[event]))

  // The first estimate places the instants, by whoever has most to say between them. The second
  // spreads each speaker's words between those, so that both sides of an overlap end together.
  rough = estimate(letters, windows, links)
  estimates = estimate(letters, fix_instants(letters, windows, rough, links), links)
  List.filled_by(letters.size, event => {
    Slot { earliest: earliest[event], latest: latest[event], estimate: estimates[event] }
  })
}

// Whether the links all lead to higher numbers, and are sorted by where they lead. One pass over
// such links has finished with an event before it follows a link out of it, in either direction.
fn is_in_order(links: [Link], event_count: Size) -> Bool {
  links.all(link => link.before < link.after < event_count)
    and every index in 1..links.size { links[index - 1].after <= links[index].after }
}

fn lower_bounds(event_count: Size, pins: [Pin], links: [Link]) -> List<Stamp?> {
  var bounds = List<Stamp?>.filled(event_count, none)
  for pin in pins { bounds[pin.event] = later(bounds[pin.event], pin.stamp) }
  for link in links {
    bounds[link.after] = later(bounds[link.after], bounds[link.before])
  }

  bounds
}

fn upper_bounds(event_count: Size, pins: [Pin], links: [Link]) -> List<Stamp?> {
  var bounds = List<Stamp?>.filled(event_count, none)
  for pin in pins { bounds[pin.event] = earlier(bounds[pin.event], pin.stamp) }
  for link in reverse links {
    bounds[link.before] = earlier(bounds[link.before], bounds[link.after])
  }

  bounds
}

fn later(a: Stamp?, b: Stamp?) -> Stamp? {
  first = a else return b
  if b is some(second) and second.time > first.time { b } else { a }
}

fn earlier(a: Stamp?, b: Stamp?) -> Stamp? {
  first = a else return b
  if b is some(second) and second.time < first.time { b } else { a }
}

// The time that an event has to fit in, if its bounds are both known and agree.
fn window(earliest: Stamp?, latest: Stamp?) -> Span? {
  span = Span { start: (try earliest).time, end: (try latest).time }
  if span.start <= span.end { span } else { none }
}

// Starts each event as soon as those before it have ended, and gives it a share of the time that's
// left in its window.
fn estimate(letters: [Size], windows: [Span?], links: [Link]) -> List<Span?> {
  ahead = letters_ahead(letters, windows, links)
  var spans = List.filled_by(letters.size, event => {
    windows[event].map(window => share(window.start, window.end, letters[event], ahead[event]))
  })

  for link in links {
    event = link.after
    if spans[link.before] is some(before)
        and spans[event] is some(span)
        and windows[event] is some(window)
        and before.end > span.start {
      spans[event] = share(before.end, window.end, letters[event], ahead[event])
    }
  }

  spans
}

// Narrows each instant's window to its estimate, and ends each word's window at the next instant.
fn fix_instants(letters: [Size], windows: [Span?], rough: [Span?], links: [Link]) -> List<Span?> {
  var narrowed = List.filled_by(letters.size, event => {
    if letters[event] == 0 { rough[event] } else { windows[event] }
  })

  for link in reverse links {
    if narrowed[link.before] is some(first) and narrowed[link.after] is some(second) {
      narrowed[link.before] = Span { ..first, end: min(first.end, second.end) }
    }
  }

  narrowed
}

// For each event, the most letters that have to be said after it and before its window ends.
fn letters_ahead(letters: [Size], windows: [Span?], links: [Link]) -> List<Size> {
  var ahead = List<Size>.filled(letters.size, 0)
  for link in reverse links {
    if windows[link.before] is some(first)
        and windows[link.after] is some(second)
        and second.start < second.end
        and second.end == first.end {
      ahead[link.before] = max(ahead[link.before], letters[link.after] + ahead[link.after])
    }
  }

  ahead
}

// Assumes that every letter between `start` and `deadline` takes as long as any other.
fn share(start: Millis, deadline: Millis, letters: Size, ahead: Size) -> Span {
  require start <= deadline

  if letters == 0 { return Span { start, end: start } }
  length = (deadline - start).mul_div(letters, letters + ahead, :floor) else never
  Span { start, end: start + length }
}
