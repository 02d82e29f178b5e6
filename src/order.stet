// Records what a stretch says about the order of its words and marks, and turns that into times.
//
// Each speaker's events follow one another, and so do the exchanges. Within an exchange, two
// speakers are only related where their events are tied together.

part order_proofs

import ./bounds { Link, Pin, Slot, Stamp }
import ./groups { Merged }
import ./invisibles
import ./marks { Edge, Mark, Marks }
import ./steps { Step }
import ./timelines { Estimate, Speaker, Timing }
import ./times { Millis }
import ./warnings { Warning }

// A word or an instant, by its number.
pub type Event = Size

// How long a word is taken to be.
pub type Letters = Size where it >= 1

pub type EventKind = instant | word(Letters)

pub type Order {
  // The first is the instant that the stretch begins.
  events: List<EventKind> = [:instant],
  pins: List<Pin> = [],
  links: List<Link> = [],
  exchange_start: Event = 0,
  // Each speaker's last event in this exchange.
  last_events: Map<Speaker, Event> = Map(),
  last_marks: Marks = :nothing,
  // The instants that share a timestamp. They aren't tied until the stretch ends, since a later
  // mark can part the last two.
  shared: List<(Event, Event)> = [],
}
  claim @exchange_start < @events.size
  claim every _, last in @last_events { last < @events.size }
  // Every event follows an earlier one, so they all follow the first.
  claim every event in 1..@events.size { has_link_to(@links, event) }
  // Every event leads to a later one, or will when its exchange ends, so they all lead to the last.
  claim every event in 0..@events.size {
    has_link_from(@links, event, @events.size)
      or event == @exchange_start
      or any _, last in @last_events { last == event }
  }

pub data Solution {
  // One for each event.
  timings: List<Timing>,
  // For each event, whether it's in a loop that would have a word end before it began.
  is_tangled: List<Bool>,
  // One for each timestamp that's earlier than one that it has to follow.
  warnings: List<Warning>,
}

pub fn Order.new(start: Stamp?) -> Order {
  Order { pins: if start is some(stamp) { [Pin { event: 0, stamp }] } else { [] } }
}

// Whether the stretch is known to begin at this time.
pub spec fn Order.starts_at(self, time: Millis) -> Bool {
  any pin in @pins { pin.event == 0 and pin.stamp.time == time }
}

pub spec fn Order.has_timestamp(self, time: Millis) -> Bool {
  any pin in @pins { pin.stamp.time == time }
}

pub fn Order.begin_line(edit self) { @last_marks = :nothing }

// Makes all that's added later follow all that has been added so far.
pub fn Order.end_exchange(edit self) {
  claim @events.size == (old @events).size + 1 and @exchange_start == (old @events).size
  claim @last_events.is_empty() and @pins == old @pins

  end = @events.size
  @events.push(:instant)
  @links.push(Link { before: @exchange_start, after: end })
  for _, last in @last_events { @links.push(Link { before: last, after: end }) }
  (@exchange_start, @last_events, @last_marks) = (end, Map(), :nothing)
}

pub fn Order.add_word(edit self, speaker: Speaker, text: Str) -> Event {
  @last_marks = :nothing
  @add_event(speaker, :word(letters_in(text)))
}

// Invisible characters don't count. A word can be all invisible if a continuation mark is, and then
// counts as one letter.
fn letters_in(word: Str) -> Letters { Letters.of(invisibles.visible_count(word)) else 1 }

pub fn Order.add_bracket(edit self, speaker: Speaker, edge: Edge) -> Event {
  @add_mark(speaker, :bracket(edge))
}

pub fn Order.add_timestamp(edit self, speaker: Speaker, stamp: Stamp) {
  event = @add_mark(speaker, :timestamp)
  @pins.push(Pin { event, stamp })
}

// Returns the instant that the mark is at.
fn Order.add_mark(edit self, speaker: Speaker, mark: Mark) -> Event {
  last = @events.size - 1
  (placing, together) = marks.place(@last_marks, mark)
  @last_marks = together
  match placing {
    :at_last_instant => last
    :at_new_instant => @add_event(speaker, :instant)
    :starts_sharing => {
      event = @add_event(speaker, :instant)
      @shared.push((last, event))
      event
    }
    :ends_sharing => {
      _ = @shared.pop()
      last
    }
  }
}

// Says that two instants are the same.
pub fn Order.tie(edit self, a: Event, b: Event) {
  @links.extend([Link { before: a, after: b }, Link { before: b, after: a }])
}

fn Order.add_event(edit self, speaker: Speaker, kind: EventKind) -> Event {
  event = @events.size
  @events.push(kind)
  @links.push(Link { before: @last_events.get(speaker) else @exchange_start, after: event })
  @last_events[speaker] = event
  event
}

// Ends the stretch at `end`, and works out the times of its events. The step only moves words.
pub fn Order.solve(take self, end: Stamp?, step: Step = 1) -> Solution {
  claim every timing in result.timings { timing.lies_within(none, end?.time) }
  claim every start: Millis {
    if (old self).starts_at(start) {
      every timing in result.timings { timing.lies_within(start, end?.time) }
    }
  }

  // No bound is made up.
  claim every timing in result.timings {
    every time in timing.bounds() { (old self).has_timestamp(time) or end?.time == time }
  }

  // Outside a loop, an event only loses its times to a timestamp that's reported.
  claim result.is_tangled.size == result.timings.size
  claim every warning in result.warnings { warning.problem is :time_runs_backward(_) }
  claim every event, timing in result.timings {
    if timing is :impossible { result.is_tangled[event] or not result.warnings.is_empty() }
  }

  claim every start: Millis {
    if (old self).starts_at(start) and end is some(stamp) and stamp.time < start {
      any warning in result.warnings { warning.place == stamp.place }
    }
  }

  @end_stretch(end)
  merged = groups.merge(@events, @pins, @links)
  slots = slots_of(merged, step)
  prove every pin in merged.pins {
    (old self).has_timestamp(pin.stamp.time) or end?.time == pin.stamp.time
  }

  proof bounds.bounds_are_pinned(slots, merged.pins, merged.links)
  proof ends_bound_every_event(merged.group_of.map(group => slots[group]), @links)

  solution_of(merged, slots)
}

fn Order.end_stretch(edit self, end: Stamp?) {
  for (a, b) in copy @shared { @tie(a, b) }
  @end_exchange()
  if end is some(stamp) { @pins.push(Pin { event: @exchange_start, stamp }) }
}

// Returns each group's bounds, and its estimate in multiples of the step.
fn slots_of(merged: Merged, step: Step) -> List<Slot> {
  letters = merged.groups.map(group => group.letters())
  is_word = merged.groups.map(group => group is :word(_))
  steps.move_words(bounds.solve(letters, merged.pins, merged.links), is_word, merged.links, step)
}

// Gives each event its group's times.
fn solution_of(merged: Merged, slots: [Slot]) -> Solution {
  is_tangled = merged.group_of.map(group => merged.groups[group] is :tangle(_))
  Solution {
    timings: List.filled_by(is_tangled.size, event => {
      if is_tangled[event] { :impossible } else { timing_of(slots[merged.group_of[event]]) }
    }),
    is_tangled,
    warnings: merged.pins.filter_map(pin => running_backward(pin.stamp, slots[pin.event])),
  }
}

fn timing_of(slot: Slot) -> Timing {
  match (slot.earliest?.time, slot.estimate, slot.latest?.time) {
    (some(earliest), some(span), some(latest)) =>
      :estimated(Estimate { earliest, start: span.start, end: span.end, latest })
    (some(_), none, some(_)) => :impossible
    (some(earliest), _, none) => :after(earliest)
    (none, _, some(latest)) => :before(latest)
    (none, _, none) => :unknown
  }
}

fn running_backward(stamp: Stamp, slot: Slot) -> Warning? {
  earlier = try slot.earliest
  if earlier.time <= stamp.time { return none }
  Warning { place: stamp.place, problem: :time_runs_backward(earlier.place) }
}
