// Records what a stretch says about the order of its words and marks, and turns that into times.
//
// Each speaker's events follow one another, and so do the exchanges. Within an exchange, two
// speakers are only related where their events are tied together.

part order_proofs

import graph
import ./bounds { Link, Pin, Slot, Stamp }
import ./marks { Edge, Mark, Marks }
import ./steps { Step }
import ./timelines { Estimate, Speaker, Timing }
import ./times { Millis }
import ./warnings { Warning }

// A word or an instant, by its number.
pub type Event = Size

pub type Order {
  // The length of each event. The first is the instant that the stretch begins.
  letters: List<Size> = [0],
  pins: List<Pin> = [],
  links: List<Link> = [],
  exchange_start: Event = 0,
  // Each speaker's last event in this exchange.
  last_events: Map<Speaker, Event> = Map(),
  last_marks: Marks = :nothing,
  // The instants that share a timestamp. They aren't tied until the stretch ends, since a later
  // mark can part the last two.
  shared: List<(Event, Event)> = [],
}
  claim @exchange_start < @letters.size
  claim every _, last in @last_events { last < @letters.size }
  // Every event follows an earlier one, so they all follow the first.
  claim every event in 1..@letters.size { has_link_to(@links, event) }
  // Every event leads to a later one, or will when its exchange ends, so they all lead to the last.
  claim every event in 0..@letters.size {
    has_link_from(@links, event, @letters.size)
      or event == @exchange_start
      or any _, last in @last_events { last == event }
  }

pub data Solution {
  // One for each event.
  timings: List<Timing>,
  // For each event, whether it's in a loop that would have a word end before it began.
  is_tangled: List<Bool>,
  // One for each timestamp that's earlier than one that it has to follow.
  warnings: List<Warning>,
}

pub fn Order.new(start: Stamp?) -> Order {
  Order { pins: if start is some(stamp) { [Pin { event: 0, stamp }] } else { [] } }
}

// Whether the stretch is known to begin at this time.
pub spec fn Order.starts_at(self, time: Millis) -> Bool {
  any pin in @pins { pin.event == 0 and pin.stamp.time == time }
}

pub spec fn Order.has_timestamp(self, time: Millis) -> Bool {
  any pin in @pins { pin.stamp.time == time }
}

pub fn Order.begin_line(edit self) { @last_marks = :nothing }

// Makes all that's added later follow all that has been added so far.
pub fn Order.end_exchange(edit self) {
  claim @letters.size == (old @letters).size + 1 and @exchange_start == (old @letters).size
  claim @last_events.is_empty() and @pins == old @pins

  end = @letters.size
  @letters.push(0)
  @links.push(Link { before: @exchange_start, after: end })
  for _, last in @last_events { @links.push(Link { before: last, after: end }) }
  (@exchange_start, @last_events, @last_marks) = (end, Map(), :nothing)
}

pub fn Order.add_word(edit self, speaker: Speaker, letters: Size) -> Event {
  @last_marks = :nothing
  @add_event(speaker, letters)
}

pub fn Order.add_bracket(edit self, speaker: Speaker, edge: Edge) -> Event {
  @add_mark(speaker, :bracket(edge))
}

pub fn Order.add_timestamp(edit self, speaker: Speaker, stamp: Stamp) {
  event = @add_mark(speaker, :timestamp)
  @pins.push(Pin { event, stamp })
}

// Returns the instant that the mark is at.
fn Order.add_mark(edit self, speaker: Speaker, mark: Mark) -> Event {
  last = @letters.size - 1
  (placing, together) = marks.place(@last_marks, mark)
  @last_marks = together
  match placing {
    :at_last_instant => last
    :at_new_instant => @add_event(speaker, 0)
    :starts_sharing => {
      event = @add_event(speaker, 0)
      @shared.push((last, event))
      event
    }
    :ends_sharing => {
      _ = @shared.pop()
      last
    }
  }
}

// Says that two instants are the same.
pub fn Order.tie(edit self, a: Event, b: Event) {
  @links.extend([Link { before: a, after: b }, Link { before: b, after: a }])
}

fn Order.add_event(edit self, speaker: Speaker, letters: Size) -> Event {
  event = @letters.size
  @letters.push(letters)
  @links.push(Link { before: @last_events.get(speaker) else @exchange_start, after: event })
  @last_events[speaker] = event
  event
}

// Ends the stretch at `end`, and works out the times of its events. The step only moves words.
pub fn Order.solve(take self, end: Stamp?, step: Step = 1) -> Solution {
  claim every timing in result.timings { timing.lies_within(none, end?.time) }
  claim every start: Millis {
    if (old self).starts_at(start) {
      every timing in result.timings { timing.lies_within(start, end?.time) }
    }
  }

  // No bound is made up.
  claim every timing in result.timings {
    every time in timing.bounds() { (old self).has_timestamp(time) or end?.time == time }
  }

  // Outside a loop, an event only loses its times to a timestamp that's reported.
  claim result.is_tangled.size == result.timings.size
  claim every warning in result.warnings { warning.problem is :time_runs_backward(_) }
  claim every event, timing in result.timings {
    if timing is :impossible { result.is_tangled[event] or not result.warnings.is_empty() }
  }

  claim every start: Millis {
    if (old self).starts_at(start) and end is some(stamp) and stamp.time < start {
      any warning in result.warnings { warning.place == stamp.place }
    }
  }

  for (a, b) in copy @shared { @tie(a, b) }
  @end_exchange()
  if end is some(stamp) { @pins.push(Pin { event: @exchange_start, stamp }) }

  // Events that lead to each other are merged into a group, which leaves no loops.
  (groups, group_count) = group_events(@letters.size, @links)
  var letters = List<Size>.filled(group_count, 0), sizes = List.filled(group_count, 0)
  for event, group in groups {
    letters[group] += @letters[event]
    sizes[group] += 1
  }

  pins = @pins.map(pin => Pin { ..pin, event: groups[pin.event] })
  var links = @links.map(link => Link { before: groups[link.before], after: groups[link.after] })
  links.retain(link => link.before != link.after)
  links.sort_by_int(link => link.after)

  is_word = List.filled_by(group_count, group => sizes[group] == 1 and letters[group] > 0)
  slots = steps.move_words(bounds.solve(letters, pins, links), is_word, links, step)
  proof bounds.bounds_are_pinned(slots, pins, links)
  proof ends_bound_every_event(groups.map(group => slots[group]), @links)

  is_tangled = groups.map(group => sizes[group] > 1 and letters[group] > 0)
  Solution {
    timings: List.filled_by(groups.size, event => {
      if is_tangled[event] { :impossible } else { timing_of(slots[groups[event]]) }
    }),
    is_tangled,
    warnings: pins.filter_map(pin => running_backward(pin.stamp, slots[pin.event])),
  }
}

// Returns each event's group, and how many groups there are. No link leads to a lower group.
fn group_events(event_count: Size, links: [Link]) -> (List<Size>, Size) {
  edges = links.map(link => (Int(link.after), Int(link.before)))
  depends_on = graph.Graph.from_edges(event_count, edges)
    else panic("a stretch has fewer than 2^30 words and marks")
  components = depends_on.strongly_connected_components()
  (components.labels.map(label => Size(label)), components.count)
}

fn timing_of(slot: Slot) -> Timing {
  match (slot.earliest?.time, slot.estimate, slot.latest?.time) {
    (some(earliest), some(span), some(latest)) =>
      :estimated(Estimate { earliest, start: span.start, end: span.end, latest })
    (some(_), none, some(_)) => :impossible
    (some(earliest), _, none) => :after(earliest)
    (none, _, some(latest)) => :before(latest)
    (none, _, none) => :unknown
  }
}

fn running_backward(stamp: Stamp, slot: Slot) -> Warning? {
  earlier = try slot.earliest
  if earlier.time <= stamp.time { return none }
  Warning { place: stamp.place, problem: :time_runs_backward(earlier.place) }
}
