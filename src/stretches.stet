// Gathers what's said between one closing timestamp and the next.

import ./bounds { Stamp }
import ./exchanges { stays_in_exchange }
import ./lines { Line, Piece, Stance }
import ./order { Event, Order, Solution }
import ./pairing { Bracket, Layout, Pairing }
import ./steps { Step }
import ./timelines { Said, Speaker, Spoken, Timeline, TurnId, Word }
import ./times { Millis }
import ./warnings { Place, Problem, Warning }

// One speaker's opening bracket.
pub data Side { speaker: Speaker, place: Place }

// Two or more speakers talking at once. `first`, `second` and `others` are in the order typed.
pub data Overlap { first: Side, second: Side, others: List<Side> }

// Returns all of the overlap's sides, in the order that they were typed.
export fn Overlap.sides(self) -> List<Side> {
  claim result == @all_sides()

  [@first, @second] + @others
}

pub spec fn Overlap.all_sides(self) -> [Side] { [@first, @second] + @others }

// Whether the sides are just these brackets, in this order.
spec fn Overlap.is_made_of(self, sides: [Size], brackets: [Bracket]) -> Bool {
  @all_sides().size == sides.size and every at, each in @all_sides() {
    brackets.get(sides[at]) is some(bracket)
      and (each.speaker, each.place) == (bracket.speaker, bracket.place)
  }
}

// Whether no speaker is in it twice, and its brackets go together as the layout says.
pub spec fn Overlap.is_sound_for(self, pairing: Pairing) -> Bool {
  @has_no_speaker_twice() and match pairing.layout {
    :free => @others.is_empty()
    :lined_up => any first in pairing.brackets { @is_under(first, pairing.brackets) }
  }
}

// Whether each side is at one of these brackets that has the kind and the position of `first`.
pub spec fn Overlap.is_under(self, first: Bracket, brackets: [Bracket]) -> Bool {
  every each in @all_sides() {
    any bracket in brackets {
      (bracket.place, bracket.kind, bracket.position) == (each.place, first.kind, first.position)
    }
  }
}

pub spec fn Overlap.has_no_speaker_twice(self) -> Bool {
  every later, each in @all_sides() {
    every at in 0..later { @all_sides()[at].speaker != each.speaker }
  }
}

// A finished part of the conversation, which nothing later in the transcript can change.
pub data Stretch {
  // The timestamp that closed the stretch before. It's none before the first timestamp.
  start: Millis?,
  // The timestamp that closed this stretch. It's none if the transcript's end did.
  end: Millis?,
  // One for each speaker who says something here, in the order that they first do.
  timelines: List<Timeline>,
  // In the order of their first sides.
  overlaps: List<Overlap>,
  // In the order of their places.
  warnings: List<Warning>,
}

pub fn Stretch.is_empty(self) -> Bool {
  @timelines.is_empty() and @overlaps.is_empty() and @warnings.is_empty()
}

// Whether every word's times are in order, and between the timestamps at the stretch's two ends. If
// those two run backward, there has to be a warning.
pub spec fn Stretch.is_well_timed(self) -> Bool {
  is_backward = @start is some(first) and @end is some(last) and last < first
  (not is_backward or @warnings.any(warning => warning.problem is :time_runs_backward(_)))
    and every timeline in @timelines {
      every word in timeline.words() { word.timing.lies_within(@start, @end) }
    }
}

// Whether this time is one of the stretch's ends, or a bound on one of its words.
pub spec fn Stretch.cites(self, time: Millis) -> Bool {
  @start == time or @end == time or any timeline in @timelines {
    any word in timeline.words() { word.timing.bounds().has(time) }
  }
}

// Whether an opening bracket at this place is in an overlap, or else is reported as unpaired.
pub spec fn Stretch.settles(self, place: Place) -> Bool {
  @warnings.has(Warning { place, problem: :unpaired_bracket }) or any overlap in @overlaps {
    any each in overlap.all_sides() { each.place == place }
  }
}

// Whether some overlap has some of its brackets above this line, but not all.
pub spec fn Stretch.pairs_across(self, line: Int) -> Bool {
  any overlap in @overlaps {
    any each in overlap.all_sides() {
      (overlap.first.place.line < line) != (each.place.line < line)
    }
  }
}

// Whether this speaker has a timeline here, or a side of an overlap.
pub spec fn Stretch.has_speaker(self, speaker: Speaker) -> Bool {
  (any timeline in @timelines { timeline.speaker == speaker }) or any overlap in @overlaps {
    any each in overlap.all_sides() { each.speaker == speaker }
  }
}

// A word whose time and overlaps aren't known yet.
type Heard {
  turn: TurnId,
  text: Text,
  place: Place,
  continues_word: Bool,
  event: Event,
  brackets: List<Size>,
}

// The stretch that's still open.
pub type Draft {
  start: Millis?,
  order: Order,
  pub readonly pairing: Pairing,
  heard: List<Heard> = [],
  warnings: List<Warning> = [],
}
  claim if @start is some(time) { @order.starts_at(time) }
  // A bracket isn't known to be unmatched until its stretch closes.
  claim every warning in @warnings { not warning.is_unmatched_bracket() }

pub fn Draft.new(start: Stamp?, layout: Layout) -> Draft {
  Draft { start: start?.time, order: Order(start), pairing: Pairing(layout) }
}

pub spec fn Draft.has_timestamp(self, time: Millis) -> Bool { @order.has_timestamp(time) }

pub spec fn Draft.said_by(self, speaker: Speaker) -> [Said] { heard_from(speaker, @heard) }

spec fn heard_from(speaker: Speaker, words: [Heard]) -> [Said] {
  own = words.filter(each => each.turn.speaker == speaker)
  own.map(each => timelines.said(each.text, each.place))
}

pub spec fn Draft.is_blank(self) -> Bool { @heard.is_empty() and @pairing.brackets.is_empty() }

pub spec fn Draft.has_bracket_at(self, place: Place) -> Bool {
  any bracket in @pairing.brackets { bracket.place == place }
}

pub spec fn Draft.has_speaker(self, speaker: Speaker) -> Bool {
  (any word in @heard { word.turn.speaker == speaker })
    or any bracket in @pairing.brackets { bracket.speaker == speaker }
}

pub fn Draft.begin_line(edit self, speaker: Speaker, line: Line) {
  claim if line.starts_afresh() { not @is_amid_overlap() }

  if not stays_in_exchange(line, speaker, @pairing) {
    @order.end_exchange()
    @pairing.end_exchange()
  }

  @order.begin_line()
}

// Whether another speaker's words may run on past this point, so that a timestamp here says nothing
// about them, and mustn't close the stretch.
pub fn Draft.is_amid_overlap(self) -> Bool { @pairing.exchange_has_brackets() }

pub fn Draft.add_word(edit self, turn: TurnId, piece: Piece, continues_word: Bool) {
  claim every speaker: Speaker {
    @said_by(speaker)
      == if speaker == turn.speaker {
        (old self).said_by(speaker) + [timelines.said(piece.text, piece.place)]
      } else {
        (old self).said_by(speaker)
      }
  }

  event = @order.add_word(turn.speaker, piece.text)
  brackets = @pairing.open_for(turn.speaker)
  @heard.push(Heard { turn, text: piece.text, place: piece.place, continues_word, event, brackets })
}

pub fn Draft.open_bracket(edit self, speaker: Speaker, kind: Size, place: Place, stance: Stance) {
  claim @is_amid_overlap()
  claim every other: Place {
    @has_bracket_at(other) == ((old self).has_bracket_at(other) or other == place)
  }

  claim every other: Speaker {
    if @has_speaker(other) { (old self).has_speaker(other) or other == speaker }
  }

  @pairing.open(kind, speaker, place, stance, @order.add_bracket(speaker, :opening))
}

pub fn Draft.close_bracket(edit self, speaker: Speaker, kind: Size, place: Place) {
  claim @is_amid_overlap() == (old self).is_amid_overlap()
  claim every other: Place { @has_bracket_at(other) == (old self).has_bracket_at(other) }

  @pairing.close(kind, speaker, place, @order.add_bracket(speaker, :closing))
}

pub fn Draft.add_timestamp(edit self, speaker: Speaker, stamp: Stamp) {
  claim every time: Millis {
    @has_timestamp(time) == ((old self).has_timestamp(time) or time == stamp.time)
  }

  @order.add_timestamp(speaker, stamp)
}

pub fn Draft.warn(edit self, warnings: [Warning]) {
  proved require every warning in warnings { not warning.is_unmatched_bracket() }

  @warnings.extend(warnings)
}

pub fn Draft.close(take self, end: Stamp?, step: Step) -> Stretch {
  spec brackets = old @pairing.brackets

  claim every speaker: Speaker {
    timelines.said_by(speaker, result.timelines) == (old self).said_by(speaker)
  }

  claim every speaker: Speaker {
    if result.has_speaker(speaker) { (old self).has_speaker(speaker) }
  }

  claim result.start == old @start and result.end == end?.time
  claim result.is_well_timed()
  claim every time: Millis {
    if result.cites(time) { (old self).has_timestamp(time) or end?.time == time }
  }

  // Every unmatched bracket is reported, and no other is. Nor is an earlier warning lost.
  claim (old @pairing).are_reported_in(result.warnings)
  claim every warning in result.warnings {
    if warning.is_unmatched_bracket() { (old @pairing).deserves(warning) }
  }

  claim every warning in old @warnings { result.warnings.has(warning) }

  // The overlaps are just this stretch's.
  spec joined = (old @pairing).overlaps()
  claim result.overlaps.size == joined.size
    and every at, overlap in result.overlaps { overlap.is_made_of(joined[at], brackets) }
  claim every overlap in result.overlaps { overlap.is_sound_for(old @pairing) }
  claim every bracket in brackets { result.settles(bracket.place) }
  claim every overlap in result.overlaps {
    every each in overlap.all_sides() { (old self).has_bracket_at(each.place) }
  }

  overlaps = @pairing.overlaps()
  for sides in overlaps {
    for (a, b) in shared_instants(@pairing.brackets, sides) { @order.tie(a, b) }
  }

  solution = (take @order).solve(end, step)
  warnings = @warnings
    + @pairing.unmatched()
    + crossings(@pairing.brackets, overlaps, solution)
    + solution.warnings

  prove (old @pairing).are_reported_in(warnings)
  Stretch {
    start: @start,
    end: end?.time,
    timelines: finish_timelines(@heard, overlaps, solution),
    overlaps: finish_overlaps(@pairing, overlaps),
    warnings: warnings.sorted_by(warning => (warning.place.line, warning.place.column)),
  }
}

// An overlap's sides all begin together, and all that were closed end together.
fn shared_instants(brackets: [Bracket], sides: [Size]) -> List<(Event, Event)> {
  var instants = List<(Event, Event)>()
  for at in sides[1..] {
    instants.push((brackets[sides[0]].opens_at, brackets[at].opens_at))
  }

  ends = sides.filter_map(at => brackets[at].closes_at)
  for at in 1..ends.size { instants.push((ends[0], ends[at])) }
  instants
}

fn crossings(brackets: [Bracket], overlaps: [List<Size>], solution: Solution) -> List<Warning> {
  claim every warning in result { warning.problem is :crossed_overlap(_) }

  var warnings = List<Warning>()
  for sides in overlaps {
    if shared_instants(brackets, sides).any(((event, _)) => solution.is_tangled[event]) {
      problem = Problem.crossed_overlap(brackets[sides[0]].place)
      for at in sides[1..] {
        warnings.push(Warning { place: brackets[at].place, problem })
      }
    }
  }

  warnings
}

fn finish_timelines(words: [Heard], overlaps: [List<Size>], solution: Solution) -> List<Timeline> {
  claim every speaker: Speaker {
    timelines.said_by(speaker, result) == heard_from(speaker, words)
  }

  claim every timeline in result {
    every word in timeline.words() { solution.timings.has(word.timing) }
  }

  claim every timeline in result {
    any word in words { word.turn.speaker == timeline.speaker }
  }

  spoken = finish_words(words, overlaps, solution)
  prove every speaker: Speaker {
    timelines.spoken_by(speaker, spoken) == heard_from(speaker, words)
  } by {
    finishing_keeps_words(speaker, words, spoken)
  }

  timelines.arrange(spoken)
}

proof fn finishing_keeps_words(speaker: Speaker, words: [Heard], spoken: [Spoken]) {
  require spoken.size == words.size
  require every at, each in spoken { is_finished(words[at], each) }

  claim timelines.spoken_by(speaker, spoken) == heard_from(speaker, words)

  if words.size > 0 {
    finishing_keeps_words(speaker, words[..words.size - 1], spoken[..words.size - 1])
  }
}

spec fn is_finished(heard: Heard, spoken: Spoken) -> Bool {
  spoken.turn == heard.turn and spoken.word.text == heard.text and spoken.word.place == heard.place
}

fn finish_words(words: [Heard], overlaps: [List<Size>], solution: Solution) -> List<Spoken> {
  claim result.size == words.size
  claim every at, each in result {
    is_finished(words[at], each) and solution.timings.has(each.word.timing)
  }

  var overlap_of = Map<Size, Size>()
  for overlap, sides in overlaps {
    for bracket in sides { overlap_of[bracket] = overlap }
  }

  words.map(heard => {
    Heard { turn, text, place, continues_word, event, brackets } = heard
    said_in = brackets.filter_map(bracket => overlap_of.get(bracket)).sorted()
    timing = solution.timings[event]
    Spoken { turn, word: Word { text, place, continues_word, overlaps: said_in, timing } }
  })
}

fn finish_overlaps(pairing: Pairing, overlaps: [List<Size>]) -> List<Overlap> {
  proved require pairing.has_just(overlaps)

  claim result.size == overlaps.size
  claim every at, overlap in result {
    overlap.is_made_of(overlaps[at], pairing.brackets) and overlap.is_sound_for(pairing)
  }

  claim every bracket in pairing.brackets {
    bracket.first_side is none or any overlap in result {
      any each in overlap.all_sides() { each.place == bracket.place }
    }
  }

  overlaps.map(sides => finish_overlap(pairing, sides))
}

fn finish_overlap(pairing: Pairing, sides: [Size]) -> Overlap {
  proved require pairing.is_overlap(sides)

  claim result.is_made_of(sides, pairing.brackets) and result.is_sound_for(pairing)

  brackets = pairing.brackets
  overlap = Overlap {
    first: side(brackets[sides[0]]),
    second: side(brackets[sides[1]]),
    others: sides[2..].map(at => side(brackets[at])),
  }

  prove overlap.is_made_of(sides, brackets)

  overlap
}

fn side(bracket: Bracket) -> Side { Side { speaker: bracket.speaker, place: bracket.place } }
