// Gathers what's said between one closing timestamp and the next.

import ./bounds { Stamp }
import ./exchanges { stays_in_exchange }
import ./finishing { Heard, finish_overlaps, finish_timelines, heard_from }
import ./lines { Line, Piece, Stance }
import ./order { Event, Order, Solution }
import ./pairing { Bracket, Layout, Pairing }
import ./steps { Step }
import ./stretches { Stretch }
import ./timelines { Said, Speaker, TurnId }
import ./times { Millis }
import ./warnings { Place, Problem, Warning }

// The stretch that's still open.
pub type Draft {
  start: Millis?,
  order: Order,
  pub readonly pairing: Pairing,
  heard: List<Heard> = [],
  warnings: List<Warning> = [],
}
  claim if @start is some(time) { @order.starts_at(time) }
  // A bracket isn't known to be unmatched until its stretch closes.
  claim every warning in @warnings { not warning.is_unmatched_bracket() }

pub fn Draft.new(start: Stamp?, layout: Layout) -> Draft {
  Draft { start: start?.time, order: Order(start), pairing: Pairing(layout) }
}

pub spec fn Draft.has_timestamp(self, time: Millis) -> Bool { @order.has_timestamp(time) }

pub spec fn Draft.said_by(self, speaker: Speaker) -> [Said] { heard_from(speaker, @heard) }

pub spec fn Draft.is_blank(self) -> Bool { @heard.is_empty() and @pairing.brackets.is_empty() }

pub spec fn Draft.has_bracket_at(self, place: Place) -> Bool {
  any bracket in @pairing.brackets { bracket.place == place }
}

pub spec fn Draft.has_speaker(self, speaker: Speaker) -> Bool {
  (any word in @heard { word.turn.speaker == speaker })
    or any bracket in @pairing.brackets { bracket.speaker == speaker }
}

pub fn Draft.begin_line(edit self, speaker: Speaker, line: Line) {
  claim if line.starts_afresh() { not @is_amid_overlap() }

  if not stays_in_exchange(line, speaker, @pairing) {
    @order.end_exchange()
    @pairing.end_exchange()
  }

  @order.begin_line()
}

// Whether another speaker's words may run on past this point, so that a timestamp here says nothing
// about them, and mustn't close the stretch.
pub fn Draft.is_amid_overlap(self) -> Bool { @pairing.exchange_has_brackets() }

pub fn Draft.add_word(edit self, turn: TurnId, piece: Piece, continues_word: Bool) {
  claim every speaker: Speaker {
    @said_by(speaker)
      == if speaker == turn.speaker {
        (old self).said_by(speaker) + [timelines.said(piece.text, piece.place)]
      } else {
        (old self).said_by(speaker)
      }
  }

  event = @order.add_word(turn.speaker, piece.text)
  brackets = @pairing.open_for(turn.speaker)
  @heard.push(Heard { turn, text: piece.text, place: piece.place, continues_word, event, brackets })
}

pub fn Draft.open_bracket(edit self, speaker: Speaker, kind: Size, place: Place, stance: Stance) {
  claim @is_amid_overlap()
  claim every other: Place {
    @has_bracket_at(other) == ((old self).has_bracket_at(other) or other == place)
  }

  claim every other: Speaker {
    if @has_speaker(other) { (old self).has_speaker(other) or other == speaker }
  }

  @pairing.open(kind, speaker, place, stance, @order.add_bracket(speaker, :opening))
}

pub fn Draft.close_bracket(edit self, speaker: Speaker, kind: Size, place: Place) {
  claim @is_amid_overlap() == (old self).is_amid_overlap()
  claim every other: Place { @has_bracket_at(other) == (old self).has_bracket_at(other) }

  @pairing.close(kind, speaker, place, @order.add_bracket(speaker, :closing))
}

pub fn Draft.add_timestamp(edit self, speaker: Speaker, stamp: Stamp) {
  claim every time: Millis {
    @has_timestamp(time) == ((old self).has_timestamp(time) or time == stamp.time)
  }

  @order.add_timestamp(speaker, stamp)
}

pub fn Draft.warn(edit self, warnings: [Warning]) {
  proved require every warning in warnings { not warning.is_unmatched_bracket() }

  @warnings.extend(warnings)
}

pub fn Draft.close(take self, end: Stamp?, step: Step) -> Stretch {
  spec brackets = old @pairing.brackets

  claim every speaker: Speaker {
    timelines.said_by(speaker, result.timelines) == (old self).said_by(speaker)
  }

  claim every speaker: Speaker {
    if result.has_speaker(speaker) { (old self).has_speaker(speaker) }
  }

  claim result.start == old @start and result.end == end?.time
  claim result.is_well_timed()
  claim every time: Millis {
    if result.cites(time) { (old self).has_timestamp(time) or end?.time == time }
  }

  // Every unmatched bracket is reported, and no other is. Nor is an earlier warning lost.
  claim (old @pairing).are_reported_in(result.warnings)
  claim every warning in result.warnings {
    if warning.is_unmatched_bracket() { (old @pairing).deserves(warning) }
  }

  claim every warning in old @warnings { result.warnings.has(warning) }

  // The overlaps are just this stretch's.
  spec joined = (old @pairing).overlaps()
  claim result.overlaps.size == joined.size
    and every at, overlap in result.overlaps { overlap.is_made_of(joined[at], brackets) }
  claim every overlap in result.overlaps { overlap.is_sound_for(old @pairing) }
  claim every bracket in brackets { result.settles(bracket.place) }
  claim every overlap in result.overlaps {
    every each in overlap.all_sides() { (old self).has_bracket_at(each.place) }
  }

  overlaps = @pairing.overlaps()
  for sides in overlaps {
    for (a, b) in shared_instants(@pairing.brackets, sides) { @order.tie(a, b) }
  }

  solution = (take @order).solve(end, step)
  warnings = @warnings
    + @pairing.unmatched()
    + crossings(@pairing.brackets, overlaps, solution)
    + solution.warnings

  prove (old @pairing).are_reported_in(warnings)
  Stretch {
    start: @start,
    end: end?.time,
    timelines: finish_timelines(@heard, overlaps, solution),
    overlaps: finish_overlaps(@pairing, overlaps),
    warnings: warnings.sorted_by(warning => (warning.place.line, warning.place.column)),
  }
}

// An overlap's sides all begin together, and all that were closed end together.
fn shared_instants(brackets: [Bracket], sides: [Size]) -> List<(Event, Event)> {
  var instants = List<(Event, Event)>()
  for at in sides[1..] {
    instants.push((brackets[sides[0]].opens_at, brackets[at].opens_at))
  }

  ends = sides.filter_map(at => brackets[at].closes_at)
  for at in 1..ends.size { instants.push((ends[0], ends[at])) }
  instants
}

fn crossings(brackets: [Bracket], overlaps: [List<Size>], solution: Solution) -> List<Warning> {
  claim every warning in result { warning.problem is :crossed_overlap(_) }

  var warnings = List<Warning>()
  for sides in overlaps {
    if shared_instants(brackets, sides).any(((event, _)) => solution.is_tangled[event]) {
      problem = Problem.crossed_overlap(brackets[sides[0]].place)
      for at in sides[1..] {
        warnings.push(Warning { place: brackets[at].place, problem })
      }
    }
  }

  warnings
}
