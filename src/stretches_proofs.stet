// The terms that the claims about stretches and overlaps use.

part of stretches

pub spec fn Overlap.all_sides(self) -> [Side] { [@first, @second] + @others }

// Whether the sides are just these brackets, in this order.
pub spec fn Overlap.is_made_of(self, sides: [Size], brackets: [Bracket]) -> Bool {
  @all_sides().size == sides.size and every at, each in @all_sides() {
    brackets.get(sides[at]) is some(bracket)
      and (each.speaker, each.place) == (bracket.speaker, bracket.place)
  }
}

// Whether no speaker is in it twice, and its brackets go together as the layout says.
pub spec fn Overlap.is_sound_for(self, pairing: Pairing) -> Bool {
  @has_no_speaker_twice() and match pairing.layout {
    :free => @others.is_empty()
    :lined_up => any first in pairing.brackets { @is_under(first, pairing.brackets) }
  }
}

// Whether each side is at one of these brackets that has the kind and the position of `first`.
pub spec fn Overlap.is_under(self, first: Bracket, brackets: [Bracket]) -> Bool {
  every each in @all_sides() {
    any bracket in brackets {
      (bracket.place, bracket.kind, bracket.position) == (each.place, first.kind, first.position)
    }
  }
}

pub spec fn Overlap.has_no_speaker_twice(self) -> Bool {
  every later, each in @all_sides() {
    every at in 0..later { @all_sides()[at].speaker != each.speaker }
  }
}

// Whether every word's times are in order, and between the timestamps at the stretch's two ends. If
// those two run backward, there has to be a warning.
pub spec fn Stretch.is_well_timed(self) -> Bool {
  is_backward = @start is some(first) and @end is some(last) and last < first
  (not is_backward or @warnings.any(warning => warning.problem is :time_runs_backward(_)))
    and every timeline in @timelines {
      every word in timeline.words() { word.timing.lies_within(@start, @end) }
    }
}

// Whether this time is one of the stretch's ends, or a bound on one of its words.
pub spec fn Stretch.cites(self, time: Millis) -> Bool {
  @start == time or @end == time or any timeline in @timelines {
    any word in timeline.words() { word.timing.bounds().has(time) }
  }
}

// Whether an opening bracket at this place is in an overlap, or else is reported as unpaired.
pub spec fn Stretch.settles(self, place: Place) -> Bool {
  @warnings.has(Warning { place, problem: :unpaired_bracket }) or any overlap in @overlaps {
    any each in overlap.all_sides() { each.place == place }
  }
}

// Whether some overlap has some of its brackets above this line, but not all.
pub spec fn Stretch.pairs_across(self, line: Int) -> Bool {
  any overlap in @overlaps {
    any each in overlap.all_sides() {
      (overlap.first.place.line < line) != (each.place.line < line)
    }
  }
}

// Whether this speaker has a timeline here, or a side of an overlap.
pub spec fn Stretch.has_speaker(self, speaker: Speaker) -> Bool {
  (any timeline in @timelines { timeline.speaker == speaker }) or any overlap in @overlaps {
    any each in overlap.all_sides() { each.speaker == speaker }
  }
}
