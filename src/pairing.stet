// Pairs the overlap brackets of one stretch. Each stretch has its own Pairing, so no bracket can
// find a partner in another.

import ./lines { Stance }
import ./order { Event }
import ./timelines { Speaker }
import ./warnings { Place, Warning }

// How a transcript shows which brackets go together.
pub type Layout =
  // By their order, two by two.
  | free
  // By typing one under another.
  | lined_up

// An opening bracket, with its closing one if that has been found.
pub data Bracket {
  kind: Size,
  speaker: Speaker,
  place: Place,
  position: Size,
  opens_at: Event,
  closes_at: Event? = none,
  // The first bracket of its overlap, which may be this one. It's none while this one is alone.
  first_side: Size? = none,
}

pub spec fn Bracket.overlaps(self, other: Bracket) -> Bool {
  @first_side is not none and @first_side == other.first_side
}

// A bracket is known by its index in `brackets`.
pub type Pairing {
  pub readonly layout: Layout,
  pub readonly brackets: List<Bracket> = [],
  // The closing brackets that closed nothing.
  pub readonly unopened: List<Place> = [],
  first_in_exchange: Size = 0,
  // If the layout is free: for each kind, the first bracket in this exchange that has no partner.
  // Any others that are waiting have the same speaker, or they would have paired with it.
  waiting: Map<Size, Size> = Map(),
  // If it's lined up: for each kind and position, the last bracket in this exchange.
  lowest: Map<(Size, Size), Size> = Map(),
  // If it's lined up: the speaker of each bracket in this exchange, with the first side of its
  // overlap, or with the bracket itself if it's alone.
  voices: Set<(Size, Speaker)> = Set(),
  // For each speaker and kind, the bracket that's open.
  unclosed: Map<Speaker, Map<Size, Size>> = Map(),
}
  // An overlap begins with its first side, and has at least one more.
  claim every at, bracket in @brackets {
    if bracket.first_side is some(first) { first <= at and @brackets[first].first_side == first }
  }
  claim every at, bracket in @brackets {
    if bracket.first_side == at {
      any later in at + 1..@brackets.size { @brackets[later].first_side == at }
    }
  }
  // It lies within one exchange.
  claim every at, bracket in @brackets {
    if bracket.first_side is some(first) and at >= @first_in_exchange {
      first >= @first_in_exchange
    }
  }
  // Its brackets are all of one kind, and no speaker is in it twice.
  claim every at, bracket in @brackets {
    every before in 0..at {
      other = @brackets[before]
      if bracket.overlaps(other) {
        bracket.kind == other.kind and bracket.speaker != other.speaker
      }
    }
  }
  // If the transcript is lined up, they're all at one position. If not, there are only two.
  claim every at, bracket in @brackets {
    every before in 0..at {
      if bracket.overlaps(@brackets[before]) {
        match @layout {
          :lined_up => bracket.position == @brackets[before].position
          :free => bracket.first_side == before
        }
      }
    }
  }
  claim every kind, at in @waiting {
    @layout is :free
      and at < @brackets.size
      and @brackets[at].kind == kind
      and @brackets[at].first_side is none
  }
  // `waiting` overlooks no bracket of this exchange, and holds none from an earlier one.
  claim @first_in_exchange <= @brackets.size
  claim every _, at in @waiting { at >= @first_in_exchange }
  claim every at, bracket in @brackets {
    if @layout is :free and at >= @first_in_exchange and bracket.first_side is none {
      @waiting.get(bracket.kind) is some(first)
        and first <= at
        and @brackets[first].speaker == bracket.speaker
    }
  }
  // `lowest` has just the nearest brackets, and `voices` just this exchange's.
  claim every (kind, position), at in @lowest {
    @layout is :lined_up and @is_nearest(at, kind, position)
  }
  claim every at, bracket in @brackets {
    if @layout is :lined_up and at >= @first_in_exchange {
      @lowest.has((bracket.kind, bracket.position))
        and @voices.has((bracket.first_side else at, bracket.speaker))
    }
  }
  claim every (first, speaker) in @voices {
    any at, bracket in @brackets {
      (bracket.first_side else at) == first and bracket.speaker == speaker
    }
  }
  // `unclosed` has just the brackets that are open.
  claim every speaker, by_kind in @unclosed {
    every kind, at in by_kind { @is_open(at, kind, speaker) }
  }
  claim every at, bracket in @brackets {
    if @is_open(at, bracket.kind, bracket.speaker) {
      @unclosed.get(bracket.speaker) is some(by_kind) and by_kind.get(bracket.kind) == at
    }
  }

pub fn Pairing.new(layout: Layout) -> Pairing { Pairing { layout } }

// Gives up on the brackets that are still waiting or open.
pub fn Pairing.end_exchange(edit self) {
  (@first_in_exchange, @waiting, @unclosed) = (@brackets.size, Map(), Map())
  (@lowest, @voices) = (Map(), Set())
}

pub fn Pairing.exchange_has_brackets(self) -> Bool { @brackets.size > @first_in_exchange }

// Returns the first side of the overlap that this opening bracket would make or join.
pub fn Pairing.partner_for(self, kind: Size, speaker: Speaker, stance: Stance) -> Size? {
  match @layout {
    :free => @waiting_for(kind, speaker)
    :lined_up => @joined_by(kind, speaker, stance)
  }
}

fn Pairing.waiting_for(self, kind: Size, speaker: Speaker) -> Size? {
  claim if @layout is :free { result == @first_to_answer(kind, speaker) }

  first = try @waiting.get(kind)
  if @brackets[first].speaker != speaker { first } else { none }
}

fn Pairing.joined_by(self, kind: Size, speaker: Speaker, stance: Stance) -> Size? {
  claim if @layout is :lined_up { result == @overlap_to_join(kind, speaker, stance) }

  nearest = try @lowest.get((kind, stance.position))
  overlap = @brackets[nearest].first_side
  if overlap is not none and stance.is_line_led_by_speech { return none }

  first = overlap else nearest
  if @voices.has((first, speaker)) { none } else { first }
}

// The first bracket in this exchange that's of this kind, from another speaker, and still waiting.
spec fn Pairing.first_to_answer(self, kind: Size, speaker: Speaker) -> Int? {
  offset = try @brackets[@first_in_exchange..].find_where(bracket => {
    bracket.kind == kind and bracket.speaker != speaker and bracket.first_side is none
  })

  @first_in_exchange + offset
}

// The first side of the overlap that a new bracket joins, or makes with the nearest one above it.
spec fn Pairing.overlap_to_join(self, kind: Size, speaker: Speaker, stance: Stance) -> Int? {
  nearest = try @brackets.find_last_where(bracket => {
    bracket.kind == kind and bracket.position == stance.position
  })

  above = @brackets[nearest]
  is_own = above.speaker == speaker
    or any other in @brackets { other.overlaps(above) and other.speaker == speaker }
  is_by_chance = above.first_side is not none and stance.is_line_led_by_speech
  if nearest < @first_in_exchange or is_own or is_by_chance { return none }
  above.first_side else nearest
}

// Whether this is the last bracket of this kind at this position, and is in this exchange.
spec fn Pairing.is_nearest(self, at: Int, kind: Size, position: Size) -> Bool {
  @first_in_exchange <= at < @brackets.size
    and (@brackets[at].kind, @brackets[at].position) == (kind, position)
    and every later in at + 1..@brackets.size {
      (@brackets[later].kind, @brackets[later].position) != (kind, position)
    }
}

// Whether this is the speaker's last bracket of this kind in this exchange, and isn't closed.
spec fn Pairing.is_open(self, at: Int, kind: Size, speaker: Speaker) -> Bool {
  @first_in_exchange <= at < @brackets.size
    and (@brackets[at].kind, @brackets[at].speaker) == (kind, speaker)
    and @brackets[at].closes_at is none
    and every later in at + 1..@brackets.size {
      (@brackets[later].kind, @brackets[later].speaker) != (kind, speaker)
    }
}

// Returns the brackets that the speaker's next word would be inside.
pub fn Pairing.open_for(self, speaker: Speaker) -> List<Size> {
  if @unclosed.get(speaker) is some(by_kind) { by_kind.values() } else { [] }
}

// If the speaker has a bracket of this kind open already, that one is left unclosed.
pub fn Pairing.open(
  edit self,
  kind: Size,
  speaker: Speaker,
  place: Place,
  stance: Stance,
  event: Event,
) {
  claim @brackets.map(bracket => bracket.place)
    == (old @brackets).map(bracket => bracket.place) + [place]

  // The new bracket pairs or joins if it can, and no other overlap is made or changed.
  spec answered = match old @layout {
    :free => (old self).first_to_answer(kind, speaker)
    :lined_up => (old self).overlap_to_join(kind, speaker, stance)
  }

  claim @brackets.last() is some(new)
    and (new.kind, new.speaker, new.position) == (kind, speaker, stance.position)
    and new.first_side == answered
    and new.closes_at is none
  claim every at, bracket in old @brackets {
    @brackets[at] == if answered == at { Bracket { ..bracket, first_side: at } } else { bracket }
  }

  claim @unopened == old @unopened

  added = @brackets.size
  position = stance.position
  partner = @partner_for(kind, speaker, stance)
  @brackets.push(Bracket { kind, speaker, place, position, opens_at: event, first_side: partner })
  if partner is some(first) { @brackets[first].first_side = first }
  @unclosed.get_or_insert(speaker, Map())[kind] = added

  // The earlier brackets are as open as they were, but for the one that the new one replaces.
  prove every at, bracket in old @brackets {
    (@brackets[at].kind, @brackets[at].speaker, @brackets[at].closes_at)
      == (bracket.kind, bracket.speaker, bracket.closes_at)
  }

  prove every owner, by_kind in @unclosed {
    every each, at in by_kind {
      if (owner, each) == (speaker, kind) {
        at == added
      } else {
        (old self).is_open(at, each, owner)
      }
    }
  }

  if @layout is :lined_up {
    @lowest[(kind, position)] = added
    @voices.add((partner else added, speaker))
  } else if partner is some(first) {
    next = @brackets[first..].find_where(other => other.kind == kind and other.first_side is none)
    match next {
      some(offset) => @waiting[kind] = first + offset
      none => _ = @waiting.swap_remove(kind)
    }
  } else if not @waiting.has(kind) {
    @waiting[kind] = added
  }
}

pub fn Pairing.close(edit self, kind: Size, speaker: Speaker, place: Place, event: Event) {
  // It closes its speaker's open bracket of this kind, or else is kept to be reported.
  claim every at, bracket in old @brackets {
    is_closed = (old self).is_open(at, kind, speaker)
    @brackets[at] == if is_closed { Bracket { ..bracket, closes_at: event } } else { bracket }
  }

  claim @brackets.size == (old @brackets).size
  claim @unopened
    == if any at in 0..@brackets.size { (old self).is_open(at, kind, speaker) } {
      old @unopened
    } else {
      old @unopened + [place]
    }

  match @unclosed.get_or_insert(speaker, Map()).swap_remove(kind) {
    some(opened) => @brackets[opened].closes_at = event
    none => @unopened.push(place)
  }
}

// Returns the brackets of each overlap. Those are in the order typed, and so are the first ones.
pub fn Pairing.overlaps(self) -> List<List<Size>> {
  claim @has_just(result)
  claim every later, sides in result {
    every at in 0..later { result[at][0] < sides[0] }
  }

  var overlaps = List.filled(@brackets.size, List<Size>())
  for at, bracket in @brackets {
    invariant every first, sides in overlaps { are_sides_of(first, sides, @brackets[..at]) }

    if bracket.first_side is some(first) { overlaps[first].push(at) }
  }

  // A list that has any bracket begins with the overlap's first, and has one more.
  prove every first, sides in overlaps {
    if not sides.is_empty() { sides[0] == first and sides.size >= 2 }
  }

  overlaps.retain(sides => not sides.is_empty())
  overlaps
}

// Whether these are all the overlaps that there are, and no others.
pub spec fn Pairing.has_just(self, overlaps: [List<Size>]) -> Bool {
  (every sides in overlaps { @is_overlap(sides) }) and every bracket in @brackets {
    if bracket.first_side is some(first) {
      any sides in overlaps { sides[0] == first }
    }
  }
}

pub spec fn Pairing.is_overlap(self, sides: [Size]) -> Bool {
  sides.size >= 2 and are_sides_of(sides[0], sides, @brackets)
}

// Whether these are just the brackets of the overlap that begins at `first`, once each and in
// order.
spec fn are_sides_of(first: Int, sides: [Size], brackets: [Bracket]) -> Bool {
  (every side in sides { side < brackets.size and brackets[side].first_side == first })
    and (every at, bracket in brackets {
      if bracket.first_side == first { sides.has(at) }
    })
    and every later, side in sides {
      every at in 0..later { sides[at] < side }
    }
}

// Returns a warning for each bracket that's unmatched.
pub fn Pairing.unmatched(self) -> List<Warning> {
  claim @are_reported_in(result)
  claim every warning in result { @deserves(warning) }

  var warnings = @unopened.map(place => Warning { place, problem: :unopened_bracket })
  for bracket in @brackets {
    place = bracket.place
    if bracket.closes_at is none { warnings.push(Warning { place, problem: :unclosed_bracket }) }
    if bracket.first_side is none { warnings.push(Warning { place, problem: :unpaired_bracket }) }
  }

  warnings
}

// Whether each unmatched bracket has a warning at its own place.
pub spec fn Pairing.are_reported_in(self, warnings: [Warning]) -> Bool {
  @brackets.all(bracket => is_reported(bracket, warnings))
    and @unopened.all(place => warnings.has(Warning { place, problem: :unopened_bracket }))
}

spec fn is_reported(bracket: Bracket, warnings: [Warning]) -> Bool {
  place = bracket.place
  (bracket.first_side is not none or warnings.has(Warning { place, problem: :unpaired_bracket }))
    and (bracket.closes_at is not none
      or warnings.has(Warning { place, problem: :unclosed_bracket }))
}

// Whether there's a bracket at the warning's place that's unmatched in the way that it says.
pub spec fn Pairing.deserves(self, warning: Warning) -> Bool {
  place = warning.place
  match warning.problem {
    :unpaired_bracket => @brackets.any(each => each.place == place and each.first_side is none)
    :unclosed_bracket => @brackets.any(each => each.place == place and each.closes_at is none)
    :unopened_bracket => @unopened.has(place)
    else => false
  }
}
