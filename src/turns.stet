// Decides which turn each line belongs to, and so joins the lines of an interrupted turn.

import ./lines { Line }
import ./timelines { Speaker, TurnId }
import ./warnings { Place, Warning }

// A turn that broke off at `place`, and should go on in its speaker's next line.
type Broken { turn: TurnId, place: Place }

// This outlives a stretch, since a turn may go on after a timestamp.
pub type Turns { current: TurnId? = none, broken: Map<Speaker, Broken> = Map() }
  // No turn is resumed by another speaker.
  claim every speaker, broken in @broken { broken.turn.speaker == speaker }

pub fn Turns.new() -> Turns { Turns {} }

// Whose the last line of speech was.
pub spec fn Turns.speaker(self) -> Speaker {
  if @current is some(turn) { turn.speaker } else { none }
}

pub spec fn Turns.speaker_of(self, next: Line) -> Speaker {
  match next.opening {
    :named(name) => name
    :indented => @speaker()
    :nameless | :silent => none
  }
}

// Returns the turn of the next line of speech, and adds any warnings that the line gives rise to.
pub fn Turns.follow(edit self, line: Line, edit warnings: List<Warning>) -> TurnId {
  claim result.speaker == (old self).speaker_of(line) and @speaker() == result.speaker

  turn = if line.opening is :indented and @current is some(above) {
    _ = @broken.swap_remove(above.speaker)
    above
  } else {
    @begin_or_resume(line, edit warnings)
  }

  if line.place_of(:breaks) is some(place) { @broken[turn.speaker] = Broken { turn, place } }
  @current = turn
  turn
}

fn Turns.begin_or_resume(edit self, line: Line, edit warnings: List<Warning>) -> TurnId {
  speaker: Speaker = if line.opening is :named(name) { name } else { none }
  if speaker is none {
    warnings.push(Warning { place: Place { line: line.number, column: 1 }, problem: :no_speaker })
  }

  match (@broken.swap_remove(speaker), line.place_of(:resumes)) {
    (some(broken), some(_)) => return broken.turn
    (some(broken), none) => warnings.push(broken.never_resumed())
    (none, some(place)) => warnings.push(Warning { place, problem: :nothing_to_resume })
    (none, none) => {}
  }

  TurnId { speaker, first_line: line.number }
}

// Returns a warning for each turn that's still broken off.
pub fn Turns.unfinished(self) -> List<Warning> {
  @broken.map((_, broken) => broken.never_resumed())
}

fn Broken.never_resumed(self) -> Warning { Warning { place: @place, problem: :never_resumed } }
