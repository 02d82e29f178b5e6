// Sorts the words of a stretch into a timeline for each speaker.

import ./times { Millis }
import ./warnings { Place }

// A name as it was typed, or none for lines that have no name.
pub type Speaker = Text?

// `earliest` and `latest` are the nearest written timestamps that a word has to lie between.
// `start` and `end` are a guess, from how many letters had to be said in that time.
pub data Estimate { earliest: Millis, start: Millis, end: Millis, latest: Millis }

pub type Timing =
  | estimated(Estimate)
  // The word follows this timestamp, and none follows the word.
  | after(Millis)
  // The word comes before this timestamp, and none comes before the word.
  | before(Millis)
  // No timestamp bounds the word.
  | unknown
  // The word's order contradicts itself. One of the stretch's warnings says where.
  | impossible

// Whether a word can have this timing in a stretch that runs from `start` to `end`.
pub spec fn Timing.lies_within(self, start: Millis?, end: Millis?) -> Bool {
  match self {
    :estimated(time) => (start else 0) <= time.earliest <= time.start <= time.end <= time.latest
      and time.latest <= (end else time.latest)
    :after(time) => end is none and (start else 0) <= time
    :before(time) => start is none and time <= (end else time)
    :unknown => start is none and end is none
    :impossible => true
  }
}

// The times that this says were written.
pub spec fn Timing.bounds(self) -> [Millis] {
  match self {
    :estimated(time) => [time.earliest, time.latest]
    :after(time) | :before(time) => [time]
    :unknown | :impossible => []
  }
}

// A word, or the piece of one that a bracket or a timestamp cuts off.
pub data Word {
  // Exactly what was typed at `place`.
  text: Text,
  place: Place,
  // Whether this is a later piece of the word before it, as "lam" is in "sa[lam]".
  continues_word: Bool,
  // The overlaps that this is said in, by their positions in the stretch's `overlaps`.
  overlaps: List<Size>,
  timing: Timing,
}

// The part of a turn that's in one stretch.
pub data Turn {
  // The line where the turn began. Its parts in other stretches have the same one.
  first_line: Int,
  words: List<Word>,
}

pub data Timeline { speaker: Speaker, turns: List<Turn> }

pub spec fn Timeline.words(self) -> [Word] { @turns.flat_map(turn => turn.words) }

// A word's letters, and where they were typed.
pub spec data Said { text: [u8], line: Int, column: Int }

pub spec fn said(text: [u8], place: Place) -> Said {
  Said { text, line: place.line, column: place.column }
}

pub spec fn said_by(speaker: Speaker, timelines: [Timeline]) -> [Said] {
  timelines
    .filter(timeline => timeline.speaker == speaker)
    .flat_map(timeline => timeline.words())
    .map(word => said(word.text, word.place))
}

// Says which turn a word belongs to.
pub data TurnId { speaker: Speaker, first_line: Int }

pub data Spoken { turn: TurnId, word: Word }

pub spec fn spoken_by(speaker: Speaker, spoken: [Spoken]) -> [Said] {
  own = spoken.filter(each => each.turn.speaker == speaker)
  own.map(each => said(each.word.text, each.word.place))
}

// The timelines are in the order of their speakers' first words.
pub fn arrange(spoken: [Spoken]) -> List<Timeline> {
  // Each speaker has one timeline, which has just their words, in order.
  claim every each in spoken {
    result.any(timeline => timeline.speaker == each.turn.speaker)
  }

  claim every timeline in result { spoken.any(each => each.turn.speaker == timeline.speaker) }

  claim every a in 0..result.size {
    every b in 0..a { result[a].speaker != result[b].speaker }
  }

  claim every timeline in result {
    timeline.words()
      == spoken.filter(each => each.turn.speaker == timeline.speaker).map(each => each.word)
  }

  claim every speaker: Speaker { said_by(speaker, result) == spoken_by(speaker, spoken) }

  var timelines = List<Timeline>()
  for speaker, own in spoken.group_by(each => each.turn.speaker) {
    timelines.push(Timeline { speaker, turns: into_turns(own) })
  }

  timelines
}

fn into_turns(spoken: [Spoken]) -> List<Turn> {
  claim result.flat_map(turn => turn.words) == spoken.map(each => each.word)

  var turns = List<Turn>()
  for at, each in spoken {
    invariant turns.flat_map(turn => turn.words) == spoken[..at].map(done => done.word)

    if turns.last() is some(last) and last.first_line == each.turn.first_line {
      turns[turns.size - 1].words.push(each.word)
    } else {
      turns.push(Turn { first_line: each.turn.first_line, words: [each.word] })
    }
  }

  turns
}

// Returns the words with a space between each two, and the pieces of a word put back together.
export fn Turn.spelling(self) -> Text {
  claim result.bytes == spelled(@words)

  var text = ""
  for index, word in @words {
    if index > 0 and not word.continues_word { text.push(' ') }
    text.add(word.text)
  }

  text
}

spec fn spelled(words: [Word]) -> [u8] {
  first = words.first() else return []
  first.text.bytes + words[1..].flat_map(word => {
    if word.continues_word { word.text.bytes } else { " ".bytes + word.text.bytes }
  })
}
