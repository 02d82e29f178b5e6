// How every test reads a transcript, and looks at what comes back.

import /overlap { Reader }
import /src/samples { survey }
import /src/stretches { Stretch }
import /src/timelines { Timeline, Word }

// Gives the reader all of the text, and ends the transcript.
pub fn read(text: Str, take reader: Reader = Reader(survey())) -> List<Stretch> {
  released = reader.push(text)
  released + reader.finish()
}

// These make readers of the small importer's notation.
pub fn with_speakers(speakers: [Text]) -> Reader { Reader.with_speakers(survey(), speakers) }

pub fn lined_up(speakers: [Text] = []) -> Reader { Reader.lined_up(survey(), speakers) }

pub fn with_step(step: Int) -> Reader { Reader(survey()).with_step(step) }

pub fn words(stretch: Stretch) -> List<Word> { stretch.timelines.flat_map(words_in) }

pub fn words_in(timeline: Timeline) -> List<Word> { timeline.turns.flat_map(turn => turn.words) }
