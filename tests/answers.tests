// How every test reads a transcript, and looks at what comes back.

import /overlap { Reader }
import /src/samples { survey }
import /src/stretches { Stretch }
import /src/timelines { Estimate, Timeline, Word }

// Gives the reader all of the text, and ends the transcript.
pub fn read(text: Str, take reader: Reader = Reader(survey())) -> List<Stretch> {
  released = reader.push(text)
  released + reader.finish()
}

// These make readers of the small importer's notation.
pub fn with_speakers(speakers: [Text]) -> Reader { Reader.with_speakers(survey(), speakers) }

pub fn lined_up(speakers: [Text] = []) -> Reader { Reader.lined_up(survey(), speakers) }

pub fn with_step(step: Int) -> Reader { Reader(survey()).with_step(step) }

pub fn words(stretch: Stretch) -> List<Word> { stretch.timelines.flat_map(words_in) }

pub fn words_in(timeline: Timeline) -> List<Word> { timeline.turns.flat_map(turn => turn.words) }

pub fn word_in(stretch: Stretch, text: Str) -> Word {
  words(stretch).first_where(word => word.text == text) else panic("the word was typed")
}

pub fn time_of(stretch: Stretch, text: Str) -> Estimate {
  :estimated(time) = word_in(stretch, text).timing else panic("the word has an estimate")
  time
}

// Shows each turn with its speaker and its first line, as in "A1 salam".
pub fn turns(stretch: Stretch) -> List<Text> {
  stretch.timelines.flat_map(timeline => timeline.turns.map(turn => {
    "{timeline.speaker else "?"}{turn.first_line} {turn.spelling()}"
  }))
}

// Shows each word with its times in milliseconds, as in "salam 1000-3000".
pub fn spans(stretch: Stretch) -> List<Text> {
  words(stretch).map(word => match word.timing {
    :estimated(time) => "{word.text} {time.start}-{time.end}"
    else => "{word.text} {word.timing}"
  })
}

// Shows the words of each overlap, as in "wah|la".
pub fn overlaps(stretch: Stretch) -> List<Text> {
  List.filled_by(stretch.overlaps.size, overlap => {
    words(stretch).filter(word => word.overlaps.has(overlap)).map(word => word.text).join("|")
  })
}

// Shows each warning with its place, as in "2:1 no_speaker".
pub fn reports(stretch: Stretch) -> List<Text> {
  stretch.warnings.map(warning => "{warning.place} {warning.problem}")
}

// Shows a stretch's ends in seconds, and the places of its overlaps and warnings.
pub fn outline(stretch: Stretch) -> Text {
  ends = [stretch.start, stretch.end].map(end => end.map(time => "{time / 1000}") else "?")
  joined = stretch.overlaps.map(each => each.sides().map(side => "{side.place}").join(" with "))
  ([ends.join("-")] + joined + reports(stretch)).join(", ")
}
