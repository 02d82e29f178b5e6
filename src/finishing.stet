// Makes a closed stretch's timelines and overlaps, once its brackets are paired and its times
// known.

import ./order { Event, Solution }
import ./pairing { Bracket, Pairing }
import ./stretches { Overlap, Side }
import ./timelines { Said, Speaker, Spoken, Timeline, TurnId, Word }
import ./warnings { Place }

// A word whose time and overlaps aren't known yet.
pub data Heard {
  turn: TurnId,
  text: Text,
  place: Place,
  continues_word: Bool,
  event: Event,
  brackets: List<Size>,
}

pub spec fn heard_from(speaker: Speaker, words: [Heard]) -> [Said] {
  own = words.filter(each => each.turn.speaker == speaker)
  own.map(each => timelines.said(each.text, each.place))
}

pub fn finish_timelines(
  words: [Heard],
  overlaps: [List<Size>],
  solution: Solution,
) -> List<Timeline> {
  claim every speaker: Speaker {
    timelines.said_by(speaker, result) == heard_from(speaker, words)
  }

  claim every timeline in result {
    every word in timeline.words() { solution.timings.has(word.timing) }
  }

  claim every timeline in result {
    any word in words { word.turn.speaker == timeline.speaker }
  }

  spoken = finish_words(words, overlaps, solution)
  prove every speaker: Speaker {
    timelines.spoken_by(speaker, spoken) == heard_from(speaker, words)
  } by {
    finishing_keeps_words(speaker, words, spoken)
  }

  timelines.arrange(spoken)
}

proof fn finishing_keeps_words(speaker: Speaker, words: [Heard], spoken: [Spoken]) {
  require spoken.size == words.size
  require every at, each in spoken { is_finished(words[at], each) }

  claim timelines.spoken_by(speaker, spoken) == heard_from(speaker, words)

  if words.size > 0 {
    finishing_keeps_words(speaker, words[..words.size - 1], spoken[..words.size - 1])
  }
}

spec fn is_finished(heard: Heard, spoken: Spoken) -> Bool {
  spoken.turn == heard.turn and spoken.word.text == heard.text and spoken.word.place == heard.place
}

fn finish_words(words: [Heard], overlaps: [List<Size>], solution: Solution) -> List<Spoken> {
  claim result.size == words.size
  claim every at, each in result {
    is_finished(words[at], each) and solution.timings.has(each.word.timing)
  }

  var overlap_of = Map<Size, Size>()
  for overlap, sides in overlaps {
    for bracket in sides { overlap_of[bracket] = overlap }
  }

  words.map(heard => {
    Heard { turn, text, place, continues_word, event, brackets } = heard
    said_in = brackets.filter_map(bracket => overlap_of.get(bracket)).sorted()
    timing = solution.timings[event]
    Spoken { turn, word: Word { text, place, continues_word, overlaps: said_in, timing } }
  })
}

pub fn finish_overlaps(pairing: Pairing, overlaps: [List<Size>]) -> List<Overlap> {
  proved require pairing.has_just(overlaps)

  claim result.size == overlaps.size
  claim every at, overlap in result {
    overlap.is_made_of(overlaps[at], pairing.brackets) and overlap.is_sound_for(pairing)
  }

  claim every bracket in pairing.brackets {
    bracket.first_side is none or any overlap in result {
      any each in overlap.all_sides() { each.place == bracket.place }
    }
  }

  overlaps.map(sides => finish_overlap(pairing, sides))
}

fn finish_overlap(pairing: Pairing, sides: [Size]) -> Overlap {
  proved require pairing.is_overlap(sides)

  claim result.is_made_of(sides, pairing.brackets) and result.is_sound_for(pairing)

  brackets = pairing.brackets
  overlap = Overlap {
    first: side(brackets[sides[0]]),
    second: side(brackets[sides[1]]),
    others: sides[2..].map(at => side(brackets[at])),
  }

  prove overlap.is_made_of(sides, brackets)

  overlap
}

fn side(bracket: Bracket) -> Side { Side { speaker: bracket.speaker, place: bracket.place } }
