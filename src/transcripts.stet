// Says what it is to read a whole transcript faithfully. Only claims use this, and none of it is
// built.

import ./notation { Notation }
import ./pairing { Layout }
import ./readings { Reading }
import ./stretches { Overlap, Stretch }
import ./timelines { Said, Speaker }
import ./times { Millis }
import ./warnings { Place }

// A way of cutting a text into lines, and of splitting each.
pub spec data Transcript { lines: List<Reading> }

// Whether the text can be split, with no letter lost, so that each speaker's words in the stretches
// are just those in their lines, in the same order and at the same places. Each time that a stretch
// gives as written has to be a timestamp's, and each opening bracket has to be paired or reported.
// No pair may reach back past the start of a line that begins with a timestamp, a name and a word.
// Each overlap has to fit the layout.
pub spec fn are_faithful(
  stretches: [Stretch],
  text: [u8],
  notation: Notation,
  layout: Layout,
) -> Bool {
  any transcript: Transcript { transcript.explains(stretches, text, notation, layout) }
}

pub spec fn Transcript.explains(
  self,
  stretches: [Stretch],
  text: [u8],
  notation: Notation,
  layout: Layout,
) -> Bool {
  last = @lines.last() else return false
  text_of(@lines) == text
    and (every line in @lines[..@lines.size - 1] { is_whole_line(line.text) })
    and not last.text.has('\n')
    and (every line in @lines { line.loses_no_letter(notation) })
    and (every speaker: Speaker {
      released_for(speaker, stretches) == typed_for(speaker, @lines)
    })
    and (every time: Millis {
      if are_citing(stretches, time) { is_written(time, @lines) }
    })
    and (every place: Place {
      if is_bracket(place, @lines) { are_settling(stretches, place) }
    })
    and are_laid_out(stretches, layout, @lines)
    and every line: Int {
      if starts_afresh(line, @lines) { not are_pairing_across(stretches, line) }
    }
}

pub spec fn are_laid_out(stretches: [Stretch], layout: Layout, lines: [Reading]) -> Bool {
  every stretch in stretches {
    every overlap in stretch.overlaps { fits(overlap, layout, lines) }
  }
}

// Whether the overlap has no speaker twice. If the transcript is lined up, its brackets have to be
// of one kind and at one position, and if not, there may only be two.
pub spec fn fits(overlap: Overlap, layout: Layout, lines: [Reading]) -> Bool {
  overlap.has_no_speaker_twice() and match layout {
    :free => overlap.others.is_empty()
    :lined_up => any kind: Size {
      any position: Size {
        every side in overlap.all_sides() { opens_at(side.place, kind, position, lines) }
      }
    }
  }
}

pub spec fn opens_at(place: Place, kind: Size, position: Int, lines: [Reading]) -> Bool {
  1 <= place.line <= lines.size and lines[place.line - 1].opens_at(place.column, kind, position)
}

pub spec fn starts_afresh(line: Int, lines: [Reading]) -> Bool {
  1 <= line <= lines.size and lines[line - 1].starts_afresh()
}

pub spec fn are_pairing_across(stretches: [Stretch], line: Int) -> Bool {
  any stretch in stretches { stretch.pairs_across(line) }
}

pub spec fn is_bracket(place: Place, lines: [Reading]) -> Bool {
  1 <= place.line <= lines.size and lines[place.line - 1].has_bracket_at(place.column)
}

pub spec fn are_settling(stretches: [Stretch], place: Place) -> Bool {
  any stretch in stretches { stretch.settles(place) }
}

pub spec fn are_citing(stretches: [Stretch], time: Millis) -> Bool {
  any stretch in stretches { stretch.cites(time) }
}

pub spec fn is_written(time: Millis, lines: [Reading]) -> Bool {
  any line in lines { line.has_timestamp(time) }
}

pub spec fn text_of(lines: [Reading]) -> [u8] { lines.flat_map(line => line.text) }

pub spec fn is_whole_line(text: [u8]) -> Bool {
  text.last() == '\n' and not text[..text.size - 1].has('\n')
}

pub spec fn released_for(speaker: Speaker, stretches: [Stretch]) -> [Said] {
  stretches.flat_map(stretch => timelines.said_by(speaker, stretch.timelines))
}

pub spec fn typed_for(speaker: Speaker, lines: [Reading]) -> [Said] {
  last = lines.last() else return []
  above = typed_for(speaker, lines[..lines.size - 1])
  if last_speaker(lines) == speaker { above + last.words(lines.size) } else { above }
}

// A line is its name's. One that's indented is the same speaker's as the speech above it.
pub spec fn last_speaker(lines: [Reading]) -> Speaker {
  last = lines.last() else return none
  match last.opening {
    :named(name) => name
    :nameless => none
    :indented | :silent => last_speaker(lines[..lines.size - 1])
  }
}
