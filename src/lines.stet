// Works out whose speech a line holds, and where each part of it is.

import ./damage { is_reported_as_damaged }
import ./names { longest_name }
import ./notation { Notation }
import ./readings { Reading }
import ./timelines { Said }
import ./tokens { Kind, Token }
import ./warnings { Place }
import ./widths

pub type Opening =
  // The line begins with this speaker's name.
  | named(Text)
  // The line goes on from the one above.
  | indented
  // The line should have had a name.
  | nameless
  // The line is blank, or has only timestamps.
  | silent

// A token, with what was typed for it. Its position is the width of all that's before it on its
// line.
pub data Piece { kind: Kind, text: Str, place: Place, position: Size }

// How an opening bracket stands on its line, which only matters if the transcript is lined up.
pub data Stance {
  position: Size,
  // Whether the line has a letter of speech before its first opening bracket.
  is_line_led_by_speech: Bool,
}

pub data Line {
  number: Int,
  opening: Opening,
  // These cover all but the name and its mark.
  pieces: List<Piece>,
  damaged_timestamps: List<Place>,
  // This is worked out once, since each of a long line's brackets asks.
  is_led_by_speech: Bool,
  reading: ProofOnly<Reading>,
}

// Whether the pieces are the reading's tokens, each with its own text and place.
pub spec fn Line.is_as_read(self) -> Bool {
  text = @reading.text
  @opening == @reading.opening
    and @pieces.size == @reading.tokens.size
    and every at, piece in @pieces {
      token = @reading.tokens[at]
      token.start <= token.end <= text.size
        and piece.kind == token.kind
        and piece.text.bytes == text[token.start..token.end]
        and piece.place.line == @number
        and piece.place.column == 1 + text[..token.start].char_count()
        and piece.position == widths.width_before(text, token.start)
    }
}

pub spec fn Line.starts_afresh(self) -> Bool {
  @is_as_read() and tokens.has_turn_marks_outside(@reading.tokens) and @reading.starts_afresh()
}

pub spec fn words_in(pieces: [Piece]) -> [Said] {
  pieces
    .filter(piece => piece.kind is :letters)
    .map(piece => timelines.said(piece.text, piece.place))
}

pub proof fn pieces_have_the_words(line: Line, count: Int) {
  require line.is_as_read() and 0 <= count <= line.pieces.size

  claim words_in(line.pieces[..count])
    == Reading { ..line.reading, tokens: line.reading.tokens[..count] }.words(line.number)
  decreases count

  if count > 0 { pieces_have_the_words(line, count - 1) }
}

pub fn Line.place_of(self, kind: Kind) -> Place? {
  @pieces.first_where(piece => piece.kind == kind)?.place
}

// Whether the line has a name, and a timestamp before its first letter and its first bracket.
pub fn Line.has_leading_timestamp(self) -> Bool {
  @opening is :named(_)
    and @pieces.first_where(piece => piece.kind is not :space | :invisible | :resumes | :breaks)
      is some(first)
    and first.kind is :timestamp(_)
}

pub fn Line.stance_of(self, bracket: Piece) -> Stance {
  Stance { position: bracket.position, is_line_led_by_speech: @is_led_by_speech }
}

pub fn Line.before_first_letter(self) -> [Piece] {
  @pieces[..(@pieces.find_where(piece => piece.kind is :letters) else @pieces.size)]
}

// `known_names` and `listed` are as `names.label_at` takes them.
pub fn read(
  text: Str,
  number: Int,
  notation: Notation,
  known_names: Set<Text>,
  listed: Set<Text>,
) -> Line {
  from text

  claim result.number == number and result.reading.text == text.bytes
  claim result.reading.loses_no_letter(notation) and result.is_as_read()
  claim if result.opening is :named(name) { name.char_count() <= longest_name }
  claim if result.opening is :named(name) { listed.is_empty() or listed.has(name) }

  (opening, found) = split_off_name(text, notation, known_names, listed)
  spec reading = Reading { text, opening, tokens: found }
  var line = Line {
    number,
    opening,
    pieces: [],
    damaged_timestamps: [],
    is_led_by_speech: is_led_by_speech(found),
    reading: proof_only(reading),
  }

  var column = 1, position: Size = 0, counted = 0
  for at, token in found {
    invariant 0 <= counted <= text.size and column == 1 + text.bytes[..counted].char_count()
    invariant line.pieces.size == at and position == widths.width_before(text, counted)

    proof readings.char_counts_add_up(text, counted, token.start)
    column += text[counted..token.start].char_count()
    position = widths.advance(text, counted, token.start, position)
    counted = token.start
    place = Place { line: number, column }
    line.pieces.push(Piece {
      kind: token.kind,
      text: text[token.start..token.end],
      place,
      position,
    })

    if is_reported_as_damaged(token, text, notation) { line.damaged_timestamps.push(place) }
  }

  line
}

// Whether a letter comes before any opening bracket that there is.
fn is_led_by_speech(found: [Token]) -> Bool {
  found.first_where(token => token.kind is :letters | :opens(_)) is some(first)
    and first.kind is :letters
}

fn split_off_name(
  text: Str,
  notation: Notation,
  known_names: Set<Text>,
  listed: Set<Text>,
) -> (Opening, List<Token>) {
  claim Reading { text, opening: result.0, tokens: result.1 }.loses_no_letter(notation)
  claim if result.0 is :named(name) { name.char_count() <= longest_name }
  claim if result.0 is :named(name) { listed.is_empty() or listed.has(name) }

  // Timestamps may come before the name.
  whole = tokens.split(text, 0, notation)
  lead = whole.find_where(token => token.kind is not :space | :invisible | :timestamp(_))
    else return (:silent, whole)
  label = names.label_at(text, whole[lead].start, notation, known_names, listed)
    else return (if names.is_indented(text) { :indented } else { :nameless }, whole)

  spoken = tokens.split(text, label.end, notation)

  // The label fills the gap between the two runs of tokens.
  spec reading = Reading { text, opening: :named(label.name), tokens: whole[..lead] + spoken }
  prove reading.has_label_after(lead, label.name, notation)

  (:named(label.name), whole[..lead] + spoken)
}
