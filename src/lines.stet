// Works out whose speech a line holds, and where each part of it is.

import unicode
import ./damage { has_damage, is_reported_as_damaged }
import ./invisibles { first_visible, is_blank }
import ./notation { Notation }
import ./readings { Reading }
import ./timelines { Said }
import ./tokens { Kind, Token }
import ./warnings { Place }
import ./widths

// In characters. Each word and overlap has a copy of its speaker's name, so with no limit, memory
// could grow with the square of a line's length.
const longest_name = 200

pub type Opening =
  // The line begins with this speaker's name.
  | named(Text)
  // The line goes on from the one above.
  | indented
  // The line should have had a name.
  | nameless
  // The line is blank, or has only timestamps.
  | silent

// A token, with what was typed for it. Its position is the width of all that's before it on its
// line.
pub data Piece { kind: Kind, text: Str, place: Place, position: Size }

pub data Line {
  number: Int,
  opening: Opening,
  // These cover all but the name and its mark.
  pieces: List<Piece>,
  damaged_timestamps: List<Place>,
  reading: ProofOnly<Reading>,
}

// Whether the pieces are the reading's tokens, each with its own text and place.
pub spec fn Line.is_as_read(self) -> Bool {
  text = @reading.text
  @opening == @reading.opening
    and @pieces.size == @reading.tokens.size
    and every at, piece in @pieces {
      token = @reading.tokens[at]
      token.start <= token.end <= text.size
        and piece.kind == token.kind
        and piece.text.bytes == text[token.start..token.end]
        and piece.place.line == @number
        and piece.place.column == 1 + text[..token.start].char_count()
        and piece.position == widths.width_before(text, token.start)
    }
}

pub spec fn Line.starts_afresh(self) -> Bool {
  @is_as_read() and tokens.has_turn_marks_outside(@reading.tokens) and @reading.starts_afresh()
}

pub spec fn words_in(pieces: [Piece]) -> [Said] {
  pieces
    .filter(piece => piece.kind is :letters)
    .map(piece => timelines.said(piece.text, piece.place))
}

pub proof fn pieces_have_the_words(line: Line, count: Int) {
  require line.is_as_read() and 0 <= count <= line.pieces.size

  claim words_in(line.pieces[..count])
    == Reading { ..line.reading, tokens: line.reading.tokens[..count] }.words(line.number)
  decreases count

  if count > 0 { pieces_have_the_words(line, count - 1) }
}

pub fn Line.place_of(self, kind: Kind) -> Place? {
  @pieces.first_where(piece => piece.kind == kind)?.place
}

// Whether the line has a name, and a timestamp before its first letter and its first bracket.
pub fn Line.has_leading_timestamp(self) -> Bool {
  @opening is :named(_)
    and @pieces.first_where(piece => piece.kind is not :space | :invisible | :resumes | :breaks)
      is some(first)
    and first.kind is :timestamp(_)
}

// Whether a letter comes before any opening bracket that the line has.
pub fn Line.is_led_by_speech(self) -> Bool {
  @pieces.first_where(piece => piece.kind is :letters | :opens(_)) is some(first)
    and first.kind is :letters
}

pub fn Line.before_first_letter(self) -> [Piece] {
  @pieces[..(@pieces.find_where(piece => piece.kind is :letters) else @pieces.size)]
}

// `known_names` are those that earlier lines began with. If `listed` has any names, those are known
// too, and no other text is a name.
pub fn read(
  text: Str,
  number: Int,
  notation: Notation,
  known_names: Set<Text>,
  listed: Set<Text>,
) -> Line {
  from text

  claim result.number == number and result.reading.text == text.bytes
  claim result.reading.loses_no_letter(notation) and result.is_as_read()
  claim if result.opening is :named(name) { name.char_count() <= longest_name }
  claim if result.opening is :named(name) { listed.is_empty() or listed.has(name) }

  (opening, found) = split_off_name(text, notation, known_names, listed)
  spec reading = Reading { text, opening, tokens: found }
  var line = Line {
    number,
    opening,
    pieces: [],
    damaged_timestamps: [],
    reading: proof_only(reading),
  }

  var column = 1, position: Size = 0, counted = 0
  for at, token in found {
    invariant 0 <= counted <= text.size and column == 1 + text.bytes[..counted].char_count()
    invariant line.pieces.size == at and position == widths.width_before(text, counted)

    proof readings.char_counts_add_up(text, counted, token.start)
    column += text[counted..token.start].char_count()
    position = widths.advance(text, counted, token.start, position)
    counted = token.start
    place = Place { line: number, column }
    line.pieces.push(Piece {
      kind: token.kind,
      text: text[token.start..token.end],
      place,
      position,
    })

    if is_reported_as_damaged(token, text, notation) { line.damaged_timestamps.push(place) }
  }

  line
}

fn split_off_name(
  text: Str,
  notation: Notation,
  known_names: Set<Text>,
  listed: Set<Text>,
) -> (Opening, List<Token>) {
  claim Reading { text, opening: result.0, tokens: result.1 }.loses_no_letter(notation)
  claim if result.0 is :named(name) { name.char_count() <= longest_name }
  claim if result.0 is :named(name) { listed.is_empty() or listed.has(name) }

  is_indented = first_visible(text) is some(first) and first.is_space()

  // Timestamps may come before the name.
  whole = tokens.split(text, 0, notation)
  lead = whole.find_where(token => token.kind is not :space | :invisible | :timestamp(_))
    else return (:silent, whole)

  (typed_name, rest) = text[whole[lead].start..].cut_text(notation.speaker_end)
  name = trim_blanks(typed_name)
  if rest is some(speech) and name.char_count() <= longest_name and is_plain(name, notation) {
    is_spaced = has_space_at_join(notation.speaker_end, speech)
    is_allowed = (listed.is_empty() or listed.has(name))
      and not has_damage(text, whole[lead].start, text.size - speech.size, notation)
    if is_allowed and is_name(is_indented, is_spaced, known_names.has(name) or listed.has(name)) {
      spoken = tokens.split(text, text.size - speech.size, notation)

      // The name and its mark fill the gap between the two runs of tokens.
      spec label = text.bytes[whole[lead].start..text.size - speech.size]

      // The cut was at the first mark, so the label has no other.
      prove label == typed_name.bytes + notation.speaker_end.bytes
      prove every at in 0..typed_name.size { not appears_at(label, notation.speaker_end, at) }
      prove readings.is_label(label, name, notation.speaker_end)
      spec reading = Reading { text, opening: :named(name), tokens: whole[..lead] + spoken }
      prove reading.tokens[..lead] == whole[..lead] and reading.tokens[lead..] == spoken
      prove tokens.covers(whole[..lead], 0, whole[lead].start)
      prove reading.has_label_after(lead, name, notation)

      return (:named(name), whole[..lead] + spoken)
    }
  }

  (if is_indented { :indented } else { :nameless }, whole)
}

// The mark after a name may be a letter too, as in "wa:h", so it takes two of three signs.
table is_name(is_indented: Bool, is_spaced: Bool, is_known: Bool) -> Bool {
  false | true  | _    => true
  false | false | true => true
  true  | true  | true => true
  _     | _     | _    => false
}

// Whether any line could be read as beginning with this name.
pub fn can_be_name(text: Str, notation: Notation) -> Bool {
  text.char_count() <= longest_name
    and is_plain(text, notation)
    and trim_blanks(text) == text
    and not text.contains(notation.speaker_end)
    and not text.has('\n')
}

fn is_plain(name: Str, notation: Notation) -> Bool {
  not name.is_empty() and tokens.split(name, 0, notation).all(token => {
    token.kind is :letters | :space | :invisible
      and not is_reported_as_damaged(token, name, notation)
  })
}

fn has_space_at_join(mark: Str, speech: Str) -> Bool {
  (mark.char_list().last() is some(last) and last.is_space())
    or (first_visible(speech)?.is_space() else true)
}

fn trim_blanks(text: Str) -> Str {
  claim any at in 0..=text.size { appears_at(text, result, at) }

  unicode.trim_where(text, is_blank)
}
