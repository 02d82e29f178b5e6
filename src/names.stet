// Decides whether a line begins with a speaker's name.

import unicode
import ./damage { has_damage, is_reported_as_damaged, is_undamaged }
import ./invisibles { first_visible, is_blank }
import ./notation { Notation }
import ./readings
import ./tokens

// In characters. Each word and overlap has a copy of its speaker's name, so with no limit, memory
// could grow with the square of a line's length.
pub const longest_name = 200

// A name and its speaker mark, which ends at the byte `end` of their line.
pub data Label { name: Str, end: Size }

// Returns the label at the byte `start`, if the text there is a speaker's name. `known_names` are
// those that earlier lines began with. If `listed` has any names, those are known too, and no other
// text is a name.
pub fn label_at(
  line: Str,
  start: Size,
  notation: Notation,
  known_names: Set<Text>,
  listed: Set<Text>,
) -> Label? {
  from line

  claim if result is some(label) {
    start <= label.end <= line.size
      and readings.is_label(line.bytes[start..label.end], label.name, notation.speaker_end)
      and is_undamaged(line, start, label.end, notation)
  }

  label = try cut_label(line, start, notation.speaker_end)
  Label { name, end } = label
  if not is_well_formed(name, notation) { return none }
  if not listed.is_empty() and not listed.has(name) { return none }

  // A name that's well formed by itself may still begin a damaged timestamp that goes on past it,
  // as "<0" does in "<0: 12>".
  if has_damage(line, start, end, notation) { return none }

  is_spaced = has_space_at_join(notation.speaker_end, line[end..])
  is_known = known_names.has(name) or listed.has(name)
  if has_enough_signs(is_indented(line), is_spaced, is_known) { label } else { none }
}

// Whether any line could be read as beginning with this name. That takes one that's well formed,
// and that `cut_label` could take whole from a line.
pub fn can_be_name(text: Str, notation: Notation) -> Bool {
  is_well_formed(text, notation)
    and trim_blanks(text) == text
    and not text.contains(notation.speaker_end)
    and not text.has('\n')
}

pub fn is_indented(line: Str) -> Bool { first_visible(line) is some(first) and first.is_space() }

// Takes the text from the byte `start` to the first speaker mark, whether or not it's a name.
fn cut_label(line: Str, start: Size, mark: Str) -> Label? {
  from line

  claim if result is some(label) {
    start <= label.end <= line.size
      and readings.is_label(line.bytes[start..label.end], label.name, mark)
  }

  (typed_name, speech) = line[start..].cut_text(mark)
  end = line.size - (try speech).size
  Label { name: trim_blanks(typed_name), end }
}

// What a name has to be by itself, whether it's read or listed. If it were speech, none of it would
// be taken for a mark, or get a warning.
fn is_well_formed(name: Str, notation: Notation) -> Bool {
  1 <= name.char_count() <= longest_name and tokens.split(name, 0, notation).all(token => {
    token.kind is :letters | :space | :invisible
      and not is_reported_as_damaged(token, name, notation)
  })
}

// The mark after a name may be a letter too, as in "wa:h", so it takes two of three signs.
table has_enough_signs(is_indented: Bool, is_spaced: Bool, is_known: Bool) -> Bool {
  false | true  | _    => true
  false | false | true => true
  true  | true  | true => true
  _     | _     | _    => false
}

fn has_space_at_join(mark: Str, speech: Str) -> Bool {
  (mark.char_list().last() is some(last) and last.is_space())
    or (first_visible(speech)?.is_space() else true)
}

fn trim_blanks(text: Str) -> Str {
  claim any at in 0..=text.size { appears_at(text, result, at) }

  unicode.trim_where(text, is_blank)
}
