// Splits a line of speech into letters, white space and the notation's marks.

import ./damage { Damage, is_undamaged }
import ./invisibles { is_invisible }
import ./notation { Notation }
import ./times { Millis }

// The number in `opens` and `closes` is the bracket's position in the notation's `overlaps`.
pub type Kind =
  | letters
  | space
  | invisible
  | timestamp(Millis)
  | opens(Size)
  | closes(Size)
  | resumes
  | breaks

// A token only points into its line, so nothing here can respell a word.
pub data Token { kind: Kind, start: Size, end: Size }

// Splits the part of the line that begins at the byte `start`.
pub fn split(line: Str, start: Size, notation: Notation) -> List<Token> {
  require start <= line.size and line.is_boundary(start)

  claim covers(result, start, line.size) and has_turn_marks_outside(result)
  claim every token in result { is_spelled(token, line, notation) }
  claim every token in result { spares_damage(token, line, notation) }

  var tokens = List<Token>(), at = start, damage = Damage()
  while at < line.size {
    invariant at <= line.size and covers(tokens, start, at)
    invariant every token in tokens { spares_damage(token, line, notation) }

    damage.notice(line, at, notation)
    (kind, size) = token_at(line, at, notation, damage)
    if kind is :opens(_) | :closes(_) | :timestamp(_) { damage.give_up_close() }
    add(edit tokens, Token { kind, start: at, end: at + size })
    at += size
  }

  settle(tokens, line, notation, damage)
}

// Whether the tokens run from `start` to `end`, with no byte left out or used twice.
pub spec fn covers(tokens: [Token], start: Int, end: Int) -> Bool {
  if tokens.is_empty() { return start == end }
  tokens[0].start == start
    and tokens[tokens.size - 1].end == end
    and every at in 1..tokens.size { tokens[at - 1].end == tokens[at].start }
}

// Whether no letter comes before a mark that resumes a turn, or after one that breaks it off.
pub spec fn has_turn_marks_outside(tokens: [Token]) -> Bool {
  every at, token in tokens {
    (if token.kind is :resumes {
      every before in 0..at { tokens[before].kind is not :letters }
    })
      and if token.kind is :breaks {
        every after in at + 1..tokens.size { tokens[after].kind is not :letters }
      }
  }
}

// Whether a token that's taken out of the words is exactly what its kind says.
pub spec fn is_spelled(token: Token, line: [u8], notation: Notation) -> Bool {
  token.start <= token.end <= line.size
    and spells(line[token.start..token.end], token.kind, notation)
}

// Whether no damaged timestamp begins in the token, if it's a bracket.
pub spec fn spares_damage(token: Token, line: [u8], notation: Notation) -> Bool {
  if token.kind is :opens(_) | :closes(_) { is_undamaged(line, token.start, token.end, notation) }
}

spec fn spells(text: [u8], kind: Kind, notation: Notation) -> Bool {
  match kind {
    :opens(at) => at < notation.overlaps.size and text == notation.overlaps[at].open.bytes
    :closes(at) => at < notation.overlaps.size and text == notation.overlaps[at].close.bytes
    :resumes => text == notation.turn_resumes.bytes
    :breaks => text == notation.turn_breaks.bytes
    :space => text.decode_char(0) is some((c, size)) and size == text.size and c.is_space()
    :invisible => text.decode_char(0) is some((c, size)) and size == text.size and is_invisible(c)
    :timestamp(time) => notation.is_timestamp(text, time)
    :letters => true
  }
}

// A timestamp comes first, then the longest mark that takes nothing from a damaged timestamp, and
// then a single character.
fn token_at(line: [u8], at: Size, notation: Notation, damage: Damage) -> (Kind, Size) {
  proved require at <= line.size
  proved require not damage.is_before(at) or is_undamaged(line, at, at + 1, notation)

  claim if result.0 is :opens(_) | :closes(_) { is_undamaged(line, at, at + result.1, notation) }
  claim at + result.1 <= line.size and spells(line[at..at + result.1], result.0, notation)
  claim result.0 is not :resumes | :breaks

  text = line[at..]
  if notation.timestamp_at(text) is some((time, size)) { return (:timestamp(time), size) }
  if longest_mark(text, notation) is some((kind, size)) {
    // Few characters begin a mark, so damage is only looked for inside one that has been found. If
    // it's there, a shorter mark may still fit before it, as "[" does in "[[0:75]]".
    room = damage.room(line, at, size, notation)
    if room == size { return (kind, size) }
    if longest_mark(text[..room], notation) is some(shorter) { return shorter }
  }

  (c, size) = text.decode_char(0) else panic("tokens end between characters")
  (if c.is_space() { :space } else if is_invisible(c) { :invisible } else { :letters }, size)
}

fn longest_mark(text: [u8], notation: Notation) -> (Kind, Size)? {
  claim if result is some((kind, size)) {
    size <= text.size and spells(text[..size], kind, notation) and kind is not :resumes | :breaks
  }

  var kind = Kind.letters, size: Size = 0
  for index, brackets in notation.overlaps {
    if beats(text, brackets.open, size) { (kind, size) = (:opens(index), brackets.open.size) }
    if beats(text, brackets.close, size) { (kind, size) = (:closes(index), brackets.close.size) }
  }

  // A continuation mark is letters until `settle` finds it at an edge of the speech.
  resumes = notation.turn_resumes
  breaks = notation.turn_breaks
  if beats(text, resumes, size) { (kind, size) = (:letters, resumes.size) }
  if beats(text, breaks, size) { (kind, size) = (:letters, breaks.size) }
  if size > 0 { (kind, size) } else { none }
}

// This runs for each mark at each character, and the first byte nearly always settles it.
fn beats(text: [u8], mark: Str, size: Size) -> Bool {
  mark.size > size and text.first() == mark[0] and text.starts_with(mark)
}

// Decides the tokens that depend on their neighbors. A continuation mark only counts before the
// first letter or after the last, and outside any damaged timestamp. An invisible character stays
// with the letters that it follows.
fn settle(tokens: [Token], line: [u8], notation: Notation, damage: Damage) -> List<Token> {
  proved require every token in tokens { is_spelled(token, line, notation) }
  proved require every token in tokens { token.kind is not :resumes | :breaks }
  proved require every at in 1..tokens.size { tokens[at - 1].end == tokens[at].start }

  claim if tokens.is_empty() {
    result.is_empty()
  } else {
    covers(result, tokens[0].start, tokens[tokens.size - 1].end)
  }

  claim every token in result { is_spelled(token, line, notation) }
  claim has_turn_marks_outside(result)
  claim every token in result {
    if token.kind is :opens(_) | :closes(_) { tokens.has(token) }
  }

  first = tokens.find_where(token => token.kind is :letters)
  last = tokens.find_last_where(token => token.kind is :letters)
  var settled = List<Token>()
  for index, token in tokens {
    invariant if index == 0 {
      settled.is_empty()
    } else {
      covers(settled, tokens[0].start, tokens[index - 1].end)
    }

    invariant every done in settled {
      (if done.kind is :letters { first is some(at) and at < index })
        and if done.kind is :breaks { last is some(at) and at < index }
    }

    if token.kind is :letters {
      text = line[token.start..token.end]
      may_resume = index == first and damage.is_after(token.start + notation.turn_resumes.size)
      may_break = index == last and damage.is_before(token.end - notation.turn_breaks.size)
      (head, tail) = turn_mark_sizes(text, may_resume, may_break, notation)
      word = Token { kind: :letters, start: token.start + head, end: token.end - tail }
      if head > 0 {
        settled.push(Token { ..token, kind: :resumes, end: word.start })
      }

      if word.start < word.end { add(edit settled, word) }
      if tail > 0 {
        settled.push(Token { ..token, kind: :breaks, start: word.end })
      }
    } else if token.kind is :invisible and ends_in_letters(settled) {
      add(edit settled, Token { ..token, kind: :letters })
    } else {
      settled.push(token)
    }
  }

  settled
}

// Returns how many bytes at the start of a run of letters resume a turn, and how many at its end
// break one off. If the two marks would share a byte, only the longer one counts.
fn turn_mark_sizes(
  text: [u8],
  may_resume: Bool,
  may_break: Bool,
  notation: Notation,
) -> (Size, Size) {
  Notation { turn_resumes, turn_breaks, .. } = notation
  head = if may_resume and text.starts_with(turn_resumes) { turn_resumes.size } else { 0 }
  tail = if may_break and text.ends_with(turn_breaks) { turn_breaks.size } else { 0 }
  if head + tail <= text.size { (head, tail) } else if head >= tail { (head, 0) } else { (0, tail) }
}

fn ends_in_letters(tokens: [Token]) -> Bool {
  tokens.last() is some(last) and last.kind is :letters
}

// Letters that follow letters make one token.
fn add(edit tokens: List<Token>, token: Token) {
  if token.kind is :letters and ends_in_letters(tokens) {
    tokens[tokens.size - 1].end = token.end
  } else {
    tokens.push(token)
  }
}
