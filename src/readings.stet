// Says what it is to read a line faithfully. Only claims use this, and none of it is built.

import ./damage { is_undamaged }
import ./lines { Opening }
import ./notation { Notation }
import ./timelines { Said }
import ./times { Millis }
import ./tokens { Token, covers, has_turn_marks_outside, is_spelled, spares_damage }
import ./widths

// A line as it was typed, and how it was split.
pub spec data Reading { text: [u8], opening: Opening, tokens: List<Token> }

// The line's runs of letters, if it has this number.
pub spec fn Reading.words(self, line: Int) -> [Said] {
  @tokens.filter(token => token.kind is :letters).map(token => @said(token, line))
}

pub spec fn Reading.said(self, token: Token, line: Int) -> Said {
  if not (token.start <= token.end <= @text.size) { return Said { text: [], line, column: 0 } }
  Said { text: @text[token.start..token.end], line, column: 1 + @text[..token.start].char_count() }
}

pub spec fn Reading.has_timestamp(self, time: Millis) -> Bool {
  any token in @tokens { token.kind == :timestamp(time) }
}

pub spec fn Reading.has_bracket_at(self, column: Int) -> Bool {
  any token in @tokens { token.kind is :opens(_) and @said(token, 0).column == column }
}

pub spec fn Reading.opens_at(self, column: Int, kind: Size, position: Int) -> Bool {
  any token in @tokens {
    token.kind == :opens(kind)
      and @said(token, 0).column == column
      and widths.width_before(@text, token.start) == position
  }
}

// Whether the line begins with a name and a timestamp, in either order, and then a word.
pub spec fn Reading.starts_afresh(self) -> Bool {
  @opening is :named(_)
    and @tokens.find_where(token => not is_wordless(token)) is some(word)
    and @tokens[word].kind is :letters
    and any at in 0..word { @tokens[at].kind is :timestamp(_) }
}

// Whether each byte of the line is in one token or in the name's label, and each token that isn't
// letters is just what its kind says. No continuation mark is taken from among the letters, and no
// damaged timestamp begins in a bracket or the label.
pub spec fn Reading.loses_no_letter(self, notation: Notation) -> Bool {
  @text.size <= Size.max_items()
    and (every token in @tokens { is_spelled(token, @text, notation) })
    and (every token in @tokens { spares_damage(token, @text, notation) })
    and has_turn_marks_outside(@tokens)
    and match @opening {
      :named(name) => any lead in 0..=@tokens.size { @has_label_after(lead, name, notation) }
      :indented | :nameless => covers(@tokens, 0, @text.size)
      :silent => covers(@tokens, 0, @text.size) and @tokens.all(is_wordless)
    }
}

// Whether the name and its mark fill the gap after the first `lead` tokens, which have no words.
pub spec fn Reading.has_label_after(self, lead: Int, name: [u8], notation: Notation) -> Bool {
  if not (0 <= lead <= @tokens.size) { return false }
  start = if lead == 0 { 0 } else { @tokens[lead - 1].end }
  end = if lead == @tokens.size { @text.size } else { @tokens[lead].start }
  covers(@tokens[..lead], 0, start)
    and @tokens[..lead].all(is_wordless)
    and covers(@tokens[lead..], end, @text.size)
    and start <= end <= @text.size
    and is_label(@text[start..end], name, notation.speaker_end)
    and is_undamaged(@text, start, end, notation)
}

spec fn is_wordless(token: Token) -> Bool { token.kind is :space | :invisible | :timestamp(_) }

// Whether the text has the name in it, and ends with its first speaker mark.
pub spec fn is_label(label: [u8], name: [u8], mark: [u8]) -> Bool {
  end = label.size - mark.size
  end >= 0
    and label[end..] == mark
    and (every at in 0..end { not appears_at(label, mark, at) })
    and any at in 0..=end { appears_at(label[..end], name, at) }
}

pub proof fn char_counts_add_up(text: [u8], middle: Int, end: Int) {
  claim if 0 <= middle <= end <= text.size {
    text[..end].char_count() == text[..middle].char_count() + text[middle..end].char_count()
  }

  decreases end

  if 0 <= middle < end <= text.size { char_counts_add_up(text, middle, end - 1) }
}
