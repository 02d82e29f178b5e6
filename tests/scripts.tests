// Makes up conversations, mistakes included, and types them out in the survey's notation.

import random
import /src/warnings { Place }

pub type Item = word(Text) | opens(Int) | closes(Int) | timestamp(Int)

// `indented` goes on from the line above, and `alone` is a timestamp on a line of its own.
pub type Opening = new_turn | resumed | indented | alone

pub data Typed { item: Item, place: Place }
pub data Row { opening: Opening, speaker: Text, items: List<Typed> }
pub data Script { rows: List<Row>, text: Text }

const speakers: List<Text> = ["A", "3ziz", "أمينة"]
const words: List<Text> = ["3afak", "9", "wa::h", "l=dar", "شْنُو", "l'7aj?", "<3", "2"]
const opening_marks: List<Text> = ["[", "⌈"]
const closing_marks: List<Text> = ["]", "⌉"]

type Typist { rng: random.Rng, second: Int = 10, speaker: Text? = none }

pub fn make_up(seed: u64) -> Script {
  var typist = Typist { rng: random.new(seed) }, script = Script { rows: [], text: "" }
  for line in 1..=1 + typist.rng.below(12) {
    (row, text) = typist.type_line(line)
    script.rows.push(row)
    script.text.add(text + "\n")
  }

  script
}

fn Typist.type_line(edit self, line: Int) -> (Row, Text) {
  opening: Opening = match @rng.below(8) {
    0 => :alone
    1 if @speaker is not none => :indented
    2 => :resumed
    else => :new_turn
  }

  if opening is :new_turn | :resumed { @speaker = speakers[@rng.below(speakers.size)] }
  var row = Row { opening, speaker: @speaker else "", items: [] }
  var text: Text = match opening {
    :new_turn => "{row.speaker}: "
    :resumed => "{row.speaker}: ="
    :indented => "  "
    :alone => ""
  }

  items: List<Item> = if opening is :alone { [@timestamp()] } else { @speech() }
  for item in items {
    row.items.push(Typed { item, place: Place { line, column: text.char_count() + 1 } })
    text.add(spell(item) + " ")
  }

  if opening is not :alone and @rng.below(4) == 0 { text.add("=") }
  (row, text)
}

// It always has a word, so that it's never taken for a line with only a timestamp.
fn Typist.speech(edit self) -> List<Item> {
  var items = List<Item>()
  for _ in 0..@rng.below(4) {
    kind = @rng.below(3) / 2
    match @rng.below(12) {
      0 => items.push(:opens(kind))
      1 => items.push(:closes(kind))
      2..=4 => items.push(@timestamp())
      5 => items.push(@word())
      else => items.append([:opens(kind), @word(), :closes(kind)])
    }
  }

  items.insert(@rng.below(items.size + 1), @word())
  items
}

fn Typist.word(edit self) -> Item { :word(words[@rng.below(words.size)]) }

// Time mostly moves on, but it may stand still or slip back.
fn Typist.timestamp(edit self) -> Item {
  @second = max(0, @second + @rng.below(9) - 1)
  :timestamp(@second * 1000)
}

fn spell(item: Item) -> Text {
  match item {
    :word(text) => text
    :opens(kind) => opening_marks[kind]
    :closes(kind) => closing_marks[kind]
    :timestamp(time) => "<{time / 1000}.0>"
  }
}
