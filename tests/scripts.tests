// Makes up conversations, mistakes included, and types them out in the survey's notation.

import random
import /src/warnings { Place }

pub type Item = word(Text) | opens(Int) | closes(Int) | timestamp(Int) | resumes | breaks

// `indented` goes on from the line above, and `silent` is a timestamp on a line of its own.
pub type Opening = named | indented | silent

pub data Typed { item: Item, place: Place, follows_space: Bool }

// What the typist meant by one line.
pub data Row { opening: Opening, speaker: Text?, items: List<Typed> }

pub fn Row.place_of(self, item: Item) -> Place? {
  @items.first_where(typed => typed.item == item)?.place
}

pub data Script { rows: List<Row>, text: Text }

const speakers: List<Text> = ["A", "3ziz", "أمينة"]
const words: List<Text> = ["3afak", "9", "wa::h", "l=dar", "شْنُو", "l'7aj?", "<3", "2"]
const opening_marks: List<Text> = ["[", "⌈"]
const closing_marks: List<Text> = ["]", "⌉"]

type Typist { rng: random.Rng, second: Int = 10, speaker: Text? = none }

pub fn make_up(seed: u64) -> Script {
  var typist = Typist { rng: random.new(seed) }, script = Script { rows: [], text: "" }
  for line in 1..=1 + typist.rng.below(12) {
    (row, text) = typist.type_line(line)
    script.rows.push(row)
    script.text.add(text + "\n")
  }

  script
}

fn Typist.type_line(edit self, line: Int) -> (Row, Text) {
  opening: Opening = match @rng.below(8) {
    0 => :silent
    1 if @speaker is not none => :indented
    else => :named
  }

  if opening is :named { @speaker = speakers[@rng.below(speakers.size)] }
  var row = Row { opening, speaker: @speaker, items: [] }
  var text: Text = match opening {
    :named => "{@speaker else never}: "
    :indented => "  "
    :silent => ""
  }

  items: List<Item> = if opening is :silent { [@timestamp()] } else { @speech() }
  for item in items {
    place = Place { line, column: text.char_count() + 1 }
    row.items.push(Typed { item, place, follows_space: true })
    text.add(spell(item) + " ")
  }

  (row, text)
}

// It always has a word, so that it's never taken for a line with only a timestamp.
fn Typist.speech(edit self) -> List<Item> {
  var items = List<Item>()
  for _ in 0..@rng.below(4) {
    kind = @rng.below(3) / 2
    match @rng.below(12) {
      0 => items.push(:opens(kind))
      1 => items.push(:closes(kind))
      2..=4 => items.push(@timestamp())
      5 => items.push(@word())
      else => items.append([:opens(kind), @word(), :closes(kind)])
    }
  }

  items.insert(@rng.below(items.size + 1), @word())
  if @rng.below(4) == 0 { items.insert(0, :resumes) }
  if @rng.below(4) == 0 { items.push(:breaks) }
  items
}

fn Typist.word(edit self) -> Item { :word(words[@rng.below(words.size)]) }

// Time mostly moves on, but it may stand still or slip back.
fn Typist.timestamp(edit self) -> Item {
  @second = max(0, @second + @rng.below(9) - 1)
  :timestamp(@second * 1000)
}

fn spell(item: Item) -> Text {
  match item {
    :word(text) => text
    :opens(kind) => opening_marks[kind]
    :closes(kind) => closing_marks[kind]
    :timestamp(time) => "<{time / 1000}.0>"
    :resumes | :breaks => "="
  }
}
