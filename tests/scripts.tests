// Makes up conversations, mistakes included, and types them out in one of several notations.

import random
import /overlap { Reader }
import /src/notation { Brackets, Notation }
import /src/samples { survey }
import /src/stretches { Stretch }
import /src/warnings { Place }
import ./answers

pub type Item = word(Text) | opens(Int) | closes(Int) | timestamp(Int) | resumes | breaks

// A `silent` line is blank, or has only timestamps.
pub type Opening = named | indented | nameless | silent

// `is_damaged` is for a word that has a damaged timestamp in it.
pub data Typed { item: Item, place: Place, position: Int, follows_space: Bool, is_damaged: Bool }

// What the typist meant by one line.
pub data Row { opening: Opening, speaker: Text?, items: List<Typed> }

pub fn Row.place_of(self, item: Item) -> Place? {
  @items.first_where(typed => typed.item == item)?.place
}

// `listed` is the importer's list of speakers, which may be empty.
pub data Script {
  notation: Notation,
  listed: List<Text>,
  is_lined_up: Bool,
  rows: List<Row>,
  text: Text,
}

pub fn Script.reader(self) -> Reader { reader_for(@notation, @listed, @is_lined_up) }

pub fn Script.read(self) -> List<Stretch> { answers.read(@text, @reader()) }

pub fn reader_for(notation: Notation, listed: [Text], is_lined_up: Bool) -> Reader {
  if is_lined_up {
    Reader.lined_up(notation, listed)
  } else {
    Reader.with_speakers(notation, listed)
  }
}

// README.md's rule for a position, with none of the library's code.
pub fn width(chars: [Char]) -> Int {
  last = chars.last() else return 0
  before = width(chars[..chars.size - 1])
  match Int(last) {
    9 => (before / 8 + 1) * 8
    0x300..=0x36f | 0x64b..=0x65f | 0x670 => before
    0x61c | 0x200e | 0x200f | 0x202a..=0x202e | 0x2066..=0x2069 | 0xfeff => before
    else => before + 1
  }
}

fn brackets(open: Str, close: Str) -> Brackets { Brackets { open, close } }

pub const notations: List<Notation> = [
  survey(),
  // One mark begins another, a name ends in white space, and a timestamp has no closing mark.
  Notation {
    speaker_end: "\t",
    overlaps: [brackets("[", "]"), brackets("[[", "]]")],
    turn_breaks: "+",
    turn_resumes: "&",
    timestamp: brackets("@", ""),
  },
  // A timestamp shares its marks with an overlap, and marks take several bytes.
  Notation {
    speaker_end: "؛",
    overlaps: [brackets("(", ")"), brackets("«", "»")],
    turn_breaks: "--",
    turn_resumes: "…",
    timestamp: brackets("(", ")"),
  },
  // Marks have digits and letters in them.
  Notation {
    speaker_end: " >",
    overlaps: [brackets("[1", "1]"), brackets("[2", "2]")],
    turn_breaks: "/",
    turn_resumes: "//",
    timestamp: brackets("t=", ";"),
  },
]

const speakers: List<Text> = ["A", "3ziz", "أمينة", "Si Driss"]
const unlisted: List<Text> = ["a", "3ziz 3ziz", "أمينه", "Si", "Si\u{200f} Driss", "w gal"]
const invisibles: List<Text> = ["\u{200e}", "\u{200f}", "\u{61c}", "\u{feff}"]

// A word is only used in the notations where it has no bracket.
const words: List<Text> = [
  "3afak",
  "9",
  "wa::h",
  "l=dar",
  "شْنُو",
  "l'7aj?",
  "<3",
  "2",
  "[sic]",
  "(ah)",
  "a+b",
  "w&la",
  "la--la",
  "w…a",
  "o/a",
  "واه\u{200f}",
  "@",
]

type Typist {
  notation: Notation,
  rng: random.Rng,
  time: Int = 10_000,
  speaker: Text? = none,
  names: Set<Text>,
  has_list: Bool,
  is_lined_up: Bool,
  // The line that's being typed, and what's meant by it.
  line_number: Int = 0,
  line: Text = "",
  items: List<Typed> = [],
}

pub fn make_up(seed: u64, is_lined_up: Bool) -> Script {
  notation = notations[Int(seed) % notations.size]
  has_list = seed % 3 == 2
  listed: List<Text> = if has_list { speakers } else { [] }
  var typist = Typist {
    notation,
    rng: random.new(seed),
    names: Set.of(listed),
    has_list,
    is_lined_up,
  }

  var rows = List<Row>(), text = ""
  line_end = typist.one_of(["\n", "\r\n"])
  for _ in 0..typist.rng.between(1, 14) {
    if rows.size > 0 { text.add(line_end) }
    rows.push(typist.type_line())
    text.add(typist.line)
  }

  if typist.one_in(2) { text.add(line_end) }
  Script { notation, listed, is_lined_up, rows, text }
}

fn Typist.type_line(edit self) -> Row {
  (@line_number, @line, @items) = (@line_number + 1, "", [])
  items = if @one_in(8) { List.filled_by(@rng.below(3), _ => @timestamp()) } else { @speech() }
  opening: Opening = if items.all(item => item is :timestamp(_)) and not @one_in(4) {
    :silent
  } else if items.all(item => item is :timestamp(_)) or not @one_in(4) {
    :named
  } else if @one_in(4) {
    :nameless
  } else {
    :indented
  }

  @maybe_invisible()
  match opening {
    :named => @type_name()
    :indented => @type_space()
    :nameless => @speaker = none
    :silent => if @one_in(3) { @type_space() }
  }

  if @has_list and opening is :indented | :nameless and not items.has(:resumes) and @one_in(2) {
    @type_unlisted_name()
  }

  for at, item in items { @type_item(item, may_space: at > 0) }
  if @one_in(3) { @type_space() }
  Row { opening, speaker: @speaker, items: @items }
}

// Only a name that's known may be indented, or else have no space after it.
fn Typist.type_name(edit self) {
  name = @one_of(speakers)
  liberty = if @names.has(name) { @rng.below(4) } else { 2 }
  if liberty == 0 { @type_space() }
  if @one_in(8) {
    @type_item(@timestamp(), may_space: false)
    if @needs_space(name) or @one_in(2) { @type_space() }
  }

  @line.add(name)
  @maybe_invisible()
  @line.add(@notation.speaker_end)
  if liberty != 1 { @type_space() }
  @names.add(name)
  @speaker = name
}

// A name that isn't on the list is speech, and so is its mark.
fn Typist.type_unlisted_name(edit self) {
  label = @one_of(unlisted) + @notation.speaker_end
  for word in label.words() {
    @type_item(:word(word), may_space: false)
    @line.add(" ")
  }

  if @notation.speaker_end == "\t" { @line.add("\t") }
}

fn Typist.type_item(edit self, item: Item, may_space: Bool) {
  text = @spell(item)
  follows_word = @items.last() is some(last) and last.item is :word(_)
  is_padded = @is_lined_up and item is :opens(_) and not @is_at_margin() and not @one_in(6)
  follows_space = is_padded
    or not may_space
    or (follows_word and item is :word(_))
    or @needs_space(text)
    or @one_in(2)
  if may_space and follows_space { @type_space() }
  if is_padded { @line_up() }
  if may_space and not follows_word { @maybe_invisible() }

  place = Place { line: @line_number, column: @line.char_count() + 1 }
  is_damaged = item is :word(_) and damaged_times.any(time => text.contains(time))
  position = width(@line.char_list())
  @items.push(Typed { item, place, position, follows_space, is_damaged })
  @line.add(text)
}

fn Typist.is_at_margin(self) -> Bool { width(@line.char_list()) == 0 }

// Brackets are typed at a few positions, so that many are under others. Some are a space off.
fn Typist.line_up(edit self) {
  target = width(@line.char_list()).round_up(24) + if @one_in(15) { 1 } else { 0 }
  while width(@line.char_list()) < target {
    has_room = width(@line.char_list()) + 8 <= target
    @line.add(if has_room and @notation.speaker_end != "\t" and @one_in(3) { "\t" } else { " " })
  }
}

// Whether the text would run into the mark that the line ends with, and change its meaning.
fn Typist.needs_space(self, text: Str) -> Bool {
  last = @items.last() else return false
  if last.item is :timestamp(_) { return @notation.timestamp.close.is_empty() }
  mark = @spell_mark(last.item) else return false
  marks = @notation.overlaps.flat_map(kind => [kind.open, kind.close]) + [@notation.turn_resumes]
  marks.any(longer => longer.size > mark.size and "{mark}{text}".starts_with(longer))
}

fn Typist.type_space(edit self) {
  wide = if @notation.speaker_end == "\t" { "\u{2003}" } else { "\t" }
  @line.add(@one_of([" ", " ", "  ", "\u{a0}", wide]))
}

fn Typist.maybe_invisible(edit self) {
  if @one_in(10) { @line.add(@one_of(invisibles)) }
}

fn Typist.speech(edit self) -> List<Item> {
  var items = List<Item>()
  for _ in 0..@rng.below(4) {
    kind = @rng.below(3) / 2
    match @rng.below(14) {
      0 => items.push(:opens(kind))
      1 => items.push(:closes(kind))
      2..=4 => items.push(@timestamp())
      5 => items.push(@word())
      6 | 7 => items.append(@nested_brackets(kind))
      8 => items.append(@brackets_with_timestamps(kind))
      else => items.append([:opens(kind), @word(), :closes(kind)])
    }
  }

  if not @one_in(5) { items.insert(@rng.below(items.size + 1), @word()) }

  // Continuation marks go outside the words, and may be inside other marks.
  if @one_in(4) {
    first = items.find_where(item => item is :word(_)) else items.size
    items.insert(@rng.between(0, first), :resumes)
  }

  // A mark that's alone on its line resumes a turn, if it's spelled so that it can.
  last = items.find_last_where(item => item is :word(_) | :resumes)
  if @one_in(4) and (last is not none or @notation.turn_breaks != @notation.turn_resumes) {
    items.insert(@rng.between((last else -1) + 1, items.size), :breaks)
  }

  items
}

// Opens both kinds, and closes either one first.
fn Typist.nested_brackets(edit self, outer: Int) -> List<Item> {
  first = @rng.below(2)
  [:opens(outer), @word(), :opens(1 - outer), :closes(first), @word(), :closes(1 - first)]
}

// Opens both kinds and closes both, with timestamps between and beside the brackets.
fn Typist.brackets_with_timestamps(edit self, outer: Int) -> List<Item> {
  bare: List<Item> = [:opens(outer), :opens(1 - outer), @word(), :closes(1 - outer), :closes(outer)]
  var items = List<Item>()
  for item in bare {
    items.push(item)
    if @one_in(3) { items.push(@timestamp()) }
  }

  items
}

const damaged_times: List<Text> = ["1:2O", "0:75", "0;12", "٠:١٤"]

fn Typist.word(edit self) -> Item {
  if @one_in(30) {
    // Left open, it would take a bracket that's the same as its closing mark.
    Brackets { open, close } = copy @notation.timestamp
    is_closed = @notation.overlaps.any(kind => kind.close == close) or @one_in(2)
    start = @one_of(["", "la"]) + open + @one_of(damaged_times)
    return :word(if is_closed { start + close } else { start })
  }

  word = @one_of(words)
  has_bracket = @notation.overlaps.any(kind => word.contains(kind.open))
  :word(if has_bracket { "safi" } else { word })
}

// Time mostly moves on, but it may stand still or slip back.
fn Typist.timestamp(edit self) -> Item {
  @time = max(0, @time + @rng.between(-1, 7) * 750)
  if @one_in(50) { @time += 3_600_000 }
  :timestamp(@time)
}

fn Typist.spell(edit self, item: Item) -> Text {
  match item {
    :word(text) => text
    :timestamp(time) => @notation.timestamp.open + @spell_time(time) + @notation.timestamp.close
    else => @spell_mark(item) else never
  }
}

fn Typist.spell_mark(self, item: Item) -> Text? {
  match item {
    :opens(kind) => @notation.overlaps[kind].open
    :closes(kind) => @notation.overlaps[kind].close
    :resumes => @notation.turn_resumes
    :breaks => @notation.turn_breaks
    :word(_) | :timestamp(_) => none
  }
}

fn Typist.spell_time(edit self, time: Int) -> Text {
  seconds = time / 1000
  fraction = @one_of([".", ","]) + (time % 1000 / 10).zero_pad(2) + @one_of(["", "0", "09"])
  ending = ":{(seconds % 60).zero_pad(2)}{if time % 1000 > 0 { fraction[..] } else { "" }}"
  match @rng.below(3) {
    0 => "{seconds}{fraction}"
    1 => "{seconds / 60}{ending}"
    else => "{seconds / 3600}:{(seconds / 60 % 60).zero_pad(2)}{ending}"
  }
}

fn Typist.one_in(edit self, count: Int) -> Bool { @rng.below(count) == 0 }

fn Typist.one_of(edit self, texts: [Text]) -> Text { texts[@rng.below(texts.size)] }
