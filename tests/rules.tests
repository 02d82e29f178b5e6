// Checks the rules in NOTES.md on made-up conversations.

import /overlap { Reader }
import /src/samples { survey }
import /src/stretches { Stretch }
import /src/timelines { Timing, Word }
import /src/warnings { Place, Problem }
import ./model { Node }
import ./scripts

const seeds: u64 = 2000

fn read(chunks: [Text]) -> List<Stretch> {
  var reader = Reader(survey()), released = List<Stretch>()
  for chunk in chunks { released.append(reader.push(chunk)) }
  released + reader.finish()
}

fn words_of(stretches: [Stretch], speaker: Str) -> List<Word> {
  timelines = stretches.flat_map(stretch => stretch.timelines)
  own = timelines.filter(timeline => timeline.speaker == speaker)
  own.flat_map(timeline => timeline.turns.flat_map(turn => turn.words))
}

fn reported(stretches: [Stretch], is_wanted: fn(Problem) -> Bool) -> List<Place> {
  warnings = stretches.flat_map(stretch => stretch.warnings)
  warnings.filter(warning => is_wanted(warning.problem)).map(warning => warning.place)
}

fn time_of(node: Node) -> Int? {
  if node.item is :timestamp(time) { time } else { none }
}

test "each speaker's words come back as they were typed, and in order" {
  for seed in 0..seeds {
    script = scripts.make_up(seed)
    stretches = read([script.text])
    for speaker in ["A", "3ziz", "أمينة"] {
      typed = script.rows.filter(row => row.speaker == speaker).flat_map(row => row.items)
      expect words_of(stretches, speaker)
          .map(word => scripts.Typed { item: :word(word.text), place: word.place })
        == typed.filter(each => each.item is :word(_))
    }
  }
}

test "brackets are paired or reported as the model says" {
  for seed in 0..seeds {
    script = scripts.make_up(seed)
    var pairs = List<(Place, Place)>(), unpaired = List<Place>()
    var unclosed = List<Place>(), unopened = List<Place>()
    for nodes in model.stretches(script.rows) {
      for at, node in nodes {
        if node.partner is some(other) and at < other {
          pairs.push((node.place, nodes[other].place))
        }

        if node.item is :opens(_) and node.partner is none { unpaired.push(node.place) }
        if node.item is :opens(_) and node.closer is none { unclosed.push(node.place) }
        if node.item is :closes(_) and not nodes.any(other => other.closer == at) {
          unopened.push(node.place)
        }
      }
    }

    stretches = read([script.text])
    overlaps = stretches.flat_map(stretch => stretch.overlaps)
    expect overlaps.map(overlap => (overlap.first.place, overlap.second.place)) == pairs
    expect reported(stretches, problem => problem is :unpaired_bracket) == unpaired
    expect reported(stretches, problem => problem is :unclosed_bracket) == unclosed
    expect reported(stretches, problem => problem is :unopened_bracket) == unopened
  }
}

// What the model says of one word or mark.
data Limits { earliest: Int?, latest: Int?, is_on_loop: Bool }

fn limits(nodes: [Node], precedes: [List<Bool>], at: Int) -> Limits {
  others = List.filled_by(nodes.size, other => other)
  earlier = others.filter(other => precedes[other][at])
  later = others.filter(other => precedes[at][other])
  Limits {
    earliest: earlier.filter_map(other => time_of(nodes[other])).max(),
    latest: later.filter_map(other => time_of(nodes[other])).min(),
    is_on_loop: earlier.any(other => nodes[other].item is :word(_) and precedes[at][other]),
  }
}

fn is_right(timing: Timing, limits: Limits) -> Bool {
  if limits.is_on_loop { return timing is :impossible }
  match (limits.earliest, limits.latest) {
    (some(low), some(high)) if low > high => timing is :impossible
    (some(low), some(high)) => timing is :estimated(time)
      and low == time.earliest
      and time.earliest <= time.start <= time.end <= high
      and time.latest == high
    (some(low), none) => timing is :after(time) and time == low
    (none, some(high)) => timing is :before(time) and time == high
    (none, none) => timing is :unknown
  }
}

fn timing_of(stretches: [Stretch], node: Node) -> Timing? {
  words_of(stretches, node.speaker).first_where(word => word.place == node.place)?.timing
}

test "times lie between the nearest timestamps, and keep the order of their words" {
  var estimate_count = 0
  for seed in 0..seeds {
    script = scripts.make_up(seed)
    stretches = read([script.text])
    for nodes in model.stretches(script.rows) {
      precedes = model.precedence(nodes)
      timings = nodes.map(node => timing_of(stretches, node))
      for at, node in nodes {
        if node.item is not :word(_) { continue }
        expect timings[at] is some(timing) and is_right(timing, limits(nodes, precedes, at))
        if timings[at] is some(:estimated(first)) {
          estimate_count += 1
          for other, timing in timings {
            if precedes[at][other] and timing is some(:estimated(second)) {
              expect first.end <= second.start
            }
          }
        }
      }
    }
  }

  expect estimate_count > 1000
}

test "every impossible ordering is reported, and no possible one is" {
  var backward_count = 0, crossed_count = 0
  for seed in 0..seeds {
    script = scripts.make_up(seed)
    var backward = List<Place>(), crossed = List<Place>()
    for nodes in model.stretches(script.rows) {
      precedes = model.precedence(nodes)
      for at, node in nodes {
        own = limits(nodes, precedes, at)
        if time_of(node) is some(time) and own.earliest is some(low) and time < low {
          backward.push(node.place)
        }

        if node.partner is some(first) and first < at {
          end_is_on_loop = nodes[first].closer is not none
            and node.closer is some(end)
            and limits(nodes, precedes, end).is_on_loop

          if own.is_on_loop or end_is_on_loop { crossed.push(node.place) }
        }
      }
    }

    stretches = read([script.text])
    expect reported(stretches, problem => problem is :time_runs_backward(_)) == backward
    expect reported(stretches, problem => problem is :crossed_overlap(_)) == crossed
    backward_count += backward.size
    crossed_count += crossed.size
  }

  expect backward_count > 100 and crossed_count > 100
}

test "it makes no difference where the chunks end" {
  for seed in 0..seeds / 5 {
    text = scripts.make_up(seed).text
    expect read(text.char_list().map(c => "{c}")) == read([text])
  }
}

type Fragment =
  | name
  | other_name
  | opens
  | closes
  | opens_2
  | closes_2
  | equals
  | time(u8)
  | newline
  | space
  | text(Text)

test "in any jumble of marks and text, a word is what was typed at its place" (
  fragments: List<Fragment>,
) {
  text = fragments
    .map(fragment => match fragment {
      :name => "\nA: "
      :other_name => "\nB:"
      :opens => "["
      :closes => "]"
      :opens_2 => "⌈"
      :closes_2 => "⌉"
      :equals => "="
      :time(second) => "<{second}.0>"
      :newline => "\n"
      :space => " "
      :text(any_text) => any_text
    })
    .join("")

  lines = text.split('\n').list()
  timelines = read([text]).flat_map(stretch => stretch.timelines)
  for word in timelines.flat_map(timeline => timeline.turns.flat_map(turn => turn.words)) {
    typed = lines[word.place.line - 1].char_list()[word.place.column - 1..]
    expect typed.first_items(word.text.char_count()) == word.text.char_list()
  }
}
