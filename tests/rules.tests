// Checks the rules in NOTES.md on made-up conversations.

import random
import /src/stretches { Stretch }
import /src/timelines { Estimate, Timeline, Word }
import /src/warnings { Place }
import ./answers { read, words_in }
import ./model
import ./model_steps
import ./model_stretches
import ./scripts

// There are this many conversations that are lined up, and as many that aren't. A third of them
// have a list of speakers.
const seeds: u64 = 12_000

fn words_of(stretches: [Stretch], speaker: Text?) -> List<Word> {
  timelines = stretches.flat_map(stretch => stretch.timelines)
  timelines.filter(timeline => timeline.speaker == speaker).flat_map(words_in)
}

test "each speaker's words come back as they were typed, and in order" {
  is_lined_up = each(false, true)
  for seed in 0..seeds {
    script = scripts.make_up(seed, is_lined_up)
    stretches = script.read()
    for speaker, rows in script.rows.group_by(row => row.speaker) {
      typed = rows.flat_map(row => row.items).filter(each => each.item is :word(_))
      expect words_of(stretches, speaker).map(word => (scripts.Item.word(word.text), word.place))
        == typed.map(each => (each.item, each.place))
    }
  }
}

test "every stretch has the turns, overlaps, bounds and warnings that the model gives it" {
  is_lined_up = each(false, true)
  var counts = Map<Text, Int>(), crowded = 0
  for seed in 0..seeds {
    script = scripts.make_up(seed, is_lined_up)
    stretches = script.read()
    expect stretches.map(model_stretches.outline)
      == model.sections(script).filter_map(model_stretches.expected)

    for stretch in stretches {
      places = stretch.warnings.map(warning => (warning.place.line, warning.place.column))
      expect places.is_sorted()
      crowded += stretch.overlaps.count(overlap => not overlap.others.is_empty())
      for warning in stretch.warnings { counts.increment("{warning.problem}".cut('(').0) }
    }
  }

  // The conversations have to keep making each kind of mistake, and overlaps of three voices.
  expect counts.size == 9 and counts.all((_, count) => count > 100)
  expect if is_lined_up { crowded > 500 } else { crowded == 0 }
}

test "no overlap reaches back past a line that begins with a timestamp, a name and a word" {
  is_lined_up = each(false, true)
  var tempted = 0
  for seed in 0..seeds {
    script = scripts.make_up(seed, is_lined_up)
    stretches = script.read()
    overlaps = stretches.flat_map(stretch => stretch.overlaps)
    for above, row in script.rows {
      items = row.items.map(typed => typed.item)
      if row.opening is not :named or items is not [:timestamp(_), :word(_), ..] { continue }
      expect overlaps.all(each => {
        each.sides().all(side => side.place.line <= above) or each.first.place.line > above
      })

      has_stray_above = stretches.flat_map(stretch => stretch.warnings).any(warning => {
        warning.place.line == above and warning.problem is :unpaired_bracket
      })

      if has_stray_above and items.any(item => item is :opens(_)) { tempted += 1 }
    }
  }

  expect tempted > 100
}

test "every opening bracket is in just one overlap, or else is reported" {
  is_lined_up = each(false, true)
  for seed in 0..seeds {
    script = scripts.make_up(seed, is_lined_up)
    settled = script.read().flat_map(stretch => {
      sides = stretch.overlaps.flat_map(overlap => overlap.sides())
      unpaired = stretch.warnings.filter(warning => warning.problem is :unpaired_bracket)
      places = sides.map(side => side.place) + unpaired.map(warning => warning.place)
      places.sorted_by(place => (place.line, place.column))
    })

    typed = script.rows.flat_map(row => row.items).filter(each => each.item is :opens(_))
    expect settled == typed.map(each => each.place)
  }
}

test "a lined-up overlap has one kind of bracket at one position, and no speaker twice" {
  for seed in 0..seeds {
    script = scripts.make_up(seed, is_lined_up: true)
    for overlap in script.read().flat_map(stretch => stretch.overlaps) {
      sides = overlap.sides()
      brackets = sides.map(side => {
        row = script.rows[side.place.line - 1]
        expect row.speaker == side.speaker
        row.items.first_where(typed => typed.place == side.place) else never
      })

      expect brackets.all(
        each => (each.item, each.position) == (brackets[0].item, brackets[0].position)
      )
      expect Set.of(sides.map(side => side.speaker)).size == sides.size
    }
  }
}

fn estimate_of(stretches: [Stretch], node: model.Node) -> Estimate? {
  word = try words_of(stretches, node.speaker).first_where(word => word.place == node.place)
  if word.timing is :estimated(time) { time } else { none }
}

test "estimates lie between their bounds, and keep the order of their words" {
  is_lined_up = each(false, true)
  var estimate_count = 0
  for seed in 0..seeds {
    script = scripts.make_up(seed, is_lined_up)
    stretches = script.read()
    for section in model.sections(script) {
      precedes = model.precedence(section.nodes)
      estimates = section.nodes.map(node => estimate_of(stretches, node))
      for at, estimate in estimates {
        first = estimate else continue
        estimate_count += 1
        expect first.earliest <= first.start <= first.end <= first.latest
        for other, later in estimates {
          if precedes[at][other] and later is some(second) { expect first.end <= second.start }
        }
      }
    }
  }

  expect estimate_count > 1000
}

test "the sides of an overlap begin together and end together, unless that's impossible" {
  is_lined_up = each(false, true)
  var compared = 0
  for seed in 0..seeds {
    script = scripts.make_up(seed, is_lined_up)
    stretches = script.read()
    for section in model.sections(script) {
      nodes = section.nodes
      precedes = model.precedence(nodes)
      times = List.filled_by(nodes.size, at => {
        if model.limits(nodes, precedes, at).is_on_loop { return none }
        time_inside(stretches, nodes, at)
      })

      for (a, b) in model.partners(nodes) {
        if times[a] is some(ours) and times[b] is some(theirs) {
          expect ours == theirs
          compared += 1
        }
      }
    }
  }

  expect compared > 1000
}

// Steps into a bracket, past others that face the same way, to a word on the same line. Returns
// that word's start or end, whichever is nearer.
fn time_inside(stretches: [Stretch], nodes: [model.Node], bracket: Int) -> Int? {
  is_opening = nodes[bracket].item is :opens(_)
  var at = bracket
  while nodes.get(at) is some(node) and node.place.line == nodes[bracket].place.line {
    match node.item {
      :opens(_) if is_opening => at += 1
      :closes(_) if not is_opening => at -= 1
      else => {
        time = try estimate_of(stretches, node)
        return if is_opening { time.start } else { time.end }
      }
    }
  }

  none
}

// Made-up timestamps are multiples of 250 ms, so that only some of these always fit them.
const steps: List<Int> = [1, 40, 250, 333, 1000, 2000, 7000]

test "a step changes only estimates, and moves each as the model does" {
  set_time_limit(120s)
  is_lined_up = each(false, true)
  var counts = Map<model_steps.Move, Int>()
  for seed in 0..seeds {
    script = scripts.make_up(seed, is_lined_up)
    step = steps[Int(seed) % steps.size]
    (plain, stepped) = (script.read(), read(script.text, script.reader().with_step(step)))
    expect stepped.map(model_stretches.without_guesses)
      == plain.map(model_stretches.without_guesses)

    for section in model.sections(script) {
      before = section.nodes.map(node => estimate_of(plain, node))
      after = section.nodes.map(node => estimate_of(stepped, node))
      expect after == model_steps.moved(before, model.precedence(section.nodes), step, edit counts)
    }
  }

  expect model_steps.Move.all.all(move => (counts.get(move) else 0) > 20)
}

test "no step puts a word outside its bounds, parts it from another, or has it begin too soon" {
  is_lined_up = each(false, true)
  for seed in 0..seeds {
    script = scripts.make_up(seed, is_lined_up)
    stepped = read(script.text, script.reader().with_step(random.new(seed).between(2, 3000)))
    for at, stretch in script.read() {
      times = stepped[at].timelines.map(estimates_in)
      for own in times {
        expect own.flat_map(time => [time.start, time.end]).is_sorted()
        expect own.all(time => time.earliest <= time.start and time.end <= time.latest)
      }

      (before, after) = (stretch.timelines.flat_map(estimates_in), times.flat_map(own => own))
      for a in 0..before.size {
        for b in 0..a {
          if before[a].start == before[b].start { expect after[a].start == after[b].start }
          if before[a].end == before[b].end { expect after[a].end == after[b].end }
        }
      }
    }
  }
}

fn estimates_in(timeline: Timeline) -> List<Estimate> {
  words_in(timeline).filter_map(word => {
    if word.timing is :estimated(time) { time } else { none }
  })
}

test "a timestamp that runs backward names the latest one that it has to follow" {
  is_lined_up = each(false, true)
  for seed in 0..seeds {
    script = scripts.make_up(seed, is_lined_up)
    sections = model.sections(script)
    for stretch in script.read() {
      for warning in stretch.warnings {
        :time_runs_backward(named) = warning.problem else continue
        expect sections.any(section => is_latest_before(section.nodes, named, warning.place))
      }
    }
  }
}

fn is_latest_before(nodes: [model.Node], first: Place, second: Place) -> Bool {
  a = nodes.find_where(node => node.place == first) else return false
  b = nodes.find_where(node => node.place == second) else return false
  precedes = model.precedence(nodes)
  precedes[a][b] and nodes[a].time() == model.limits(nodes, precedes, b).earliest
}

test "a stretch is released by the call that ends its closing line, wherever the chunks end" {
  is_lined_up = each(false, true)
  for seed in 0..seeds / 5 {
    script = scripts.make_up(seed, is_lined_up)
    sections = model.sections(script).filter(each => model_stretches.expected(each) is not none)
    closing_lines = sections.filter_map(section => section.end?.place.line)
    for longest in [1, 8, 80] {
      var reader = script.reader()
      var released = List<Stretch>(), ended_lines = 0
      for chunk in cut_up(script.text, longest, seed) {
        released.append(reader.push(chunk))
        ended_lines += chunk.count("\n")
        expect released.size == closing_lines.count(line => line <= ended_lines)
      }

      expect released + reader.finish() == script.read()
    }
  }
}

// A chunk has at most `longest` characters, and may have none.
fn cut_up(text: Str, longest: Int, seed: u64) -> List<Text> {
  var rng = random.new(seed), chunks = List<Text>(), left = 0
  for c in text.chars {
    while left == 0 {
      chunks.push("")
      left = rng.between(0, longest)
    }

    chunks[chunks.size - 1].push_char(c)
    left -= 1
  }

  chunks
}
