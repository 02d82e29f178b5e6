// Writes out the stretches that the model expects, for comparing with those that are released.

import /src/stretches { Overlap, Side, Stretch }
import /src/timelines { Estimate, Timeline, Timing, Turn, Word }
import /src/warnings { Place, Problem, Warning }
import ./model { Limits, Node, Section }

// Takes out of a stretch what the rules leave open: where an estimate is between its bounds, which
// of two equal timestamps a warning names, and the order of warnings that have the same place.
pub fn outline(take stretch: Stretch) -> Stretch {
  stretch = without_guesses(stretch)
  for edit warning in stretch.warnings {
    if warning.problem is :time_runs_backward(_) { warning.problem = runs_backward }
  }

  stretch.warnings.sort_by(each => (each.place.line, each.place.column, "{each.problem}"))
  stretch
}

pub fn without_guesses(take stretch: Stretch) -> Stretch {
  for edit timeline in stretch.timelines {
    for edit turn in timeline.turns {
      for edit word in turn.words {
        if word.timing is :estimated(time) { word.timing = between(time.earliest, time.latest) }
      }
    }
  }

  stretch
}

const runs_backward = Problem.time_runs_backward(Place { line: 0, column: 0 })

fn between(earliest: Int, latest: Int) -> Timing {
  :estimated(Estimate { earliest, start: earliest, end: latest, latest })
}

// Returns the outline of the section's stretch, or none if it isn't to be released.
pub fn expected(section: Section) -> Stretch? {
  nodes = section.nodes
  precedes = model.precedence(nodes)
  limits = List.filled_by(nodes.size, at => model.limits(nodes, precedes, at))
  var overlaps = List<List<Int>>(), warnings = section.line_warnings
  for at, node in nodes {
    if node.sides.first() == at { overlaps.push(node.sides) }
    for problem in problems(nodes, limits, at) {
      warnings.push(Warning { place: node.place, problem })
    }
  }

  timelines = timelines_of(nodes, limits, overlaps)
  if timelines.is_empty() and overlaps.is_empty() and warnings.is_empty() { return none }
  outline(Stretch {
    start: section.start?.time(),
    end: section.end?.time(),
    timelines,
    overlaps: overlaps.map(sides => overlap_of(sides.map(at => side(nodes[at])))),
    warnings,
  })
}

fn overlap_of(sides: [Side]) -> Overlap {
  Overlap { first: sides[0], second: sides[1], others: sides[2..] }
}

fn side(node: Node) -> Side { Side { speaker: node.speaker, place: node.place } }

fn problems(nodes: [Node], limits: [Limits], at: Int) -> List<Problem> {
  node = nodes[at]
  var found = List<Problem>()
  if node.item is :opens(_) and node.sides.is_empty() { found.push(:unpaired_bracket) }
  if node.item is :opens(_) and node.closer is none { found.push(:unclosed_bracket) }
  if node.item is :closes(_) and not nodes.any(other => other.closer == at) {
    found.push(:unopened_bracket)
  }

  if node.time() is some(time) and limits[at].earliest is some(low) and time < low {
    found.push(runs_backward)
  }

  if node.sides.first() is some(first) and first < at {
    ends = node.sides.filter_map(side => nodes[side].closer)
    end_is_on_loop = ends.size >= 2 and ends.any(end => limits[end].is_on_loop)
    if limits[at].is_on_loop or end_is_on_loop { found.push(:crossed_overlap(nodes[first].place)) }
  }

  found
}

fn timelines_of(nodes: [Node], limits: [Limits], sides: [List<Int>]) -> List<Timeline> {
  var words = List<(Node, Word)>()
  for at, node in nodes {
    :word(text) = node.item else continue
    overlaps = List
      .filled_by(sides.size, overlap => Size(overlap))
      .filter(overlap => { sides[overlap].any(bracket => is_inside(nodes, at, bracket)) })

    Node { place, continues_word, .. } = node
    words.push((node, Word { text, place, continues_word, overlaps, timing: timing(limits[at]) }))
  }

  words.group_by(((node, _)) => node.speaker).map((speaker, own) => {
    turns = own
      .group_by(((node, _)) => node.first_line)
      .map((first_line, parts) => { Turn { first_line, words: parts.map(((_, word)) => word) } })

    Timeline { speaker, turns }
  })
}

// A bracket covers its speaker's words until their next bracket of its kind, or the exchange's end.
fn is_inside(nodes: [Node], word: Int, bracket: Int) -> Bool {
  :opens(kind) = nodes[bracket].item else never
  speaker = nodes[word].speaker
  bracket < word
    and nodes[bracket].speaker == speaker
    and nodes[bracket].exchange == nodes[word].exchange
    and not nodes[bracket + 1..word].any(node => {
      node.speaker == speaker and (node.item == :opens(kind) or node.item == :closes(kind))
    })
}

fn timing(limits: Limits) -> Timing {
  if limits.is_on_loop { return :impossible }
  match (limits.earliest, limits.latest) {
    (some(low), some(high)) => if low <= high { between(low, high) } else { :impossible }
    (some(low), none) => :after(low)
    (none, some(high)) => :before(high)
    (none, none) => :unknown
  }
}
