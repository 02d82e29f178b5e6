// A slow, plain reading of README.md's rules for a step. It calls none of the library's code.

import /src/timelines { Estimate }

// What became of a time. It's `held` if only another word's bounds kept it from the nearest.
pub type Move = nearest | other_side | stayed | held

// A word's start or its end.
data Edge { node: Int, is_end: Bool, time: Int, word: Estimate }

// `estimates` has what each node of a stretch gets with no step.
pub fn moved(
  estimates: [Estimate?],
  precedes: [List<Bool>],
  step: Int,
  edit counts: Map<Move, Int>,
) -> List<Estimate?> {
  var edges = List<Edge>()
  for node, estimate in estimates {
    word = estimate else continue
    edges.push(Edge { node, is_end: false, time: word.start, word })
    edges.push(Edge { node, is_end: true, time: word.end, word })
  }

  var results = copy estimates
  for edge in edges {
    earlier = reach(edge, edges, (from, to) => cannot_pass(to, from, precedes))
    later = reach(edge, edges, (from, to) => cannot_pass(from, to, precedes))

    below = edge.time / step * step
    multiples = [below + step, below].sorted_by(multiple => (multiple - edge.time).abs())
    fitting = multiples.filter(multiple => {
      earlier.all(each => each.word.earliest <= multiple)
        and later.all(each => multiple <= each.word.latest)
    })

    time = fitting.first() else edge.time
    counts.increment(
      if time == multiples[0] {
        :nearest
      } else if edge.word.earliest <= multiples[0] <= edge.word.latest {
        :held
      } else if fitting.is_empty() {
        :stayed
      } else {
        :other_side
      }
    )

    edit result = results[edge.node] else never
    if edge.is_end { result.end = time } else { result.start = time }
  }

  results
}

// Whether the rules say that a has to stay at or before b.
fn cannot_pass(a: Edge, b: Edge, precedes: [List<Bool>]) -> Bool {
  are_together = a.is_end == b.is_end and a.time == b.time
  are_together or precedes[a.node][b.node] or (a.node == b.node and b.is_end)
}

// Returns this edge, and all that it leads to in any number of moves.
fn reach(first: Edge, edges: [Edge], leads: fn(Edge, Edge) -> Bool) -> List<Edge> {
  var found: List<Edge> = [first]
  while edges.first_where(to => not found.has(to) and found.any(from => leads(from, to)))
      is some(next) {
    found.push(next)
  }

  found
}
