// A slow, plain reading of README.md's rules for brackets and times. It starts from what the typist
// meant, and calls none of the library's code.

import /src/warnings { Place, Warning }
import ./model_turns
import ./scripts { Item, Row, Script, Typed }

// A word, a bracket or a timestamp. `sides` and `closer` are the indexes of nodes in its stretch.
pub data Node {
  item: Item,
  place: Place,
  position: Int,
  speaker: Text?,
  first_line: Int,
  continues_word: Bool,
  exchange: Int,
  // All the opening brackets of its overlap, if it's one of them.
  sides: List<Int> = [],
  closer: Int? = none,
}

pub fn Node.time(self) -> Int? {
  if @item is :timestamp(time) { time } else { none }
}

// A closing timestamp is among the nodes of two stretches, as an exchange of its own.
pub data Section {
  start: Node? = none,
  end: Node? = none,
  nodes: List<Node> = [],
  line_warnings: List<Warning> = [],
}

// Returns a section for each stretch, whether or not there's anything in it to release.
pub fn sections(script: Script) -> List<Section> {
  Script { rows, is_lined_up, .. } = script
  var closed = List<Section>(), open = Section {}, exchange = 0
  for at, row in rows {
    if row.opening is :silent and row.items.is_empty() { continue }
    open.line_warnings.append(model_turns.revealed_by(rows, at) + damaged_timestamps(row))
    if not stays_in_exchange(row, open.nodes, exchange, is_lined_up) { exchange += 1 }
    for index, typed in row.items {
      if typed.item is :resumes | :breaks { continue }
      node = Node {
        item: typed.item,
        place: typed.place,
        position: typed.position,
        speaker: row.speaker,
        first_line: model_turns.first_line(rows, at),
        continues_word: continues_word(row, index),
        exchange,
      }

      has_bracket = open.nodes.any(other => other.exchange == exchange and other.item is :opens(_))
      if node.item is :timestamp(_) and not has_bracket {
        boundary = Node { ..node, exchange: exchange + 1 }
        closed.push(Section { ..open, end: boundary, nodes: open.nodes + [boundary] })
        open = Section { start: boundary, nodes: [boundary] }
        exchange += 2
      } else {
        add(edit open.nodes, node, answered(open.nodes, exchange, row, typed, is_lined_up))
      }
    }
  }

  open.line_warnings.append(model_turns.revealed_by_end(rows))
  closed + [open]
}

fn damaged_timestamps(row: Row) -> List<Warning> {
  damaged = row.items.filter(typed => typed.is_damaged)
  damaged.map(typed => Warning { place: typed.place, problem: :bad_timestamp })
}

// Whether there's no white space between this item and the word before it.
fn continues_word(row: Row, index: Int) -> Bool {
  row.items[..index].find_last_where(typed => typed.item is :word(_)) is some(before)
    and row.items[before + 1..index + 1].all(typed => not typed.follows_space)
}

fn stays_in_exchange(row: Row, nodes: [Node], exchange: Int, is_lined_up: Bool) -> Bool {
  if row.opening is :silent { return false }
  answer =
    row.items.find_where(typed => not answered(nodes, exchange, row, typed, is_lined_up).is_empty())
  has_open = [0, 1].any(kind => still_open(nodes, exchange, row.speaker, kind) is not none)
  resumes_overlap = row.place_of(:resumes) is not none and has_open
  if is_led_by_timestamp(row) {
    return resumes_overlap
      or (answer is some(at) and not row.items[..at].any(typed => typed.item is :word(_)))
  }

  row.opening is :indented or answer is not none or resumes_overlap
}

fn is_led_by_timestamp(row: Row) -> Bool {
  row.opening is :named
    and row.items.find_where(typed => typed.item is :timestamp(_)) is some(at)
    and not row.items[..at].any(typed => typed.item is :word(_) | :opens(_) | :closes(_))
}

// Returns the brackets that this item would be in an overlap with.
fn answered(nodes: [Node], exchange: Int, row: Row, typed: Typed, is_lined_up: Bool) -> List<Int> {
  if typed.item is not :opens(_) { return [] }
  if is_lined_up { return joined(nodes, exchange, row, typed) }
  waiting = nodes.find_where(node => {
    node.exchange == exchange
      and node.item == typed.item
      and node.speaker != row.speaker
      and node.sides.is_empty()
  })

  if waiting is some(first) { [first] } else { [] }
}

fn joined(nodes: [Node], exchange: Int, row: Row, typed: Typed) -> List<Int> {
  nearest = nodes.find_last_where(node => {
    node.exchange == exchange
      and node.place.line < typed.place.line
      and node.item == typed.item
      and node.position == typed.position
  }) else return []

  sides: List<Int> = if nodes[nearest].sides.is_empty() { [nearest] } else { nodes[nearest].sides }
  first_bracket = row.items.find_where(each => each.item is :opens(_)) else never
  is_by_chance = sides.size >= 2 and row.items[..first_bracket].any(each => each.item is :word(_))
  if is_by_chance or sides.any(side => nodes[side].speaker == row.speaker) { [] } else { sides }
}

fn still_open(nodes: [Node], exchange: Int, speaker: Text?, kind: Int) -> Int? {
  last = try nodes.find_last_where(node => {
    node.exchange == exchange and node.item == :opens(kind) and node.speaker == speaker
  })

  if nodes[last].closer is none { last } else { none }
}

fn add(edit nodes: List<Node>, node: Node, others: [Int]) {
  sides: List<Int> = if others.is_empty() { [] } else { others + [nodes.size] }
  for other in others { nodes[other].sides = sides }
  if node.item is :closes(kind)
      and still_open(nodes, node.exchange, node.speaker, kind) is some(at) {
    nodes[at].closer = nodes.size
  }

  nodes.push(Node { ..node, sides })
}

// `result[a][b]` says whether a has to be over by the time that b begins.
pub fn precedence(nodes: [Node]) -> List<List<Bool>> {
  var precedes = List.filled_by(nodes.size, a => List.filled_by(nodes.size, b => {
    nodes[a].exchange < nodes[b].exchange
      or (a < b and nodes[a].exchange == nodes[b].exchange and nodes[a].speaker == nodes[b].speaker)
  }))

  for (a, b) in same_instants(nodes) {
    precedes[a][b] = true
    precedes[b][a] = true
  }

  for via in 0..nodes.size {
    for a in 0..nodes.size {
      if not precedes[a][via] { continue }
      for b in 0..nodes.size {
        if precedes[via][b] { precedes[a][b] = true }
      }
    }
  }

  precedes
}

// Returns each two opening brackets of an overlap, and their closing ones if both have one.
pub fn partners(nodes: [Node]) -> List<(Int, Int)> {
  var found = List<(Int, Int)>()
  for at, node in nodes {
    for other in node.sides.filter(side => side != at) {
      found.push((at, other))
      if node.closer is some(a) and nodes[other].closer is some(b) { found.push((a, b)) }
    }
  }

  found
}

fn same_instants(nodes: [Node]) -> List<(Int, Int)> {
  var same = partners(nodes)

  // Neighbors are taken two at a time, from the left, and a row of brackets counts as one.
  var is_taken = false, timed = List<(Int, Int)>()
  for at in 1..nodes.size {
    if are_in_a_row(nodes[at - 1], nodes[at]) {
      same.push((at - 1, at))
    } else {
      is_taken = not is_taken and are_timed_bracket(nodes[at - 1], nodes[at])
      if is_taken { timed.push((at - 1, at)) }
    }
  }

  // A timestamp between two that face the same way times both, unless another times one of them.
  for at in 1..nodes.size - 1 {
    if nodes[at].item is not :timestamp(_) or not are_in_a_row(nodes[at - 1], nodes[at + 1]) {
      continue
    }

    brackets = row_of(nodes, at - 1) + row_of(nodes, at + 1)
    has_other = timed.any(((a, b)) => a != at and b != at and (brackets.has(a) or brackets.has(b)))
    if not has_other { same.append([(at - 1, at), (at, at + 1)]) }
  }

  same + timed
}

// Returns this bracket, and those that are in a row with it.
fn row_of(nodes: [Node], bracket: Int) -> List<Int> {
  List.filled_by(nodes.size, at => at).filter(other => {
    nodes[min(other, bracket)..max(other, bracket) + 1].all(
      node => are_in_a_row(node, nodes[bracket])
    )
  })
}

fn are_in_a_row(a: Node, b: Node) -> Bool {
  a.place.line == b.place.line
    and (a.item, b.item) is (:opens(_), :opens(_)) | (:closes(_), :closes(_))
}

fn are_timed_bracket(a: Node, b: Node) -> Bool {
  a.place.line == b.place.line and a.exchange == b.exchange and match (a.item, b.item) {
    (:timestamp(_), :opens(_) | :closes(_)) | (:opens(_) | :closes(_), :timestamp(_)) => true
    else => false
  }
}

// What the order says of one node's time.
pub data Limits { earliest: Int?, latest: Int?, is_on_loop: Bool }

pub fn limits(nodes: [Node], precedes: [List<Bool>], at: Int) -> Limits {
  others = List.filled_by(nodes.size, other => other)
  earlier = others.filter(other => precedes[other][at])
  later = others.filter(other => precedes[at][other])
  Limits {
    earliest: earlier.filter_map(other => nodes[other].time()).max(),
    latest: later.filter_map(other => nodes[other].time()).min(),
    is_on_loop: earlier.any(other => nodes[other].item is :word(_) and precedes[at][other]),
  }
}
