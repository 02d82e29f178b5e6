// A slow, plain reading of README.md's rules for brackets and times. It starts from what the typist
// meant, and calls none of the library's code.

import /src/warnings { Place }
import ./scripts { Item, Row }

// A word or a mark. `partner` and `closer` are the positions of other nodes in its stretch.
pub data Node {
  item: Item,
  place: Place,
  speaker: Text,
  exchange: Int,
  partner: Int? = none,
  closer: Int? = none,
}

// Returns the nodes of each stretch. A closing timestamp is in two, as an exchange of its own.
pub fn stretches(rows: [Row]) -> List<List<Node>> {
  var closed = List<List<Node>>(), nodes = List<Node>(), exchange = 0
  for row in rows {
    if not stays_in_exchange(row, nodes, exchange) { exchange += 1 }
    for typed in row.items {
      node = Node { item: typed.item, place: typed.place, speaker: row.speaker, exchange }
      has_bracket = nodes.any(other => other.exchange == exchange and other.item is :opens(_))
      if node.item is :timestamp(_) and not has_bracket {
        boundary = Node { ..node, exchange: exchange + 1 }
        closed.push(nodes + [boundary])
        nodes = [boundary]
        exchange += 2
      } else {
        add(edit nodes, node)
      }
    }
  }

  closed + [nodes]
}

fn stays_in_exchange(row: Row, nodes: [Node], exchange: Int) -> Bool {
  answers = row.items.any(typed => waiting(nodes, exchange, row.speaker, typed.item) is not none)
  has_open = [0, 1].any(kind => still_open(nodes, exchange, row.speaker, kind) is not none)
  row.opening is :indented or answers or (row.opening is :resumed and has_open)
}

fn waiting(nodes: [Node], exchange: Int, speaker: Str, item: Item) -> Int? {
  if item is not :opens(_) { return none }
  nodes.find_where(node => {
    node.exchange == exchange
      and node.item == item
      and node.speaker != speaker
      and node.partner is none
  })
}

fn still_open(nodes: [Node], exchange: Int, speaker: Str, kind: Int) -> Int? {
  last = try nodes.find_last_where(node => {
    node.exchange == exchange and node.item == :opens(kind) and node.speaker == speaker
  })

  if nodes[last].closer is none { last } else { none }
}

fn add(edit nodes: List<Node>, node: Node) {
  partner = waiting(nodes, node.exchange, node.speaker, node.item)
  if partner is some(first) { nodes[first].partner = nodes.size }
  if node.item is :closes(kind)
      and still_open(nodes, node.exchange, node.speaker, kind) is some(at) {
    nodes[at].closer = nodes.size
  }

  nodes.push(Node { ..node, partner })
}

// `result[a][b]` says whether a has to be over by the time that b begins.
pub fn precedence(nodes: [Node]) -> List<List<Bool>> {
  var precedes = List.filled_by(nodes.size, a => List.filled_by(nodes.size, b => {
    nodes[a].exchange < nodes[b].exchange
      or (a < b and nodes[a].exchange == nodes[b].exchange and nodes[a].speaker == nodes[b].speaker)
  }))

  for (a, b) in same_instants(nodes) {
    precedes[a][b] = true
    precedes[b][a] = true
  }

  for via in 0..nodes.size {
    for a in 0..nodes.size {
      if not precedes[a][via] { continue }
      for b in 0..nodes.size {
        if precedes[via][b] { precedes[a][b] = true }
      }
    }
  }

  precedes
}

fn same_instants(nodes: [Node]) -> List<(Int, Int)> {
  var same = List<(Int, Int)>()
  for at, node in nodes {
    if node.partner is some(other) {
      same.push((at, other))
      if node.closer is some(a) and nodes[other].closer is some(b) { same.push((a, b)) }
    }
  }

  // Neighbors are taken two at a time, from the left.
  var at = 1
  while at < nodes.size {
    if are_timed_bracket(nodes[at - 1], nodes[at]) {
      same.push((at - 1, at))
      at += 1
    }

    at += 1
  }

  same
}

fn are_timed_bracket(a: Node, b: Node) -> Bool {
  a.place.line == b.place.line and a.exchange == b.exchange and match (a.item, b.item) {
    (:timestamp(_), :opens(_) | :closes(_)) | (:opens(_) | :closes(_), :timestamp(_)) => true
    else => false
  }
}
