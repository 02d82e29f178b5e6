// Merges the events that lead to each other into groups, which leaves an order with no loops.

import graph
import ./bounds { Link, Pin }
import ./order { EventKind, Letters }

pub type Group =
  // One or more instants, which are the same.
  | instant
  | word(Letters)
  // A loop with words in it, which would have them end before they began.
  | tangle(Letters)

// The group's length, as `bounds.solve` takes it.
pub fn Group.letters(self) -> Size {
  match self {
    :instant => 0
    :word(letters) | :tangle(letters) => letters
  }
}

// The pins and the links are those of the groups, in the order that `bounds.solve` needs.
pub data Merged { group_of: List<Size>, groups: List<Group>, pins: List<Pin>, links: List<Link> }

pub fn merge(events: [EventKind], pins: [Pin], links: [Link]) -> Merged {
  // No timestamp or link is lost, unless the link is inside a group, and no timestamp is made up.
  claim result.group_of.size == events.size
  claim result.pins.size == pins.size and every at, pin in pins {
    result.pins[at] == Pin { ..pin, event: result.group_of[pin.event] }
  }

  claim every link in links {
    (before, after) = (result.group_of[link.before], result.group_of[link.after])
    before == after or result.links.has(Link { before, after })
  }

  (group_of, group_count) = number_groups(events.size, links)
  var between = links.map(link => {
    Link { before: group_of[link.before], after: group_of[link.after] }
  })

  between.retain(link => link.before != link.after)
  between.sort_by_int(link => link.after)
  Merged {
    groups: gather(events, group_of, group_count),
    pins: pins.map(pin => Pin { ..pin, event: group_of[pin.event] }),
    links: between,
    group_of,
  }
}

// Returns each event's group, and how many groups there are. No link leads to a lower group.
fn number_groups(event_count: Size, links: [Link]) -> (List<Size>, Size) {
  edges = links.map(link => (Int(link.after), Int(link.before)))
  depends_on = graph.Graph.from_edges(event_count, edges)
    else panic("a stretch has fewer than 2^30 words and marks")
  components = depends_on.strongly_connected_components()
  (components.labels.map(label => Size(label)), components.count)
}

fn gather(events: [EventKind], group_of: [Size], group_count: Size) -> List<Group> {
  var sizes = List.filled(group_count, 0)
  for group in group_of { sizes[group] += 1 }

  var groups = List<Group>.filled(group_count, :instant)
  for event, group in group_of {
    :word(letters) = events[event] else continue
    groups[group] = if sizes[group] == 1 {
      :word(letters)
    } else {
      :tangle(groups[group].letters() + letters)
    }
  }

  groups
}
