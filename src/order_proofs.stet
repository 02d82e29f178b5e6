// Why the timestamps at a stretch's two ends bound all of its events.

part of order

spec fn has_link_to(links: [Link], event: Int) -> Bool {
  any link in links { link.before < link.after == event }
}

spec fn has_link_from(links: [Link], event: Int, event_count: Int) -> Bool {
  any link in links { event == link.before < link.after < event_count }
}

proof fn ends_bound_every_event(slots: [Slot], links: [Link]) {
  require bounds.hands_on_bounds(slots, links)
  require every event in 1..slots.size { has_link_to(links, event) }
  require every event in 0..slots.size - 1 { has_link_from(links, event, slots.size) }

  claim every event, slot in slots {
    bounds.is_at_least(slot.earliest, slots[0].earliest)
      and bounds.is_at_most(slot.latest, slots[slots.size - 1].latest)
  } by {
    // Walk back along the links to the first event.
    follows_first(slots, links, event)

    // Walk forward along them to the last.
    leads_to_last(slots, links, event)
  }
}

proof fn follows_first(slots: [Slot], links: [Link], event: Int) {
  require 0 <= event < slots.size and bounds.hands_on_bounds(slots, links)
  require every each in 1..slots.size { has_link_to(links, each) }

  claim bounds.is_at_least(slots[event].earliest, slots[0].earliest)
  decreases event

  if links.first_where(link => link.before < link.after == event) is some(link) {
    follows_first(slots, links, link.before)
  }
}

proof fn leads_to_last(slots: [Slot], links: [Link], event: Int) {
  require 0 <= event < slots.size and bounds.hands_on_bounds(slots, links)
  require every each in 0..slots.size - 1 { has_link_from(links, each, slots.size) }

  claim bounds.is_at_most(slots[event].latest, slots[slots.size - 1].latest)
  decreases slots.size - event

  if links.first_where(link => event == link.before < link.after) is some(link) {
    leads_to_last(slots, links, link.after)
  }
}
