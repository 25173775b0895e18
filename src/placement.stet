// Which item is in which slot, and which ones didn't fit.

import json { Json }
import ./item { DuplicateId, Item, distinct_ids }
import ./layout { Layout }
import ./record { Record, flatten }
import ./seating { Candidate }

// Save this between updates. It has its own copy of the layout and of the items in the slots, so a
// returned record can be compared with what was really sent, whatever has changed since.
pub type Placement {
  pub readonly layout: Layout,
  // The item in each slot. Slot 1 is at index 0.
  pub readonly slots: List<Item?>,
  // The ids of the items that have no slot, in the list's order.
  pub readonly overflow: List<Text>,
} where slots.size == layout.slots.size and has_distinct_ids(slots)

pub Placement is Json

fn has_distinct_ids(slots: [Item?]) -> Bool {
  var ids = Set<Text>()
  for slot in slots {
    if slot is some(item) and not ids.add(item.id) { return false }
  }

  true
}

// Returns the fields to send. It has every key of the layout, with "" where there's no value.
pub fn Placement.record(self) -> Record { flatten(@layout, @slots) }

// Returns the number of an item's slot, counting from 1.
pub fn Placement.slot_of(self, id: Str) -> Int? { @index_of(id).map(at => at + 1) }

// An item, and the number of its slot.
internal data Seated { item: read Item, slot: Int }

internal fn Placement.find(self, id: Str) -> Seated? {
  at = try @index_of(id)
  Seated { item: try @slots[at], slot: at + 1 }
}

fn Placement.index_of(self, id: Str) -> Size? {
  try @slots.find_where(slot => slot is some(item) and item.id == id)
}

pub fn place(layout: Layout, items: [Item], previous: Placement?) -> Placement fails DuplicateId {
  _ = distinct_ids(items)
  candidates = items.map(item => Candidate {
    kind: item.kind,
    priority: item.priority,
    has_content: layout.has_content(item),
    held_slot: if previous is some(before) { before.index_of(item.id) } else { none },
  })

  seats = seating.assign(layout.slots, candidates)
  Placement.of_slots(layout, seats.map(seat => seat.map(at => items[at])), items)
}

// Those of `items` that aren't in `slots` are the overflow.
internal fn Placement.of_slots(layout: Layout, slots: [Item?], items: [Item]) -> Placement {
  var placement = Placement { layout, slots, overflow: [] }
  for item in items {
    if placement.index_of(item.id) is none { placement.overflow.push(item.id) }
  }

  placement
}
