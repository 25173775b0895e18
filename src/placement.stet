// Which item is in which slot, and which ones didn't fit.

import json { Json }
import ./codes { has_no_blank }
import ./item { DuplicateId, Field, Item, distinct_ids }
import ./layout { Layout }
import ./merge_rules { is_all_unedited, looks_edited }
import ./record {
  MissingKey, Record, flatten, has_only_keys_of, is_within_width, shows, shows_codes,
}
import ./seating { Candidate }

// Save this between updates. It has its own copy of the layout and of the items in the slots, so a
// returned record can be compared with what was really sent, whatever has changed since.
pub type Placement {
  pub readonly layout: Layout,
  // The item in each slot. Slot 1 is at index 0.
  pub readonly slots: List<Item?>,
  // The ids of the items that have no slot, in the list's order.
  pub readonly overflow: List<Text>,
  // The partner may type an item into a slot without some of its values. This has each such item
  // with those values too, so that the next merge doesn't take them for edits of ours.
  pub readonly baselines: List<Item> = [],
}
  where slots.size == layout.slots.size
    and has_distinct_ids(slots)
    and all_have_content(layout, slots)

pub Placement is Json {
  is_saved = true
  omits_defaults = true
}

// An item with nothing to show would come back looking cleared, and be deleted.
fn all_have_content(layout: Layout, slots: [Item?]) -> Bool {
  slots.all(slot => if slot is some(item) { layout.has_content(item) } else { true })
}

fn has_distinct_ids(slots: [Item?]) -> Bool {
  claim result == has_no_id_twice(slots)

  var ids = Set<Text>()
  for slot in slots {
    if slot is some(item) and not ids.add(item.id) { return false }
  }

  true
}

// Returns the fields to send. It has every key of the layout, with each value in its column's form,
// each kind as its code if it has one, and "" where there's no value.
pub fn Placement.record(self) -> Record {
  claim every column in @layout.columns { shows(result, column, @slots, @slots.size) }
  claim every column in @layout.columns { is_within_width(result, column, @slots.size) }
  claim every column in @layout.columns { shows_codes(result, column, @slots) }
  claim has_only_keys_of(result, @layout)

  // A value's form is its own form, so the record is alike to the whole values.
  claim every missing_key: MissingKey { is_all_unedited(self, result, missing_key) }

  prove every column in @layout.columns {
    has_no_blank(column.codes) and column.codes.all_distinct(entry => entry.kind)
  }

  flatten(@layout, @slots)
}

// Returns the number of an item's slot, counting from 1.
pub fn Placement.slot_of(self, id: Str) -> Int? { @index_of(id).map(at => at + 1) }

// An item as the partner has it, and the number of its slot. The partner's edits are measured from
// `item`, and ours from `baseline`.
internal data Seated { item: read Item, baseline: read Item, slot: Int }

internal fn Placement.find(self, id: Str) -> Seated? {
  claim (result is not none) == @holds(id)
  claim if result is some(Seated { item, baseline, slot }) {
    item.id == id
      and identical(baseline, @baselines.first_where(other => other.id == id) else item)
      and 1 <= slot <= @slots.size
      and @slots[slot - 1] is some(held)
      and identical(held, item)
  }

  at = try @index_of(id)
  item = try @slots[at]
  Seated { item, baseline: @baselines.first_where(other => other.id == id) else item, slot: at + 1 }
}

fn Placement.index_of(self, id: Str) -> Size? {
  claim (result is not none) == @holds(id)
  claim if result is some(at) {
    at < @slots.size and @slots[at] is some(item) and item.id == id
  }

  try @slots.find_where(slot => slot is some(item) and item.id == id)
}

pub fn place(layout: Layout, items: [Item], previous: Placement?) -> Placement fails DuplicateId {
  claim terminates
  claim succeeds == items.all_distinct(item => item.id)
  claim if succeeds {
    identical(result.layout, layout) and result.holds_only_qualified(items)
  }

  claim if succeeds {
    every item in items { result.overflow.has(item.id) != result.holds(item.id) }
  }

  claim if succeeds {
    result.overflow_is_rest_of(items) and result.overflow.all_distinct(id => id)
  }

  claim if succeeds {
    every item in items {
      every field: Field { not looks_edited(item, field, result) }
    }
  }

  claim if succeeds and previous is some(before) {
    every item in items { result.kept_slot_unless_outranked(item, before) }
  }

  claim if succeeds {
    every item in items { result.holds(item.id) or result.has_no_room_for(item) }
  }

  _ = distinct_ids(items)
  candidates = candidates_for(layout, items, previous)
  seats = seating.assign(layout.slots, candidates)
  slots = seated_items(seats, items)

  // This is what shows that no item is in two slots. Placement checks these too, but a call that
  // broke them would panic there and escape the claims.
  prove slots.size == layout.slots.size and has_no_id_twice(slots) and every slot in slots {
    if slot is some(item) { layout.has_content(item) }
  }

  Placement.of_slots(layout, slots, items)
}

fn candidates_for(layout: Layout, items: [Item], previous: Placement?) -> List<Candidate> {
  claim if items.all_distinct(item => item.id) { seating.no_slot_held_twice(result) }

  items.map(item => Candidate {
    kind: item.kind,
    priority: item.priority,
    has_content: layout.has_content(item),
    held_slot: if previous is some(before) { before.index_of(item.id) } else { none },
  })
}

fn seated_items(seats: [Size?], items: [Item]) -> List<Item?> {
  seats.map(seat => seat.map(at => items[at]))
}

// Those of `items` that aren't in `slots` are the overflow.
internal fn Placement.of_slots(
  layout: Layout,
  slots: [Item?],
  items: [Item],
  baselines: [Item] = [],
) -> Placement {
  claim identical(result.layout, layout) and identical(result.slots, slots)
  claim identical(result.baselines, baselines)
  claim every item in items { result.overflow.has(item.id) != result.holds(item.id) }
  claim result.overflow_is_rest_of(items)
  claim if items.all_distinct(item => item.id) { result.overflow.all_distinct(id => id) }

  var placement = Placement { layout, slots, overflow: [], baselines }
  for item in items {
    if placement.index_of(item.id) is none { placement.overflow.push(item.id) }
  }

  placement
}

pub spec fn Placement.holds(self, id: Str) -> Bool {
  any slot in @slots { slot is some(item) and item.id == id }
}

// The overflow is just the ids of those items that have no slot, in the list's order.
pub spec fn Placement.overflow_is_rest_of(self, items: [Item]) -> Bool {
  @overflow == items.filter(item => not @holds(item.id)).map(item => item.id)
}

pub spec fn has_no_id_twice(slots: [Item?]) -> Bool {
  every at, slot in slots {
    every earlier in 0..at {
      if slot is some(a) and slots[earlier] is some(b) { a.id != b.id }
    }
  }
}

spec fn Placement.may_hold(self, item: Item, at: Int) -> Bool {
  at < @slots.size and @layout.has_content(item) and match @layout.slots[at] {
    :open => true
    :reserved(kinds) => kinds.has(item.kind)
  }
}

spec fn Placement.holds_only_qualified(self, items: [Item]) -> Bool {
  every at, slot in @slots {
    if slot is some(held) {
      @may_hold(held, at) and any item in items { identical(item, held) }
    }
  }
}

spec fn Placement.kept_slot_unless_outranked(self, item: Item, before: Placement) -> Bool {
  at = before.index_of(item.id) else return true
  if not @may_hold(item, at) { return true }
  @slots[at] is some(holder) and (holder.id == item.id or holder.priority > item.priority)
}

spec fn Placement.has_no_room_for(self, item: Item) -> Bool {
  every at, slot in @slots {
    if @may_hold(item, at) { slot is some(holder) and holder.priority >= item.priority }
  }
}
