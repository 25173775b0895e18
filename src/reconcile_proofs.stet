// Terms that only the proofs of a three-way merge use. None of this runs.

part of reconcile

// `item` is `ours`, with what it gains in just these fields.
spec fn has_gained(item: Item, ours: Item, theirs: Item, layout: Layout, fields: [Field]) -> Bool {
  item.id == ours.id and item.priority == ours.priority and every field: Field {
    if fields.has(field) and is_gain(layout, field, ours.value(field), theirs.value(field)) {
      item.value(field) == theirs.value(field)
    } else {
      is_same_field(item, ours, field)
    }
  }
}

// `item` is `ours`, with just these fields merged.
spec fn has_merged(
  item: Item,
  base: Seated,
  ours: Item,
  theirs: Item,
  layout: Layout,
  fields: [Field],
  winner: Side,
) -> Bool {
  item.priority == ours.priority and every field: Field {
    if fields.has(field) {
      item.value(field)
        == three_way(layout, field, base, ours.value(field), theirs.value(field), winner)
    } else {
      is_same_field(item, ours, field)
    }
  }
}

spec fn all_hold_the_same(sent: Placement, returned: Placement) -> Bool {
  returned.slots.size == sent.slots.size
    and every at, slot in sent.slots { hold_the_same(sent.layout, slot, returned.slots[at]) }
}

// If a conflict says that we changed an item, it's about this one, which differs from its baseline.
spec fn is_fair_to(conflict: Conflict, ours: Item, baseline: Item, layout: Layout) -> Bool {
  match conflict {
    :both_changed(id, field, _, _) =>
      id == ours.id and is_shared(layout, field) and ours.value(field) != baseline.value(field)
    :we_changed_they_cleared(id) => id == ours.id and not have_same_values(layout, baseline, ours)
    else => true
  }
}

// Each change that was reported earlier still is.
spec fn keeps_changes(changes: [Change], earlier: [Change]) -> Bool {
  every change in earlier { changes.has(change) }
}

// Each item that was in conflict earlier still is.
spec fn keeps_conflicts(conflicts: [Conflict], earlier: [Conflict]) -> Bool {
  every id: Text {
    if reports_conflict(earlier, id) { reports_conflict(conflicts, id) }
  }
}

// Two lists of changes report the same additions and deletions.
spec fn add_and_clear_the_same(a: [Change], b: [Change]) -> Bool {
  every id: Text {
    reports_added(a, id) == reports_added(b, id)
      and reports_cleared(a, id) == reports_cleared(b, id)
  }
}
