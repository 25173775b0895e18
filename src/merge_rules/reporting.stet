// The terms for the changes and conflicts that a merge reports.

part of merge_rules

// An item is either still in the list or reported as cleared, and never both.
pub spec fn is_kept_or_cleared(item: Item, merged: [Item], changes: [Change]) -> Bool {
  has_id(merged, item.id) != reports_cleared(changes, item.id)
}

// An item of the merged list is either from the old one or reported as added, and never both. One
// that's added is just what a returned slot holds.
pub spec fn is_old_or_added(
  kept: Item,
  items: [Item],
  returned: Placement,
  changes: [Change],
) -> Bool {
  has_id(items, kept.id) != reports_added(changes, kept.id)
    and (has_id(items, kept.id)
      or any slot in returned.slots { slot is some(theirs) and identical(theirs, kept) })
}

// Each value in which `kept` differs from `ours` is reported as a change.
pub spec fn reports_edits(changes: [Change], kept: Item, ours: Item) -> Bool {
  every field: Field {
    kept.value(field) == ours.value(field)
      or reports_change(changes, ours.id, field, ours.value(field), kept.value(field))
  }
}

// Neither side's edit would have to give way to the other's.
pub spec fn have_no_clash(items: [Item], sent: Placement, returned: Placement) -> Bool {
  (every ours in items { not clashes_with_edit(ours, items, sent, returned) })
    and every slot in returned.slots { not clashes_with_deletion(slot, items, sent) }
}

// They cleared an item that we changed, that we may have displaced or whose twin came back, or else
// one of its fields is in conflict.
pub spec fn clashes_with_edit(
  ours: Item,
  items: [Item],
  sent: Placement,
  returned: Placement,
) -> Bool {
  opaque
  base = sent.find(ours.id) else return false
  theirs = returned.find(ours.id)
    else return not have_same_values(sent.layout, base.baseline, ours)
      or is_outranked(ours, items, sent, returned)
      or is_missing_twin(ours.id, sent, returned)

  any field: Field {
    is_shared(sent.layout, field)
      and values_clash(sent.layout, field, base, ours.value(field), theirs.item.value(field))
  }
}

// We both changed a value in different ways, or they overwrote one that was sent cut.
pub spec fn values_clash(
  layout: Layout,
  field: Field,
  base: Seated,
  ours: Str,
  theirs: Str,
) -> Bool {
  theirs != base.item.value(field)
    and theirs != ours
    and (ours != base.baseline.value(field)
      or overwrites_cut(layout, field, base.item.value(field), theirs))
}

// We deleted the item that's in a returned slot, and they changed it.
pub spec fn clashes_with_deletion(slot: Item?, items: [Item], sent: Placement) -> Bool {
  slot is some(theirs)
    and not has_id(items, theirs.id)
    and sent.find(theirs.id) is some(base)
    and not have_same_values(sent.layout, base.item, theirs)
}

// Each conflict that says that we changed something is about what looks edited.
pub spec fn blame_only_edits(conflicts: [Conflict], items: [Item], sent: Placement) -> Bool {
  every conflict in conflicts { blames_only_edit(conflict, items, sent) }
}

pub spec fn blames_only_edit(conflict: Conflict, items: [Item], sent: Placement) -> Bool {
  opaque

  claim if conflict is :we_deleted_they_changed(_) { result }

  match conflict {
    :both_changed(id, field, _, _) => any ours in items {
      ours.id == id and looks_edited(ours, field, sent)
    }
    :we_changed_they_cleared(id) => any ours in items {
      ours.id == id and any field: Field { looks_edited(ours, field, sent) }
    }
    else => true
  }
}

// A merge with this placement would take the item's field for one that we've changed.
pub spec fn looks_edited(item: Item, field: Field, placement: Placement) -> Bool {
  is_shared(placement.layout, field)
    and placement.find(item.id) is some(base)
    and item.value(field) != base.baseline.value(field)
}

pub spec fn reports_cleared(changes: [Change], id: Str) -> Bool {
  any change in changes { change is :cleared(cleared, _) and cleared == id }
}

pub spec fn reports_added(changes: [Change], id: Str) -> Bool {
  any change in changes { change is :added(added, _) and added == id }
}

pub spec fn reports_change(
  changes: [Change],
  id: Str,
  field: Field,
  before: Str,
  after: Str,
) -> Bool {
  any change in changes {
    change is :changed(about, what, from, to)
      and about == id
      and what == field
      and from == before
      and to == after
  }
}

pub spec fn reports_conflict(conflicts: [Conflict], id: Str) -> Bool {
  any conflict in conflicts {
    match conflict {
      :both_changed(about, _, _, _) | :we_cut_they_changed(about, _, _, _) => about == id
      :we_changed_they_cleared(about) | :we_deleted_they_changed(about) => about == id
      :maybe_displaced(about) | :we_cut_they_cleared(about) => about == id
    }
  }
}
