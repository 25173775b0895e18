// The terms for what becomes of the list.

part of merge_rules

// An item is deleted just if it was sent and didn't come back, unless that's a conflict and we win
// it.
pub spec fn is_to_be_deleted(
  ours: Item,
  items: [Item],
  sent: Placement,
  returned: Placement,
  winner: Side,
) -> Bool {
  sent.find(ours.id) is some(base)
    and not returned.holds(ours.id)
    and (winner == :theirs
      or (have_same_values(sent.layout, base.baseline, ours)
        and not is_outranked(ours, items, sent, returned)
        and not is_missing_twin(ours.id, sent, returned)))
}

// A returned item is in the merged list just if it was in the old one, or is to be added.
pub spec fn is_listed_if_due(
  slot: Item?,
  items: [Item],
  merged: [Item],
  sent: Placement,
  winner: Side,
) -> Bool {
  theirs = slot else return true
  has_id(merged, theirs.id) == (has_id(items, theirs.id) or is_to_be_added(theirs, sent, winner))
}

// A returned item that isn't in the list is added if it's new. If we've deleted it, it's only added
// again if they changed it and they win the conflict.
pub spec fn is_to_be_added(theirs: Item, sent: Placement, winner: Side) -> Bool {
  base = sent.find(theirs.id) else return true
  winner == :theirs and not have_same_values(sent.layout, base.item, theirs)
}

// `kept` is what has become of `ours`. It can only differ if it was returned.
pub spec fn is_update_of(
  kept: Item,
  ours: Item,
  sent: Placement,
  returned: Placement,
  winner: Side,
) -> Bool {
  opaque
  theirs = returned.find(ours.id) else return identical(kept, ours)
  base = sent.find(ours.id) else return is_promotion_of(kept, ours, theirs.item, sent.layout)
  is_merge_of(kept, base, ours, theirs.item, sent.layout, winner)
}

// A promoted item takes the partner's value for each shared field that may be set.
pub spec fn is_promotion_of(kept: Item, ours: Item, theirs: Item, layout: Layout) -> Bool {
  kept.id == ours.id and kept.priority == ours.priority and every field: Field {
    if is_shared(layout, field) and is_gain(layout, field, ours.value(field), theirs.value(field)) {
      kept.value(field) == theirs.value(field)
    } else {
      is_same_field(kept, ours, field)
    }
  }
}

// The new value fills in a blank, or is another kind with the same code.
pub spec fn is_gain(layout: Layout, field: Field, before: Str, after: Str) -> Bool {
  after != ""
    and after != before
    and (before == ""
      or (field == :kind and coded(layout.codes(), before) == coded(layout.codes(), after)))
}

// The partner can change an item's kind and the fields that have a column, and nothing else.
pub spec fn is_merge_of(
  kept: Item,
  base: Seated,
  ours: Item,
  theirs: Item,
  layout: Layout,
  winner: Side,
) -> Bool {
  kept.id == ours.id
    and kept.priority == ours.priority
    and (identical(kept, ours) or not have_same_values(layout, base.item, theirs))
    and every field: Field {
      if is_shared(layout, field) {
        kept.value(field)
          == three_way(layout, field, base, ours.value(field), theirs.value(field), winner)
      } else {
        is_same_field(kept, ours, field)
      }
    }
}

// A value that only one side changed is that side's. If both did, it's the winner's, and so is one
// that the partner overwrote without having seen all of it.
pub spec fn three_way(
  layout: Layout,
  field: Field,
  base: Seated,
  ours: Str,
  theirs: Str,
  winner: Side,
) -> Str {
  if theirs == base.item.value(field) { return ours }
  if winner == :theirs
      or (ours == base.baseline.value(field)
        and not overwrites_cut(layout, field, base.item.value(field), theirs)) {
    theirs
  } else {
    ours
  }
}

// If a value that was sent cut has been replaced, the partner won a conflict over that item.
pub spec fn loses_no_cut_value_silently(
  kept: Item,
  ours: Item,
  sent: Placement,
  winner: Side,
  conflicts: [Conflict],
) -> Bool {
  base = sent.find(ours.id) else return true
  spares_cut_values(kept, ours, base.item, sent.layout)
    or (winner == :theirs and reports_conflict(conflicts, ours.id))
}

// Of the values of `ours` that were sent cut, `kept` has each as it was, or has it blank.
pub spec fn spares_cut_values(kept: Item, ours: Item, base: Item, layout: Layout) -> Bool {
  every column in layout.columns {
    if column.form is some(form) and form.cuts(base.value(column.field)) {
      kept.value(column.field) == ours.value(column.field) or kept.value(column.field) == ""
    }
  }
}
