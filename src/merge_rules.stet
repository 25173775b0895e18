// The terms in which the claims on a merge are stated. None of this runs.
//
// `items` is the list before the merge, and `merged` is the list after it. `sent` has the slots as
// they went out, and `returned` has them as they came back.

import ./codes { accepts_code, can_mean, coded, is_given_kind }
import ./item { Field, Item, is_same_field }
import ./layout { Column, Layout }
import ./placement { Placement, Seated }
import ./reconcile { Change, Conflict, Side }
import ./record { MissingKey, Record, is_in_use, returned_value }

// In a column with no form, alike values are equal.
pub spec fn are_alike(column: Column, a: Str, b: Str) -> Bool {
  column.form_of(a) == column.form_of(b)
}

// A returned value is alike to ours. Where there's a table, that includes our kind's code.
pub spec fn is_returned_as(column: Column, ours: Str, returned: Str) -> Bool {
  can_mean(column.codes, column.form_of(returned), column.form_of(ours))
}

pub spec fn has_id(items: [Item], id: Str) -> Bool {
  any item in items { item.id == id }
}

// `slot` has an item just if the record's slot at `at` is in use, and that one item's values are
// alike to all of the slot's. A blank kind only means that the partner didn't give one.
pub spec fn is_read_from(
  slot: Item?,
  sent: Placement,
  record: Record,
  at: Int,
  missing_key: MissingKey,
) -> Bool {
  require 0 <= at < sent.slots.size

  (slot is not none) == is_in_use(sent.layout, sent.slots[at], record, at, missing_key)
    and every column in sent.layout.columns {
      if slot is some(item) {
        has_value(item, column, returned_value(record, column, at, sent.slots[at], missing_key))
      }
    }
}

pub spec fn has_value(item: Item, column: Column, value: Str) -> Bool {
  is_returned_as(column, item.value(column.field), value) or (column.field == :kind and value == "")
}

// For each returned value, `slot` has the one that was sent if that's alike, or else the list's if
// that is, or else just what was returned.
pub spec fn has_whole_values(
  slot: Item?,
  items: [Item],
  sent: Placement,
  record: Record,
  at: Int,
  missing_key: MissingKey,
) -> Bool {
  opaque

  require 0 <= at < sent.slots.size

  theirs = slot else return true
  every column in sent.layout.columns {
    column.field == :kind
      or is_whole_value(
        theirs,
        items,
        sent,
        column,
        returned_value(record, column, at, sent.slots[at], missing_key),
      )
  }
}

pub spec fn is_whole_value(
  theirs: Item,
  items: [Item],
  sent: Placement,
  column: Column,
  returned: Str,
) -> Bool {
  field = column.field
  if sent.find(theirs.id) is some(base) and are_alike(column, base.item.value(field), returned) {
    theirs.value(field) == base.item.value(field)
  } else if items.first_where(item => item.id == theirs.id) is some(ours)
      and are_alike(column, ours.value(field), returned) {
    theirs.value(field) == ours.value(field)
  } else {
    theirs.value(field) == returned
  }
}

// If the record gives a kind or a code at `at`, the item there has the kind that it's due.
pub spec fn has_due_kind(
  slot: Item?,
  items: [Item],
  sent: Placement,
  record: Record,
  at: Int,
  missing_key: MissingKey,
) -> Bool {
  opaque

  require 0 <= at < sent.slots.size

  theirs = slot else return true
  every column in sent.layout.columns {
    text = returned_value(record, column, at, sent.slots[at], missing_key)
    column.field != :kind or text == "" or is_due_kind(theirs, items, sent, column, at, text)
  }
}

// An item that comes back with the code that it was sent with keeps its kind, unless it's moved to
// a slot that only accepts another with that code. One that comes back with the code of the kind
// that we've since given it has that kind. This says nothing of an item that's promoted.
pub spec fn is_due_kind(
  theirs: Item,
  items: [Item],
  sent: Placement,
  column: Column,
  at: Int,
  text: Str,
) -> Bool {
  require 0 <= at < sent.slots.size

  rule = sent.layout.slots[at]
  is_given = is_given_kind(column.codes, text, rule, theirs.kind)
  base = sent.find(theirs.id) else return is_given or has_id(items, theirs.id)
  if not can_mean(column.codes, text, base.item.value(:kind)) {
    return if our_kind(items, theirs.id, column, text) is some(kind) {
      theirs.kind == kind
    } else {
      is_given
    }
  }

  theirs.kind == base.item.kind
    or (is_given
      and base.slot != at + 1
      and not rule.accepts(base.item.kind)
      and rule.accepts(theirs.kind))
}

// The kind that the item with this id has in the list, if the text can mean it.
pub spec fn our_kind(items: [Item], id: Str, column: Column, text: Str) -> Str? {
  ours = try items.first_where(item => item.id == id)
  if can_mean(column.codes, text, ours.value(:kind)) { ours.kind } else { none }
}

// The record's slot at `at` exactly matches an item that no returned slot holds. That's either an
// item as it was sent, or one as it's in the list, whose kind doesn't rule the slot out.
pub spec fn matches_missing_item(
  items: [Item],
  sent: Placement,
  returned: [Item?],
  record: Record,
  at: Int,
  missing_key: MissingKey,
) -> Bool {
  require 0 <= at < sent.slots.size

  // A code that the slot has a kind for says no more than the slot does.
  overrides_slot = any column in sent.layout.columns {
    text = returned_value(record, column, at, sent.slots[at], missing_key)
    column.field == :kind
      and text != ""
      and not accepts_code(column.codes, text, sent.layout.slots[at])
  }

  (any slot in sent.slots {
    slot is some(base)
      and not is_seated(returned, base.id)
      and matches(base, sent, record, at, missing_key)
  })
    or any ours in items {
      not is_seated(returned, ours.id)
        and matches(ours, sent, record, at, missing_key)
        and (overrides_slot
          or sent.layout.slots[at].accepts(ours.kind)
          or sent.slots[at]?.id == ours.id)
    }
}

pub spec fn is_seated(slots: [Item?], id: Str) -> Bool {
  any slot in slots { slot is some(item) and item.id == id }
}

// The record's slot at `at` exactly matches the item with this id, as it was sent or as it's in the
// list.
pub spec fn matches_id(
  id: Str,
  items: [Item],
  sent: Placement,
  record: Record,
  at: Int,
  missing_key: MissingKey,
) -> Bool {
  require 0 <= at < sent.slots.size

  (any slot in sent.slots {
    slot is some(base) and base.id == id and matches(base, sent, record, at, missing_key)
  })
    or any ours in items {
      ours.id == id and matches(ours, sent, record, at, missing_key)
    }
}

pub spec fn matches(
  item: Item,
  sent: Placement,
  record: Record,
  at: Int,
  missing_key: MissingKey,
) -> Bool {
  require 0 <= at < sent.slots.size

  every column in sent.layout.columns {
    has_value(item, column, returned_value(record, column, at, sent.slots[at], missing_key))
  }
}

// Every value of the slot at `at` came back alike to the one that was sent.
pub spec fn is_unedited(sent: Placement, record: Record, at: Int, missing_key: MissingKey) -> Bool {
  require 0 <= at < sent.slots.size

  every column in sent.layout.columns {
    is_returned_as(
      column,
      if sent.slots[at] is some(item) { item.value(column.field) } else { "" },
      returned_value(record, column, at, sent.slots[at], missing_key),
    )
  }
}

pub spec fn is_all_unedited(sent: Placement, record: Record, missing_key: MissingKey) -> Bool {
  every at in 0..sent.slots.size { is_unedited(sent, record, at, missing_key) }
}

// Two slots are both empty, or hold one item whose shared fields have the same values.
pub spec fn hold_the_same(layout: Layout, first: Item?, second: Item?) -> Bool {
  (first is none and second is none)
    or (first is some(a) and second is some(b) and a.id == b.id and have_same_values(layout, a, b))
}

spec fn have_same_values(layout: Layout, a: Item, b: Item) -> Bool {
  every field: Field {
    if is_shared(layout, field) { a.value(field) == b.value(field) }
  }
}

pub spec fn all_hold_the_same(sent: Placement, returned: Placement) -> Bool {
  returned.slots.size == sent.slots.size
    and every at, slot in sent.slots { hold_the_same(sent.layout, slot, returned.slots[at]) }
}

// An item that was neither sent nor returned is left just as it was, and one that came back is
// still in the list.
pub spec fn survives(item: Item, sent: Placement, returned: Placement, merged: [Item]) -> Bool {
  (sent.holds(item.id) or returned.holds(item.id) or any kept in merged { identical(kept, item) })
    and (not returned.holds(item.id) or any kept in merged { kept.id == item.id })
}

// An item is either still in the list or reported as cleared, and never both.
pub spec fn is_kept_or_cleared(item: Item, merged: [Item], changes: [Change]) -> Bool {
  has_id(merged, item.id) != reports_cleared(changes, item.id)
}

// An item is deleted just if it was sent and didn't come back, unless that's a conflict and we win
// it.
pub spec fn is_to_be_deleted(
  ours: Item,
  items: [Item],
  sent: Placement,
  returned: Placement,
  winner: Side,
) -> Bool {
  sent.find(ours.id) is some(base)
    and not returned.holds(ours.id)
    and (winner == :theirs
      or (have_same_values(sent.layout, base.baseline, ours)
        and not is_outranked(ours, items, sent, returned)
        and not is_missing_twin(ours.id, sent, returned)))
}

// The item with this id was sent and is missing, and a twin of it came back.
pub spec fn is_missing_twin(id: Str, sent: Placement, returned: Placement) -> Bool {
  opaque

  claim if result { sent.holds(id) and not returned.holds(id) }

  not returned.holds(id) and any slot in sent.slots {
    slot is some(item) and item.id == id and has_twin(item, sent, returned)
  }
}

pub spec fn has_twin(item: Item, sent: Placement, returned: Placement) -> Bool {
  any slot in sent.slots {
    slot is some(other) and returned.holds(other.id) and are_twins(sent.layout, item, other)
  }
}

// Two items are sent with just the same values, and wouldn't be but for a width.
pub spec fn are_twins(layout: Layout, a: Item, b: Item) -> Bool {
  opaque

  claim if result { layout.columns.any(column => column.form?.width is not none) }

  (every column in layout.columns {
    column.sent_value(a.value(column.field)) == column.sent_value(b.value(column.field))
  }) and layout.differ_uncut(a, b)
}

// An item of the list came back in a slot without having been sent.
pub spec fn is_promoted(item: Item, sent: Placement, returned: Placement) -> Bool {
  returned.holds(item.id) and not sent.holds(item.id)
}

// An item of strictly higher priority is promoted, into any slot.
pub spec fn is_outranked(ours: Item, items: [Item], sent: Placement, returned: Placement) -> Bool {
  any other in items {
    is_promoted(other, sent, returned) and other.priority > ours.priority
  }
}

// A returned item that isn't in the list is added if it's new. If we've deleted it, it's only added
// again if they changed it and they win the conflict.
pub spec fn is_to_be_added(theirs: Item, sent: Placement, winner: Side) -> Bool {
  base = sent.find(theirs.id) else return true
  winner == :theirs and not have_same_values(sent.layout, base.item, theirs)
}

// An item of the merged list is either from the old one or reported as added, and never both. One
// that's added is just what a returned slot holds.
pub spec fn is_old_or_added(
  kept: Item,
  items: [Item],
  returned: Placement,
  changes: [Change],
) -> Bool {
  has_id(items, kept.id) != reports_added(changes, kept.id)
    and (has_id(items, kept.id)
      or any slot in returned.slots { slot is some(theirs) and identical(theirs, kept) })
}

// A returned item is in the merged list just if it was in the old one, or is to be added.
pub spec fn is_listed_if_due(
  slot: Item?,
  items: [Item],
  merged: [Item],
  sent: Placement,
  winner: Side,
) -> Bool {
  theirs = slot else return true
  has_id(merged, theirs.id) == (has_id(items, theirs.id) or is_to_be_added(theirs, sent, winner))
}

// `kept` is what has become of `ours`. It can only differ if it was returned.
pub spec fn is_update_of(
  kept: Item,
  ours: Item,
  sent: Placement,
  returned: Placement,
  winner: Side,
) -> Bool {
  opaque
  theirs = returned.find(ours.id) else return identical(kept, ours)
  base = sent.find(ours.id) else return is_promotion_of(kept, ours, theirs.item, sent.layout)
  is_merge_of(kept, base, ours, theirs.item, sent.layout, winner)
}

// A promoted item takes the partner's value for each shared field that may be set.
pub spec fn is_promotion_of(kept: Item, ours: Item, theirs: Item, layout: Layout) -> Bool {
  kept.id == ours.id and kept.priority == ours.priority and every field: Field {
    if is_shared(layout, field) and is_gain(layout, field, ours.value(field), theirs.value(field)) {
      kept.value(field) == theirs.value(field)
    } else {
      is_same_field(kept, ours, field)
    }
  }
}

// The new value fills in a blank, or is another kind with the same code.
pub spec fn is_gain(layout: Layout, field: Field, before: Str, after: Str) -> Bool {
  after != ""
    and after != before
    and (before == ""
      or (field == :kind and coded(layout.codes(), before) == coded(layout.codes(), after)))
}

// Each value in which `kept` differs from `ours` is reported as a change.
pub spec fn reports_edits(changes: [Change], kept: Item, ours: Item) -> Bool {
  every field: Field {
    kept.value(field) == ours.value(field)
      or reports_change(changes, ours.id, field, ours.value(field), kept.value(field))
  }
}

// The partner can change an item's kind and the fields that have a column, and nothing else.
pub spec fn is_merge_of(
  kept: Item,
  base: Seated,
  ours: Item,
  theirs: Item,
  layout: Layout,
  winner: Side,
) -> Bool {
  kept.id == ours.id
    and kept.priority == ours.priority
    and (identical(kept, ours) or not have_same_values(layout, base.item, theirs))
    and every field: Field {
      if is_shared(layout, field) {
        kept.value(field)
          == three_way(layout, field, base, ours.value(field), theirs.value(field), winner)
      } else {
        is_same_field(kept, ours, field)
      }
    }
}

pub spec fn is_shared(layout: Layout, field: Field) -> Bool {
  field == :kind or any column in layout.columns { column.field == field }
}

// A value that only one side changed is that side's. If both did, it's the winner's, and so is one
// that the partner overwrote without having seen all of it.
pub spec fn three_way(
  layout: Layout,
  field: Field,
  base: Seated,
  ours: Str,
  theirs: Str,
  winner: Side,
) -> Str {
  if theirs == base.item.value(field) { return ours }
  if winner == :theirs
      or (ours == base.baseline.value(field)
        and not overwrites_cut(layout, field, base.item.value(field), theirs)) {
    theirs
  } else {
    ours
  }
}

spec fn overwrites_cut(layout: Layout, field: Field, base: Str, theirs: Str) -> Bool {
  theirs != "" and any column in layout.columns {
    column.field == field and column.form is some(form) and form.cuts(base)
  }
}

// Of the values of `ours` that were sent cut, `kept` has each as it was, or has it blank.
pub spec fn spares_cut_values(kept: Item, ours: Item, base: Item, layout: Layout) -> Bool {
  every column in layout.columns {
    if column.form is some(form) and form.cuts(base.value(column.field)) {
      kept.value(column.field) == ours.value(column.field) or kept.value(column.field) == ""
    }
  }
}

// If a value that was sent cut has been replaced, the partner won a conflict over that item.
pub spec fn loses_no_cut_value_silently(
  kept: Item,
  ours: Item,
  sent: Placement,
  winner: Side,
  conflicts: [Conflict],
) -> Bool {
  base = sent.find(ours.id) else return true
  spares_cut_values(kept, ours, base.item, sent.layout)
    or (winner == :theirs and reports_conflict(conflicts, ours.id))
}

// Neither side's edit would have to give way to the other's.
pub spec fn have_no_clash(items: [Item], sent: Placement, returned: Placement) -> Bool {
  (every ours in items { not clashes_with_edit(ours, items, sent, returned) })
    and every slot in returned.slots { not clashes_with_deletion(slot, items, sent) }
}

// They cleared an item that we changed, that we may have displaced or whose twin came back, or else
// one of its fields is in conflict.
pub spec fn clashes_with_edit(
  ours: Item,
  items: [Item],
  sent: Placement,
  returned: Placement,
) -> Bool {
  opaque
  base = sent.find(ours.id) else return false
  theirs = returned.find(ours.id)
    else return not have_same_values(sent.layout, base.baseline, ours)
      or is_outranked(ours, items, sent, returned)
      or is_missing_twin(ours.id, sent, returned)

  any field: Field {
    is_shared(sent.layout, field)
      and values_clash(sent.layout, field, base, ours.value(field), theirs.item.value(field))
  }
}

// We both changed a value in different ways, or they overwrote one that was sent cut.
pub spec fn values_clash(
  layout: Layout,
  field: Field,
  base: Seated,
  ours: Str,
  theirs: Str,
) -> Bool {
  theirs != base.item.value(field)
    and theirs != ours
    and (ours != base.baseline.value(field)
      or overwrites_cut(layout, field, base.item.value(field), theirs))
}

// A merge with this placement would take the item's field for one that we've changed.
pub spec fn looks_edited(item: Item, field: Field, placement: Placement) -> Bool {
  is_shared(placement.layout, field)
    and placement.find(item.id) is some(base)
    and item.value(field) != base.baseline.value(field)
}

// If a conflict says that we changed an item, it's about this one, which differs from its baseline.
pub spec fn is_fair_to(conflict: Conflict, ours: Item, baseline: Item, layout: Layout) -> Bool {
  match conflict {
    :both_changed(id, field, _, _) =>
      id == ours.id and is_shared(layout, field) and ours.value(field) != baseline.value(field)
    :we_changed_they_cleared(id) => id == ours.id and not have_same_values(layout, baseline, ours)
    else => true
  }
}

// Each conflict that says that we changed something is about what looks edited.
pub spec fn blame_only_edits(conflicts: [Conflict], items: [Item], sent: Placement) -> Bool {
  every conflict in conflicts { blames_only_edit(conflict, items, sent) }
}

pub spec fn blames_only_edit(conflict: Conflict, items: [Item], sent: Placement) -> Bool {
  opaque

  claim if conflict is :we_deleted_they_changed(_) { result }

  match conflict {
    :both_changed(id, field, _, _) => any ours in items {
      ours.id == id and looks_edited(ours, field, sent)
    }
    :we_changed_they_cleared(id) => any ours in items {
      ours.id == id and any field: Field { looks_edited(ours, field, sent) }
    }
    else => true
  }
}

// We deleted the item that's in a returned slot, and they changed it.
pub spec fn clashes_with_deletion(slot: Item?, items: [Item], sent: Placement) -> Bool {
  slot is some(theirs)
    and not has_id(items, theirs.id)
    and sent.find(theirs.id) is some(base)
    and not have_same_values(sent.layout, base.item, theirs)
}

pub spec fn reports_cleared(changes: [Change], id: Str) -> Bool {
  any change in changes { change is :cleared(cleared, _) and cleared == id }
}

pub spec fn reports_added(changes: [Change], id: Str) -> Bool {
  any change in changes { change is :added(added, _) and added == id }
}

pub spec fn reports_change(
  changes: [Change],
  id: Str,
  field: Field,
  before: Str,
  after: Str,
) -> Bool {
  any change in changes {
    change is :changed(about, what, from, to)
      and about == id
      and what == field
      and from == before
      and to == after
  }
}

// Each change that was reported earlier still is.
pub spec fn keeps_changes(changes: [Change], earlier: [Change]) -> Bool {
  every change in earlier { changes.has(change) }
}

pub spec fn reports_conflict(conflicts: [Conflict], id: Str) -> Bool {
  any conflict in conflicts {
    match conflict {
      :both_changed(about, _, _, _) | :we_cut_they_changed(about, _, _, _) => about == id
      :we_changed_they_cleared(about) | :we_deleted_they_changed(about) => about == id
      :maybe_displaced(about) | :we_cut_they_cleared(about) => about == id
    }
  }
}

// Each item that was in conflict earlier still is.
pub spec fn keeps_conflicts(conflicts: [Conflict], earlier: [Conflict]) -> Bool {
  every id: Text {
    if reports_conflict(earlier, id) { reports_conflict(conflicts, id) }
  }
}

// Two lists of changes report the same additions and deletions.
pub spec fn add_and_clear_the_same(a: [Change], b: [Change]) -> Bool {
  every id: Text {
    reports_added(a, id) == reports_added(b, id)
      and reports_cleared(a, id) == reports_cleared(b, id)
  }
}
