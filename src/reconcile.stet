// A three-way merge, by id, of the list as it is now (ours), the slots as they were sent, and the
// slots as they came back (theirs).

import ./codes { share_a_code }
import ./item { Field, Item, differ, is_same_field }
import ./layout { Layout }
import ./merge_rules {
  blame_only_edits, blames_only_edit, clashes_with_deletion, clashes_with_edit, has_id,
  have_no_clash, have_same_values, hold_the_same, is_gain, is_kept_or_cleared, is_listed_if_due,
  is_old_or_added, is_shared, is_to_be_deleted, is_update_of, loses_no_cut_value_silently,
  reports_added, reports_cleared, reports_conflict, reports_edits, spares_cut_values, three_way,
  values_clash,
}
import ./placement { Placement, Seated }
import ./sides { Sides, are_shared_fields }

part reconcile_proofs

// Something that the partner did, and that the merge accepted. Slots are numbered from 1. An item
// is promoted if it was in the list with no slot, and the partner typed it into one.
pub type Change =
  | changed(id: Text, field: Field, before: Text, after: Text)
  | moved(id: Text, from: Int, to: Int)
  | cleared(id: Text, slot: Int)
  | added(id: Text, slot: Int)
  | promoted(id: Text, slot: Int)

Change is Shown {
  fn text(self) -> Text {
    match self {
      :changed(id, field, before, after) =>
        "changed the {field} of {id} from \"{before}\" to \"{after}\""
      :moved(id, from, to) => "moved {id} from slot {from} to slot {to}"
      :cleared(id, slot) => "cleared {id} from slot {slot}"
      :added(id, slot) => "added {id} in slot {slot}"
      :promoted(id, slot) => "promoted {id} to slot {slot}"
    }
  }
}

// Something that the partner did to an item that has also changed in the list since it was sent. An
// item is maybe displaced if it's missing while a higher priority is promoted. Either the partner
// replaced it, or we did, in a send whose placement wasn't saved. Changing a value that was sent
// cut is a conflict too, since the partner never saw the rest of it. So is clearing one of two
// twins, which only a width makes the same, since the record can't show which of them is left.
pub type Conflict =
  | both_changed(id: Text, field: Field, ours: Text, theirs: Text)
  | we_changed_they_cleared(id: Text)
  | we_deleted_they_changed(id: Text)
  | maybe_displaced(id: Text)
  | we_cut_they_changed(id: Text, field: Field, ours: Text, theirs: Text)
  | we_cut_they_cleared(id: Text)

Conflict is Shown {
  fn text(self) -> Text {
    match self {
      :both_changed(id, field, ours, theirs) =>
        "we changed the {field} of {id} to \"{ours}\", and they changed it to \"{theirs}\""
      :we_changed_they_cleared(id) => "we changed {id}, and they cleared it"
      :we_deleted_they_changed(id) => "we deleted {id}, and they changed it"
      :maybe_displaced(id) => "they cleared {id}, or we displaced it with a higher priority"
      :we_cut_they_changed(id, field, ours, theirs) =>
        "we sent the {field} of {id} cut from \"{ours}\", and they changed it to \"{theirs}\""
      :we_cut_they_cleared(id) =>
        "they cleared {id}, or another item that was cut to the same values"
    }
  }
}

pub type Side = ours | theirs

pub data Outcome {
  items: List<Item> = [],
  changes: List<Change> = [],
  conflicts: List<Conflict> = [],
}

// The list keeps its order, and new items go at its end. `winner` only matters in a conflict.
pub fn reconcile(items: [Item], sent: Placement, returned: Placement, winner: Side) -> Outcome {
  spec are_distinct = items.all_distinct(item => item.id)

  claim if are_distinct { result.items.all_distinct(kept => kept.id) }
  claim if are_distinct {
    every item in items { is_kept_or_cleared(item, result.items, result.changes) }
  }

  claim every kept in result.items { is_old_or_added(kept, items, returned, result.changes) }
  claim every ours in items {
    every kept in result.items {
      if are_distinct and kept.id == ours.id { is_update_of(kept, ours, sent, returned, winner) }
    }
  }

  claim every ours in items {
    every kept in result.items {
      if are_distinct and kept.id == ours.id {
        loses_no_cut_value_silently(kept, ours, sent, winner, result.conflicts)
      }
    }
  }

  claim if are_distinct {
    every ours in items {
      has_id(result.items, ours.id) != is_to_be_deleted(ours, items, sent, returned, winner)
    }
  }

  claim every slot in returned.slots { is_listed_if_due(slot, items, result.items, sent, winner) }
  claim result.conflicts.is_empty() == have_no_clash(items, sent, returned)
  claim every ours in items {
    if clashes_with_edit(ours, items, sent, returned) {
      reports_conflict(result.conflicts, ours.id)
    }
  }

  claim blame_only_edits(result.conflicts, items, sent)
  claim every ours in items {
    every kept in result.items {
      if are_distinct and kept.id == ours.id and not sent.holds(ours.id) {
        reports_edits(result.changes, kept, ours)
      }
    }
  }

  claim if all_hold_the_same(sent, returned) {
    identical(result.items, items) and result.changes.is_empty() and result.conflicts.is_empty()
  }

  sides = Sides(items, sent, returned)
  var report = Report { winner }, merged = List<Item>()
  for done, ours in items {
    invariant if are_distinct { merged.all_distinct(kept => kept.id) }
    invariant every kept in merged { has_id(items[..done], kept.id) }
    invariant report.winner == winner
    invariant report.conflicts.is_empty()
      == every item in items[..done] { not clashes_with_edit(item, items, sent, returned) }
    invariant if are_distinct {
      every item in items[..done] {
        has_id(merged, item.id) != is_to_be_deleted(item, items, sent, returned, winner)
      }
    }

    invariant if all_hold_the_same(sent, returned) {
      identical(merged, items[..done]) and report.changes.is_empty() and report.conflicts.is_empty()
    }

    invariant every item in items {
      every kept in merged {
        if are_distinct and kept.id == item.id { is_update_of(kept, item, sent, returned, winner) }
      }
    }

    invariant every item in items {
      every kept in merged {
        if are_distinct and kept.id == item.id {
          loses_no_cut_value_silently(kept, item, sent, winner, report.conflicts)
        }
      }
    }

    invariant every id: Text { not reports_added(report.changes, id) }
    invariant every id: Text {
      if are_distinct {
        reports_cleared(report.changes, id)
          == (has_id(items[..done], id) and not has_id(merged, id))
      }
    }

    invariant every item in items[..done] {
      if clashes_with_edit(item, items, sent, returned) {
        reports_conflict(report.conflicts, item.id)
      }
    }

    invariant blame_only_edits(report.conflicts, items, sent)
    invariant every item in items {
      every kept in merged {
        if are_distinct and kept.id == item.id and not sent.holds(item.id) {
          reports_edits(report.changes, kept, item)
        }
      }
    }

    kept = report.merge_item(ours, sides)
    prove every conflict in report.conflicts { blames_only_edit(conflict, items, sent) } by {
      unfold blames_only_edit(conflict, items, sent)
    }

    if kept is some(item) { merged.push(item) }
  }

  for at, slot in returned.slots {
    invariant every item in items { not returned.holds(item.id) or has_id(merged, item.id) }
    invariant blame_only_edits(report.conflicts, items, sent)
    invariant if are_distinct { merged.all_distinct(kept => kept.id) }

    invariant every kept in merged {
      has_id(items, kept.id)
        or (reports_added(report.changes, kept.id) and any earlier in 0..at {
          returned.slots[earlier] is some(added) and identical(added, kept)
        })
    }

    invariant every earlier in 0..at {
      is_listed_if_due(returned.slots[earlier], items, merged, sent, winner)
    }

    invariant if all_hold_the_same(sent, returned) {
      identical(merged, items) and report.changes.is_empty() and report.conflicts.is_empty()
    }

    invariant report.conflicts.is_empty()
      == ((every item in items { not clashes_with_edit(item, items, sent, returned) })
        and every earlier in 0..at {
          not clashes_with_deletion(returned.slots[earlier], items, sent)
        })

    theirs = slot else continue

    // Without this step, the last invariant takes a long search.
    prove clashes_with_deletion(slot, items, sent)
      == (not items.any(ours => ours.id == theirs.id)
        and sent.find(theirs.id) is some(base)
        and differ(base.item, theirs, sides.fields))

    if items.any(ours => ours.id == theirs.id) { continue }
    if sent.find(theirs.id) is some(base) {
      // It's been deleted from the list since, and merely coming back doesn't undo that.
      if not differ(base.item, theirs, sides.fields) { continue }
      if report.settle(:we_deleted_they_changed(theirs.id)) == :ours { continue }
    }

    report.changes.push(:added(theirs.id, at + 1))
    merged.push(theirs)
  }

  Outcome { items: merged, changes: report.changes, conflicts: report.conflicts }
}

type Report { winner: Side, changes: List<Change> = [], conflicts: List<Conflict> = [] }

// Records a conflict, and returns the side that wins it.
fn Report.settle(edit self, take conflict: Conflict) -> Side {
  @conflicts.push(conflict)
  @winner
}

// Returns what becomes of an item in the list, or none if it's deleted.
fn Report.merge_item(edit self, ours: Item, sides: Sides) -> Item? {
  claim @winner == old @winner
  claim if sides.lists_twins() {
    is_merged_item(result, ours, sides, self)
      and @adds_changes_of(old self, ours, result, sides)
      and @adds_conflicts_of(old self, ours, sides)
  }

  claim if all_hold_the_same(sides.sent, sides.returned) {
    identical(result, some(ours)) and identical(self, old self)
  }

  proof clashes_by_fields(ours, sides)
  layout = sides.sent.layout
  match (sides.sent.find(ours.id), sides.returned.find(ours.id)) {
    (none, none) => ours
    (none, some(theirs)) => @promote(ours, theirs, layout, sides.fields)
    (some(base), none) => @merge_missing(ours, base, sides.conflict_if_cleared(ours, base))
    (some(base), some(theirs)) => @merge_returned(ours, base, theirs, layout, sides.fields)
  }
}

// Returns what becomes of an item that the partner typed in without having been sent it.
fn Report.promote(edit self, ours: Item, theirs: Seated, layout: Layout, fields: [Field]) -> Item {
  claim @winner == old @winner and @conflicts == old @conflicts
  claim keeps_changes(@changes, old @changes) and add_and_clear_the_same(@changes, old @changes)
  claim has_gained(result, ours, theirs.item, layout, fields)
    and reports_edits(@changes, result, ours)

  @changes.push(:promoted(ours.id, theirs.slot))
  var item = ours
  for field in fields {
    value = theirs.item.value(field)
    if promotion_sets(layout, field, ours.value(field), value) {
      @changes.push(:changed(ours.id, field, ours.value(field), value))
      item.set(field, value)
    }
  }

  item
}

// The partner never had the item from us, so it can only fill in a blank, or swap the kind for one
// that it can't tell from ours.
fn promotion_sets(layout: Layout, field: Field, ours: Str, theirs: Str) -> Bool {
  claim result == is_gain(layout, field, ours, theirs)

  if theirs == "" or theirs == ours { return false }
  ours == "" or (field == :kind and share_a_code(layout.codes(), ours, theirs))
}

// An item that was sent and didn't come back is cleared, unless we win a conflict over it.
fn Report.merge_missing(edit self, ours: Item, base: Seated, take conflict: Conflict?) -> Item? {
  if conflict is some(reason) and @settle(reason) == :ours { return ours }
  @changes.push(:cleared(ours.id, base.slot))
  none
}

// Returns what becomes of an item that was sent and came back, perhaps moved or edited.
fn Report.merge_returned(
  edit self,
  ours: Item,
  base: Seated,
  theirs: Seated,
  layout: Layout,
  fields: [Field],
) -> Item {
  spec are_shared = are_shared_fields(fields, layout)

  claim @winner == old @winner and result.id == ours.id
  claim keeps_changes(@changes, old @changes) and add_and_clear_the_same(@changes, old @changes)
  claim if are_shared {
    has_merged(result, base, ours, theirs.item, layout, fields, @winner)
      and (spares_cut_values(result, ours, base.item, layout)
        or (@winner == :theirs and reports_conflict(@conflicts, ours.id)))
      and @adds_conflicts(old self, ours.id, any_clash(layout, fields, base, ours, theirs.item))
      and every conflict in @conflicts {
        (old @conflicts).has(conflict) or is_fair_to(conflict, ours, base.baseline, layout)
      }
  }

  claim if not differ(base.item, theirs.item, fields) {
    identical(result, ours) and (base.slot != theirs.slot or identical(self, old self))
  }

  if base.slot != theirs.slot { @changes.push(:moved(ours.id, base.slot, theirs.slot)) }
  var item = ours
  for done, field in fields {
    invariant if are_shared {
      has_merged(item, base, ours, theirs.item, layout, fields[..done], @winner)
        and (spares_cut_values(item, ours, base.item, layout)
          or (@winner == :theirs and reports_conflict(@conflicts, ours.id)))
        and @adds_conflicts(
          old self,
          ours.id,
          any_clash(layout, fields[..done], base, ours, theirs.item),
        )
    }

    @merge_field(edit item, layout, field, base, theirs.item.value(field))
  }

  item
}

fn Report.merge_field(
  edit self,
  edit item: Item,
  layout: Layout,
  field: Field,
  base: Seated,
  theirs: Str,
) {
  spec clashes = values_clash(layout, field, base, (old item).value(field), theirs)

  claim @winner == old @winner and item.priority == old item.priority
  claim keeps_changes(@changes, old @changes)
  claim every conflict in @conflicts {
    (old @conflicts).has(conflict)
      or not is_shared(layout, field)
      or is_fair_to(conflict, old item, base.baseline, layout)
  }

  claim if theirs == "" or not theirs.is_blank() {
    item.value(field) == three_way(layout, field, base, (old item).value(field), theirs, @winner)
  }

  claim every other: Field { other == field or is_same_field(item, old item, other) }
  claim if theirs == base.item.value(field) {
    identical(item, old item) and identical(self, old self)
  }

  claim item.id == old item.id and add_and_clear_the_same(@changes, old @changes)
  claim @adds_conflicts(old self, item.id, clashes)

  (sent, ours) = (base.item.value(field), item.value(field))
  if theirs == sent or theirs == ours { return }
  if ours != base.baseline.value(field) {
    if @settle(:both_changed(item.id, field, ours, theirs)) == :ours { return }
  } else if theirs != "" and layout.cuts(field, sent) {
    if @settle(:we_cut_they_changed(item.id, field, ours, theirs)) == :ours { return }
  }

  @changes.push(:changed(item.id, field, ours, theirs))
  item.set(field, theirs)
}
