// Terms and a lemma that only the proofs of a three-way merge use. None of this runs.

part of reconcile

// `kept` is what the rules make of `ours`, or none if they delete it.
spec fn is_merged_item(kept: Item?, ours: Item, sides: Sides, report: Report) -> Bool {
  (kept is none) == is_to_be_deleted(ours, sides.items, sides.sent, sides.returned, report.winner)
    and if kept is some(item) {
      item.id == ours.id
        and is_update_of(item, ours, sides.sent, sides.returned, report.winner)
        and loses_no_cut_value_silently(item, ours, sides.sent, report.winner, report.conflicts)
    }
}

// The changes since `before` clear the item just if it's deleted, add nothing, and have all that it
// gained if it wasn't sent.
spec fn Report.adds_changes_of(
  self,
  before: Report,
  ours: Item,
  kept: Item?,
  sides: Sides,
) -> Bool {
  keeps_changes(@changes, before.changes)
    and if kept is some(item) {
      add_and_clear_the_same(@changes, before.changes)
        and (sides.sent.holds(ours.id) or reports_edits(@changes, item, ours))
    } else {
      sides.sent.find(ours.id) is some(base)
        and @changes == before.changes + [:cleared(ours.id, base.slot)]
    }
}

// The conflicts since `before` are those that the rules give the item, and blame us fairly.
spec fn Report.adds_conflicts_of(self, before: Report, ours: Item, sides: Sides) -> Bool {
  @adds_conflicts(before, ours.id, clashes_with_edit(ours, sides.items, sides.sent, sides.returned))
    and every conflict in @conflicts {
      before.conflicts.has(conflict)
        or (sides.sent.find(ours.id) is some(base)
          and is_fair_to(conflict, ours, base.baseline, sides.sent.layout))
    }
}

// `item` is `ours`, with what it gains in just these fields.
spec fn has_gained(item: Item, ours: Item, theirs: Item, layout: Layout, fields: [Field]) -> Bool {
  item.id == ours.id and item.priority == ours.priority and every field: Field {
    if fields.has(field) and is_gain(layout, field, ours.value(field), theirs.value(field)) {
      item.value(field) == theirs.value(field)
    } else {
      is_same_field(item, ours, field)
    }
  }
}

// `item` is `ours`, with just these fields merged.
spec fn has_merged(
  item: Item,
  base: Seated,
  ours: Item,
  theirs: Item,
  layout: Layout,
  fields: [Field],
  winner: Side,
) -> Bool {
  item.priority == ours.priority and every field: Field {
    if fields.has(field) {
      item.value(field)
        == three_way(layout, field, base, ours.value(field), theirs.value(field), winner)
    } else {
      is_same_field(item, ours, field)
    }
  }
}

spec fn any_clash(layout: Layout, fields: [Field], base: Seated, ours: Item, theirs: Item) -> Bool {
  any field: Field {
    fields.has(field) and values_clash(layout, field, base, ours.value(field), theirs.value(field))
  }
}

spec fn all_hold_the_same(sent: Placement, returned: Placement) -> Bool {
  returned.slots.size == sent.slots.size
    and every at, slot in sent.slots { hold_the_same(sent.layout, slot, returned.slots[at]) }
}

// If a conflict says that we changed an item, it's about this one, which differs from its baseline.
spec fn is_fair_to(conflict: Conflict, ours: Item, baseline: Item, layout: Layout) -> Bool {
  match conflict {
    :both_changed(id, field, _, _) =>
      id == ours.id and is_shared(layout, field) and ours.value(field) != baseline.value(field)
    :we_changed_they_cleared(id) => id == ours.id and not have_same_values(layout, baseline, ours)
    else => true
  }
}

// Each change that was reported earlier still is.
spec fn keeps_changes(changes: [Change], earlier: [Change]) -> Bool {
  every change in earlier { changes.has(change) }
}

// Each item that was in conflict earlier still is.
spec fn keeps_conflicts(conflicts: [Conflict], earlier: [Conflict]) -> Bool {
  every id: Text {
    if reports_conflict(earlier, id) { reports_conflict(conflicts, id) }
  }
}

// The item with this id is reported if it's in conflict. If it isn't, a report that had no
// conflicts `before` still has none.
spec fn Report.adds_conflicts(self, before: Report, id: Str, is_in_conflict: Bool) -> Bool {
  keeps_conflicts(@conflicts, before.conflicts)
    and @conflicts.is_empty() == (before.conflicts.is_empty() and not is_in_conflict)
    and if is_in_conflict { reports_conflict(@conflicts, id) }
}

// Two lists of changes report the same additions and deletions.
spec fn add_and_clear_the_same(a: [Change], b: [Change]) -> Bool {
  every id: Text {
    reports_added(a, id) == reports_added(b, id)
      and reports_cleared(a, id) == reports_cleared(b, id)
  }
}

// Restates when an item is in conflict in terms of what `sides` has worked out.
proof fn clashes_by_fields(ours: Item, sides: Sides) {
  claim if sides.lists_twins() {
    clashes_with_edit(ours, sides.items, sides.sent, sides.returned)
      == match (sides.sent.find(ours.id), sides.returned.find(ours.id)) {
        (none, _) => false
        (some(base), none) => sides.conflict_if_cleared(ours, base) is not none
        (some(base), some(theirs)) =>
          any_clash(sides.sent.layout, sides.fields, base, ours, theirs.item)
      }
  }

  prove every field: Field {
    sides.fields.has(field) == is_shared(sides.sent.layout, field)
  }

  unfold clashes_with_edit(ours, sides.items, sides.sent, sides.returned)
}
