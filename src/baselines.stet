// Remembers the values that the partner left out of an item when it typed it in.

import ./item { Field, Item, differ }
import ./layout { Layout }
import ./merge_rules { clashes_with_edit, has_id, is_seated, is_shared, is_update_of, looks_edited }
import ./placement { Placement, Seated, has_no_id_twice }
import ./reconcile { Side }

// Returns the baselines for a merge's placement. `merged` is the list after that merge.
pub fn next_baselines(merged: [Item], sent: Placement, returned: [Item?]) -> List<Item> {
  claim if has_no_id_twice(returned) and merged.all_distinct(item => item.id) {
    are_next_baselines(result, merged, sent, returned)
  }

  fields = sent.layout.shared_fields()
  var baselines = List<Item>()
  for done, slot in returned {
    invariant every baseline in baselines { is_seated(returned[..done], baseline.id) }
    invariant if has_no_id_twice(returned) and merged.all_distinct(item => item.id) {
      are_next_baselines(baselines, merged, sent, returned[..done])
    }

    theirs = slot else continue
    before = sent.find(theirs.id)
    if before is some(base) and not differ(base.item, base.baseline, fields) { continue }

    kept = merged.first_where(item => item.id == theirs.id) else continue
    baseline = next_baseline(before, kept, theirs, fields)
    if differ(theirs, baseline, fields) { baselines.push(baseline) }
  }

  baselines
}

// A value that was left out is remembered until the partner gives one, or the two sides agree.
fn next_baseline(before: Seated?, kept: Item, theirs: Item, fields: [Field]) -> Item {
  claim result.id == theirs.id
  claim every field in fields {
    result.value(field) == next_value(before, kept, theirs, field)
  }

  var baseline = theirs
  for done, field in fields {
    invariant every other: Field {
      baseline.value(other)
        == if fields[..done].has(other) {
          next_value(before, kept, theirs, other)
        } else {
          theirs.value(other)
        }
    }

    if kept.value(field) == theirs.value(field) { continue }
    if before is some(base) {
      if theirs.value(field) == base.item.value(field) {
        baseline.set(field, base.baseline.value(field))
      }
    } else {
      baseline.set(field, kept.value(field))
    }
  }

  baseline
}

pub spec fn are_next_baselines(
  baselines: [Item],
  merged: [Item],
  sent: Placement,
  returned: [Item?],
) -> Bool {
  every slot in returned {
    every kept in merged {
      if slot is some(theirs) and theirs.id == kept.id {
        is_next_baseline(
          baselines.first_where(item => item.id == kept.id) else theirs,
          sent.find(kept.id),
          kept,
          theirs,
          sent.layout,
        )
      }
    }
  }
}

spec fn is_next_baseline(
  baseline: Item,
  before: Seated?,
  kept: Item,
  theirs: Item,
  layout: Layout,
) -> Bool {
  every field: Field {
    if is_shared(layout, field) {
      baseline.value(field) == next_value(before, kept, theirs, field)
    }
  }
}

spec fn next_value(before: Seated?, kept: Item, theirs: Item, field: Field) -> Str {
  base = before else return kept.value(field)
  if theirs.value(field) == base.item.value(field) and theirs.value(field) != kept.value(field) {
    base.baseline.value(field)
  } else {
    theirs.value(field)
  }
}

// With these baselines, a merge only makes a value look edited by keeping our side of a conflict.
pub proof fn only_conflicts_look_edited(
  items: [Item],
  merged: [Item],
  sent: Placement,
  placement: Placement,
  winner: Side,
) {
  require identical(placement.layout, sent.layout)
  require are_next_baselines(placement.baselines, merged, sent, placement.slots)
  require every kept in merged {
    has_id(items, kept.id)
      or any slot in placement.slots { slot is some(theirs) and identical(theirs, kept) }
  }

  require every ours in items {
    every kept in merged {
      if kept.id == ours.id { is_update_of(kept, ours, sent, placement, winner) }
    }
  }

  claim every kept in merged {
    every field: Field {
      if looks_edited(kept, field, placement) {
        any ours in items {
          ours.id == kept.id
            and (looks_edited(ours, field, sent)
              or (winner == :ours and clashes_with_edit(ours, items, sent, placement)))
        }
      }
    }
  } by {
    if looks_edited(kept, field, placement) and placement.find(kept.id) is some(theirs) {
      prove kept.value(field) != next_value(sent.find(kept.id), kept, theirs.item, field)
    }
  }
}
