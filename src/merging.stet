// Runs a merge, which brings a returned record's edits into the full list.

import ./baselines { next_baselines, only_conflicts_look_edited }
import ./item { DuplicateId, Item }
import ./merge_rules {
  clashes_with_edit, has_id, have_no_clash, hold_the_same, is_missing_twin, is_to_be_deleted,
  is_update_of,
}
import ./placement { Placement }
import ./recognize { Overwrite }
import ./reconcile { Change, Conflict, Side, reconcile }
import ./record { MissingKey, Record }
import ./rows { returned_slots }

part merging_proofs

pub data MergeOptions {
  // The side that wins a conflict. With none, a conflict makes the merge fail.
  winner: Side? = none,
  missing_key: MissingKey = :unchanged,
  overwrite: Overwrite = :same_item,
  // An added item's kind, if neither the record nor a reserved slot gives one.
  new_kind: Text = "",
  new_priority: Int = 0,
}

pub data Merged {
  // The full list, in its old order, with added items at its end.
  items: List<Item>,
  // What the partner holds now. It replaces the placement that was sent.
  placement: Placement,
  changes: List<Change>,
  // The conflicts that the options' winner settled.
  conflicts: List<Conflict>,
}

pub data Conflicted { conflicts: List<Conflict> }

// This leaves out the values, which may be personal.
Conflicted is Shown {
  fn text(self) -> Text {
    "the record has {@conflicts.size.with_noun("conflict", "conflicts")} with changes to the list"
  }
}

pub fn merge<E>(
  items: [Item],
  sent: Placement,
  record: Record,
  new_id: fn() -> Text fails E,
  options: MergeOptions = MergeOptions {},
) -> Merged fails DuplicateId | Conflicted | E {
  returned = returned_slots(items, sent, record, new_id, options)

  // `reconcile` looks the returned items up in a placement. This one only has their slots, since
  // its overflow and baselines would depend on the merged list.
  theirs = Placement.of_slots(sent.layout, returned, [])
  winner = options.winner else :ours
  outcome = reconcile(items, sent, theirs, winner)
  if options.winner is none and not outcome.conflicts.is_empty() {
    fail Conflicted { conflicts: outcome.conflicts }
  }

  // With that list known, the same slots make the placement that the caller keeps.
  baselines = next_baselines(outcome.items, sent, returned)
  placement = Placement.of_slots(sent.layout, returned, outcome.items, baselines)
  proof only_slots_matter(items, outcome.items, sent, theirs, placement, winner)
  proof only_conflicts_look_edited(items, outcome.items, sent, placement, winner)
  proof unedited_items_are_kept(items, outcome.items, sent, placement, winner)
  Merged { items: outcome.items, placement, changes: outcome.changes, conflicts: outcome.conflicts }
}
