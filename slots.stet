// Maps a list onto a partner's numbered fields, such as phone1 to phone3.

pub module

import ./src/codes
import ./src/form as forms
import ./src/item as item_module
import ./src/layout as layouts
import ./src/merge_rules as rules
import ./src/merging
import ./src/placement as placements
import ./src/recognize
import ./src/reconcile
import ./src/record as records

pub type Item = item_module.Item
pub type Field = item_module.Field
pub type DuplicateId = item_module.DuplicateId

pub type Layout = layouts.Layout
pub type LayoutError = layouts.LayoutError
pub type Slot = layouts.Slot
pub type Column = layouts.Column
pub type Role = layouts.Role
pub type Form = forms.Form
pub type LetterCase = forms.LetterCase
pub type KindCode = codes.KindCode

pub type Placement = placements.Placement
pub type Record = records.Record

pub type MergeOptions = merging.MergeOptions
pub type MissingKey = records.MissingKey
pub type Overwrite = recognize.Overwrite
pub type Side = reconcile.Side
pub type Merged = merging.Merged
pub type Change = reconcile.Change
pub type Conflict = reconcile.Conflict
pub type Conflicted = merging.Conflicted

// Makes a column's keys. `numbered("phone#", 2)` is ["phone1", "phone2"].
pub fn numbered(pattern: Str, count: Size) -> List<Text> { layouts.numbered(pattern, count) }

// Decides which items go in which slots. Pass none as `previous` only for a list's first placement.
pub fn place(layout: Layout, items: [Item], previous: Placement?) -> Placement fails DuplicateId {
  claim same as placements.place

  placements.place(layout, items, previous)
}

// Updates the full list with the partner's edits. `items` is the list as it is now, and `sent` is
// the placement whose record the partner edited. `new_id` is called once for each new item in the
// record, even if the merge is then refused.
pub fn merge<E>(
  items: [Item],
  sent: Placement,
  record: Record,
  new_id: fn() -> Text fails E,
  options: MergeOptions = MergeOptions {},
) -> Merged fails DuplicateId | Conflicted | E {
  // With no winner, a merge only succeeds if it has no conflict, so either side would do here.
  spec winner = options.winner else Side.ours

  // Reading the record. The terms for these claims are in src/merge_rules/reading.stet.

  // A returned slot's values all go to one item.
  claim if succeeds {
    identical(result.placement.layout, sent.layout) and every at, slot in result.placement.slots {
      rules.is_read_from(slot, sent, record, at, options.missing_key)
    }
  }

  // A returned value stands for our whole value if it's alike, and is otherwise taken as it is.
  claim if succeeds {
    every at, slot in result.placement.slots {
      rules.has_whole_values(slot, items, sent, record, at, options.missing_key)
    }
  }

  // A code that's new to an item gives it the table's first kind that fits the slot.
  claim if succeeds {
    every at, slot in result.placement.slots {
      rules.has_due_kind(slot, items, sent, record, at, options.missing_key)
    }
  }

  // A slot that exactly matches an item is never taken for one that it doesn't match, unless that
  // item turned up elsewhere or its kind rules the slot out.
  claim if succeeds {
    every at, slot in result.placement.slots {
      if slot is some(theirs)
          and rules.matches_missing_item(
            items, sent, result.placement.slots, record, at, options.missing_key,
          ) {
        rules.matches_id(theirs.id, items, sent, record, at, options.missing_key)
      }
    }
  }

  // Whatever the partner did elsewhere, an unedited slot's item stays there, exactly as it is now.
  claim if succeeds {
    every at, slot in sent.slots {
      if rules.is_unedited(sent, record, at, options.missing_key) {
        rules.hold_the_same(sent.layout, slot, result.placement.slots[at]) and every ours in items {
          if slot is some(base) and base.id == ours.id {
            any kept in result.items { identical(kept, ours) }
          }
        }
      }
    }
  }

  // A record that comes back alike to what was sent is accepted, and changes nothing.
  claim if items.all_distinct(item => item.id)
      and rules.is_all_unedited(sent, record, options.missing_key) {
    succeeds
      and identical(result.items, items)
      and result.changes.is_empty()
      and result.conflicts.is_empty()
  }

  // Updating the list. The terms for these claims are in src/merge_rules/updating.stet.

  // No id is repeated, and the overflow is just the items that have no slot.
  claim if succeeds { result.items.all_distinct(kept => kept.id) }
  claim if succeeds { result.placement.overflow_is_rest_of(result.items) }

  // These say which items are deleted, which are added, and what happens to the rest.
  claim if succeeds {
    every ours in items {
      rules.has_id(result.items, ours.id)
        != rules.is_to_be_deleted(ours, items, sent, result.placement, winner)
    }
  }

  claim if succeeds {
    every slot in result.placement.slots {
      rules.is_listed_if_due(slot, items, result.items, sent, winner)
    }
  }

  claim if succeeds {
    every ours in items {
      every kept in result.items {
        if kept.id == ours.id {
          rules.is_update_of(kept, ours, sent, result.placement, winner)
        }
      }
    }
  }

  // A promotion never costs a lower priority its place in the list, unless the caller lets the
  // partner win and is told which item was in conflict.
  claim if succeeds {
    every lower in items {
      every higher in items {
        if rules.is_promoted(higher, sent, result.placement) and higher.priority > lower.priority {
          rules.has_id(result.items, lower.id)
            or (options.winner == :theirs and rules.reports_conflict(result.conflicts, lower.id))
        }
      }
    }
  }

  // Nor does a width cost an item its place, by hiding which of two the partner removed.
  claim if succeeds {
    every ours in items {
      if rules.is_missing_twin(ours.id, sent, result.placement) {
        rules.has_id(result.items, ours.id)
          or (options.winner == :theirs and rules.reports_conflict(result.conflicts, ours.id))
      }
    }
  }

  // The part of a value that the partner never saw isn't overwritten, unless the caller lets the
  // partner win and is told which item was in conflict.
  claim if succeeds {
    every ours in items {
      every kept in result.items {
        if kept.id == ours.id {
          rules.loses_no_cut_value_silently(kept, ours, sent, winner, result.conflicts)
        }
      }
    }
  }

  // Reporting. The terms for these claims are in src/merge_rules/reporting.stet.

  // No item comes or goes without being reported.
  claim if succeeds {
    every item in items { rules.is_kept_or_cleared(item, result.items, result.changes) }
  }

  claim if succeeds {
    every kept in result.items {
      rules.is_old_or_added(kept, items, result.placement, result.changes)
    }
  }

  // Whatever an item that wasn't sent gains is reported.
  claim if succeeds {
    every ours in items {
      every kept in result.items {
        if kept.id == ours.id and not sent.holds(ours.id) {
          rules.reports_edits(result.changes, kept, ours)
        }
      }
    }
  }

  // No edit gives way unless the caller picked a winner, and is told that there was a conflict.
  claim if succeeds {
    result.conflicts.is_empty() == rules.have_no_clash(items, sent, result.placement)
      and (result.conflicts.is_empty() or options.winner is not none)
  }

  // We're only said to have changed what looks edited. Nothing does after `place`, and a merge only
  // makes it so by keeping our side of a conflict.
  claim if succeeds { rules.blame_only_edits(result.conflicts, items, sent) }
  claim if fails Conflicted { conflicts } { rules.blame_only_edits(conflicts, items, sent) }
  claim if succeeds {
    every kept in result.items {
      every field: Field {
        if rules.looks_edited(kept, field, result.placement) {
          items.any(ours => ours.id == kept.id and rules.looks_edited(ours, field, sent))
            or (options.winner == :ours and rules.reports_conflict(result.conflicts, kept.id))
        }
      }
    }
  }

  merging.merge(items, sent, record, new_id, options)
}
