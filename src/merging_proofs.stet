// Lemmas for the claims on a whole merge. None of this runs.

part of merging

// What `reconcile` claims of the returned slots holds for the merge's placement, which has them
// too.
proof fn only_slots_matter(
  items: [Item],
  merged: [Item],
  sent: Placement,
  returned: Placement,
  placement: Placement,
  winner: Side,
) {
  require identical(returned.slots, placement.slots)
  claim have_no_clash(items, sent, returned) == have_no_clash(items, sent, placement)
  claim every ours in items {
    clashes_with_edit(ours, items, sent, returned)
        == clashes_with_edit(ours, items, sent, placement)
      and if is_missing_twin(ours.id, sent, placement) {
        clashes_with_edit(ours, items, sent, placement)
      }
  }

  claim every ours in items {
    is_to_be_deleted(ours, items, sent, returned, winner)
      == is_to_be_deleted(ours, items, sent, placement, winner)
  }

  claim every ours in items {
    every kept in merged {
      is_update_of(kept, ours, sent, returned, winner)
        == is_update_of(kept, ours, sent, placement, winner)
    }
  }

  prove every ours in items {
    is_missing_twin(ours.id, sent, returned) == is_missing_twin(ours.id, sent, placement)
  }

  prove every ours in items {
    clashes_with_edit(ours, items, sent, returned)
      == clashes_with_edit(ours, items, sent, placement)
  }
}

proof fn unedited_items_are_kept(
  items: [Item],
  merged: [Item],
  sent: Placement,
  placement: Placement,
  winner: Side,
) {
  require placement.slots.size == sent.slots.size
  require every ours in items { not placement.holds(ours.id) or has_id(merged, ours.id) }
  require every ours in items {
    every kept in merged {
      if kept.id == ours.id { is_update_of(kept, ours, sent, placement, winner) }
    }
  }

  claim every at, slot in sent.slots {
    every ours in items {
      if hold_the_same(sent.layout, slot, placement.slots[at])
          and slot is some(base)
          and base.id == ours.id {
        any kept in merged { identical(kept, ours) }
      }
    }
  }
}
