// The terms of the claims on `merge` in slots.stet, and no others. None of this runs. Each part has
// those for one group of claims, and this file has the ones that the groups share.
//
// `items` is the list before the merge, and `merged` is the list after it. `sent` has the slots as
// they went out, and `returned` has them as they came back.

import ./codes { accepts_code, can_mean, coded, is_given_kind }
import ./item { Field, Item, is_same_field }
import ./layout { Column, Layout }
import ./placement { Placement, Seated }
import ./reconcile { Change, Conflict, Side }
import ./record { MissingKey, Record, is_in_use, returned_value }

part merge_rules/reading, merge_rules/updating, merge_rules/reporting

pub spec fn has_id(items: [Item], id: Str) -> Bool {
  any item in items { item.id == id }
}

pub spec fn is_seated(slots: [Item?], id: Str) -> Bool {
  any slot in slots { slot is some(item) and item.id == id }
}

pub spec fn is_shared(layout: Layout, field: Field) -> Bool {
  field == :kind or any column in layout.columns { column.field == field }
}

pub spec fn have_same_values(layout: Layout, a: Item, b: Item) -> Bool {
  every field: Field {
    if is_shared(layout, field) { a.value(field) == b.value(field) }
  }
}

// An item of the list came back in a slot without having been sent.
pub spec fn is_promoted(item: Item, sent: Placement, returned: Placement) -> Bool {
  returned.holds(item.id) and not sent.holds(item.id)
}

// An item of strictly higher priority is promoted, into any slot.
pub spec fn is_outranked(ours: Item, items: [Item], sent: Placement, returned: Placement) -> Bool {
  any other in items {
    is_promoted(other, sent, returned) and other.priority > ours.priority
  }
}

// The item with this id was sent and is missing, and a twin of it came back.
pub spec fn is_missing_twin(id: Str, sent: Placement, returned: Placement) -> Bool {
  opaque

  claim if result { sent.holds(id) and not returned.holds(id) }

  not returned.holds(id) and any slot in sent.slots {
    slot is some(item) and item.id == id and has_twin(item, sent, returned)
  }
}

pub spec fn has_twin(item: Item, sent: Placement, returned: Placement) -> Bool {
  any slot in sent.slots {
    slot is some(other) and returned.holds(other.id) and are_twins(sent.layout, item, other)
  }
}

// Two items are sent with just the same values, and wouldn't be but for a width.
pub spec fn are_twins(layout: Layout, a: Item, b: Item) -> Bool {
  opaque

  claim if result { layout.columns.any(column => column.form?.width is not none) }

  (every column in layout.columns {
    column.sent_value(a.value(column.field)) == column.sent_value(b.value(column.field))
  }) and layout.differ_uncut(a, b)
}

spec fn overwrites_cut(layout: Layout, field: Field, base: Str, theirs: Str) -> Bool {
  opaque
  theirs != "" and any column in layout.columns {
    column.field == field and column.form is some(form) and form.cuts(base)
  }
}
