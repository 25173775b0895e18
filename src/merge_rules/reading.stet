// The terms for what a merge reads from the record.

part of merge_rules

// `slot` has an item just if the record's slot at `at` is in use, and that one item's values are
// alike to all of the slot's. A blank kind only means that the partner didn't give one.
pub spec fn is_read_from(
  slot: Item?,
  sent: Placement,
  record: Record,
  at: Int,
  missing_key: MissingKey,
) -> Bool {
  require 0 <= at < sent.slots.size

  (slot is not none) == is_in_use(sent.layout, sent.slots[at], record, at, missing_key)
    and every column in sent.layout.columns {
      if slot is some(item) {
        has_value(item, column, returned_value(record, column, at, sent.slots[at], missing_key))
      }
    }
}

pub spec fn has_value(item: Item, column: Column, value: Str) -> Bool {
  is_returned_as(column, item.value(column.field), value) or (column.field == :kind and value == "")
}

// A returned value is alike to ours. Where there's a table, that includes our kind's code.
pub spec fn is_returned_as(column: Column, ours: Str, returned: Str) -> Bool {
  can_mean(column.codes, column.form_of(returned), column.form_of(ours))
}

// For each returned value, `slot` has the one that was sent if that's alike, or else the list's if
// that is, or else just what was returned.
pub spec fn has_whole_values(
  slot: Item?,
  items: [Item],
  sent: Placement,
  record: Record,
  at: Int,
  missing_key: MissingKey,
) -> Bool {
  opaque

  require 0 <= at < sent.slots.size

  theirs = slot else return true
  every column in sent.layout.columns {
    column.field == :kind
      or is_whole_value(
        theirs,
        items,
        sent,
        column,
        returned_value(record, column, at, sent.slots[at], missing_key),
      )
  }
}

pub spec fn is_whole_value(
  theirs: Item,
  items: [Item],
  sent: Placement,
  column: Column,
  returned: Str,
) -> Bool {
  field = column.field
  if sent.find(theirs.id) is some(base) and are_alike(column, base.item.value(field), returned) {
    theirs.value(field) == base.item.value(field)
  } else if items.first_where(item => item.id == theirs.id) is some(ours)
      and are_alike(column, ours.value(field), returned) {
    theirs.value(field) == ours.value(field)
  } else {
    theirs.value(field) == returned
  }
}

// In a column with no form, alike values are equal.
pub spec fn are_alike(column: Column, a: Str, b: Str) -> Bool {
  column.form_of(a) == column.form_of(b)
}

// If the record gives a kind or a code at `at`, the item there has the kind that it's due.
pub spec fn has_due_kind(
  slot: Item?,
  items: [Item],
  sent: Placement,
  record: Record,
  at: Int,
  missing_key: MissingKey,
) -> Bool {
  opaque

  require 0 <= at < sent.slots.size

  theirs = slot else return true
  every column in sent.layout.columns {
    text = returned_value(record, column, at, sent.slots[at], missing_key)
    column.field != :kind or text == "" or is_due_kind(theirs, items, sent, column, at, text)
  }
}

// An item that comes back with the code that it was sent with keeps its kind, unless it's moved to
// a slot that only accepts another with that code. One that comes back with the code of the kind
// that we've since given it has that kind. This says nothing of an item that's promoted.
pub spec fn is_due_kind(
  theirs: Item,
  items: [Item],
  sent: Placement,
  column: Column,
  at: Int,
  text: Str,
) -> Bool {
  require 0 <= at < sent.slots.size

  rule = sent.layout.slots[at]
  is_given = is_given_kind(column.codes, text, rule, theirs.kind)
  base = sent.find(theirs.id) else return is_given or has_id(items, theirs.id)
  if not can_mean(column.codes, text, base.item.value(:kind)) {
    return if our_kind(items, theirs.id, column, text) is some(kind) {
      theirs.kind == kind
    } else {
      is_given
    }
  }

  theirs.kind == base.item.kind
    or (is_given
      and base.slot != at + 1
      and not rule.accepts(base.item.kind)
      and rule.accepts(theirs.kind))
}

// The kind that the item with this id has in the list, if the text can mean it.
pub spec fn our_kind(items: [Item], id: Str, column: Column, text: Str) -> Str? {
  ours = try items.first_where(item => item.id == id)
  if can_mean(column.codes, text, ours.value(:kind)) { ours.kind } else { none }
}

// The record's slot at `at` exactly matches an item that no returned slot holds. That's either an
// item as it was sent, or one as it's in the list, whose kind doesn't rule the slot out.
pub spec fn matches_missing_item(
  items: [Item],
  sent: Placement,
  returned: [Item?],
  record: Record,
  at: Int,
  missing_key: MissingKey,
) -> Bool {
  require 0 <= at < sent.slots.size

  // A code that the slot has a kind for says no more than the slot does.
  overrides_slot = any column in sent.layout.columns {
    text = returned_value(record, column, at, sent.slots[at], missing_key)
    column.field == :kind
      and text != ""
      and not accepts_code(column.codes, text, sent.layout.slots[at])
  }

  (any slot in sent.slots {
    slot is some(base)
      and not is_seated(returned, base.id)
      and matches(base, sent, record, at, missing_key)
  })
    or any ours in items {
      not is_seated(returned, ours.id)
        and matches(ours, sent, record, at, missing_key)
        and (overrides_slot
          or sent.layout.slots[at].accepts(ours.kind)
          or sent.slots[at]?.id == ours.id)
    }
}

// The record's slot at `at` exactly matches the item with this id, as it was sent or as it's in the
// list.
pub spec fn matches_id(
  id: Str,
  items: [Item],
  sent: Placement,
  record: Record,
  at: Int,
  missing_key: MissingKey,
) -> Bool {
  require 0 <= at < sent.slots.size

  (any slot in sent.slots {
    slot is some(base) and base.id == id and matches(base, sent, record, at, missing_key)
  })
    or any ours in items {
      ours.id == id and matches(ours, sent, record, at, missing_key)
    }
}

pub spec fn matches(
  item: Item,
  sent: Placement,
  record: Record,
  at: Int,
  missing_key: MissingKey,
) -> Bool {
  require 0 <= at < sent.slots.size

  every column in sent.layout.columns {
    has_value(item, column, returned_value(record, column, at, sent.slots[at], missing_key))
  }
}

pub spec fn is_all_unedited(sent: Placement, record: Record, missing_key: MissingKey) -> Bool {
  every at in 0..sent.slots.size { is_unedited(sent, record, at, missing_key) }
}

// Every value of the slot at `at` came back alike to the one that was sent.
pub spec fn is_unedited(sent: Placement, record: Record, at: Int, missing_key: MissingKey) -> Bool {
  require 0 <= at < sent.slots.size

  every column in sent.layout.columns {
    is_returned_as(
      column,
      if sent.slots[at] is some(item) { item.value(column.field) } else { "" },
      returned_value(record, column, at, sent.slots[at], missing_key),
    )
  }
}

// Two slots are both empty, or hold one item whose shared fields have the same values.
pub spec fn hold_the_same(layout: Layout, first: Item?, second: Item?) -> Bool {
  (first is none and second is none)
    or (first is some(a) and second is some(b) and a.id == b.id and have_same_values(layout, a, b))
}
