// Terms and lemmas for the claims on turning rows into items. None of this runs.

part of rows

// All that the claims on a merge say of the returned slots.
pub spec fn are_returned_slots(
  returned: [Item?],
  items: [Item],
  sent: Placement,
  record: Record,
  missing_key: MissingKey,
) -> Bool {
  returned.size == sent.slots.size
    and has_no_id_twice(returned)
    and (every at, slot in returned {
      is_returned_slot(slot, items, sent, record, at, missing_key)
    })
    and every at, slot in returned {
      if slot is some(theirs)
          and matches_missing_item(items, sent, returned, record, at, missing_key) {
        matches_id(theirs.id, items, sent, record, at, missing_key)
      }
    }
}

spec fn is_returned_slot(
  slot: Item?,
  items: [Item],
  sent: Placement,
  record: Record,
  at: Int,
  missing_key: MissingKey,
) -> Bool {
  require 0 <= at < sent.slots.size

  is_read_from(slot, sent, record, at, missing_key)
    and has_whole_values(slot, items, sent, record, at, missing_key)
    and has_due_kind(slot, items, sent, record, at, missing_key)
    and (if slot is some(item) { sent.layout.shows_something(item) })
    and if is_unedited(sent, record, at, missing_key) {
      hold_the_same(sent.layout, sent.slots[at], slot)
    }
}

spec fn are_rows(rows: [Item?], sent: Placement, record: Record, missing_key: MissingKey) -> Bool {
  rows.size == sent.slots.size and every at, row in rows {
    is_row(row, sent.layout, sent.slots[at], record, at, missing_key)
  }
}

spec fn has_ids_of(ids: Set<Text>, items: [Item], slots: [Item?]) -> Bool {
  (every item in items { ids.has(item.id) }) and every slot in slots {
    if slot is some(item) { ids.has(item.id) }
  }
}

// Each of the first `count` rows has the item that's its origin, and there are no other items.
spec fn are_known(
  known: [Item?],
  items: [Item],
  sent: Placement,
  rows: [Item?],
  found: [Origin?],
  count: Int,
) -> Bool {
  known.size == rows.size
    and found.size == rows.size
    and has_no_id_twice(known)
    and every at, slot in known {
      if slot is some(item) {
        at < count and rows[at] is not none and is_known(item, found[at], items, sent)
      } else {
        at >= count or rows[at] is none
      }
    }
}

// The item is just what its origin names, or else has a new id and no fields yet.
spec fn is_known(item: Item, origin: Origin?, items: [Item], sent: Placement) -> Bool {
  has_origin(item, origin, items, sent) and match origin {
    some(:sent(from)) => sent.slots[from] is some(base) and identical(base, item)
    some(:unsent(index)) => identical(items[index], item) and not sent.holds(item.id)
    none => item.fields.is_empty()
  }
}

// A returned item has its origin's id, or else one that's new.
spec fn has_origin(item: Item, origin: Origin?, items: [Item], sent: Placement) -> Bool {
  match origin {
    some(:sent(from)) =>
      from < sent.slots.size and sent.slots[from] is some(base) and base.id == item.id
    some(:unsent(index)) => index < items.size and items[index].id == item.id
    none => not sent.holds(item.id) and not has_id(items, item.id)
  }
}

// Each item of `known` has taken its row, and nothing else has changed.
spec fn have_taken_rows(
  slots: [Item?],
  known: [Item?],
  items: [Item],
  layout: Layout,
  rows: [Item?],
  found: [Origin?],
) -> Bool {
  slots.size == known.size
    and known.size == rows.size
    and found.size == rows.size
    and layout.slots.size == rows.size
    and every at, slot in slots {
      if known[at] is some(before) and rows[at] is some(row) {
        slot is some(item) and has_taken_row(item, before, items, layout, found[at], row, at)
      } else {
        identical(slot, known[at])
      }
    }
}

// Puts together what `returned_kind` and `take_values` say of a row.
spec fn has_taken_row(
  item: Item,
  known: Item,
  items: [Item],
  layout: Layout,
  origin: Origin?,
  row: Item,
  at: Int,
) -> Bool {
  opaque

  require 0 <= at < layout.slots.size
  claim if result { item.id == known.id }

  text = row.value(:kind)
  item.id == known.id
    and has_taken(item, known, items, layout.columns, row)
    and (if text == "" and origin is some(:sent(from)) and from == at { item.kind == known.kind })
    and every column in layout.columns {
      if column.field != :kind {
        are_alike(column, item.value(column.field), row.value(column.field))
      } else {
        text == ""
          or is_kind_for(item.kind, items, known, origin, column, layout.slots[at], text, at)
      }
    }
}

// `item` is `known`, with the whole value for each of the row's in these columns.
spec fn has_taken(item: Item, known: Item, items: [Item], columns: [Column], row: Item) -> Bool {
  every column in columns {
    column.field == :kind
      or item.value(column.field)
        == whole_of(items, known.id, known.value(column.field), column, row.value(column.field))
  }
}

// `first` is the value that the item with this id was sent with, if it was sent.
spec fn whole_of(items: [Item], id: Str, first: Str, column: Column, returned: Str) -> Str {
  opaque
  if are_alike(column, first, returned) { return first }
  ours = items.first_where(other => other.id == id) else return returned
  if are_alike(column, ours.value(column.field), returned) {
    ours.value(column.field)
  } else {
    returned
  }
}

// `kind` is the one for an item that was `before`, and came back at `at` with `text` as its kind.
spec fn is_kind_for(
  kind: Str,
  items: [Item],
  before: Item,
  origin: Origin?,
  column: Column,
  slot: Slot,
  text: Str,
  at: Int,
) -> Bool {
  is_given = is_given_kind(column.codes, text, slot, kind)
  not kind.is_blank()
    and can_mean(column.codes, text, kind)
    and if origin is none or not can_mean(column.codes, text, before.value(:kind)) {
      if origin is some(:sent(_)) and our_kind(items, before.id, column, text) is some(ours) {
        kind == ours
      } else {
        is_given
      }
    } else {
      kind == before.kind
        or (is_given
          and not (origin is some(:sent(from)) and from == at)
          and not slot.accepts(before.kind)
          and slot.accepts(kind))
    }
}

// An unedited slot is taken for the item that was sent in it, so it never needs a new id.
proof fn unedited_rows_stay(
  items: [Item],
  sent: Placement,
  record: Record,
  missing_key: MissingKey,
  rows: [Item?],
  found: [Origin?],
) {
  require are_rows(rows, sent, record, missing_key)
    and are_origins_by_form(found, items, sent, rows)
  claim every at, row in rows {
    if is_unedited(sent, record, at, missing_key) {
      (sent.slots[at] is none and row is none) or (row is not none and found[at] == :sent(at))
    }
  } by {
    unedited_row_is_echo(sent, record, missing_key, rows, at)
  }
}

proof fn unedited_row_is_echo(
  sent: Placement,
  record: Record,
  missing_key: MissingKey,
  rows: [Item?],
  at: Int,
) {
  require rows.size == sent.slots.size
    and 0 <= at < rows.size
    and is_row(rows[at], sent.layout, sent.slots[at], record, at, missing_key)
  claim if is_unedited(sent, record, at, missing_key) {
    (sent.slots[at] is none and rows[at] is none) or is_echo_by_form(sent, rows, at)
  }

  prove every column in sent.layout.columns { has_no_blank(column.codes) }

  if is_unedited(sent, record, at, missing_key) {
    prove every column in sent.layout.columns {
      (returned_value(record, column, at, sent.slots[at], missing_key) != "")
        == (sent.slots[at] is some(item) and column.form_of(item.value(column.field)) != "")
    }
  }
}

// Restates what the steps of `returned_slots` say of rows in terms of the record.
proof fn rows_are_read(
  items: [Item],
  sent: Placement,
  record: Record,
  missing_key: MissingKey,
  rows: [Item?],
  found: [Origin?],
  known: [Item?],
  returned: [Item?],
) {
  require items.all_distinct(item => item.id)
  require are_rows(rows, sent, record, missing_key)
    and are_origins_by_form(found, items, sent, rows)
  require are_known(known, items, sent, rows, found, rows.size)
  require have_taken_rows(returned, known, items, sent.layout, rows, found)
  claim are_returned_slots(returned, items, sent, record, missing_key)

  unedited_rows_stay(items, sent, record, missing_key, rows, found)
  prove every at, slot in returned {
    is_returned_slot(slot, items, sent, record, at, missing_key)
  } by {
    if slot is some(item) and known[at] is some(before) and rows[at] is some(row) {
      row_is_read(items, sent, record, missing_key, at, found[at], before, row, item)
    }
  }

  prove every at, slot in returned {
    if slot is some(theirs)
        and matches_missing_item(items, sent, returned, record, at, missing_key) {
      matches_id(theirs.id, items, sent, record, at, missing_key)
    }
  } by {
    exact_match_is_taken(items, sent, record, missing_key, rows, found, returned, at)
  }
}

// The same, for one row that's in use.
proof fn row_is_read(
  items: [Item],
  sent: Placement,
  record: Record,
  missing_key: MissingKey,
  at: Int,
  origin: Origin?,
  known: Item,
  row: Item,
  item: Item,
) {
  require 0 <= at < sent.slots.size
    and is_row(row, sent.layout, sent.slots[at], record, at, missing_key)
  require items.all_distinct(ours => ours.id) and is_known(known, origin, items, sent)
  require has_taken_row(item, known, items, sent.layout, origin, row, at)
  require if is_unedited(sent, record, at, missing_key) { origin == :sent(at) }
  claim is_returned_slot(item, items, sent, record, at, missing_key)

  unfold has_taken_row(item, known, items, sent.layout, origin, row, at)
  row_is_taken(sent.layout, row, item)
  prove sent.layout.shows_something(row)
  prove sent.layout.shows_something(item)
  whole_values_are_taken(items, sent, record, missing_key, at, origin, known, row, item)
  due_kind_is_taken(items, sent, record, missing_key, at, origin, known, row, item)
}

// An item that has taken a row's kind and values is alike to that row.
proof fn row_is_taken(layout: Layout, row: Item, item: Item) {
  require every column in layout.columns {
    if column.field != :kind {
      are_alike(column, item.value(column.field), row.value(column.field))
    } else {
      row.value(:kind) == ""
        or (not item.kind.is_blank() and can_mean(column.codes, row.value(:kind), item.kind))
    }
  }

  claim every column in layout.columns { has_value(item, column, row.value(column.field)) }
  claim if layout.shows_something(row) { layout.shows_something(item) }
}

// Restates what `returned_kind` says of a row in terms of the record and what was sent.
proof fn due_kind_is_taken(
  items: [Item],
  sent: Placement,
  record: Record,
  missing_key: MissingKey,
  at: Int,
  origin: Origin?,
  before: Item,
  row: Item,
  item: Item,
) {
  require 0 <= at < sent.slots.size
    and is_row(row, sent.layout, sent.slots[at], record, at, missing_key)
  require item.id == before.id and is_known(before, origin, items, sent)
  require every column in sent.layout.columns {
    if column.field == :kind and row.value(:kind) != "" {
      is_kind_for(
        item.kind,
        items,
        before,
        origin,
        column,
        sent.layout.slots[at],
        row.value(:kind),
        at,
      )
    }
  }

  claim has_due_kind(item, items, sent, record, at, missing_key)
}

// Restates what `take_values` says of a row in terms of the record, the list and what was sent.
proof fn whole_values_are_taken(
  items: [Item],
  sent: Placement,
  record: Record,
  missing_key: MissingKey,
  at: Int,
  origin: Origin?,
  known: Item,
  row: Item,
  item: Item,
) {
  require 0 <= at < sent.slots.size
    and is_row(row, sent.layout, sent.slots[at], record, at, missing_key)
  require items.all_distinct(ours => ours.id)
  require item.id == known.id and has_taken(item, known, items, sent.layout.columns, row)
  require is_known(known, origin, items, sent)
  claim has_whole_values(item, items, sent, record, at, missing_key)
  claim if origin == :sent(at) and is_unedited(sent, record, at, missing_key) {
    sent.slots[at] is some(base) and every column in sent.layout.columns {
      column.field == :kind or item.value(column.field) == base.value(column.field)
    }
  }

  prove every column in sent.layout.columns {
    column.field == :kind or is_whole_value(item, items, sent, column, row.value(column.field))
  } by {
    unfold whole_of(items, known.id, known.value(column.field), column, row.value(column.field))
  }
}

// Restates what `origins` says of rows and origins in terms of the record and ids.
proof fn exact_match_is_taken(
  items: [Item],
  sent: Placement,
  record: Record,
  missing_key: MissingKey,
  rows: [Item?],
  found: [Origin?],
  returned: [Item?],
  at: Int,
) {
  require rows.size == sent.slots.size and found.size == rows.size and returned.size == rows.size
  require 0 <= at < rows.size
    and is_row(rows[at], sent.layout, sent.slots[at], record, at, missing_key)
  require items.all_distinct(item => item.id) and prefers_exact_by_form(found, items, sent, rows)
  require every index, slot in returned {
    if slot is some(item) {
      rows[index] is not none and has_origin(item, found[index], items, sent)
    } else {
      found[index] is none
    }
  }

  claim if returned[at] is some(theirs)
      and matches_missing_item(items, sent, returned, record, at, missing_key) {
    matches_id(theirs.id, items, sent, record, at, missing_key)
  }

  if returned[at] is some(theirs) and rows[at] is some(row) {
    prove every item: Item {
      is_exact_match_by_form(sent.layout, item, row) == matches(item, sent, record, at, missing_key)
    }

    if not is_origin_match_by_form(found[at], items, sent, rows, at) {
      prove every from, slot in sent.slots {
        if slot is some(base) and is_sent_match_by_form(items, sent, rows, from, at) {
          is_seated(returned, base.id)
        }
      }

      prove every index, ours in items {
        if is_unsent_match_by_form(items, sent, rows, index, at) { is_seated(returned, ours.id) }
      }

      prove every index, ours in items {
        if sent.holds(ours.id)
            and matches(ours, sent, record, at, missing_key)
            and (not slot_rules_out_kind(sent.layout, at, ours, row)
              or sent.slots[at]?.id == ours.id) {
          is_seated(returned, ours.id)
        }
      }
    }
  }
}
