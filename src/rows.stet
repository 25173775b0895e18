// Turns the rows of a returned record into items. A row is what one returned slot holds.

import ./by_form {
  are_origins_by_form, is_echo_by_form, is_exact_match_by_form, is_origin_match_by_form,
  is_sent_match_by_form, is_unsent_match_by_form, item_in_form, prefers_exact_by_form,
}
import ./codes {
  KindCode, accepted_kind, can_mean, given_kind, has_no_blank, is_given_kind, stands_for,
}
import ./compare { is_exact_match, slot_rules_out_kind }
import ./item { DuplicateId, Item, distinct_ids, unless_blank }
import ./layout { Column, Layout, Slot }
import ./merge_rules {
  are_alike, has_due_kind, has_id, has_value, has_whole_values, hold_the_same, is_all_unedited,
  is_read_from, is_seated, is_unedited, is_whole_value, matches, matches_id, matches_missing_item,
  our_kind,
}
import ./merging { MergeOptions }
import ./placement { Placement, has_no_id_twice }
import ./recognize { Origin, are_valid, origins }
import ./record { MissingKey, Record, is_row, returned_value, unflatten }

part rows_proofs

// Returns the item in each slot of the record, as the partner has it, but with our whole value
// wherever the partner's is alike.
pub fn returned_slots<E>(
  items: [Item],
  sent: Placement,
  record: Record,
  new_id: fn() -> Text fails E,
  options: MergeOptions,
) -> List<Item?> fails DuplicateId | E {
  spec are_distinct = items.all_distinct(item => item.id)

  claim if succeeds {
    are_distinct and are_returned_slots(result, items, sent, record, options.missing_key)
  }

  claim if are_distinct and is_all_unedited(sent, record, options.missing_key) { succeeds }

  used_ids = ids_in_use(items, sent)
  rows = unflatten(sent.layout, sent.slots, record, options.missing_key)
  found = origins(items, sent, rows, options.overwrite)
  proof unedited_rows_stay(items, sent, record, options.missing_key, rows, found)

  var slots = known_items(items, sent, rows, found, used_ids, new_id, options)
  spec known = slots
  take_rows(edit slots, items, sent.layout, rows, found)
  proof rows_are_read(items, sent, record, options.missing_key, rows, found, known, slots)
  slots
}

// The placement may still hold an item that we've deleted, so a new item can't have its id either.
fn ids_in_use(items: [Item], sent: Placement) -> Set<Text> fails DuplicateId {
  claim succeeds == items.all_distinct(item => item.id)
  claim if succeeds { has_ids_of(result, items, sent.slots) }

  var ids = distinct_ids(items)
  for slot in sent.slots {
    if slot is some(item) { ids.add(item.id) }
  }

  ids
}

// Returns the item that each row is taken for, as it was before the partner's edits. A row with no
// origin gets a new one.
fn known_items<E>(
  items: [Item],
  sent: Placement,
  rows: [Item?],
  found: [Origin?],
  take used_ids: Set<Text>,
  new_id: fn() -> Text fails E,
  options: MergeOptions,
) -> List<Item?> fails DuplicateId | E {
  spec are_consistent = items.all_distinct(item => item.id)
    and are_valid(found, items, sent)
    and has_ids_of(old used_ids, items, sent.slots)

  require found.size == rows.size
  claim if succeeds { result.size == rows.size }
  claim if succeeds and are_consistent { are_known(result, items, sent, rows, found, rows.size) }
  claim if every at, row in rows { row is none or found[at] is not none } { succeeds }

  var known = List<Item?>.filled(rows.size, none)
  for at, origin in found {
    invariant known.size == rows.size
    invariant if are_consistent {
      are_known(known, items, sent, rows, found, at)
        and has_ids_of(used_ids, items, sent.slots)
        and has_ids_of(used_ids, items, known)
    }

    if rows[at] is none { continue }
    item: Item = match origin {
      some(:sent(from)) => sent.slots[from] else panic("a row never comes from an empty slot")
      some(:unsent(index)) => items[index]
      none => Item { id: new_id(), kind: options.new_kind, priority: options.new_priority }
    }

    if origin is none and not used_ids.add(item.id) { fail DuplicateId { id: item.id } }
    known[at] = item
  }

  known
}

// Gives the item in each slot the kind and the values of its row.
fn take_rows(edit slots: [Item?], items: [Item], layout: Layout, rows: [Item?], found: [Origin?]) {
  require slots.size == rows.size and found.size == rows.size and layout.slots.size == rows.size
  claim have_taken_rows(slots, old slots, items, layout, rows, found)

  for at, origin in found {
    row = rows[at] else continue
    if edit slots[at] is some(item) { take_row(edit item, items, layout, origin, row, at) }
  }
}

fn take_row(edit item: Item, items: [Item], layout: Layout, origin: Origin?, row: Item, at: Size) {
  require at < layout.slots.size
  claim has_taken_row(item, old item, items, layout, origin, row, at)

  item.kind = returned_kind(items, layout, item, origin, row, at)
  take_values(edit item, items, layout, row)
}

// A blank only means that the partner didn't give a kind, and the code that the item already has
// doesn't give it another. Either way, the kind can only change if the item is added, moved or
// promoted to a slot that doesn't accept it.
fn returned_kind(
  items: [Item],
  layout: Layout,
  item: Item,
  origin: Origin?,
  row: Item,
  at: Size,
) -> Text {
  claim if row.value(:kind) == "" and origin == :sent(at) { result == item.kind }
  claim every column in layout.columns {
    if column.field == :kind and row.value(:kind) != "" {
      is_kind_for(result, items, item, origin, column, layout.slots[at], row.value(:kind), at)
    }
  }

  codes = layout.codes()
  slot = layout.slots[at]
  text = row.value(:kind)
  if text != "" and (origin is none or not stands_for(codes, text, item.value(:kind))) {
    // The partner can't tell the kinds with one code apart, so it agrees with any that we've
    // chosen.
    if origin is some(:sent(_))
        and items.first_where(other => other.id == item.id) is some(ours)
        and stands_for(codes, text, ours.value(:kind)) {
      return ours.kind
    }

    return given_kind(codes, text, slot)
  }

  if origin == :sent(at) or slot.accepts(item.kind) { return item.kind }
  if origin is not none and not move_sets_kind(items, layout, item, row, at) { return item.kind }
  reserved_kind(codes, text, slot) else item.kind
}

// A slot's kind is only a guess, so it mustn't undo our change to another kind that fits there, or
// be the edit that brings back an item which we've deleted.
fn move_sets_kind(items: [Item], layout: Layout, moved: Item, row: Item, to: Size) -> Bool {
  ours = items.first_where(item => item.id == moved.id)
    else return not is_exact_match(layout, item_in_form(layout, moved), item_in_form(layout, row))
  not layout.slots[to].accepts(ours.kind)
}

// Putting a number in the fax slot says that it's a fax number, unless its code says otherwise.
fn reserved_kind(codes: [KindCode], text: Str, slot: Slot) -> Str? {
  if text != "" { return accepted_kind(codes, text, slot) }
  :reserved(kinds) = slot else return none
  try kinds.first()
}

// Takes every value but the kind.
fn take_values(edit item: Item, items: [Item], layout: Layout, row: Item) {
  claim item.id == old item.id and has_taken(item, old item, items, layout.columns, row)
  claim item.kind == old item.kind
  claim every column in layout.columns {
    column.field == :kind or are_alike(column, item.value(column.field), row.value(column.field))
  }

  for done, column in layout.columns {
    invariant item.id == old item.id and item.kind == old item.kind
    invariant has_taken(item, old item, items, layout.columns[..done], row)
    invariant every later in layout.columns[done..] {
      item.value(later.field) == (old item).value(later.field)
    }

    invariant every earlier in layout.columns[..done] {
      earlier.field == :kind
        or are_alike(earlier, item.value(earlier.field), row.value(earlier.field))
    }

    value = row.value(column.field)
    if column.form is not none {
      item.set(column.field, whole_value(items, item, column, value))
    } else if column.field != :kind {
      item.set(column.field, value)
    }
  }
}

// A returned value stands for the one of ours that it's alike to: the one that the item was sent
// with, or else the list's. From here on, values are compared exactly.
fn whole_value(items: [Item], item: Item, column: Column, returned: Str) -> Text {
  claim result == whole_of(items, item.id, item.value(column.field), column, returned)
  claim are_alike(column, result, returned)
    and (result == returned or result == unless_blank(result))

  if column.are_alike(item.value(column.field), returned) { return item.value(column.field) }
  ours = items.first_where(other => other.id == item.id) else return returned
  if column.are_alike(ours.value(column.field), returned) {
    ours.value(column.field)
  } else {
    returned
  }
}
