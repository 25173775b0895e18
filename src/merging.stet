// Brings a returned record's edits into the full list.

import ./baselines { next_baselines, only_conflicts_look_edited }
import ./by_form {
  is_echo_by_form, item_in_form, is_origin_match_by_form, is_exact_match_by_form,
  is_sent_match_by_form, is_unsent_match_by_form, origins_by_form, prefers_exact_by_form,
}
import ./codes {
  KindCode, accepted_kind, can_mean, has_no_blank, given_kind, is_given_kind, stands_for,
}
import ./item { DuplicateId, Item, distinct_ids, unless_blank }
import ./layout { Column, Layout, Slot }
import ./merge_rules {
  are_alike, hold_the_same, has_id, has_value, has_whole_values, is_whole_value, is_all_unedited,
  is_read_from, is_unedited, matches_id, matches_missing_item, matches, is_seated, has_due_kind,
  our_kind, is_to_be_deleted, is_update_of, clashes_with_edit, is_missing_twin, have_no_clash,
}
import ./placement { Placement, has_no_id_twice }
import ./recognize { Origin, Overwrite, allows_kind, is_exact_match }
import ./reconcile { Change, Conflict, Side, reconcile }
import ./record { MissingKey, Record, is_row, returned_value, unflatten }

pub data MergeOptions {
  // The side that wins a conflict. With none, a conflict makes the merge fail.
  winner: Side? = none,
  missing_key: MissingKey = :unchanged,
  overwrite: Overwrite = :same_item,
  // An added item's kind, if neither the record nor a reserved slot gives one.
  new_kind: Text = "",
  new_priority: Int = 0,
}

pub data Merged {
  // The full list, in its old order, with added items at its end.
  items: List<Item>,
  // What the partner holds now. It replaces the placement that was sent.
  placement: Placement,
  changes: List<Change>,
  // The conflicts that the options' winner settled.
  conflicts: List<Conflict>,
}

pub data Conflicted { conflicts: List<Conflict> }

// This leaves out the values, which may be personal.
Conflicted is Shown {
  fn text(self) -> Text {
    "the record has {@conflicts.size.with_noun("conflict", "conflicts")} with changes to the list"
  }
}

pub fn merge<E>(
  items: [Item],
  sent: Placement,
  record: Record,
  new_id: fn() -> Text fails E,
  options: MergeOptions = MergeOptions {},
) -> Merged fails DuplicateId | Conflicted | E {
  returned = returned_slots(items, sent, record, new_id, options)
  theirs = Placement.of_slots(sent.layout, returned, [])
  winner = options.winner else :ours
  outcome = reconcile(items, sent, theirs, winner)
  if options.winner is none and not outcome.conflicts.is_empty() {
    fail Conflicted { conflicts: outcome.conflicts }
  }

  baselines = next_baselines(outcome.items, sent, returned)
  placement = Placement.of_slots(sent.layout, returned, outcome.items, baselines)
  proof only_slots_matter(items, outcome.items, sent, theirs, placement, winner)
  proof only_conflicts_look_edited(items, outcome.items, sent, placement, winner)
  proof unedited_items_are_kept(items, outcome.items, sent, placement, winner)
  Merged { items: outcome.items, placement, changes: outcome.changes, conflicts: outcome.conflicts }
}

// Returns the item in each slot of the record, as the partner has it, but with our whole value
// wherever the partner's is alike.
fn returned_slots<E>(
  items: [Item],
  sent: Placement,
  record: Record,
  new_id: fn() -> Text fails E,
  options: MergeOptions,
) -> List<Item?> fails DuplicateId | E {
  claim if succeeds {
    items.all_distinct(item => item.id) and has_no_id_twice(result)
  }

  claim if succeeds {
    every slot in result {
      if slot is some(item) { sent.layout.shows_something(item) }
    }
  }

  claim if succeeds {
    result.size == sent.slots.size
      and every at, slot in result { is_read_from(slot, sent, record, at, options.missing_key) }
  }

  claim if succeeds {
    every at, slot in result {
      has_whole_values(slot, items, sent, record, at, options.missing_key)
    }
  }

  claim if succeeds {
    every at, slot in result {
      has_due_kind(slot, items, sent, record, at, options.missing_key)
    }
  }

  claim if succeeds {
    every at, slot in sent.slots {
      if is_unedited(sent, record, at, options.missing_key) {
        hold_the_same(sent.layout, slot, result[at])
      }
    }
  }

  claim if succeeds {
    every at, slot in result {
      if slot is some(theirs)
          and matches_missing_item(items, sent, result, record, at, options.missing_key) {
        matches_id(theirs.id, items, sent, record, at, options.missing_key)
      }
    }
  }

  claim if items.all_distinct(item => item.id)
      and is_all_unedited(sent, record, options.missing_key) {
    succeeds
  }

  var used_ids = distinct_ids(items)
  for slot in sent.slots {
    if slot is some(item) { used_ids.add(item.id) }
  }

  layout = sent.layout
  rows = unflatten(layout, sent.slots, record, options.missing_key)
  var returned = List<Item?>.filled(rows.size, none)
  found = origins_by_form(items, sent, rows, options.overwrite)
  for at, origin in found {
    invariant has_no_id_twice(returned)
    invariant every item in items { used_ids.has(item.id) }
    invariant every slot in sent.slots {
      if slot is some(item) { used_ids.has(item.id) }
    }

    invariant every index, slot in returned {
      if slot is some(item) {
        used_ids.has(item.id) and has_origin(item, found[index], items, sent)
      }
    }

    invariant every slot in returned {
      if slot is some(item) { layout.shows_something(item) }
    }

    invariant returned.size == rows.size
    invariant every index in 0..at { (returned[index] is none) == (rows[index] is none) }
    invariant every index, slot in returned {
      if index < at {
        is_read_from(slot, sent, record, index, options.missing_key)
      } else {
        slot is none
      }
    }

    invariant every index, slot in returned {
      has_whole_values(slot, items, sent, record, index, options.missing_key)
    }

    invariant every index, slot in returned {
      has_due_kind(slot, items, sent, record, index, options.missing_key)
    }

    invariant every index in 0..at {
      if is_unedited(sent, record, index, options.missing_key) {
        hold_the_same(layout, sent.slots[index], returned[index])
      }
    }

    proof unedited_row_is_echo(sent, record, options.missing_key, rows, at)

    row = rows[at] else continue
    var item: Item = match origin {
      some(:sent(from)) => sent.slots[from] else panic("a row never comes from an empty slot")
      some(:unsent(index)) => items[index]
      none => Item { id: new_id(), kind: options.new_kind, priority: options.new_priority }
    }

    if origin is none and not used_ids.add(item.id) { fail DuplicateId { id: item.id } }
    spec before = item
    item.kind = returned_kind(items, layout, item, origin, row, at)
    spec known = item
    take_values(edit item, items, layout, row)
    proof row_is_taken(layout, row, item)
    prove layout.shows_something(row)
    prove layout.shows_something(item)
    proof whole_values_are_taken(
      items, sent, record, options.missing_key, at, origin, known, row, item,
    )
    proof due_kind_is_taken(items, sent, record, options.missing_key, at, origin, before, row, item)
    returned[at] = item
  }

  prove every at, slot in returned {
    if slot is some(theirs)
        and matches_missing_item(items, sent, returned, record, at, options.missing_key) {
      matches_id(theirs.id, items, sent, record, at, options.missing_key)
    }
  } by {
    exact_match_is_taken(items, sent, record, options.missing_key, rows, found, returned, at)
  }

  returned
}

// A blank only means that the partner didn't give a kind, and the code that the item already has
// doesn't give it another. Either way, only a move can change it.
fn returned_kind(
  items: [Item],
  layout: Layout,
  item: Item,
  origin: Origin?,
  row: Item,
  at: Size,
) -> Text {
  claim if row.value(:kind) == "" and origin == :sent(at) { result == item.kind }
  claim every column in layout.columns {
    if column.field == :kind and row.value(:kind) != "" {
      is_kind_for(result, items, item, origin, column, layout.slots[at], row.value(:kind), at)
    }
  }

  codes = layout.codes()
  slot = layout.slots[at]
  text = row.value(:kind)
  if text != "" and (origin is none or not stands_for(codes, text, item.value(:kind))) {
    // The partner can't tell the kinds with one code apart, so it agrees with any that we've
    // chosen.
    if origin is some(:sent(_))
        and items.first_where(other => other.id == item.id) is some(ours)
        and stands_for(codes, text, ours.value(:kind)) {
      return ours.kind
    }

    return given_kind(codes, text, slot)
  }

  if origin == :sent(at) or slot.accepts(item.kind) { return item.kind }
  if origin is not none and not move_sets_kind(items, layout, item, row, at) { return item.kind }
  reserved_kind(codes, text, slot) else item.kind
}

// A slot's kind is only a guess, so it mustn't undo our change to another kind that fits there, or
// be the edit that brings back an item which we've deleted.
fn move_sets_kind(items: [Item], layout: Layout, moved: Item, row: Item, to: Size) -> Bool {
  ours = items.first_where(item => item.id == moved.id)
    else return not is_exact_match(layout, item_in_form(layout, moved), item_in_form(layout, row))
  not layout.slots[to].accepts(ours.kind)
}

// Putting a number in the fax slot says that it's a fax number, unless its code says otherwise.
fn reserved_kind(codes: [KindCode], text: Str, slot: Slot) -> Str? {
  if text != "" { return accepted_kind(codes, text, slot) }
  :reserved(kinds) = slot else return none
  try kinds.first()
}

// Takes every value but the kind.
fn take_values(edit item: Item, items: [Item], layout: Layout, row: Item) {
  claim item.id == old item.id and has_taken(item, old item, items, layout.columns, row)
  claim item.kind == old item.kind
  claim every column in layout.columns {
    column.field == :kind or are_alike(column, item.value(column.field), row.value(column.field))
  }

  for done, column in layout.columns {
    invariant item.id == old item.id and item.kind == old item.kind
    invariant has_taken(item, old item, items, layout.columns[..done], row)
    invariant every later in layout.columns[done..] {
      item.value(later.field) == (old item).value(later.field)
    }

    invariant every earlier in layout.columns[..done] {
      earlier.field == :kind
        or are_alike(earlier, item.value(earlier.field), row.value(earlier.field))
    }

    value = row.value(column.field)
    if column.form is not none {
      item.set(column.field, whole_value(items, item, column, value))
    } else if column.field != :kind {
      item.set(column.field, value)
    }
  }
}

// A returned value stands for the one of ours that it's alike to: the one that the item was sent
// with, or else the list's. From here on, values are compared exactly.
fn whole_value(items: [Item], item: Item, column: Column, returned: Str) -> Text {
  claim result == whole_of(items, item.id, item.value(column.field), column, returned)
  claim are_alike(column, result, returned)
    and (result == returned or result == unless_blank(result))

  if column.are_alike(item.value(column.field), returned) { return item.value(column.field) }
  ours = items.first_where(other => other.id == item.id) else return returned
  if column.are_alike(ours.value(column.field), returned) {
    ours.value(column.field)
  } else {
    returned
  }
}

// A returned item has its origin's id, or else one that's new.
spec fn has_origin(item: Item, origin: Origin?, items: [Item], sent: Placement) -> Bool {
  match origin {
    some(:sent(from)) =>
      from < sent.slots.size and sent.slots[from] is some(base) and base.id == item.id
    some(:unsent(index)) => index < items.size and items[index].id == item.id
    none => not sent.holds(item.id) and not has_id(items, item.id)
  }
}

// `first` is the value that the item with this id was sent with, if it was sent.
spec fn whole_of(items: [Item], id: Str, first: Str, column: Column, returned: Str) -> Str {
  opaque
  if are_alike(column, first, returned) { return first }
  ours = items.first_where(other => other.id == id) else return returned
  if are_alike(column, ours.value(column.field), returned) {
    ours.value(column.field)
  } else {
    returned
  }
}

// `item` is `known`, with the whole value for each of the row's in these columns.
spec fn has_taken(item: Item, known: Item, items: [Item], columns: [Column], row: Item) -> Bool {
  every column in columns {
    column.field == :kind
      or item.value(column.field)
        == whole_of(items, known.id, known.value(column.field), column, row.value(column.field))
  }
}

// `kind` is the one for an item that was `before`, and came back at `at` with `text` as its kind.
spec fn is_kind_for(
  kind: Str,
  items: [Item],
  before: Item,
  origin: Origin?,
  column: Column,
  slot: Slot,
  text: Str,
  at: Int,
) -> Bool {
  is_given = is_given_kind(column.codes, text, slot, kind)
  not kind.is_blank()
    and can_mean(column.codes, text, kind)
    and if origin is none or not can_mean(column.codes, text, before.value(:kind)) {
      if origin is some(:sent(_)) and our_kind(items, before.id, column, text) is some(ours) {
        kind == ours
      } else {
        is_given
      }
    } else {
      kind == before.kind
        or (is_given
          and not (origin is some(:sent(from)) and from == at)
          and not slot.accepts(before.kind)
          and slot.accepts(kind))
    }
}

// What `reconcile` claims of the returned slots holds for the merge's placement, which has them
// too.
proof fn only_slots_matter(
  items: [Item],
  merged: [Item],
  sent: Placement,
  returned: Placement,
  placement: Placement,
  winner: Side,
) {
  require identical(returned.slots, placement.slots)
  claim have_no_clash(items, sent, returned) == have_no_clash(items, sent, placement)
  claim every ours in items {
    clashes_with_edit(ours, items, sent, returned)
        == clashes_with_edit(ours, items, sent, placement)
      and if is_missing_twin(ours.id, sent, placement) {
        clashes_with_edit(ours, items, sent, placement)
      }
  }

  claim every ours in items {
    is_to_be_deleted(ours, items, sent, returned, winner)
      == is_to_be_deleted(ours, items, sent, placement, winner)
  }

  claim every ours in items {
    every kept in merged {
      is_update_of(kept, ours, sent, returned, winner)
        == is_update_of(kept, ours, sent, placement, winner)
    }
  }

  prove every ours in items {
    is_missing_twin(ours.id, sent, returned) == is_missing_twin(ours.id, sent, placement)
  }

  prove every ours in items {
    clashes_with_edit(ours, items, sent, returned)
      == clashes_with_edit(ours, items, sent, placement)
  }
}

proof fn unedited_items_are_kept(
  items: [Item],
  merged: [Item],
  sent: Placement,
  placement: Placement,
  winner: Side,
) {
  require placement.slots.size == sent.slots.size
  require every ours in items { not placement.holds(ours.id) or has_id(merged, ours.id) }
  require every ours in items {
    every kept in merged {
      if kept.id == ours.id { is_update_of(kept, ours, sent, placement, winner) }
    }
  }

  claim every at, slot in sent.slots {
    every ours in items {
      if hold_the_same(sent.layout, slot, placement.slots[at])
          and slot is some(base)
          and base.id == ours.id {
        any kept in merged { identical(kept, ours) }
      }
    }
  }
}

proof fn unedited_row_is_echo(
  sent: Placement,
  record: Record,
  missing_key: MissingKey,
  rows: [Item?],
  at: Int,
) {
  require rows.size == sent.slots.size
    and 0 <= at < rows.size
    and is_row(rows[at], sent.layout, sent.slots[at], record, at, missing_key)
  claim if is_unedited(sent, record, at, missing_key) {
    (sent.slots[at] is none and rows[at] is none) or is_echo_by_form(sent, rows, at)
  }

  prove every column in sent.layout.columns { has_no_blank(column.codes) }

  if is_unedited(sent, record, at, missing_key) {
    prove every column in sent.layout.columns {
      (returned_value(record, column, at, sent.slots[at], missing_key) != "")
        == (sent.slots[at] is some(item) and column.form_of(item.value(column.field)) != "")
    }
  }
}

// Puts together what `returned_kind` and `take_values` say of a row.
proof fn row_is_taken(layout: Layout, row: Item, item: Item) {
  require every column in layout.columns {
    if column.field != :kind {
      are_alike(column, item.value(column.field), row.value(column.field))
    } else {
      row.value(:kind) == ""
        or (not item.kind.is_blank() and can_mean(column.codes, row.value(:kind), item.kind))
    }
  }

  claim every column in layout.columns { has_value(item, column, row.value(column.field)) }
  claim if layout.shows_something(row) { layout.shows_something(item) }
}

// Restates what `returned_kind` says of a row in terms of the record and what was sent.
proof fn due_kind_is_taken(
  items: [Item],
  sent: Placement,
  record: Record,
  missing_key: MissingKey,
  at: Int,
  origin: Origin?,
  before: Item,
  row: Item,
  item: Item,
) {
  require 0 <= at < sent.slots.size
    and is_row(row, sent.layout, sent.slots[at], record, at, missing_key)
  require item.id == before.id and has_origin(before, origin, items, sent)
  require if origin is some(:sent(from)) {
    sent.slots[from]?.kind == before.kind
  } else {
    not sent.holds(before.id)
  }

  require every column in sent.layout.columns {
    if column.field == :kind and row.value(:kind) != "" {
      is_kind_for(
        item.kind,
        items,
        before,
        origin,
        column,
        sent.layout.slots[at],
        row.value(:kind),
        at,
      )
    }
  }

  claim has_due_kind(item, items, sent, record, at, missing_key)
}

// Restates what `take_values` says of a row in terms of the record, the list and what was sent.
proof fn whole_values_are_taken(
  items: [Item],
  sent: Placement,
  record: Record,
  missing_key: MissingKey,
  at: Int,
  origin: Origin?,
  known: Item,
  row: Item,
  item: Item,
) {
  require 0 <= at < sent.slots.size
    and is_row(row, sent.layout, sent.slots[at], record, at, missing_key)
  require items.all_distinct(ours => ours.id)
  require item.id == known.id and has_taken(item, known, items, sent.layout.columns, row)
  require match origin {
    some(:sent(from)) => from < sent.slots.size
      and sent.slots[from] is some(base)
      and base.id == known.id
      and identical(base.fields, known.fields)
    some(:unsent(index)) => index < items.size
      and items[index].id == known.id
      and identical(items[index].fields, known.fields)
      and not sent.holds(known.id)
    none => not sent.holds(known.id) and not has_id(items, known.id) and known.fields.is_empty()
  }

  claim has_whole_values(item, items, sent, record, at, missing_key)
  claim if origin == :sent(at) and is_unedited(sent, record, at, missing_key) {
    sent.slots[at] is some(base) and every column in sent.layout.columns {
      column.field == :kind or item.value(column.field) == base.value(column.field)
    }
  }

  prove every column in sent.layout.columns {
    column.field == :kind or is_whole_value(item, items, sent, column, row.value(column.field))
  } by {
    unfold whole_of(items, known.id, known.value(column.field), column, row.value(column.field))
  }
}

// Restates what `origins_by_form` says of rows and origins in terms of the record and ids.
proof fn exact_match_is_taken(
  items: [Item],
  sent: Placement,
  record: Record,
  missing_key: MissingKey,
  rows: [Item?],
  found: [Origin?],
  returned: [Item?],
  at: Int,
) {
  require rows.size == sent.slots.size and found.size == rows.size and returned.size == rows.size
  require 0 <= at < rows.size
    and is_row(rows[at], sent.layout, sent.slots[at], record, at, missing_key)
  require items.all_distinct(item => item.id) and prefers_exact_by_form(found, items, sent, rows)
  require every index, slot in returned {
    if slot is some(item) {
      rows[index] is not none and has_origin(item, found[index], items, sent)
    } else {
      found[index] is none
    }
  }

  claim if returned[at] is some(theirs)
      and matches_missing_item(items, sent, returned, record, at, missing_key) {
    matches_id(theirs.id, items, sent, record, at, missing_key)
  }

  if returned[at] is some(theirs) and rows[at] is some(row) {
    prove every item: Item {
      is_exact_match_by_form(sent.layout, item, row) == matches(item, sent, record, at, missing_key)
    }

    if not is_origin_match_by_form(found[at], items, sent, rows, at) {
      prove every from, slot in sent.slots {
        if slot is some(base) and is_sent_match_by_form(items, sent, rows, from, at) {
          is_seated(returned, base.id)
        }
      }

      prove every index, ours in items {
        if is_unsent_match_by_form(items, sent, rows, index, at) { is_seated(returned, ours.id) }
      }

      prove every index, ours in items {
        if sent.holds(ours.id)
            and matches(ours, sent, record, at, missing_key)
            and (allows_kind(sent.layout, at, ours, row) or sent.slots[at]?.id == ours.id) {
          is_seated(returned, ours.id)
        }
      }
    }
  }
}
