// How one returned row compares with one item. The caller puts their values in form first.

import ./codes { accepted_kind, stands_for }
import ./item { Field, Item }
import ./layout { Column, Layout }

// Whether a row has just the item's values.
pub fn is_exact_match(layout: Layout, item: Item, row: Item) -> Bool {
  layout.columns.all(column => not column.codes.is_empty() or matches_column(column, item, row))
    and matches_code(layout, item, row)
}

// A table is slow to look through, so a column that has one is compared after the others.
fn matches_code(layout: Layout, item: Item, row: Item) -> Bool {
  layout.columns.all(column => column.codes.is_empty() or matches_column(column, item, row))
}

// A blank kind only means that the partner gave none.
fn matches_column(column: Column, item: Item, row: Item) -> Bool {
  agree(column, item, row) or (column.field == :kind and row.value(:kind) == "")
}

// They share an identifying value, or only differ in incidental ones.
pub fn resembles(layout: Layout, item: Item, row: Item) -> Bool {
  layout.columns.any(column => identifies(column, item, row))
    or layout.columns.all(column => column.role == :incidental or matches_column(column, item, row))
}

// The row has the item's ordinary values, and all of its identifying ones but one.
pub fn is_correction(layout: Layout, item: Item, row: Item) -> Bool {
  layout.columns.all(column => column.role != :ordinary or agree(column, item, row))
    and layout.columns.count(column => column.role == :identifying and not agree(column, item, row))
      == 1
}

pub fn has_ordinary_value(layout: Layout, item: Item) -> Bool {
  layout.columns.any(column => column.role == :ordinary and item.value(column.field) != "")
}

// The values that a row doesn't leave out, apart from its kind.
pub fn given_values(layout: Layout, row: Item) -> List<(Field, Str)> {
  var given = List<(Field, Str)>()
  for column in layout.columns {
    value = row.value(column.field)
    if value != "" and column.field != :kind { given.push((column.field, value)) }
  }

  given
}

// The row gives a kind or a code that can't mean the item's kind.
pub fn row_contradicts_kind(layout: Layout, item: Item, row: Item) -> Bool {
  not row.lacks(:kind) and not stands_for(layout.codes(), row.value(:kind), item.value(:kind))
}

// The slot at `to` doesn't accept the item's kind, and its row gives either no kind or the code of
// one that it does accept.
pub fn slot_rules_out_kind(layout: Layout, to: Int, item: Item, row: Item) -> Bool {
  require 0 <= to < layout.slots.size

  slot = layout.slots[to]
  text = row.value(:kind)
  (text == "" or accepted_kind(layout.codes(), text, slot) is not none)
    and not slot.accepts(item.kind)
}

// The item has no kind yet, or the row can mean its kind even if the slot would then give it
// another with the same code.
pub fn can_take_kind(layout: Layout, to: Size, item: Item, row: Item) -> Bool {
  require to < layout.slots.size

  if item.lacks(:kind) { return true }
  if row.lacks(:kind) { return layout.slots[to].accepts(item.kind) }
  not row_contradicts_kind(layout, item, row)
}

pub fn identifies(column: Column, item: Item, row: Item) -> Bool {
  if column.role != :identifying { return false }
  value = row.value(column.field)
  value != "" and stands_for(column.codes, value, item.value(column.field))
}

pub fn agree(column: Column, item: Item, row: Item) -> Bool {
  stands_for(column.codes, row.value(column.field), item.value(column.field))
}
