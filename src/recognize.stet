// Works out which item each returned slot holds. The flat record has no ids, so this goes by the
// values. A row is what one returned slot holds.

import ./item { Item }
import ./layout { Column, Layout, Slot }
import ./placement { Placement }

// What it means when a slot's item is nowhere to be found, and unknown values are in its place.
pub type Overwrite = same_item | new_item

// A row is the item that was sent in some slot, or one that's in the list and wasn't sent.
pub type Origin = sent(Size) | unsent(Size)

// The evidence that the item which was sent in one slot came back in another, or in the same one.
type Likeness {
  from: Size,
  to: Size,
  shared_identifiers: Size,
  equal_columns: Size,
  fits_slot: Bool,
}

// Returns each row's origin, or none if it's empty or new. No two rows get the same one.
pub fn origins(
  items: [Item],
  sent: Placement,
  rows: [Item?],
  overwrite: Overwrite,
) -> List<Origin?> {
  require rows.size == sent.slots.size
  claim result.size == rows.size

  var found = List<Origin?>.filled(rows.size, none)
  for Likeness { from, to, .. } in strongest_first(sent, rows) {
    if found[to] is none and not found.has(:sent(from)) { found[to] = :sent(from) }
  }

  for to, returned in rows {
    row = returned else continue
    if found[to] is not none { continue }
    if find_unsent(items, sent, row, sent.layout.slots[to], found) is some(at) {
      found[to] = :unsent(at)
    } else if overwrite == :same_item and sent.slots[to] is not none and not found.has(:sent(to)) {
      found[to] = :sent(to)
    }
  }

  found
}

fn strongest_first(sent: Placement, rows: [Item?]) -> List<Likeness> {
  require rows.size == sent.slots.size

  layout = sent.layout
  var likenesses = List<Likeness>()
  for from, before in sent.slots {
    for to, after in rows {
      if before is some(item) and after is some(row) and resembles(layout, item, row) {
        likenesses.push(Likeness {
          from,
          to,
          shared_identifiers: layout.columns.count(column => identifies(column, item, row)),
          equal_columns: layout.columns.count(column => agree(column, item, row)),
          fits_slot: layout.slots[to].accepts(item.kind),
        })
      }
    }
  }

  likenesses.sorted_by(
    pair => (
      -pair.shared_identifiers,
      -pair.equal_columns,
      pair.from != pair.to,
      not pair.fits_slot,
    )
  )
}

// Finds an item that the partner typed in without having been sent it. The row may leave values
// out, but one that differs makes it another item, such as a second extension on one switchboard.
fn find_unsent(items: [Item], sent: Placement, row: Item, slot: Slot, taken: [Origin?]) -> Size? {
  layout = sent.layout
  for at, item in items {
    if resembles(layout, item, row)
        and layout.columns.all(column => row.value(column.field) == "" or agree(column, item, row))
        and (row.value(:kind) != "" or slot.accepts(item.kind))
        and sent.slot_of(item.id) is none
        and not taken.has(:unsent(at)) {
      return at
    }
  }

  none
}

fn resembles(layout: Layout, item: Item, row: Item) -> Bool {
  layout.columns.any(column => identifies(column, item, row))
    or layout.columns.all(column => column.role == :incidental or agree(column, item, row))
}

fn identifies(column: Column, item: Item, row: Item) -> Bool {
  column.role == :identifying and row.value(column.field) != "" and agree(column, item, row)
}

fn agree(column: Column, item: Item, row: Item) -> Bool {
  item.value(column.field) == row.value(column.field)
}
