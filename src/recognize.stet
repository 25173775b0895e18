// Works out which item each returned slot holds. The flat record has no ids, so this goes by the
// values. A row is what one returned slot holds.

import ./item { Item }
import ./layout { Column, Layout, Slot }
import ./placement { Placement }

// What it means when a slot's item is nowhere to be found, and unknown values are in its place.
pub type Overwrite = same_item | new_item

// A row is the item that was sent in some slot, or one that's in the list and wasn't sent.
pub type Origin = sent(Size) | unsent(Size)

// The evidence that the item which was sent in one slot came back in another, or in the same one.
type Likeness {
  from: Size,
  to: Size,
  is_exact: Bool,
  shared_identifiers: Size,
  equal_columns: Size,
  fits_slot: Bool,
}

// Returns each row's origin, or none if it's empty or new. No two rows get the same one. Every
// exact match comes before any partial one, since different items may share an identifying value.
pub fn origins(
  items: [Item],
  sent: Placement,
  rows: [Item?],
  overwrite: Overwrite,
) -> List<Origin?> {
  require rows.size == sent.slots.size
  claim result.size == rows.size and are_valid(result, items, sent)
  claim every at in 0..rows.size {
    if is_echo(sent, rows, at) { result[at] is some(:sent(from)) and from == at }
  }

  var found = List<Origin?>.filled(rows.size, none)
  likenesses = strongest_first(sent, rows)
  for done, Likeness { from, to, is_exact, .. } in likenesses {
    invariant every at, origin in found {
      if origin is some(given) {
        given is :sent(source)
          and any pair in likenesses[..done] { pair.from == source and pair.to == at }
      }
    }

    invariant every pair in likenesses[..done] {
      if pair.from == pair.to and is_echo(sent, rows, pair.to) { found[pair.to] == :sent(pair.to) }
    }

    if is_exact { pair_if_free(edit found, from, to) }
  }

  for (from, to) in agreed_edits(items, sent, rows, found) { pair_if_free(edit found, from, to) }
  pair_unsent_copies(edit found, items, sent, rows)

  for Likeness { from, to, .. } in likenesses { pair_if_free(edit found, from, to) }

  for to, returned in rows {
    row = returned else continue
    if found[to] is not none { continue }
    if find_unsent(items, sent, row, sent.layout.slots[to], found) is some(at) {
      found[to] = :unsent(at)
    } else if overwrite == :same_item and sent.slots[to] is not none {
      pair_if_free(edit found, to, to)
    }
  }

  found
}

fn pair_if_free(edit found: [Origin?], from: Size, to: Size) {
  if found[to] is none and not found.has(:sent(from)) { found[to] = :sent(from) }
}

fn strongest_first(sent: Placement, rows: [Item?]) -> List<Likeness> {
  require rows.size == sent.slots.size
  claim every pair in result { is_evidence(pair, sent, rows) }
  claim every at in 0..rows.size {
    if is_echo(sent, rows, at) {
      any pair in result { pair.from == at and pair.to == at }
    }
  }

  // No rival for an echo's item or slot comes before it.
  claim every later, pair in result {
    every rival in result[..later] {
      if pair.from == pair.to and is_echo(sent, rows, pair.to) {
        (rival.from == pair.from) == (rival.to == pair.to)
      }
    }
  }

  layout = sent.layout
  var likenesses = List<Likeness>()
  for from, before in sent.slots {
    invariant every pair in likenesses { is_evidence(pair, sent, rows) }
    invariant every at in 0..from {
      if is_echo(sent, rows, at) {
        any pair in likenesses { pair.from == at and pair.to == at }
      }
    }

    for to, after in rows {
      invariant every pair in likenesses { is_evidence(pair, sent, rows) }
      invariant every at in 0..(if to > from { from + 1 } else { from }) {
        if is_echo(sent, rows, at) {
          any pair in likenesses { pair.from == at and pair.to == at }
        }
      }

      if before is some(item) and after is some(row) and resembles(layout, item, row) {
        likenesses.push(Likeness {
          from,
          to,
          is_exact: is_copy(layout, item, row),
          shared_identifiers: layout.columns.count(column => identifies(column, item, row)),
          equal_columns: layout.columns.count(column => agree(column, item, row)),
          fits_slot: layout.slots[to].accepts(item.kind),
        })
      }
    }
  }

  prove every pair in likenesses {
    every rival in likenesses {
      if pair.from == pair.to
          and is_echo(sent, rows, pair.to)
          and (rival.from == pair.from or rival.to == pair.to) {
        rival.shared_identifiers <= pair.shared_identifiers
          and rival.equal_columns <= pair.equal_columns
      }
    }
  } by {
    echo_is_strongest(pair, rival, sent, rows)
  }

  likenesses.sorted_by(
    pair => (
      -pair.shared_identifiers,
      -pair.equal_columns,
      pair.from != pair.to,
      not pair.fits_slot,
    )
  )
}

// An item that both sides edited in the same way no longer looks as it was sent. This pairs its old
// slot with each row that has its new values, and lists first the pairs that aren't a move.
fn agreed_edits(
  items: [Item],
  sent: Placement,
  rows: [Item?],
  taken: [Origin?],
) -> List<(Size, Size)> {
  require rows.size == sent.slots.size
  claim every (from, to) in result {
    from < sent.slots.size and sent.slots[from] is not none and to < rows.size
  }

  layout = sent.layout
  var pairs = List<(Size, Size)>()
  for from, slot in sent.slots {
    base = slot else continue
    if taken.has(:sent(from)) { continue }
    ours = items.first_where(item => item.id == base.id) else continue
    for to, returned in rows {
      if returned is some(row)
          and is_copy(layout, ours, row)
          and (from == to or allows_kind(layout.slots[to], ours, row)) {
        pairs.push((from, to))
      }
    }
  }

  pairs.sorted_by(((from, to)) => from != to)
}

// Gives each free row the first unsent item that it's a copy of, and that no earlier row has.
fn pair_unsent_copies(edit found: [Origin?], items: [Item], sent: Placement, rows: [Item?]) {
  require found.size == rows.size and rows.size == sent.slots.size

  layout = sent.layout
  values = free_values(layout, rows, found)
  if values.is_empty() { return }

  for at, item in items {
    // This rules out most items, without comparing them with every row.
    may_match =
      layout.columns.all(column => column.field == :kind or values.has(item.value(column.field)))
    if not may_match or sent.slot_of(item.id) is not none { continue }
    for to, returned in rows {
      if found[to] is none
          and returned is some(row)
          and is_copy(layout, item, row)
          and allows_kind(layout.slots[to], item, row) {
        found[to] = :unsent(at)
        break
      }
    }
  }
}

// Every value that's in a row with no origin yet.
fn free_values(layout: Layout, rows: [Item?], found: [Origin?]) -> Set<Text> {
  require found.size == rows.size

  var values = Set<Text>()
  for to, returned in rows {
    if found[to] is none and returned is some(row) {
      for column in layout.columns { values.add(row.value(column.field)) }
    }
  }

  values
}

// Finds an item that the partner typed in without having been sent it. The row may leave values
// out, but one that differs makes it another item, such as a second extension on one switchboard.
fn find_unsent(items: [Item], sent: Placement, row: Item, slot: Slot, taken: [Origin?]) -> Size? {
  claim if result is some(at) {
    at < items.size and not sent.holds(items[at].id) and not taken.has(:unsent(at))
  }

  layout = sent.layout
  var given = layout.columns.map(column => (column.field, row.value(column.field)))
  given.retain(((_, value)) => value != "")
  for at, item in items {
    if given.all(((field, value)) => item.value(field) == value)
        and resembles(layout, item, row)
        and allows_kind(slot, item, row)
        and sent.slot_of(item.id) is none
        and not taken.has(:unsent(at)) {
      return at
    }
  }

  none
}

// A row that gives no kind has one that its slot accepts.
fn allows_kind(slot: Slot, item: Item, row: Item) -> Bool {
  row.value(:kind) != "" or slot.accepts(item.kind)
}

// Whether a row has just the item's values. A blank kind only means that the partner gave none.
pub fn is_copy(layout: Layout, item: Item, row: Item) -> Bool {
  layout.columns.all(
    column => agree(column, item, row) or (column.field == :kind and row.value(:kind) == "")
  )
}

fn resembles(layout: Layout, item: Item, row: Item) -> Bool {
  layout.columns.any(column => identifies(column, item, row))
    or layout.columns.all(column => column.role == :incidental or agree(column, item, row))
}

fn identifies(column: Column, item: Item, row: Item) -> Bool {
  column.role == :identifying and row.value(column.field) != "" and agree(column, item, row)
}

fn agree(column: Column, item: Item, row: Item) -> Bool {
  item.value(column.field) == row.value(column.field)
}

// Each origin names a real item, and no two are the same.
spec fn are_valid(found: [Origin?], items: [Item], sent: Placement) -> Bool {
  every at, origin in found {
    match origin {
      some(:sent(from)) => from < sent.slots.size and sent.slots[from] is not none
      some(:unsent(index)) => index < items.size and not sent.holds(items[index].id)
      none => true
    } and every earlier in 0..at { origin is none or found[earlier] != origin }
  }
}

// The row at `at` has just the values of the item that was sent in that slot.
pub spec fn is_echo(sent: Placement, rows: [Item?], at: Int) -> Bool {
  0 <= at < rows.size
    and at < sent.slots.size
    and sent.slots[at] is some(item)
    and rows[at] is some(row)
    and every column in sent.layout.columns { item.value(column.field) == row.value(column.field) }
}

spec fn is_evidence(pair: Likeness, sent: Placement, rows: [Item?]) -> Bool {
  pair.from < sent.slots.size
    and pair.to < rows.size
    and sent.slots[pair.from] is some(item)
    and rows[pair.to] is some(row)
    and pair.shared_identifiers
      == sent.layout.columns.count(column => identifies(column, item, row))
    and pair.equal_columns == sent.layout.columns.count(column => agree(column, item, row))
}

// Nothing can be more like an item, or a row, than its echo.
proof fn echo_is_strongest(echo: Likeness, rival: Likeness, sent: Placement, rows: [Item?]) {
  require is_evidence(echo, sent, rows) and is_evidence(rival, sent, rows)
  require echo.from == echo.to and is_echo(sent, rows, echo.to)
  require rival.from == echo.from or rival.to == echo.to
  claim rival.shared_identifiers <= echo.shared_identifiers
  claim rival.equal_columns <= echo.equal_columns
}
