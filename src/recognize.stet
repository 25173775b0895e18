// Works out which item each returned slot holds. The flat record has no ids, so this goes by the
// values. A row is what one returned slot holds.

import ./codes { accepted_kind, can_mean, has_no_blank, stands_for }
import ./item { Field, Item }
import ./layout { Column, Layout }
import ./placement { Placement }

// What it means when a slot's item is nowhere to be found, and unknown values are in its place.
pub type Overwrite = same_item | new_item

// A row is the item that was sent in some slot, or one that's in the list and wasn't sent.
pub type Origin = sent(Size) | unsent(Size)

// The evidence that the item which was sent in one slot came back in another, or in the same one.
type Pairing {
  from: Size,
  to: Size,
  is_exact: Bool,
  shared_identifiers: Size,
  equal_columns: Size,
  fits_slot: Bool,
}

// An item that wasn't sent, with its place in the list, its values' forms and its whole values.
type Unsent { at: Size, item: read Item, whole: read Item }

// Returns each row's origin, or none if it's empty or new. No two rows get the same one. Every
// exact match comes before any partial one, since different items may share an identifying value.
// `whole_items` is `items` before their values were put in form. It shows which are really blank.
pub fn origins(
  items: [Item],
  whole_items: [Item],
  sent: Placement,
  rows: [Item?],
  overwrite: Overwrite,
) -> List<Origin?> {
  require rows.size == sent.slots.size and whole_items.size == items.size
  claim result.size == rows.size and are_valid(result, items, sent)
  claim every at in 0..rows.size {
    if is_echo(sent, rows, at) { result[at] is some(:sent(from)) and from == at }
  }

  claim prefers_exact(result, items, sent, rows)
  claim every at, origin in result { origin is none or rows[at] is not none }

  var found = List<Origin?>.filled(rows.size, none)
  pairings = strongest_first(sent, rows)
  for done, Pairing { from, to, is_exact, .. } in pairings {
    invariant every at, origin in found {
      if origin is some(given) {
        given is :sent(source)
          and any pair in pairings[..done] { pair.from == source and pair.to == at }
      }
    }

    invariant every pair in pairings[..done] {
      if pair.from == pair.to and is_echo(sent, rows, pair.to) { found[pair.to] == :sent(pair.to) }
    }

    invariant every pair in pairings[..done] {
      if pair.is_exact { is_settled(found, :sent(pair.from), pair.to) }
    }

    if is_exact { pair_if_free(edit found, from, to) }
  }

  prove every from in 0..rows.size {
    every to in 0..rows.size {
      if is_match_as_sent(sent, rows, from, to) { is_settled(found, :sent(from), to) }
    }
  }

  spec as_sent = found
  pair_exact_as_listed(edit found, items, sent, rows)
  spec as_listed = found
  pair_exact_unsent(edit found, items, sent, rows)
  proof stays_settled(as_listed, as_sent)

  // Without this step, the next takes a long search.
  prove are_exact(found, items, sent, rows) and every from in 0..rows.size {
    every to in 0..rows.size {
      if is_match_as_sent(sent, rows, from, to) or is_match_as_listed(items, sent, rows, from, to) {
        is_settled(found, :sent(from), to)
      }
    }
  }

  // Every exact match has been made, and the partial ones only fill rows that are still free.
  prove prefers_exact(found, items, sent, rows)

  spec exact = found
  pair_partial_matches(edit found, pairings, items, whole_items, sent, rows, overwrite)
  proof stays_settled(found, exact)
  found
}

// Tries each weaker way to match on the rows that are left, from the strongest down.
fn pair_partial_matches(
  edit found: [Origin?],
  pairings: [Pairing],
  items: [Item],
  whole_items: [Item],
  sent: Placement,
  rows: [Item?],
  overwrite: Overwrite,
) {
  require found.size == rows.size
    and rows.size == sent.slots.size
    and whole_items.size == items.size
  proved require every pair in pairings { is_scored(pair, sent, rows) }
  claim extends(found, old found) and fills_only_rows(found, old found, rows)
  claim if are_valid(old found, items, sent) { are_valid(found, items, sent) }

  for Pairing { from, to, .. } in pairings { pair_if_free(edit found, from, to) }
  shortlist = shortlist_unsent(items, whole_items, sent, rows, found)
  pair_unsent(edit found, shortlist, sent.layout, rows, may_change: false)
  for Pairing { from, to, .. } in corrections(sent, rows, found) {
    pair_if_free(edit found, from, to)
  }

  pair_unsent(edit found, shortlist, sent.layout, rows, may_change: true)
  for to, row in rows {
    if overwrite == :same_item and row is not none and sent.slots[to] is not none {
      pair_if_free(edit found, to, to)
    }
  }
}

fn pair_if_free(edit found: [Origin?], from: Size, to: Size) {
  if found[to] is none and not found.has(:sent(from)) { found[to] = :sent(from) }
}

fn strongest_first(sent: Placement, rows: [Item?]) -> List<Pairing> {
  require rows.size == sent.slots.size
  claim every pair in result { is_scored(pair, sent, rows) }
  claim every from in 0..rows.size {
    every to in 0..rows.size { lists_if_exact(result, sent, rows, from, to) }
  }

  // No rival for an echo's item or slot comes before it.
  claim every later, pair in result {
    every rival in result[..later] {
      if pair.from == pair.to and is_echo(sent, rows, pair.to) {
        (rival.from == pair.from) == (rival.to == pair.to)
      }
    }
  }

  layout = sent.layout
  var pairings = List<Pairing>()
  for from, before in sent.slots {
    invariant every earlier in 0..from {
      every at in 0..rows.size { lists_if_exact(pairings, sent, rows, earlier, at) }
    }

    for to, after in rows {
      invariant every pair in pairings { is_scored(pair, sent, rows) }

      if before is some(item) and after is some(row) and resembles(layout, item, row) {
        pairings.push(pairing(layout, from, item, to, row))
      }
    }
  }

  prove every pair in pairings {
    every rival in pairings {
      if pair.from == pair.to
          and is_echo(sent, rows, pair.to)
          and (rival.from == pair.from or rival.to == pair.to) {
        rival.shared_identifiers <= pair.shared_identifiers
          and rival.equal_columns <= pair.equal_columns
      }
    }
  } by {
    echo_is_strongest(pair, rival, sent, rows)
  }

  pairings.sorted_by(rank)
}

// Pairs each sent item that hasn't turned up with each free row that corrects it, strongest first.
fn corrections(sent: Placement, rows: [Item?], taken: [Origin?]) -> List<Pairing> {
  require rows.size == sent.slots.size and taken.size == rows.size
  claim every pair in result { is_scored(pair, sent, rows) }

  layout = sent.layout
  var pairings = List<Pairing>()
  for from, slot in sent.slots {
    item = slot else continue
    if taken.has(:sent(from)) or not has_ordinary_value(layout, item) { continue }
    for to, returned in rows {
      if taken[to] is none and returned is some(row) and is_correction(layout, item, row) {
        pairings.push(pairing(layout, from, item, to, row))
      }
    }
  }

  pairings.sorted_by(rank)
}

fn pairing(layout: Layout, from: Size, item: Item, to: Size, row: Item) -> Pairing {
  require to < layout.slots.size

  Pairing {
    from,
    to,
    is_exact: is_exact_match(layout, item, row),
    shared_identifiers: layout.columns.count(column => identifies(column, item, row)),
    equal_columns: layout.columns.count(column => agree(column, item, row)),
    fits_slot: layout.slots[to].accepts(item.kind),
  }
}

// The strongest pairing has the lowest rank.
fn rank(pair: Pairing) -> (Int, Int, Bool, Bool) {
  (-pair.shared_identifiers, -pair.equal_columns, pair.from != pair.to, not pair.fits_slot)
}

// An item that both sides edited in the same way no longer looks as it was sent.
fn pair_exact_as_listed(edit found: [Origin?], items: [Item], sent: Placement, rows: [Item?]) {
  require found.size == rows.size and rows.size == sent.slots.size
  claim extends(found, old found) and are_all_sent(found) == are_all_sent(old found)
  claim if are_valid(old found, items, sent) { are_valid(found, items, sent) }
  claim if are_exact(old found, items, sent, rows) { are_exact(found, items, sent, rows) }
  claim every from in 0..rows.size {
    every to in 0..rows.size {
      if is_match_as_listed(items, sent, rows, from, to) { is_settled(found, :sent(from), to) }
    }
  }

  pairs = matches_as_listed(items, sent, rows, found)
  for done, (from, to) in pairs {
    invariant every pair in pairs[..done] { is_settled(found, :sent(pair.0), pair.1) }

    pair_if_free(edit found, from, to)
  }
}

// Pairs the old slot of each item that hasn't turned up with each row that has its new values, and
// lists first the pairs that aren't a move.
fn matches_as_listed(
  items: [Item],
  sent: Placement,
  rows: [Item?],
  taken: [Origin?],
) -> List<(Size, Size)> {
  require rows.size == sent.slots.size
  claim every (from, to) in result { is_match_as_listed(items, sent, rows, from, to) }
  claim every from in 0..rows.size {
    every to in 0..rows.size {
      if is_match_as_listed(items, sent, rows, from, to) {
        taken.has(:sent(from)) or any pair in result { pair.0 == from and pair.1 == to }
      }
    }
  }

  layout = sent.layout
  var pairs = List<(Size, Size)>()
  for from, slot in sent.slots {
    base = slot else continue
    if taken.has(:sent(from)) { continue }
    ours = items.first_where(item => item.id == base.id) else continue
    for to, returned in rows {
      invariant every pair in pairs { is_match_as_listed(items, sent, rows, pair.0, pair.1) }
      invariant every earlier in 0..from {
        every at in 0..rows.size {
          if is_match_as_listed(items, sent, rows, earlier, at) {
            taken.has(:sent(earlier)) or any pair in pairs { pair.0 == earlier and pair.1 == at }
          }
        }
      }

      invariant every at in 0..to {
        if is_match_as_listed(items, sent, rows, from, at) {
          any pair in pairs { pair.0 == from and pair.1 == at }
        }
      }

      if returned is some(row)
          and is_exact_match(layout, ours, row)
          and (from == to or allows_kind(layout, to, ours, row)) {
        pairs.push((from, to))
      }
    }
  }

  pairs.sorted_by(((from, to)) => from != to)
}

// Gives each free row the first unsent item that it matches exactly, and that no earlier row has.
fn pair_exact_unsent(edit found: [Origin?], items: [Item], sent: Placement, rows: [Item?]) {
  require found.size == rows.size and rows.size == sent.slots.size
  claim extends(found, old found)
  claim if are_valid(old found, items, sent) and are_all_sent(old found) {
    are_valid(found, items, sent)
  }

  claim if are_exact(old found, items, sent, rows) { are_exact(found, items, sent, rows) }
  claim every at in 0..items.size {
    every to in 0..rows.size {
      if is_unsent_match(items, sent, rows, at, to) { is_settled(found, :unsent(at), to) }
    }
  }

  layout = sent.layout
  values = free_values(layout, rows, found)
  if values.is_empty() { return }

  for at, item in items {
    invariant extends(found, old found)
    invariant if are_valid(old found, items, sent) and are_all_sent(old found) {
      are_valid(found, items, sent) and every origin in found {
        if origin is some(:unsent(index)) { index < at }
      }
    }

    invariant if are_exact(old found, items, sent, rows) { are_exact(found, items, sent, rows) }
    invariant every earlier in 0..at {
      every to in 0..rows.size {
        if is_unsent_match(items, sent, rows, earlier, to) {
          is_settled(found, :unsent(earlier), to)
        }
      }
    }

    // This rules out most items, without comparing them with every row.
    may_match =
      layout.columns.all(column => column.field == :kind or values.has(item.value(column.field)))
    if not may_match or sent.slot_of(item.id) is not none { continue }
    spec before = found
    for to, returned in rows {
      invariant identical(found, before)
      invariant every earlier in 0..to {
        if is_unsent_match(items, sent, rows, at, earlier) { found[earlier] is not none }
      }

      if found[to] is none
          and returned is some(row)
          and is_exact_match(layout, item, row)
          and allows_kind(layout, to, item, row) {
        found[to] = :unsent(at)
        break
      }
    }

    prove extends(found, before)
    prove every to in 0..rows.size {
      if is_unsent_match(items, sent, rows, at, to) { is_settled(found, :unsent(at), to) }
    }
  }
}

// Every value that's in a row with no origin yet.
fn free_values(layout: Layout, rows: [Item?], found: [Origin?]) -> Set<Text> {
  require found.size == rows.size
  claim every to, returned in rows {
    every column in layout.columns {
      if found[to] is none and returned is some(row) { result.has(row.value(column.field)) }
    }
  }

  var values = Set<Text>()
  for to, returned in rows {
    if found[to] is none and returned is some(row) {
      for column in layout.columns { values.add(row.value(column.field)) }
    }
  }

  values
}

// Returns the unsent items that may resemble a free row. That's seldom many, however long the list.
fn shortlist_unsent(
  items: [Item],
  whole_items: [Item],
  sent: Placement,
  rows: [Item?],
  found: [Origin?],
) -> List<Unsent> {
  require found.size == rows.size and whole_items.size == items.size
  claim are_unsent(result, items, sent)

  layout = sent.layout
  var shortlist = List<Unsent>()
  values = free_values(layout, rows, found)
  if values.is_empty() { return shortlist }

  for at, item in items {
    if may_resemble(layout, item, values) and sent.slot_of(item.id) is none {
      shortlist.push(Unsent { at, item, whole: whole_items[at] })
    }
  }

  shortlist
}

// This is true of every item that resembles a row with these values.
fn may_resemble(layout: Layout, item: Item, values: Set<Text>) -> Bool {
  var may_agree = true
  for column in layout.columns {
    if column.role == :incidental { continue }
    value = item.value(column.field)
    if column.field != :kind and not values.has(value) {
      may_agree = false
    } else if column.role == :identifying and value != "" {
      return true
    }
  }

  may_agree
}

// Gives each free row the first of these items that it can be, and that no earlier row has.
fn pair_unsent(
  edit found: [Origin?],
  shortlist: [Unsent],
  layout: Layout,
  rows: [Item?],
  may_change: Bool,
) {
  require found.size == rows.size and rows.size == layout.slots.size
  claim extends(found, old found) and fills_only_rows(found, old found, rows)
  claim every at, origin in found {
    origin == (old found)[at]
      or (origin is some(:unsent(index))
        and shortlist.any(unsent => unsent.at == index)
        and every other, rival in found { other == at or rival != origin })
  }

  for to, returned in rows {
    if found[to] is none
        and returned is some(row)
        and find_unsent(shortlist, layout, row, to, found, may_change) is some(at) {
      found[to] = :unsent(at)
    }
  }
}

// Finds an item that the partner typed in without having been sent it. The row may leave values
// out, and with `may_change` it may have some that the item lacks. But one that differs makes it
// another item, such as a second extension on one switchboard.
fn find_unsent(
  shortlist: [Unsent],
  layout: Layout,
  row: Item,
  to: Size,
  taken: [Origin?],
  may_change: Bool,
) -> Size? {
  require to < layout.slots.size
  claim if result is some(at) {
    shortlist.any(unsent => unsent.at == at) and not taken.has(:unsent(at))
  }

  var given = List<(Field, Str)>()
  for column in layout.columns {
    value = row.value(column.field)
    if value != "" and column.field != :kind { given.push((column.field, value)) }
  }

  for Unsent { at, item, whole } in shortlist {
    is_contradicted = given.any(((field, value)) => {
      item.value(field) != value and not (may_change and whole.lacks(field))
    })

    if not is_contradicted
        and resembles(layout, item, row)
        and suits_kind(layout, to, item, row, may_change)
        and not taken.has(:unsent(at)) {
      return at
    }
  }

  none
}

// Whether a row and its slot suit the item's kind. With `may_change`, they may give the item a kind
// if it has none, or another that has the same code.
fn suits_kind(layout: Layout, to: Size, item: Item, row: Item, may_change: Bool) -> Bool {
  require to < layout.slots.size

  if may_change and item.lacks(:kind) { return true }
  if row.lacks(:kind) { return layout.slots[to].accepts(item.kind) }
  stands_for(layout.codes(), row.value(:kind), item.value(:kind))
    and (may_change or allows_kind(layout, to, item, row))
}

// A row that gives no kind has one that its slot accepts, and so does one whose code can mean that.
pub fn allows_kind(layout: Layout, to: Int, item: Item, row: Item) -> Bool {
  require 0 <= to < layout.slots.size

  slot = layout.slots[to]
  text = row.value(:kind)
  (text != "" and accepted_kind(layout.codes(), text, slot) is none) or slot.accepts(item.kind)
}

// Whether a row has just the item's values.
pub fn is_exact_match(layout: Layout, item: Item, row: Item) -> Bool {
  layout.columns.all(column => not column.codes.is_empty() or matches_column(column, item, row))
    and matches_code(layout, item, row)
}

// A table is slow to look through, so a column that has one is compared after the others.
fn matches_code(layout: Layout, item: Item, row: Item) -> Bool {
  layout.columns.all(column => column.codes.is_empty() or matches_column(column, item, row))
}

fn resembles(layout: Layout, item: Item, row: Item) -> Bool {
  layout.columns.any(column => identifies(column, item, row))
    or layout.columns.all(column => column.role == :incidental or matches_column(column, item, row))
}

// The row has the item's ordinary values, and all of its identifying ones but one.
fn is_correction(layout: Layout, item: Item, row: Item) -> Bool {
  layout.columns.all(column => column.role != :ordinary or agree(column, item, row))
    and layout.columns.count(column => column.role == :identifying and not agree(column, item, row))
      == 1
}

fn has_ordinary_value(layout: Layout, item: Item) -> Bool {
  layout.columns.any(column => column.role == :ordinary and item.value(column.field) != "")
}

// A blank kind only means that the partner gave none.
fn matches_column(column: Column, item: Item, row: Item) -> Bool {
  agree(column, item, row) or (column.field == :kind and row.value(:kind) == "")
}

fn identifies(column: Column, item: Item, row: Item) -> Bool {
  if column.role != :identifying { return false }
  value = row.value(column.field)
  value != "" and stands_for(column.codes, value, item.value(column.field))
}

fn agree(column: Column, item: Item, row: Item) -> Bool {
  stands_for(column.codes, row.value(column.field), item.value(column.field))
}

// Each origin names a real item, and no two are the same.
pub spec fn are_valid(found: [Origin?], items: [Item], sent: Placement) -> Bool {
  every at, origin in found {
    match origin {
      some(:sent(from)) => from < sent.slots.size and sent.slots[from] is not none
      some(:unsent(index)) => index < items.size and not sent.holds(items[index].id)
      none => true
    } and every earlier in 0..at { origin is none or found[earlier] != origin }
  }
}

// The row at `at` has just the values of the item that was sent in that slot.
pub spec fn is_echo(sent: Placement, rows: [Item?], at: Int) -> Bool {
  0 <= at < rows.size
    and at < sent.slots.size
    and sent.slots[at] is some(item)
    and rows[at] is some(row)
    and every column in sent.layout.columns {
      can_mean(column.codes, row.value(column.field), item.value(column.field))
    }
}

// A row is taken for an item that it matches exactly, or else every such item has gone elsewhere.
pub spec fn prefers_exact(found: [Origin?], items: [Item], sent: Placement, rows: [Item?]) -> Bool {
  every to, origin in found {
    is_origin_match(origin, items, sent, rows, to)
      or ((every from in 0..rows.size {
        if is_match_as_sent(sent, rows, from, to)
            or is_match_as_listed(items, sent, rows, from, to) {
          found.has(:sent(from))
        }
      })
        and every at in 0..items.size {
          if is_unsent_match(items, sent, rows, at, to) { found.has(:unsent(at)) }
        })
  }
}

pub spec fn is_origin_match(
  origin: Origin?,
  items: [Item],
  sent: Placement,
  rows: [Item?],
  to: Int,
) -> Bool {
  match origin {
    some(:sent(from)) =>
      is_match_as_sent(sent, rows, from, to) or is_match_as_listed(items, sent, rows, from, to)
    some(:unsent(at)) => is_unsent_match(items, sent, rows, at, to)
    none => false
  }
}

spec fn are_exact(found: [Origin?], items: [Item], sent: Placement, rows: [Item?]) -> Bool {
  every to, origin in found {
    origin is none or is_origin_match(origin, items, sent, rows, to)
  }
}

// The three ways for the row at `to` to match an item exactly.
pub spec fn is_match_as_sent(sent: Placement, rows: [Item?], from: Int, to: Int) -> Bool {
  0 <= from < sent.slots.size
    and 0 <= to < rows.size
    and sent.slots[from] is some(base)
    and rows[to] is some(row)
    and is_exact_match(sent.layout, base, row)
}

pub spec fn is_match_as_listed(
  items: [Item],
  sent: Placement,
  rows: [Item?],
  from: Int,
  to: Int,
) -> Bool {
  0 <= from < sent.slots.size
    and 0 <= to < rows.size
    and to < sent.slots.size
    and sent.slots[from] is some(base)
    and rows[to] is some(row)
    and items.first_where(item => item.id == base.id) is some(ours)
    and is_exact_match(sent.layout, ours, row)
    and (from == to or allows_kind(sent.layout, to, ours, row))
}

pub spec fn is_unsent_match(
  items: [Item],
  sent: Placement,
  rows: [Item?],
  at: Int,
  to: Int,
) -> Bool {
  0 <= at < items.size
    and 0 <= to < rows.size
    and to < sent.slots.size
    and not sent.holds(items[at].id)
    and rows[to] is some(row)
    and is_exact_match(sent.layout, items[at], row)
    and allows_kind(sent.layout, to, items[at], row)
}

// The row at `to` and the item can't be paired any more, since one of them is taken.
spec fn is_settled(found: [Origin?], origin: Origin, to: Int) -> Bool {
  0 <= to < found.size and (found[to] is not none or found.has(origin))
}

// No row has lost the origin that it had.
spec fn extends(found: [Origin?], before: [Origin?]) -> Bool {
  found.size == before.size and every at, origin in before { origin is none or found[at] == origin }
}

// No empty row has gained an origin.
spec fn fills_only_rows(found: [Origin?], before: [Origin?], rows: [Item?]) -> Bool {
  found.size == rows.size
    and before.size == rows.size
    and every at, origin in found { rows[at] is not none or origin == before[at] }
}

spec fn are_unsent(shortlist: [Unsent], items: [Item], sent: Placement) -> Bool {
  every unsent in shortlist {
    unsent.at < items.size and not sent.holds(items[unsent.at].id)
  }
}

spec fn are_all_sent(found: [Origin?]) -> Bool {
  every origin in found { origin is not some(:unsent(_)) }
}

spec fn lists_if_exact(
  pairings: [Pairing],
  sent: Placement,
  rows: [Item?],
  from: Int,
  to: Int,
) -> Bool {
  not is_match_as_sent(sent, rows, from, to)
    or any pair in pairings { pair.from == from and pair.to == to }
}

spec fn is_scored(pair: Pairing, sent: Placement, rows: [Item?]) -> Bool {
  pair.from < sent.slots.size
    and pair.to < rows.size
    and sent.slots[pair.from] is some(item)
    and rows[pair.to] is some(row)
    and pair.is_exact == is_exact_match(sent.layout, item, row)
    and pair.shared_identifiers
      == sent.layout.columns.count(column => identifies(column, item, row))
    and pair.equal_columns == sent.layout.columns.count(column => agree(column, item, row))
}

proof fn stays_settled(found: [Origin?], before: [Origin?]) {
  require extends(found, before)
  claim every origin: Origin {
    if before.has(origin) { found.has(origin) }
  }
}

// Nothing can be more like an item, or a row, than its echo.
proof fn echo_is_strongest(echo: Pairing, rival: Pairing, sent: Placement, rows: [Item?]) {
  require is_scored(echo, sent, rows) and is_scored(rival, sent, rows)
  require echo.from == echo.to and is_echo(sent, rows, echo.to)
  require rival.from == echo.from or rival.to == echo.to
  claim rival.shared_identifiers <= echo.shared_identifiers
  claim rival.equal_columns <= echo.equal_columns

  if sent.slots[echo.from] is some(item)
      and rows[echo.to] is some(row)
      and sent.slots[rival.from] is some(other)
      and rows[rival.to] is some(other_row) {
    prove every column in sent.layout.columns { has_no_blank(column.codes) }
    prove every column in sent.layout.columns {
      if identifies(column, other, other_row) { identifies(column, item, row) }
    }
  }
}
