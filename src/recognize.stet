// Works out which item each returned slot holds. The flat record has no ids, so this goes by the
// values. A row is what one returned slot holds.

import ./by_form { Compared, are_origins_by_form, forms_decide, put_in_form }
import ./codes { can_mean, has_no_blank }
import ./compare {
  agree, can_take_kind, given_values, has_ordinary_value, identifies, is_correction, is_exact_match,
  resembles, row_contradicts_kind, slot_rules_out_kind,
}
import ./item { Item }
import ./layout { Layout }
import ./placement { Placement }

part recognize_candidates, recognize_proofs

// What it means when a slot's item is nowhere to be found, and unknown values are in its place.
pub type Overwrite = same_item | new_item

// A row is the item that was sent in some slot, or one that's in the list and wasn't sent.
pub type Origin = sent(Size) | unsent(Size)

// Returns each row's origin, or none if it's empty or new. No two rows get the same one. The steps
// are numbered as in NOTES.md, and each only pairs the rows and items that are still free. One
// that's given a list of positions is `inline`, since they're only known to be in range here.
pub fn origins(
  items: [Item],
  sent: Placement,
  rows: [Item?],
  overwrite: Overwrite,
) -> List<Origin?> {
  require rows.size == sent.slots.size
  claim are_origins_by_form(result, items, sent, rows)

  forms = put_in_form(items, sent, rows)
  compared = if forms is some(formed) { formed.compared() } else { Compared { items, sent, rows } }
  resemblances = resembling_pairs(compared)

  // Steps 1 to 3 make every exact match first, since different items may share an identifying
  // value.
  var found = pair_exact_as_sent(resemblances, compared)
  pair_exact_as_listed(edit found, compared)
  pair_exact_unsent(edit found, compared)

  // Steps 4 to 8 try each weaker way to match, from the strongest down.
  pair_resembling_sent(edit found, resemblances, compared)
  shortlist = shortlist_unsent(compared, found)
  pair_resembling_unsent(edit found, shortlist, compared)
  pair_corrected(edit found, compared)
  pair_gaining_unsent(edit found, shortlist, compared, items)
  if overwrite == :same_item { pair_typed_over(edit found, compared) }

  proof forms_decide(found, items, sent, rows, compared)
  found
}

// Step 1: the row has just the values that an item was sent with.
inline fn pair_exact_as_sent(resemblances: [Pairing], compared: Compared) -> List<Origin?> {
  spec are_ranked = are_resemblances(resemblances, compared)

  claim if are_ranked { is_paired_as_sent(result, compared) }

  var found = List<Origin?>.filled(compared.rows.size, none)
  for done, Pairing { from, to, is_exact, .. } in resemblances {
    invariant every at, origin in found {
      if origin is some(given) {
        given is :sent(source) and any pair in resemblances[..done] {
          pair.from == source and pair.to == at and pair.is_exact
        }
      }
    }

    invariant every pair in resemblances[..done] {
      if are_ranked and pair.from == pair.to and is_echo(compared, pair.to) {
        found[pair.to] == :sent(pair.to)
      }
    }

    invariant every pair in resemblances[..done] {
      if pair.is_exact { is_settled(found, :sent(pair.from), pair.to) }
    }

    if is_exact { pair_if_free(edit found, from, to) }
  }

  found
}

// Step 2: the row has just the values that a sent item has now, since both sides made one edit.
fn pair_exact_as_listed(edit found: [Origin?], compared: Compared) {
  spec follows_step_1 = is_paired_as_sent(old found, compared)

  require found.size == compared.rows.size
  claim if follows_step_1 { is_paired_as_listed(found, compared) }

  pairs = matches_as_listed(compared, found)
  for done, (from, to) in pairs {
    invariant extends(found, old found)
    invariant if follows_step_1 { are_exact(found, compared) and are_all_sent(found) }
    invariant every pair in pairs[..done] { is_settled(found, :sent(pair.0), pair.1) }

    pair_if_free(edit found, from, to)
  }
}

// Step 3: the row has just the values of an item that wasn't sent. The list's first gets the lowest
// such row.
fn pair_exact_unsent(edit found: [Origin?], compared: Compared) {
  spec follows_step_2 = is_paired_as_listed(old found, compared)

  require found.size == compared.rows.size
  claim if follows_step_2 { are_origins(found, compared) }

  layout = compared.sent.layout
  values = free_values(layout, compared.rows, found)
  if values.is_empty() { return }

  for at, item in compared.items {
    invariant extends(found, old found)
    invariant if follows_step_2 {
      are_exact(found, compared) and settles_first_unsent(found, compared, at)
    }

    // This rules out most items, without comparing them with every row.
    may_match =
      layout.columns.all(column => column.field == :kind or values.has(item.value(column.field)))
    if not may_match or compared.sent.slot_of(item.id) is not none { continue }
    if first_exact_row(compared, at, found) is some(to) { found[to] = :unsent(at) }
  }
}

// Step 4: the row resembles an item as it was sent.
inline fn pair_resembling_sent(edit found: [Origin?], resemblances: [Pairing], compared: Compared) {
  require found.size == compared.rows.size
  claim if are_scored(resemblances, compared) { only_adds(found, old found, compared) }

  for Pairing { from, to, .. } in resemblances { pair_if_free(edit found, from, to) }
}

// Step 5: the row resembles an item that wasn't sent, and only leaves values out. One that differs
// makes it another item, such as a second extension on one switchboard.
inline fn pair_resembling_unsent(edit found: [Origin?], shortlist: [Size], compared: Compared) {
  require found.size == compared.rows.size
  claim if are_unsent(shortlist, compared) { only_adds(found, old found, compared) }

  layout = compared.sent.layout
  for to, returned in compared.rows {
    if found[to] is not none { continue }
    row = returned else continue
    given = given_values(layout, row)
    found[to] = first_free_unsent(shortlist, found, at => {
      item = compared.items[at]
      given.all(((field, value)) => item.value(field) == value)
        and resembles(layout, item, row)
        and not row_contradicts_kind(layout, item, row)
        and not slot_rules_out_kind(layout, to, item, row)
    })
  }
}

// Step 6: the row is a sent item with one identifying value corrected.
fn pair_corrected(edit found: [Origin?], compared: Compared) {
  require found.size == compared.rows.size
  claim only_adds(found, old found, compared)

  for Pairing { from, to, .. } in corrections(compared, found) {
    pair_if_free(edit found, from, to)
  }
}

// Step 7: the row resembles an item that wasn't sent, and has values or a kind for it to gain. Text
// that a form blanks is still our value, so it's the list's own `items` that show what's lacking.
inline fn pair_gaining_unsent(
  edit found: [Origin?],
  shortlist: [Size],
  compared: Compared,
  items: [Item],
) {
  require found.size == compared.rows.size and items.size == compared.items.size
  claim if are_unsent(shortlist, compared) { only_adds(found, old found, compared) }

  layout = compared.sent.layout
  for to, returned in compared.rows {
    if found[to] is not none { continue }
    row = returned else continue
    given = given_values(layout, row)
    found[to] = first_free_unsent(shortlist, found, at => {
      item = compared.items[at]
      given.all(((field, value)) => item.value(field) == value or items[at].lacks(field))
        and resembles(layout, item, row)
        and can_take_kind(layout, to, item, row)
    })
  }
}

// Step 8: the row was typed over its slot's own item. Any that's still free after this is new.
fn pair_typed_over(edit found: [Origin?], compared: Compared) {
  require found.size == compared.rows.size
  claim only_adds(found, old found, compared)

  for to, row in compared.rows {
    if row is not none and compared.sent.slots[to] is not none { pair_if_free(edit found, to, to) }
  }
}

fn pair_if_free(edit found: [Origin?], from: Size, to: Size) {
  if found[to] is none and not found.has(:sent(from)) { found[to] = :sent(from) }
}

fn first_free_unsent(shortlist: [Size], found: [Origin?], fits: fn(Size) -> Bool) -> Origin? {
  for at in shortlist {
    if fits(at) and not found.has(:unsent(at)) { return :unsent(at) }
  }

  none
}
