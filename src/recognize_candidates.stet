// Finds the rows and items that the steps of matching choose among.

part of recognize

// The evidence that the item which was sent in one slot came back in another, or in the same one.
type Pairing {
  from: Size,
  to: Size,
  is_exact: Bool,
  shared_identifiers: Size,
  equal_columns: Size,
  fits_slot: Bool,
}

// Pairs each sent item with each row that resembles it, strongest first.
fn resembling_pairs(compared: Compared) -> List<Pairing> {
  claim are_resemblances(result, compared)

  layout = compared.sent.layout
  var pairings = List<Pairing>()
  for from, before in compared.sent.slots {
    invariant every earlier in 0..from {
      every at in 0..compared.rows.size { lists_if_exact(pairings, compared, earlier, at) }
    }

    for to, after in compared.rows {
      invariant every pair in pairings { is_scored(pair, compared) }

      if before is some(item) and after is some(row) and resembles(layout, item, row) {
        pairings.push(pairing(layout, from, item, to, row))
      }
    }
  }

  prove every pair in pairings {
    every rival in pairings {
      if pair.from == pair.to
          and is_echo(compared, pair.to)
          and (rival.from == pair.from or rival.to == pair.to) {
        rival.shared_identifiers <= pair.shared_identifiers
          and rival.equal_columns <= pair.equal_columns
      }
    }
  } by {
    echo_is_strongest(pair, rival, compared)
  }

  pairings.sorted_by(rank)
}

// Pairs each sent item that hasn't turned up with each free row that corrects it, strongest first.
fn corrections(compared: Compared, taken: [Origin?]) -> List<Pairing> {
  require taken.size == compared.rows.size
  claim are_scored(result, compared)

  layout = compared.sent.layout
  var pairings = List<Pairing>()
  for from, slot in compared.sent.slots {
    item = slot else continue
    if taken.has(:sent(from)) or not has_ordinary_value(layout, item) { continue }
    for to, returned in compared.rows {
      if taken[to] is none and returned is some(row) and is_correction(layout, item, row) {
        pairings.push(pairing(layout, from, item, to, row))
      }
    }
  }

  pairings.sorted_by(rank)
}

fn pairing(layout: Layout, from: Size, item: Item, to: Size, row: Item) -> Pairing {
  require to < layout.slots.size

  Pairing {
    from,
    to,
    is_exact: is_exact_match(layout, item, row),
    shared_identifiers: layout.columns.count(column => identifies(column, item, row)),
    equal_columns: layout.columns.count(column => agree(column, item, row)),
    fits_slot: layout.slots[to].accepts(item.kind),
  }
}

// The strongest pairing has the lowest rank.
fn rank(pair: Pairing) -> (Int, Int, Bool, Bool) {
  (-pair.shared_identifiers, -pair.equal_columns, pair.from != pair.to, not pair.fits_slot)
}

// Pairs the old slot of each item that hasn't turned up with each row that has its new values, and
// lists first the pairs that aren't a move.
fn matches_as_listed(compared: Compared, taken: [Origin?]) -> List<(Size, Size)> {
  claim every (from, to) in result { is_match_as_listed(compared, from, to) }
  claim every from in 0..compared.rows.size {
    every to in 0..compared.rows.size {
      if is_match_as_listed(compared, from, to) {
        taken.has(:sent(from)) or any pair in result { pair.0 == from and pair.1 == to }
      }
    }
  }

  layout = compared.sent.layout
  var pairs = List<(Size, Size)>()
  for from, slot in compared.sent.slots {
    base = slot else continue
    if taken.has(:sent(from)) { continue }
    ours = compared.items.first_where(item => item.id == base.id) else continue
    for to, returned in compared.rows {
      invariant every pair in pairs { is_match_as_listed(compared, pair.0, pair.1) }
      invariant every earlier in 0..from {
        every at in 0..compared.rows.size {
          if is_match_as_listed(compared, earlier, at) {
            taken.has(:sent(earlier)) or any pair in pairs { pair.0 == earlier and pair.1 == at }
          }
        }
      }

      invariant every at in 0..to {
        if is_match_as_listed(compared, from, at) {
          any pair in pairs { pair.0 == from and pair.1 == at }
        }
      }

      if returned is some(row)
          and is_exact_match(layout, ours, row)
          and (from == to or not slot_rules_out_kind(layout, to, ours, row)) {
        pairs.push((from, to))
      }
    }
  }

  pairs.sorted_by(((from, to)) => from != to)
}

// Returns the lowest free row that matches the item at `at` exactly, and doesn't rule out its kind.
fn first_exact_row(compared: Compared, at: Size, taken: [Origin?]) -> Size? {
  require at < compared.items.size and taken.size == compared.rows.size
  claim if result is some(to) {
    to < taken.size
      and taken[to] is none
      and if not compared.sent.holds(compared.items[at].id) { is_unsent_match(compared, at, to) }
  } else {
    every to in 0..taken.size {
      if is_unsent_match(compared, at, to) { taken[to] is not none }
    }
  }

  layout = compared.sent.layout
  item = compared.items[at]
  for to, returned in compared.rows {
    if taken[to] is none
        and returned is some(row)
        and is_exact_match(layout, item, row)
        and not slot_rules_out_kind(layout, to, item, row) {
      return to
    }
  }

  none
}

// Returns the place in the list of each unsent item that may resemble a free row. That's seldom
// many, however long the list.
fn shortlist_unsent(compared: Compared, taken: [Origin?]) -> List<Size> {
  require taken.size == compared.rows.size
  claim are_unsent(result, compared)

  layout = compared.sent.layout
  var shortlist = List<Size>()
  values = free_values(layout, compared.rows, taken)
  if values.is_empty() { return shortlist }

  for at, item in compared.items {
    if may_resemble(layout, item, values) and compared.sent.slot_of(item.id) is none {
      shortlist.push(at)
    }
  }

  shortlist
}

// This is true of every item that resembles a row with these values.
fn may_resemble(layout: Layout, item: Item, values: Set<Text>) -> Bool {
  var may_agree = true
  for column in layout.columns {
    if column.role == :incidental { continue }
    value = item.value(column.field)
    if column.field != :kind and not values.has(value) {
      may_agree = false
    } else if column.role == :identifying and value != "" {
      return true
    }
  }

  may_agree
}

// Every value that's in a row with no origin yet.
fn free_values(layout: Layout, rows: [Item?], taken: [Origin?]) -> Set<Text> {
  require taken.size == rows.size
  claim every to, returned in rows {
    every column in layout.columns {
      if taken[to] is none and returned is some(row) { result.has(row.value(column.field)) }
    }
  }

  var values = Set<Text>()
  for to, returned in rows {
    if taken[to] is none and returned is some(row) {
      for column in layout.columns { values.add(row.value(column.field)) }
    }
  }

  values
}
