// Terms and lemmas for the claims on matching. They compare values exactly, and by_form_proofs.stet
// restates some of them for alike values. None of this runs.

part of recognize

// This holds from step 3 on.
pub spec fn are_origins(found: [Origin?], compared: Compared) -> Bool {
  opaque

  claim if result { found.size == compared.rows.size }

  found.size == compared.rows.size
    and are_valid(found, compared.items, compared.sent)
    and (every at, origin in found { origin is none or compared.rows[at] is not none })
    and keeps_echoes(found, compared)
    and prefers_exact(found, compared)
}

// This holds from step 1 to step 3.
spec fn are_exact(found: [Origin?], compared: Compared) -> Bool {
  found.size == compared.rows.size
    and are_valid(found, compared.items, compared.sent)
    and keeps_echoes(found, compared)
    and every to, origin in found { origin is none or is_origin_match(origin, compared, to) }
}

// What step 1 leaves.
spec fn is_paired_as_sent(found: [Origin?], compared: Compared) -> Bool {
  are_exact(found, compared) and are_all_sent(found) and settles_as_sent(found, compared)
}

// What step 2 leaves.
spec fn is_paired_as_listed(found: [Origin?], compared: Compared) -> Bool {
  is_paired_as_sent(found, compared) and settles_as_listed(found, compared)
}

// What each step from 4 on does: it gives free rows that are in use a free origin.
spec fn only_adds(found: [Origin?], before: [Origin?], compared: Compared) -> Bool {
  claim if result and are_origins(before, compared) { are_origins(found, compared) } by {
    unfold are_origins(before, compared)
    unfold are_origins(found, compared)
  }

  extends(found, before)
    and found.size == compared.rows.size
    and (every at, origin in found { compared.rows[at] is not none or origin == before[at] })
    and if are_valid(before, compared.items, compared.sent) {
      are_valid(found, compared.items, compared.sent)
    }
}

// No row has lost the origin that it had.
spec fn extends(found: [Origin?], before: [Origin?]) -> Bool {
  claim every origin: Origin {
    if result and before.has(origin) { found.has(origin) }
  }

  found.size == before.size and every at, origin in before { origin is none or found[at] == origin }
}

// Each origin names a real item, and no two are the same.
pub spec fn are_valid(found: [Origin?], items: [Item], sent: Placement) -> Bool {
  every at, origin in found {
    match origin {
      some(:sent(from)) => from < sent.slots.size and sent.slots[from] is not none
      some(:unsent(index)) => index < items.size and not sent.holds(items[index].id)
      none => true
    } and every earlier in 0..at { origin is none or found[earlier] != origin }
  }
}

spec fn keeps_echoes(found: [Origin?], compared: Compared) -> Bool {
  every at, origin in found {
    if is_echo(compared, at) { origin is some(:sent(from)) and from == at }
  }
}

// The row at `at` has just the values of the item that was sent in that slot.
pub spec fn is_echo(compared: Compared, at: Int) -> Bool {
  0 <= at < compared.rows.size
    and at < compared.sent.slots.size
    and compared.sent.slots[at] is some(item)
    and compared.rows[at] is some(row)
    and every column in compared.sent.layout.columns {
      can_mean(column.codes, row.value(column.field), item.value(column.field))
    }
}

// A row is taken for an item that it matches exactly, or else every such item has gone elsewhere.
pub spec fn prefers_exact(found: [Origin?], compared: Compared) -> Bool {
  every to, origin in found {
    is_origin_match(origin, compared, to)
      or ((every from in 0..compared.rows.size {
        if is_match_as_sent(compared, from, to) or is_match_as_listed(compared, from, to) {
          found.has(:sent(from))
        }
      })
        and every at in 0..compared.items.size {
          if is_unsent_match(compared, at, to) { found.has(:unsent(at)) }
        })
  }
}

pub spec fn is_origin_match(origin: Origin?, compared: Compared, to: Int) -> Bool {
  match origin {
    some(:sent(from)) =>
      is_match_as_sent(compared, from, to) or is_match_as_listed(compared, from, to)
    some(:unsent(at)) => is_unsent_match(compared, at, to)
    none => false
  }
}

// The three ways for the row at `to` to match an item exactly, in steps 1, 2 and 3.
pub spec fn is_match_as_sent(compared: Compared, from: Int, to: Int) -> Bool {
  0 <= from < compared.sent.slots.size
    and 0 <= to < compared.rows.size
    and compared.sent.slots[from] is some(base)
    and compared.rows[to] is some(row)
    and is_exact_match(compared.sent.layout, base, row)
}

pub spec fn is_match_as_listed(compared: Compared, from: Int, to: Int) -> Bool {
  0 <= from < compared.sent.slots.size
    and 0 <= to < compared.rows.size
    and to < compared.sent.slots.size
    and compared.sent.slots[from] is some(base)
    and compared.rows[to] is some(row)
    and compared.items.first_where(item => item.id == base.id) is some(ours)
    and is_exact_match(compared.sent.layout, ours, row)
    and (from == to or not slot_rules_out_kind(compared.sent.layout, to, ours, row))
}

pub spec fn is_unsent_match(compared: Compared, at: Int, to: Int) -> Bool {
  0 <= at < compared.items.size
    and 0 <= to < compared.rows.size
    and to < compared.sent.slots.size
    and not compared.sent.holds(compared.items[at].id)
    and compared.rows[to] is some(row)
    and is_exact_match(compared.sent.layout, compared.items[at], row)
    and not slot_rules_out_kind(compared.sent.layout, to, compared.items[at], row)
}

// No match of that kind is left between a free row and a free item.
spec fn settles_as_sent(found: [Origin?], compared: Compared) -> Bool {
  every from in 0..compared.rows.size {
    every to in 0..compared.rows.size {
      if is_match_as_sent(compared, from, to) { is_settled(found, :sent(from), to) }
    }
  }
}

spec fn settles_as_listed(found: [Origin?], compared: Compared) -> Bool {
  every from in 0..compared.rows.size {
    every to in 0..compared.rows.size {
      if is_match_as_listed(compared, from, to) { is_settled(found, :sent(from), to) }
    }
  }
}

// The same for the first `count` items of the list, and no later one has been paired as unsent.
spec fn settles_first_unsent(found: [Origin?], compared: Compared, count: Size) -> Bool {
  (every at in 0..count {
    every to in 0..compared.rows.size {
      if is_unsent_match(compared, at, to) { is_settled(found, :unsent(at), to) }
    }
  })
    and every origin in found {
      if origin is some(:unsent(at)) { at < count }
    }
}

// The row at `to` and the item can't be paired any more, since one of them is taken.
spec fn is_settled(found: [Origin?], origin: Origin, to: Int) -> Bool {
  0 <= to < found.size and (found[to] is not none or found.has(origin))
}

spec fn are_all_sent(found: [Origin?]) -> Bool {
  every origin in found { origin is not some(:unsent(_)) }
}

spec fn are_unsent(shortlist: [Size], compared: Compared) -> Bool {
  every at in shortlist {
    at < compared.items.size and not compared.sent.holds(compared.items[at].id)
  }
}

// Every exact match is listed, and no rival for an echo's item or slot comes before that echo.
spec fn are_resemblances(pairings: [Pairing], compared: Compared) -> Bool {
  are_scored(pairings, compared)
    and (every from in 0..compared.rows.size {
      every to in 0..compared.rows.size { lists_if_exact(pairings, compared, from, to) }
    })
    and every later, pair in pairings {
      every rival in pairings[..later] {
        if pair.from == pair.to and is_echo(compared, pair.to) {
          (rival.from == pair.from) == (rival.to == pair.to)
        }
      }
    }
}

spec fn lists_if_exact(pairings: [Pairing], compared: Compared, from: Int, to: Int) -> Bool {
  not is_match_as_sent(compared, from, to)
    or any pair in pairings { pair.from == from and pair.to == to }
}

spec fn are_scored(pairings: [Pairing], compared: Compared) -> Bool {
  every pair in pairings { is_scored(pair, compared) }
}

spec fn is_scored(pair: Pairing, compared: Compared) -> Bool {
  pair.from < compared.sent.slots.size
    and pair.to < compared.rows.size
    and compared.sent.slots[pair.from] is some(item)
    and compared.rows[pair.to] is some(row)
    and pair.is_exact == is_exact_match(compared.sent.layout, item, row)
    and pair.shared_identifiers
      == compared.sent.layout.columns.count(column => identifies(column, item, row))
    and pair.equal_columns == compared.sent.layout.columns.count(column => agree(column, item, row))
}

// Nothing can resemble an item, or a row, more than its echo does.
proof fn echo_is_strongest(echo: Pairing, rival: Pairing, compared: Compared) {
  require is_scored(echo, compared) and is_scored(rival, compared)
  require echo.from == echo.to and is_echo(compared, echo.to)
  require rival.from == echo.from or rival.to == echo.to
  claim rival.shared_identifiers <= echo.shared_identifiers
  claim rival.equal_columns <= echo.equal_columns

  if compared.sent.slots[echo.from] is some(item)
      and compared.rows[echo.to] is some(row)
      and compared.sent.slots[rival.from] is some(other)
      and compared.rows[rival.to] is some(other_row) {
    prove every column in compared.sent.layout.columns { has_no_blank(column.codes) }
    prove every column in compared.sent.layout.columns {
      if identifies(column, other, other_row) { identifies(column, item, row) }
    }
  }
}
