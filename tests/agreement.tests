// When both sides edit and don't disagree, a merge has nothing to refuse and nothing to undo. These
// know which item is which, and so don't share a mistake in the rules, as the model would.

import random
import slots { Column, Item, Layout, MergeOptions, Record, Slot, merge, numbered, place }

const kinds: List<Text> = ["home", "work", "fax"]

fn random_layout(edit rng: random.Rng) -> Layout {
  rules = List<Slot>.filled_by(4, _ => {
    if rng.below(2) == 0 { :open } else { :reserved(kinds.filter(_ => rng.below(3) > 0)) }
  })

  var columns: List<Column> = [Column("number", numbered("phone#", 4), :identifying)]
  if rng.below(2) == 0 { columns.push(Column.for_kind(numbered("type#", 4))) }
  Layout(rules, columns)
}

fn random_items(edit rng: random.Rng) -> List<Item> {
  List.filled_by(rng.below(6), n => Item {
    id: "item{n}",
    kind: kinds[rng.below(3)],
    fields: Map.of_pairs([("number", "{n}")]),
  })
}

fn random_options(edit rng: random.Rng) -> MergeOptions {
  MergeOptions { overwrite: if rng.below(2) == 0 { :same_item } else { :new_item } }
}

// Whether each row's slot accepts that item as it is in the list.
fn all_fit(layout: Layout, rows: [Item?], items: [Item]) -> Bool {
  items.all(item => {
    at = rows.find_where(row => row?.id == item.id) else return true
    layout.slots[at].accepts(item.kind)
  })
}

// The partner doesn't always give a kind.
fn record_of(edit rng: random.Rng, rows: [Item?]) -> Record {
  var record = Record()
  for at, row in rows {
    item = row else Item { id: "" }
    record["phone{at + 1}"] = item.value(:named("number"))
    record["type{at + 1}"] = if rng.below(2) == 0 { item.kind } else { "" }
  }

  record
}

test "a partner who only moves items to slots that suit them leaves the list alone" (seed: u64) {
  var rng = random.new(seed)
  for _ in 0..50 {
    var items = random_items(edit rng)
    sent = place(random_layout(edit rng), items, none)
    items.retain(_ => rng.below(4) > 0)
    for edit item in items {
      item.kind = kinds[rng.below(3)]
      if rng.below(2) == 0 { item.fields["number"] = "new for {item.id}" }
    }

    var rows = copy sent.slots
    rng.shuffle(edit rows)
    if not all_fit(sent.layout, rows, items) { continue }

    record = record_of(edit rng, rows)
    expect merge(items, sent, record, () => "new", random_options(edit rng)).items == items
  }
}

test "an edit that both sides made leaves its item alone, wherever it comes back" (seed: u64) {
  var rng = random.new(seed)
  for _ in 0..50 {
    var items = random_items(edit rng)
    sent = place(random_layout(edit rng), items, none)
    var rows = copy sent.slots, cleared = List<Text>()
    for edit item in items {
      slot = sent.slot_of(item.id) else continue
      action = rng.below(3)
      if action == 0 { item.fields["number"] = "new for {item.id}" }
      if action == 1 { cleared.push(item.id) }
      rows[slot - 1] = if action == 1 { none } else { item }
    }

    rng.shuffle(edit rows)
    if not all_fit(sent.layout, rows, items) { continue }

    record = record_of(edit rng, rows)
    merged = merge(items, sent, record, () => "new", random_options(edit rng))
    expect merged.items == items.filter(item => not cleared.has(item.id))
    expect merged.placement.slots == rows
  }
}
