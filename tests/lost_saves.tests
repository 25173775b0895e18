// A send arrives, but its placement isn't saved, so the record is merged with the one before it.

import random
import slots { Conflicted, Item, MergeOptions, Merged, Record, Side, Slot, merge, place }
import /src/samples { phone, phone_layout }

const a = phone("a", "555-0101")
const b = phone("b", "555-0102")
const h = phone("h", "555-0109", priority: 5)

// The saved placement has a and b. Slot 1 comes back unedited, and slot 2 with `number`.
fn merge_slot_2(number: Str, items: [Item], winner: Side? = none) -> Merged {
  saved = place(phone_layout([:open, :open]), [a, b], none)
  record: Record = Map.of_pairs([("phone1", "555-0101"), ("phone2", number)])
  merge(items, saved, record, () => "new", MergeOptions { winner })
}

test "an item that we pushed into the overflow isn't deleted when the partner echoes that" {
  expect merge_slot_2("555-0109", [a, b, h]) fails Conflicted { conflicts: [:maybe_displaced("b")] }

  merged = merge_slot_2("555-0109", [a, b, h], :ours)
  expect merged.items == [a, b, h] and merged.changes == [:promoted("h", 2)]
  expect merged.placement.slots == [a, h] and merged.placement.overflow == ["b"]
  expect merged.conflicts == [:maybe_displaced("b")]
}

test "an item that we may have displaced is cleared if the partner wins" {
  merged = merge_slot_2("555-0109", [a, b, h], :theirs)
  expect merged.items == [a, h] and merged.changes == [:cleared("b", 2), :promoted("h", 2)]
  expect merged.conflicts == [:maybe_displaced("b")]
}

test "clearing is no conflict unless a strictly higher priority is promoted" {
  equal = Item { ..h, priority: 0 }
  replaced = merge_slot_2("555-0109", [a, b, equal])
  expect replaced.items == [a, equal] and replaced.changes == [:cleared("b", 2), :promoted("h", 2)]

  emptied = merge_slot_2("", [a, b, h])
  expect emptied.changes == [:cleared("b", 2)] and emptied.placement.overflow == ["h"]
}

test "the priorities that count are those in the list now" {
  expect merge_slot_2("555-0109", [a, Item { ..b, priority: 5 }, h]).conflicts == []

  lowered = [a, Item { ..b, priority: Int.min_value() }, Item { ..h, priority: -1 }]
  expect merge_slot_2("555-0109", lowered) fails Conflicted { conflicts: [:maybe_displaced("b")] }
}

test "a lost save still looks like an edit if we've since deleted the item that took the slot" {
  expect merge_slot_2("555-0109", [a, b]).items == [a, phone("b", "555-0109")]
}

test "a missing item that we changed has only that conflict, and one that we deleted has none" {
  expect merge_slot_2("555-0109", [a, phone("b", "555-0122"), h]) fails Conflicted {
    conflicts: [:we_changed_they_cleared("b")],
  }

  expect merge_slot_2("555-0109", [a, h]).items == [a, h]
}

test "an item may have been displaced by a promotion into another slot" {
  sent: List<Item> = [
    phone("a", "555-0101", "work", priority: 1),
    phone("b", "555-0102", "work", priority: 0),
  ]
  layout = phone_layout([:reserved(["work", "home"]), :reserved(["work", "fax"])])
  items = sent + [phone("h", "555-0109", "home", priority: 5)]
  record: Record = Map.of_pairs([("phone1", "555-0109"), ("phone2", "555-0101")])
  merged =
    merge(items, place(layout, sent, none), record, () => "new", MergeOptions { winner: :ours })
  expect merged.items == items and merged.changes == [:moved("a", 1, 2), :promoted("h", 1)]
  expect merged.placement.overflow == ["b"] and merged.conflicts == [:maybe_displaced("b")]
}

const kinds: List<Text> = ["home", "work", "fax"]

fn random_slot(edit rng: random.Rng) -> Slot {
  if rng.below(2) == 0 { :open } else { :reserved(kinds.filter(_ => rng.below(3) > 0)) }
}

fn random_phone(edit rng: random.Rng, number: Int) -> Item {
  phone("item{number}", "{number}", kinds[rng.below(3)], priority: rng.below(4))
}

test "whatever we add or rank anew, an echo of the unsaved send leaves our list alone" (seed: u64) {
  var rng = random.new(seed)
  for _ in 0..100 {
    layout = phone_layout(List<Slot>.filled_by(1 + rng.below(4), _ => random_slot(edit rng)))
    var items = List.filled_by(rng.below(7), n => random_phone(edit rng, n))
    saved = place(layout, items, none)
    for _ in 0..rng.below(3) { items.push(random_phone(edit rng, items.size)) }
    for edit item in items {
      if rng.below(3) == 0 { item.priority = rng.below(4) }
    }

    unsaved = place(layout, items, saved)
    merged = merge(items, saved, unsaved.record(), () => "new", MergeOptions { winner: :ours })
    expect merged.items == items and merged.placement.overflow == unsaved.overflow
  }
}
