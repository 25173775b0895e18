// Long runs of sending a record, editing both sides, and merging.

import random
import slots {
  Column, Item, Layout, MergeOptions, Merged, Placement, Record, merge, numbered, place,
}

fn layout() -> Layout {
  Layout(
    [:open, :open, :reserved(["fax", "work"])],
    [
      Column("number", numbered("phone#", 3), :identifying),
      Column("name", numbered("name#", 3)),
      Column.for_kind(numbered("type#", 3)),
    ],
  )
}

type World { rng: random.Rng, serial: Int = 0 }

fn World.unique(edit self) -> Text {
  @serial += 1
  "{@serial}"
}

// With so few values, items often resemble each other.
fn World.common(edit self) -> Text { ["", " ", "fax", "work", "home"][@rng.below(5)] }

fn World.item(edit self, number: Str) -> Item {
  var item = Item { id: @unique(), kind: ["fax", "home"][@rng.below(2)], priority: @rng.below(3) }
  item.set(:named("number"), number)
  item.set(:named("name"), @common())
  item.set(:named("note"), @unique())
  item
}

fn World.merge(
  edit self,
  items: [Item],
  sent: Placement,
  record: Record,
  options: MergeOptions,
) -> Merged {
  merge(items, sent, record, () => @unique(), options)
}

test "a partner who knows which item is which ends up with the same list" {
  var world = World { rng: random.new(1) }
  for _ in 0..3000 {
    items = List.filled_by(world.rng.below(6), _ => world.item(world.unique()))
    sent = place(layout(), items, none)
    var expected = copy items, rows = copy sent.slots, record = Record()
    if world.rng.below(2) == 0 { world.rng.shuffle(edit rows) }

    var new_ids = List<Text>()
    for at in 0..3 {
      // Retyping a moved item's number, or adding where another was sent, would be ambiguous.
      is_unmoved = rows[at] == sent.slots[at]
      action = world.rng.below(4)
      if rows[at] is some(row) {
        index = expected.find(row) else panic("every row is in the list")
        if action == 0 { expected[index].set(:named("name"), world.common()) }
        if action == 1 and is_unmoved { expected[index].set(:named("number"), world.unique()) }
        if action == 2 { expected.remove(index) }
        rows[at] = if action == 2 { none } else { expected[index] }
      } else if action == 0 and is_unmoved {
        added = Item {
          id: world.unique(),
          kind: "work",
          fields: Map.of_pairs([("number", world.unique())]),
        }

        new_ids.push(added.id)
        expected.push(added)
        rows[at] = added
      }

      shown = rows[at] else Item { id: "" }
      record["phone{at + 1}"] = shown.fields.get("number") else ""
      record["name{at + 1}"] = shown.fields.get("name") else ""
      record["type{at + 1}"] = shown.kind
    }

    merged = merge(items, sent, record, () => new_ids.remove(0))
    expect merged.items == expected
    expect merged.placement.slots == rows
  }
}

// An overflow item, with any blanks that the merge says that its promotion filled in.
fn filled_in(take item: Item, merged: Merged) -> Item {
  if merged.placement.slot_of(item.id) is none { return item }
  for change in merged.changes {
    if change is :changed(id, field, "", after) and id == item.id and item.value(field) == "" {
      item.set(field, after)
    }
  }

  item
}

test "whatever both sides do, the overflow survives, and an echo or a repeat changes nothing" {
  options = MergeOptions {
    winner: each(:ours, :theirs),
    missing_key: each(:unchanged, :cleared),
    overwrite: each(:same_item, :new_item),
  }

  var world = World { rng: random.new(2) }, items = List<Item>(), previous: Placement? = none
  for _ in 0..1000 {
    items.push(world.item(world.common()))
    sent = place(layout(), items, previous)

    // The list goes on changing while the partner has the record.
    world.rng.shuffle(edit items)
    items[0].fields[["number", "name"][world.rng.below(2)]] = world.common()
    items.truncate(2 + world.rng.below(6))

    echo = world.merge(items, sent, sent.record(), options)
    expect echo.items == items and echo.changes == [] and echo.conflicts == []

    var record = sent.record()
    for key in record.keys() {
      if world.rng.below(4) == 0 { record[key] = world.common() }
      if world.rng.below(8) == 0 { record.swap_remove(key) }
    }

    merged = world.merge(items, sent, record, options)
    for item in items {
      if sent.overflow.has(item.id) { expect merged.items.has(filled_in(item, merged)) }
      is_cleared = merged.changes.any(change => change is :cleared(id, _) and id == item.id)
      expect merged.items.count(kept => kept.id == item.id) == if is_cleared { 0 } else { 1 }
    }

    repeat = world.merge(merged.items, merged.placement, record, options)
    expect repeat == Merged { ..merged, changes: [], conflicts: [] }
    items = merged.items
    previous = merged.placement
  }
}
