// A slot that has just one item's values is that item, even if it shares a number with another.

import random
import slots { Column, Item, Layout, MergeOptions, Overwrite, Side, merge, numbered, place }
import ./helpers { ann, bob, changes_nothing, merge_people, person }

// This Cy shares Bob's number.
const cy = person("cy", "Cy", "2", "ask")

test "an overflow item that's typed over one with the same number replaces it" {
  merged = merge_people([ann, bob, cy], [("name2", "Cy")], each(Overwrite.all))
  expect merged.changes == [:cleared("bob", 2), :promoted("cy", 2)] and merged.items == [ann, cy]
}

test "another name with the same number is a renaming" {
  merged = merge_people([ann, bob, cy], [("name2", "Robert")], each(Overwrite.all))
  expect merged.items == [ann, person("bob", "Robert", "2", "no"), cy]
  expect merged.placement.overflow == ["cy"]
}

test "a slot that leaves out the overflow item's name is an edit of the one that was sent" {
  merged = merge_people([ann, bob, cy], [("name2", "")], each(Overwrite.all))
  expect merged.changes == [:changed("bob", :named("name"), "Bob", "")]
}

test "an item that both sides gave a cleared item's number isn't taken for that one" {
  moved_in = person("ann", "Ann", "2", "yes")
  edits: List<(Text, Text)> = [("phone1", "2"), ("name2", ""), ("phone2", "")]
  merged = merge_people([moved_in, bob, cy], edits, each(Overwrite.all))
  expect merged.changes == [:cleared("bob", 2)] and merged.items == [moved_in, cy]
  expect merged.conflicts == []
}

test "a sent item that both sides renamed comes before an overflow item with the same values" {
  items = [ann, person("bob", "Cy", "2", "no"), cy]
  merged = merge_people(items, [("name2", "Cy")], each(Overwrite.all))
  expect changes_nothing(merged, items) and merged.placement.overflow == ["cy"]
}

test "an unedited slot keeps its item, though an overflow item has the same values" {
  items = [person("cy", "Bob", "2", "ask"), ann, bob]
  merged = merge_people(items, [], each(Overwrite.all))
  expect merged.items == items and merged.changes == [] and merged.placement.overflow == ["cy"]
}

fn shared_number(edit rng: random.Rng) -> Text { "555-020{rng.below(2)}" }

// No two of these have both the same name and the same extension, so a slot matches at most one.
fn colleague(edit rng: random.Rng, n: Size) -> Item {
  var item = person("item{n}", "name{n / 2}", shared_number(edit rng))
  if n % 2 == 1 { item.fields["ext"] = "1" }
  item.kind = ["home", "work"][rng.below(2)]
  item
}

// This knows which item is which, and so doesn't share a mistake in the rules, as the model would.
test "a slot that exactly matches an item is that item, whatever is in the others" (seed: u64) {
  var rng = random.new(seed)
  layout = Layout(
    [:open, :open, :open],
    [
      Column("name", numbered("name#", 3)),
      Column("phone", numbered("phone#", 3), :identifying),
      Column("ext", numbered("ext#", 3), :incidental),
      Column.for_kind(numbered("type#", 3)),
    ],
  )

  for _ in 0..50 {
    var items = List.filled_by(6, n => colleague(edit rng, n))
    rng.shuffle(edit items)
    sent = place(layout, items, none)
    for edit item in items { item.fields["phone"] = shared_number(edit rng) }

    // The partner copies some items as they are now, and may make up a stranger or leave a gap.
    var rows = items + [person("", "Stranger", shared_number(edit rng)), Item { id: "" }]
    rng.shuffle(edit rows)
    rows.truncate(3)
    var record = sent.record()
    for at, row in rows {
      for column in layout.columns { record[column.keys[at]] = row.value(column.field) }
      if rng.below(2) == 0 { record["type{at + 1}"] = "" }
    }

    options = MergeOptions {
      winner: Side.all[rng.below(2)],
      overwrite: Overwrite.all[rng.below(2)],
    }

    merged = merge(items, sent, record, () => "new", options)
    for at, row in rows {
      if row.id != "" {
        expect merged.placement.slot_of(row.id) == at + 1 and merged.items.has(row)
      }
    }
  }
}
