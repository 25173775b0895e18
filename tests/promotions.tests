// The partner types in an overflow item, but not just as the list has it.

import slots { Conflicted, Item, MergeOptions, Merged, Overwrite }
import ./people { ann, bob, cy, merge_edits, person, send, typed }

const nameless = person("cy", "", "3", "ask")

fn merge_people(items: [Item], edits: [(Text, Text)], overwrite: Overwrite = :same_item) -> Merged {
  merge_edits(items, send([ann, bob]), edits, MergeOptions { overwrite })
}

test "an overflow item that's typed in with one more detail is promoted, and gains it" {
  merged = merge_people([ann, bob, nameless], typed(2, "Cy", "3"), each(Overwrite.all))
  expect merged.changes
    == [:cleared("bob", 2), :promoted("cy", 2), :changed("cy", :named("name"), "", "Cy")]
  expect merged.items == [ann, cy] and merged.placement.slots == [ann, cy]
}

test "such a promotion may have displaced a lower priority" {
  items = [ann, bob, Item { ..nameless, priority: 1 }]
  expect merge_people(items, typed(2, "Cy", "3"), each(Overwrite.all)) fails Conflicted {
    conflicts: [:maybe_displaced("bob")],
  }
}

test "a corrected number comes before an overflow item that has it and no name" {
  expect merge_people([ann, bob, nameless], typed(2, "Bob", "3"), each(Overwrite.all)).changes
    == [:changed("bob", :named("phone"), "2", "3")]
}

test "another name contradicts an overflow item" {
  expect merge_people([ann, bob, cy], typed(2, "Cyril", "3")).items
    == [ann, person("bob", "Cyril", "3", "no"), cy]
}
