// A conflict only says that we changed an item if we did.

import json
import slots { Conflicted, Item, Merged, Placement }
import ./people { ann, bob, cy, merge_edits, person, send, typed }

// The partner replaces Bob with just Cy's number, and then edits again before we send.
fn promotion() -> Merged {
  merge_edits([ann, bob, cy], send([ann, bob, cy]), typed(2, "", "3"))
}

fn reloaded(placement: Placement) -> Placement { json.decode<Placement>(json.encode(placement)) }

fn merge_again(items: [Item], edits: [(Text, Text)]) -> Merged {
  placement = promotion().placement
  merge_edits(items, each(placement, reloaded(placement)), edits)
}

test "an item that's promoted without its name keeps it, and the same record changes nothing" {
  merged = promotion()
  expect merged.items == [ann, cy] and merged.changes == [:cleared("bob", 2), :promoted("cy", 2)]
  expect merged.placement.record().values() == ["Ann", "1", "", "3"]
  expect merge_again([ann, cy], typed(2, "", "3")) == Merged { ..merged, changes: [] }
}

test "the partner can then clear it" {
  merged = merge_again([ann, cy], typed(2, "", ""))
  expect merged.items == [ann] and merged.changes == [:cleared("cy", 2)]
}

test "the partner can then give it another name" {
  merged = merge_again([ann, cy], typed(2, "Cyril", "3"))
  expect merged.items == [ann, person("cy", "Cyril", "3", "ask")]
  expect merged.changes == [:changed("cy", :named("name"), "Cy", "Cyril")]
}

test "but each of those is a conflict if we've renamed it meanwhile" {
  items = [ann, person("cy", "Cyd", "3", "ask")]
  expect merge_again(items, typed(2, "", "")) fails Conflicted {
    conflicts: [:we_changed_they_cleared("cy")],
  }

  expect merge_again(items, typed(2, "Cyril", "3")) fails Conflicted {
    conflicts: [:both_changed("cy", :named("name"), "Cyd", "Cyril")],
  }
}
