// Two names are cut to the same text, so the record can't show which one the partner removed.

import slots { Column, Conflicted, Form, Item, Layout, MergeOptions, Merged, Side, numbered, place }
import ./people { merge_edits }

fn named(id: Str, name: Str) -> Item { Item { id, fields: Map.of_pairs([("name", name)]) } }

const ng = named("ng", "Alexandria Ng")
const wu = named("wu", "Alexandria Wu")

fn layout() -> Layout {
  Layout([:open, :open], [Column("name", numbered("name#", 2), form: Form(:upper, width: 8))])
}

// Ng and Wu were sent. Slot 1 comes back with this name, and slot 2 empty.
fn merge_one_name(items: [Item], name: Text, winner: Side? = none) -> Merged {
  edits: List<(Text, Text)> = [("name1", name), ("name2", "")]
  merge_edits(items, place(layout(), [ng, wu], none), edits, MergeOptions { winner })
}

test "neither of two names that were cut alike is deleted, unless the partner wins" {
  name = each("ALEXANDR", "Alexandria Wu")
  expect merge_one_name([ng, wu], name) fails Conflicted { .. }

  kept = merge_one_name([ng, wu], name, :ours)
  expect kept.items == [ng, wu] and kept.changes == [] and kept.placement.overflow == ["wu"]

  cleared = merge_one_name([ng, wu], name, :theirs)
  expect cleared.items == [ng] and cleared.changes == [:cleared("wu", 2)]
}

test "if both names are removed, there's no doubt" {
  expect merge_one_name([ng, wu], "").changes == [:cleared("ng", 1), :cleared("wu", 2)]
}

test "names that would be sent the same without the width are no conflict" {
  items = [ng, named("wu", "ALEXANDRIA NG")]
  expect merge_edits(items, place(layout(), items, none), [("name2", "")]).changes
    == [:cleared("wu", 2)]
}
