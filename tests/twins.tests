// Twins are two items that only a width makes the same, so the record can't show which one the
// partner removed.

import random
import slots {
  Column, Conflict, Conflicted, Form, Item, Layout, MergeOptions, Merged, Overwrite, Side, merge,
  numbered, place,
}
import ./helpers { merge_edits, narrow_layout, person, typed }

const ng = person("ng", "Alexandria Ng")
const wu = person("wu", "Alexandria Wu")

fn layout() -> Layout {
  Layout([:open, :open], [Column("name", numbered("name#", 2), form: Form(:upper, width: 8))])
}

// Ng and Wu were sent. Slot 1 comes back with this name, and slot 2 empty.
fn merge_one_name(items: [Item], name: Text, winner: Side? = none) -> Merged {
  edits: List<(Text, Text)> = [("name1", name), ("name2", "")]
  merge_edits(items, place(layout(), [ng, wu], none), edits, MergeOptions { winner })
}

test "neither of two twins is deleted, unless the partner wins" {
  name = each("ALEXANDR", "Alexandria Wu")
  conflicts: List<Conflict> = [:we_cut_they_cleared("wu")]
  expect merge_one_name([ng, wu], name) fails Conflicted { conflicts }

  kept = merge_one_name([ng, wu], name, :ours)
  expect kept.items == [ng, wu] and kept.changes == [] and kept.placement.overflow == ["wu"]

  cleared = merge_one_name([ng, wu], name, :theirs)
  expect cleared.items == [ng] and cleared.changes == [:cleared("wu", 2)]
  expect kept.conflicts == conflicts and cleared.conflicts == conflicts
}

test "there's no conflict if we deleted the missing one, but there is if we deleted the other" {
  expect merge_one_name([ng], "ALEXANDR").items == [ng]
  expect merge_one_name([wu], "ALEXANDR") fails Conflicted {
    conflicts: [:we_cut_they_cleared("wu")],
  }
}

test "a missing one that we changed or may have displaced has only that conflict" {
  expect merge_one_name([ng, person("wu", "Alex Wu")], "ALEXANDR") fails Conflicted {
    conflicts: [:we_changed_they_cleared("wu")],
  }

  items = [ng, wu, Item { ..person("bo", "Bo"), priority: 1 }]
  expect merge_edits(items, place(layout(), [ng, wu], none), [("name2", "BO")]) fails Conflicted {
    conflicts: [:maybe_displaced("wu")],
  }
}

test "if both names are removed, there's no doubt" {
  expect merge_one_name([ng, wu], "").changes == [:cleared("ng", 1), :cleared("wu", 2)]
}

test "names that would be sent the same without the width are no conflict" {
  items = [ng, person("wu", "ALEXANDRIA NG")]
  expect merge_edits(items, place(layout(), items, none), [("name2", "")]).changes
    == [:cleared("wu", 2)]
}

// These two have different numbers, so they aren't twins.
const numbered_ng = person("ng", "Alexandria Ng", "1")
const numbered_wu = person("wu", "Alexandria Wu", "2")

fn merge_numbered(edits: [(Text, Text)], overwrite: Overwrite) -> Merged {
  items = [numbered_ng, numbered_wu]
  merge_edits(items, place(narrow_layout(), items, none), edits, MergeOptions { overwrite })
}

test "if two numbers differ, removing one item and correcting the other's is no conflict" {
  edits = typed(1, name: "ALEXANDR", phone: "9") + typed(2, name: "", phone: "")
  merged = merge_numbered(edits, each(Overwrite.all))
  expect merged.items == [person("ng", "Alexandria Ng", "9")] and merged.conflicts == []
  expect merged.changes == [:changed("ng", :named("phone"), "1", "9"), :cleared("wu", 2)]
}

test "typing over a cut name and its number is a conflict, unless that makes a new item" {
  edits = typed(1, name: "ZED", phone: "9")
  expect merge_numbered(edits, :same_item) fails Conflicted {
    conflicts: [:we_cut_they_changed("ng", :named("name"), "Alexandria Ng", "ZED")],
  }

  merged = merge_numbered(edits, :new_item)
  expect merged.items == [numbered_wu, person("new", "ZED", "9")] and merged.conflicts == []
  expect merged.changes == [:cleared("ng", 1), :added("new", 1)]
}

fn random_layout(edit rng: random.Rng) -> Layout {
  Layout(List.filled(4, :open), [
    Column("name", numbered("name#", 4), :ordinary, Form(:upper, width: 1 + rng.below(3))),
    Column("phone", numbered("phone#", 4), :identifying, Form(width: 1 + rng.below(2))),
    Column("ext", numbered("ext#", 4), :incidental, Form(width: 1 + rng.below(2))),
  ])
}

// No two of these have the same values, but a width often hides that.
fn random_people(edit rng: random.Rng) -> List<Item> {
  var people = List.filled_by(16, n => Item {
    id: "item{n}",
    fields: Map.of_pairs([
      ("name", ["A", "Al", "Ali", "Bo"][n % 4]),
      ("phone", "1{n / 4 % 2}"),
      ("ext", "7{n / 8}"),
    ]),
  })

  rng.shuffle(edit people)
  people.truncate(rng.below(5))
  people
}

// This knows which item is which, and so doesn't share a mistake in the rules, as the model would.
test "nobody whom the partner kept is deleted, unless it won a conflict over them" (seed: u64) {
  var rng = random.new(seed)
  for _ in 0..50 {
    items = random_people(edit rng)
    sent = place(random_layout(edit rng), items, none)
    var held = items.filter(_ => rng.below(3) > 0)
    rng.shuffle(edit held)

    options = MergeOptions {
      winner: Side.all[rng.below(2)],
      overwrite: Overwrite.all[rng.below(2)],
    }

    merged = merge(items, sent, place(sent.layout, held, none).record(), () => "new", options)
    for item in held {
      is_in_conflict = merged.conflicts.has(:we_cut_they_cleared(item.id))
      expect merged.items.has(item) or (options.winner == :theirs and is_in_conflict)
    }
  }
}
