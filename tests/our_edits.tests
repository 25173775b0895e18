// A conflict only says that we changed an item if we did.

import json
import random
import slots {
  Column, Conflicted, Field, Form, Item, Layout, MergeOptions, Merged, Overwrite, Placement, Record,
  Side, merge, numbered, place,
}
import ./helpers {
  ann, bob, cy, merge_edits, merge_people, narrow_layout, people_layout, person, reloaded, send,
  typed,
}

// The partner replaces Bob with just Cy's number, and then edits again before we send.
fn promotion() -> Merged { merge_people([ann, bob, cy], typed(2, name: "", phone: "3")) }

fn merge_again(items: [Item], edits: [(Text, Text)]) -> Merged {
  placement = promotion().placement
  merge_edits(items, each(placement, reloaded(placement)), edits)
}

test "an item that's promoted without its name keeps it, and the same record changes nothing" {
  merged = promotion()
  expect merged.items == [ann, cy] and merged.changes == [:cleared("bob", 2), :promoted("cy", 2)]
  expect merged.placement.record().values() == ["Ann", "1", "", "3"]
  expect merge_again([ann, cy], typed(2, name: "", phone: "3")) == Merged { ..merged, changes: [] }
}

test "the partner can then clear it" {
  merged = merge_again([ann, cy], typed(2, name: "", phone: ""))
  expect merged.items == [ann] and merged.changes == [:cleared("cy", 2)]
}

test "the partner can then give it another name" {
  merged = merge_again([ann, cy], typed(2, name: "Cyril", phone: "3"))
  expect merged.items == [ann, person("cy", "Cyril", "3", "ask")]
  expect merged.changes == [:changed("cy", :named("name"), "Cy", "Cyril")]
}

test "but each of those is a conflict if we've renamed it meanwhile" {
  items = [ann, person("cy", "Cyd", "3", "ask")]
  expect merge_again(items, typed(2, name: "", phone: "")) fails Conflicted {
    conflicts: [:we_changed_they_cleared("cy")],
  }

  expect merge_again(items, typed(2, name: "Cyril", phone: "3")) fails Conflicted {
    conflicts: [:both_changed("cy", :named("name"), "Cyd", "Cyril")],
  }
}

test "the name is still no edit of ours after the partner has moved the item" {
  moved = merge_again([ann, cy], typed(1, name: "", phone: "3") + typed(2, name: "", phone: ""))
  expect merge_edits(moved.items, moved.placement, typed(1, name: "", phone: "")).changes
    == [:cleared("cy", 1)]
}

test "the name is no longer remembered once it's typed in or sent" {
  expect merge_again([ann, cy], typed(2, name: "Cy", phone: "3")).placement == send([ann, cy])
  expect place(people_layout(), [ann, cy], promotion().placement) == send([ann, cy])
}

test "an item that comes back after we deleted it has just the partner's values" {
  options = MergeOptions { winner: :theirs }
  restored = merge_edits([ann], promotion().placement, typed(2, name: "", phone: "4"), options)
  expect restored.items == [ann, person("cy", "", "4", "ask")]
  expect merge_edits(restored.items, restored.placement, typed(2, name: "", phone: "")).items
    == [ann]
}

const dorothy = person("cy", "Dorothy Day", "3", "ask")

// The same promotion, of an item whose name is too long for its column.
fn long_promotion() -> Merged {
  items = [ann, bob, dorothy]
  merge_edits(items, place(narrow_layout(), items, none), typed(2, name: "", phone: "3"))
}

test "a long name that a promotion left out was never sent cut, so the partner can replace it" {
  promoted = long_promotion()
  expect promoted.items == [ann, dorothy] and promoted.changes.has(:promoted("cy", 2))

  merged = merge_edits(promoted.items, promoted.placement, typed(2, name: "DOT", phone: "3"))
  expect merged.items == [ann, person("cy", "DOT", "3", "ask")] and merged.conflicts == []
}

test "blanking the name that a promotion left out is an edit of ours" {
  items = [ann, person("cy", "", "3", "ask")]
  edits = typed(2, name: "", phone: "")
  expect merge_edits(items, long_promotion().placement, edits) fails Conflicted {
    conflicts: [:we_changed_they_cleared("cy")],
  }
}

test "a placement from before there were baselines loads, and blames us for nothing after `place`" {
  promoted = long_promotion()
  saved = json.encode(promoted.placement)
  (without_baselines, _) = saved.cut_text(`,"baselines":`)
  older = json.decode<Placement>(without_baselines + "}")
  expect older.baselines == [] and promoted.placement.baselines != []

  sent = place(narrow_layout(), promoted.items, older)
  merged = merge_edits(promoted.items, sent, typed(2, name: "", phone: ""))
  expect merged.changes == [:cleared("cy", 2)] and merged.conflicts == []
}

test "a new item gets its id even if the merge is then refused over an edit of ours" {
  record: Record = Map.of_pairs(typed(1, name: "Anne") + typed(2, name: "Zed", phone: "9"))
  var calls = 0
  expect merge([person("ann", "Annie", "1", "yes")], send([ann]), record, () => {
    calls += 1
    "new"
  }) fails Conflicted { conflicts: [:both_changed("ann", :named("name"), "Annie", "Anne")] }

  expect calls == 1
}

const fields: List<Field> = [:kind, :named("name"), :named("phone"), :named("ext")]
const kinds: List<Text> = ["", "mobile", "cell", "home"]
const values: List<Text> = ["", "", "x", "X", "y", "xyz", "xyw", "-"]

fn random_layout(edit rng: random.Rng) -> Layout {
  form = if rng.below(2) == 0 { none } else { Form(:lower, "wxyz", width: 2) }
  var columns: List<Column> = [
    Column("name", numbered("name#", 3), :ordinary, form),
    Column("phone", numbered("phone#", 3), :identifying),
    Column("ext", numbered("ext#", 3), :incidental, form),
  ]

  if rng.below(4) > 0 {
    columns.push(Column.for_kind(numbered("kind#", 3), [("mobile", "M"), ("cell", "M")]))
  }

  Layout([:open, :open, :reserved([kinds[rng.below(4)]])], columns)
}

fn random_value(edit rng: random.Rng, field: Field) -> Text {
  if field == :kind { kinds[rng.below(kinds.size)] } else { values[rng.below(values.size)] }
}

// The partner types any of our items into some slots, leaves values out, and retypes others.
fn edited_record(edit rng: random.Rng, items: [Item], placement: Placement) -> Record {
  var record = placement.record()
  for at in 0..3 {
    source = if rng.below(3) == 0 { items.get(rng.below(items.size + 1)) } else { none }
    for column in placement.layout.columns {
      key = column.keys[at]
      if source is some(item) { record[key] = item.value(column.field) }
      if rng.below(5) == 0 { record[key] = "" }
      if rng.below(10) == 0 { record[key] = random_value(edit rng, column.field) }
      if record.get(key) is some("mobile" | "cell") { record[key] = "M" }
    }
  }

  record
}

// This knows what we did, and so doesn't share a mistake in the rules, as the model would.
test "over many merges between sends, we're only blamed for what we changed or kept" (seed: u64) {
  var rng = random.new(seed), serial = 0
  for _ in 0..10 {
    var items = List.filled_by(7, n => Item { id: "item{n}" })
    for edit item in items {
      for field in fields { item.set(field, random_value(edit rng, field)) }
    }

    var placement = place(random_layout(edit rng), items, none), ours = Set<(Text, Field)>()
    for _ in 0..6 {
      if items.size > 0 and rng.below(2) == 0 {
        (at, field) = (rng.below(items.size), fields[rng.below(fields.size)])
        items[at].set(field, random_value(edit rng, field))
        ours.add((items[at].id, field))
      }

      options = MergeOptions {
        winner: Side.all[rng.below(2)],
        overwrite: Overwrite.all[rng.below(2)],
      }

      merged = merge(items, placement, edited_record(edit rng, items, placement), () => {
        serial += 1
        "new{serial}"
      }, options)

      for conflict in merged.conflicts {
        match conflict {
          :both_changed(id, field, _, _) => expect ours.has((id, field))
          :we_changed_they_cleared(id) => expect fields.any(field => ours.has((id, field)))
          :we_cut_they_changed(id, field, _, _) => if options.winner == :ours {
            ours.add((id, field))
          }
          :we_deleted_they_changed(id) => panic("we never deleted {id}")
          :maybe_displaced(_) | :we_cut_they_cleared(_) => {}
        }
      }

      items = merged.items
      placement = reloaded(merged.placement)
    }
  }
}
