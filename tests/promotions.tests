// The partner types in an overflow item, but not just as the list has it.

import random
import slots {
  Change, Column, Conflicted, Field, Form, Item, Layout, MergeOptions, Overwrite, merge, numbered,
  place,
}
import /src/samples { with_field }
import ./helpers { ann, bob, cy, merge_edits, merge_people, people_layout, person, typed }

const nameless = person("cy", "", "3", "ask")

test "an overflow item that's typed in with one more detail is promoted, and gains it" {
  merged = merge_people([ann, bob, nameless], typed(2, name: "Cy", phone: "3"), each(Overwrite.all))
  expect merged.changes
    == [:cleared("bob", 2), :promoted("cy", 2), :changed("cy", :named("name"), "", "Cy")]
  expect merged.items == [ann, cy] and merged.placement.slots == [ann, cy]
}

test "an overflow item can gain one detail, and keep another that its slot leaves out" {
  ext = Column("ext", numbered("ext#", 2), :incidental)
  sent = place(Layout([:open, :open], people_layout().columns + [ext]), [ann, bob, cy], none)
  edits = typed(2, name: "", phone: "3") + [("ext2", "7")]
  merged = merge_edits([ann, bob, cy], sent, edits, MergeOptions { overwrite: each(Overwrite.all) })
  expect merged.items == [ann, with_field(cy, "ext", "7")] and merged.conflicts == []
  expect merged.changes
    == [:cleared("bob", 2), :promoted("cy", 2), :changed("cy", :named("ext"), "", "7")]
}

test "a promotion that gains a detail may have displaced a lower priority" {
  items = [ann, bob, Item { ..nameless, priority: 1 }]
  edits = typed(2, name: "Cy", phone: "3")
  expect merge_people(items, edits, each(Overwrite.all)) fails Conflicted {
    conflicts: [:maybe_displaced("bob")],
  }
}

test "a corrected number comes before an overflow item that has it and no name" {
  edits = typed(2, name: "Bob", phone: "3")
  expect merge_people([ann, bob, nameless], edits, each(Overwrite.all)).changes
    == [:changed("bob", :named("phone"), "2", "3")]
}

test "another name contradicts an overflow item" {
  expect merge_people([ann, bob, cy], typed(2, name: "Cyril", phone: "3")).items
    == [ann, person("bob", "Cyril", "3", "no"), cy]
}

test "an overflow item that needs nothing added comes before an earlier one that does" {
  other = person("other", "Cy", "3", "no")
  expect merge_people([ann, bob, nameless, other], typed(2, name: "Cy", phone: "3")).changes
    == [:cleared("bob", 2), :promoted("other", 2)]
}

test "an overflow item with no kind takes that of the reserved slot that it's typed into" {
  sent = place(Layout([:open, :reserved(["fax"])], people_layout().columns), [ann, cy], none)
  expect merge_edits([ann, cy], sent, typed(2, name: "Cy", phone: "3")).changes
    == [:promoted("cy", 2), :changed("cy", :kind, "", "fax")]
}

test "a value that its form blanks isn't a blank to fill in" {
  layout = Layout(
    [:open],
    [
      Column("phone", ["phone1"], :identifying),
      Column("ext", ["ext1"], :incidental, Form(allowed: "0123456789")),
    ],
  )

  var at_desk = cy
  at_desk.fields["ext"] = "ask at desk"
  edits: List<(Text, Text)> = [("phone1", "3"), ("ext1", "7")]
  merged = merge_edits([ann, at_desk], place(layout, [ann], none), edits)
  expect merged.items[1] == at_desk and merged.placement.overflow == ["cy"]
}

const details: List<Field> = [:kind, :named("name"), :named("email"), :named("ext")]

fn layout_with_details() -> Layout {
  Layout(
    [:open, :open],
    [
      Column.for_kind(numbered("kind#", 2), [("home", "H"), ("work", "W")]),
      Column("name", numbered("name#", 2)),
      Column("email", numbered("email#", 2), :identifying),
      Column("ext", numbered("ext#", 2), :incidental),
      Column("phone", numbered("phone#", 2), :identifying),
    ],
  )
}

fn full_person(n: Size) -> Item {
  var item = person("item{n}", "Name {n}", "{n}", "pickup {n}")
  item.kind = ["home", "work"][n % 2]
  item.fields["email"] = "{n}@example.com"
  item.fields["ext"] = "{n % 3}"
  item
}

fn with_some_details(edit rng: random.Rng, take item: Item) -> Item {
  for field in details {
    if rng.below(2) == 0 { item.set(field, "") }
  }

  item
}

// This knows which item is which, and so doesn't share a mistake in the rules, as the model would.
test "an overflow item that's typed in is that item, whichever details each side has" (seed: u64) {
  var rng = random.new(seed)
  for _ in 0..50 {
    items = List.filled_by(5, n => with_some_details(edit rng, full_person(n)))
    sent = place(layout_with_details(), items, none)
    var overflow: List<Size> = [2, 3, 4]
    rng.shuffle(edit overflow)
    held = overflow[..2].map(n => with_some_details(edit rng, full_person(n)))

    var expected = copy items[2..], gains = List<Change>()
    for edit item in expected {
      theirs = held.first_where(other => other.id == item.id) else continue
      for field in details {
        if item.value(field) == "" and theirs.value(field) != "" {
          item.set(field, theirs.value(field))
          gains.push(:changed(item.id, field, "", theirs.value(field)))
        }
      }
    }

    options = MergeOptions { overwrite: Overwrite.all[rng.below(2)] }
    record = place(sent.layout, held, none).record()
    merged = merge(items, sent, record, () => "new{rng.below(1_000_000)}", options)
    expect merged.items == expected
    expect merged.changes.filter(change => change is :changed(_, _, _, _)) == gains
  }
}
