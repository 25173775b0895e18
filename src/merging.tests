import json
import ./placement { place }
import ./samples { detailed_layout, only, phone, phone_layout, picture, with_field }

fn book() -> List<Item> {
  [with_field(phone("a", "1", priority: 3), "note", "private"), phone("b", "2"), phone("c", "3")]
}

// This is "a b - | c".
fn sent_book() -> Placement {
  place(phone_layout([:open, :open, only("fax")]), book(), none)
}

fn merge_book(edits: [(Text, Text)], options: MergeOptions = MergeOptions {}) -> Merged {
  merge(book(), sent_book(), Map.of_pairs(edits), () => "new", options)
}

test "a changed item keeps its id, its priority and the fields that weren't sent" {
  merged = merge_book([("phone1", "9")])
  expect merged.items == [with_field(book()[0], "phone", "9"), book()[1], book()[2]]
  expect merged.changes == [:changed("a", :named("phone"), "1", "9")]
}

test "a swap leaves the list alone, and the next placement keeps it" {
  merged = merge_book([("phone1", "2"), ("phone2", "1")])
  expect merged.items == book()
  expect merged.changes == [:moved("a", 1, 2), :moved("b", 2, 1)]
  expect picture(place(sent_book().layout, merged.items, merged.placement)) == "b a - | c"
}

test "a cleared item is deleted, and the overflow gets its slot next time" {
  merged = merge_book([("phone1", "")])
  expect merged.items == book()[1..] and merged.changes == [:cleared("a", 1)]
  expect picture(merged.placement) == "- b - | c"
  expect picture(place(sent_book().layout, merged.items, merged.placement)) == "c b -"
}

test "an empty record changes nothing, or clears all but the overflow" {
  expect merge_book([]).items == book()
  expect merge_book([], MergeOptions { missing_key: :cleared }).items == [phone("c", "3")]
}

test "an added item gets the options' kind and priority, unless its slot is reserved" {
  options = MergeOptions { new_kind: "other", new_priority: 2 }
  in_fax = merge_book([("phone3", "9")], options)
  expect in_fax.items == book() + [phone("new", "9", "fax", 2)]
  expect in_fax.changes == [:added("new", 3)]
  expect merge_book([("phone2", "9"), ("phone3", "2")], options).items[3]
    == phone("new", "9", "other", 2)
}

test "an item that's moved to a reserved slot takes its kind" {
  merged = merge_book([("phone2", ""), ("phone3", "2")])
  expect merged.changes == [:moved("b", 2, 3), :changed("b", :kind, "home", "fax")]
}

test "a kind that the record gives is believed, and a blank one changes nothing" {
  items = [phone("a", "1", "fax")]
  sent = place(detailed_layout([only("fax"), :open]), items, none)
  expect merge(items, sent, Map.of_pairs([("type1", "")]), () => "new").items == items

  merged = merge(items, sent, Map.of_pairs([("type1", "work")]), () => "new")
  expect merged.items == [phone("a", "1", "work")]
  expect picture(place(sent.layout, merged.items, merged.placement)) == "- a"
}

test "a slot that's reserved for several kinds gives its first, unless it accepts the item's" {
  (kind, expected) = each(("home", "work"), ("fax", "fax"))
  items = [phone("a", "1", kind)]
  layout = phone_layout([:open, :reserved(["work", "fax"])])
  sent = place(layout, items, place(phone_layout([:open]), items, none))
  record: Record = Map.of_pairs([("phone1", ""), ("phone2", "1")])
  expect merge(items, sent, record, () => "new").items == [phone("a", "1", expected)]
}

test "a move to a reserved slot doesn't undo our deletion, or our change to a kind that fits there" {
  sent = place(phone_layout([:open, :reserved(["work", "fax"])]), [phone("a", "1", "home")], none)
  record: Record = Map.of_pairs([("phone1", ""), ("phone2", "1")])
  items: List<Item> = if each(true, false) { [phone("a", "1", "fax")] } else { [] }
  merged = merge(items, sent, record, () => "new", MergeOptions { winner: :theirs })
  expect merged.items == items and merged.conflicts == []
}

test "an item that stays in a slot for another kind doesn't take that kind" {
  sent = place(detailed_layout([only("fax")]), [phone("a", "1", "fax")], none)
  retyped = merge([phone("a", "1", "fax")], sent, Map.of_pairs([("type1", "work")]), () => "new")
  merged = merge(retyped.items, retyped.placement, Map.of_pairs([("type1", "")]), () => "new")
  expect merged.items == [phone("a", "1", "work")] and merged.changes == []
}

test "a conflict over a kind that has a column is listed once" {
  sent = place(detailed_layout([:open]), [phone("a", "1", "home")], none)
  record: Record = Map.of_pairs([("type1", "fax")])
  expect merge([phone("a", "1", "work")], sent, record, () => "new") fails Conflicted {
    conflicts: [:both_changed("a", :kind, "work", "fax")],
  }
}

test "an overflow item that the partner types in isn't duplicated" {
  merged = merge_book([("phone2", "3")])
  expect merged.changes == [:cleared("b", 2), :promoted("c", 2)]
  expect picture(merged.placement) == "a c -"
}

test "an overwritten slot can count as a new item, which inherits nothing" {
  merged = merge_book([("phone1", "9")], MergeOptions { overwrite: :new_item })
  expect merged.items == book()[1..] + [phone("new", "9", "")]
}

test "a number that both sides corrected is one item, wherever the partner put it" {
  items = [book()[0], phone("b", "9"), book()[2]]
  in_place: Record = Map.of_pairs([("phone2", "9")])
  options = MergeOptions { winner: each(Side.all), overwrite: each(Overwrite.all) }
  expect merge(items, sent_book(), in_place, () => "new", options).items == items

  moved_up: Record = Map.of_pairs([("phone1", "9"), ("phone2", "")])
  merged = merge(items, sent_book(), moved_up, () => "new", options)
  expect merged.changes == [:cleared("a", 1), :moved("b", 2, 1)] and merged.conflicts == []
}

test "a conflict is refused until the caller picks a side" {
  items = [phone("a", "8")]
  record: Record = Map.of_pairs([("phone1", "9")])
  expect merge(items, sent_book(), record, () => "new") fails Conflicted {
    conflicts: [:both_changed("a", :named("phone"), "8", "9")],
  }

  (winner, number) = each((Side.ours, "8"), (Side.theirs, "9"))
  merged = merge(items, sent_book(), record, () => "new", MergeOptions { winner })
  expect merged.items == [phone("a", number)] and merged.conflicts.size == 1
}

test "a new id can't be that of an item in the list, a deleted one in a slot, or another new one" {
  id = each("a", "c")
  expect merge(
    book()[1..],
    sent_book(),
    Map.of_pairs([("phone3", "9")]),
    () => id,
  ) fails DuplicateId { .. }

  empty = place(sent_book().layout, [], none)
  expect merge(
    [],
    empty,
    Map.of_pairs([("phone1", "8"), ("phone2", "9")]),
    () => id,
  ) fails DuplicateId { .. }
}

data OutOfIds {}

test "a failure to make an id reaches the caller" {
  expect merge(
    book(),
    sent_book(),
    Map.of_pairs([("phone3", "9")]),
    () => fail OutOfIds {},
  ) fails OutOfIds {}
}

test "a refusal's message says what's wrong, and leaves out the items' values" {
  refusal = Conflicted { conflicts: [:both_changed("a", :named("phone"), "555-0101", "555-0102")] }
  expect "{refusal}" == "the record has 1 conflict with changes to the list"
  expect "{DuplicateId { id: "a" }}" == "more than one item has the id a"
}

test "a list that repeats an id is refused, even if the record is unedited" {
  expect merge(
    book() + [phone("c", "4")],
    sent_book(),
    sent_book().record(),
    () => "new",
  ) fails DuplicateId { id: "c" }
}

test "a saved overflow that's been damaged affects neither a merge nor the next placement" {
  saved = json.encode(sent_book()).replace(`["c"]`, each("[]", `["a","a","unknown"]`))
  damaged = json.decode<Placement>(saved)
  expect damaged.overflow != sent_book().overflow

  edits: List<(Text, Text)> = [("phone1", ""), ("phone2", each("", "3"))]
  expect merge(book(), damaged, Map.of_pairs(edits), () => "new") == merge_book(edits)
  expect place(damaged.layout, book(), damaged) == sent_book()
}
