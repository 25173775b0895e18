import ./samples { detailed_layout, phone, with_field }

fn desk() -> Item { with_field(phone("a", "100", "work"), "ext", "7") }

test "an item's fields share a number, empty slots are blanked, and other fields stay behind" {
  record = flatten(detailed_layout([:open, :open]), [none, with_field(desk(), "note", "private")])
  expect record == Map.of_pairs([
    ("phone1", ""),
    ("ext1", ""),
    ("type1", ""),
    ("phone2", "100"),
    ("ext2", "7"),
    ("type2", "work"),
  ])
}

test "a missing key is unchanged or cleared, as the caller says, and other keys are ignored" {
  layout = detailed_layout([:open])
  record: Record = Map.of_pairs([("phone1", "100"), ("phone2", "200"), ("name", "Ann")])
  expect unflatten(layout, [desk()], record, :unchanged) == [Item { ..desk(), id: "" }]
  expect unflatten(layout, [desk()], record, :cleared) == [phone("", "100", "")]
}

test "a slot with only incidental values left is empty" {
  record: Record = Map.of_pairs([("phone1", each("", "  ")), ("ext1", "7"), ("type1", "work")])
  expect unflatten(detailed_layout([:open]), [desk()], record, :unchanged) == [none]
}
