test "a missing field and a blank one read the same" {
  item = Item { id: "a", fields: Map.of_pairs([("note", " \t"), ("number", " 100 ")]) }
  expect item.value(:named(each("note", "other"))) == ""
  expect item.value(:named("number")) == " 100 "
}

test "setting a blank value removes the field" {
  var item = Item { id: "a", fields: Map.of_pairs([("note", "old")]) }
  item.set(:named("note"), each("", "  "))
  expect item.fields.is_empty()
}

test "a field that's named kind isn't the item's kind" {
  var item = Item { id: "a" }
  item.set(:kind, "home")
  item.set(:named("kind"), "very")
  expect item.value(:kind) == "home" and item.value(:named("kind")) == "very"
}
