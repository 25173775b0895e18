import json
import ./samples { only, phone, phone_layout, picture }

test "the highest priorities get the slots, and the rest overflow" {
  items = [phone("a", "1"), phone("b", "2", priority: 5), phone("c", "3"), phone("d", "4")]
  placement = place(phone_layout([:open, :open]), items, none)
  expect picture(placement) == "b a | c d"
  expect placement.slot_of("a") == 2 and placement.slot_of("c") is none
}

test "a reserved slot stays empty if no item is of its kind" {
  layout = phone_layout([only("fax"), :open])
  expect picture(place(layout, [phone("a", "1"), phone("b", "2")], none)) == "- a | b"
}

test "a deleted item leaves a gap, which only an item with no slot fills" {
  layout = phone_layout([:open, :open])
  (a, b, c) = (phone("a", "1"), phone("b", "2"), phone("c", "3"))
  before = place(layout, [a, b, c], none)
  expect picture(place(layout, [b], before)) == "- b"
  expect picture(place(layout, [b, c], before)) == "c b"
}

test "a new order, value or priority doesn't move items that still fit" {
  layout = phone_layout([:open, :open])
  before = place(layout, [phone("a", "1"), phone("b", "2")], none)
  expect picture(place(layout, [phone("b", "7", priority: 9), phone("a", "1")], before)) == "a b"
}

test "a higher priority takes the lowest one's slot, and an equal one waits" {
  layout = phone_layout([:open])
  before = place(layout, [phone("a", "1")], none)
  expect picture(place(layout, [phone("b", "2"), phone("a", "1")], before)) == "a | b"
  expect picture(place(layout, [phone("b", "2", priority: 1), phone("a", "1")], before)) == "b | a"
}

test "an item that no longer qualifies finds another slot, ahead of a new one" {
  layout = phone_layout([only("fax"), :open])
  before = place(layout, [phone("a", "1", "fax")], none)
  expect picture(place(layout, [phone("b", "2"), phone("a", "1")], before)) == "- a | b"
}

test "items keep their slots when the layout grows or shrinks" {
  items = [phone("a", "1"), phone("b", "2"), phone("c", "3")]
  before = place(phone_layout([:open, :open]), items[1..], none)
  expect picture(place(phone_layout([:open, :open, :open]), items, before)) == "b c a"
  expect picture(place(phone_layout([:open]), items, before)) == "b | a c"
}

test "an item with nothing to show doesn't use up a slot" {
  items = [phone("a", " ", priority: 1), phone("b", "2")]
  expect picture(place(phone_layout([:open]), items, none)) == "b | a"
}

test "empty lists, no slots and extreme priorities" {
  items = [phone("a", "1", priority: Int.min_value()), phone("b", "2", priority: Int.max_value())]
  expect picture(place(phone_layout([:open]), [], none)) == "-"
  expect picture(place(phone_layout([]), items, none)) == "| a b"
  expect picture(place(phone_layout([:open]), items, none)) == "b | a"
}

test "two items can't share an id" {
  expect place(phone_layout([:open]), [phone("a", "1"), phone("a", "2")], none) fails DuplicateId {
    id: "a",
  }
}

fn three_phones_in_two_slots() -> Placement {
  place(
    phone_layout([:open, only("home")]),
    [phone("a", "1"), phone("b", "2"), phone("c", "3")],
    none,
  )
}

test "a placement can be saved as JSON and read back" {
  placement = three_phones_in_two_slots()
  expect json.decode<Placement>(json.encode(placement)) == placement
}

test "a saved placement that's been damaged is refused" {
  saved = json.encode(three_phones_in_two_slots())
  (good, bad) = each(
    (`"id":"a"`, `"id":"b"`),
    (`"slots":[{"id"`, `"slots":[null,{"id"`),
    (`"phone1",`, ""),
    ("phone2", "phone1"),
    // An unedited record would delete an item that has nothing to show.
    (`"phone":"1"`, `"phone":" "`),
  )

  expect saved.contains(good)
  expect json.try_decode<Placement>(saved.replace(good, bad)) is none
}
