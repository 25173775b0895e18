import ./placement { place }
import ./samples { only, phone, phone_layout, picture }

test "a higher priority doesn't take a slot when an empty one would do" {
  layout = phone_layout([:open, :open])
  before = place(layout, [phone("a", "1")], none)
  expect picture(place(layout, [phone("a", "1"), phone("b", "2", priority: 9)], before)) == "a b"
}

test "the lowest priority is the one that makes room" {
  layout = phone_layout([:open, :open])
  before = place(layout, [phone("a", "1"), phone("b", "2")], none)
  items = [phone("a", "1", priority: 1), phone("b", "2"), phone("c", "3", priority: 2)]
  expect picture(place(layout, items, before)) == "a c | b"
}

test "a reserved slot is used before an open one" {
  layout = phone_layout([:open, only("fax")])
  expect picture(place(layout, [phone("a", "1", "fax")], none)) == "- a"
}

test "a reserved slot comes first however many kinds it accepts, and however late it is" {
  wide = Slot.reserved(List.filled_by(100, n => "{n}"))
  layout = phone_layout(List.filled(20, Slot.open) + [wide, :open, :open])
  expect place(layout, [phone("a", "1", "7")], none).slot_of("a") == 21
}

test "a kind that's listed twice doesn't make a slot wider" {
  layout = phone_layout([:reserved(["fax", "work"]), :reserved(["fax", "fax", "fax"])])
  expect picture(place(layout, [phone("a", "1", "fax")], none)) == "- a"
}

test "new items are arranged so that all of them fit" {
  layout = phone_layout([:reserved(["x", "z"]), :reserved(["x", "y"]), :reserved(["y", "w"])])
  items = [phone("x", "1", "x"), phone("y", "2", "y"), phone("z", "3", "z")]
  expect picture(place(layout, items, none)) == "z x y"
}

test "an item moves aside for a higher priority, but not for an equal one" {
  fax = phone("a", "1", "fax")
  before = place(phone_layout([:open]), [fax], none)
  layout = phone_layout([:open, only("fax")])
  expect picture(place(layout, [fax, phone("b", "2", priority: 1)], before)) == "b a"
  expect picture(place(layout, [fax, phone("b", "2")], before)) == "a - | b"
}

// Item n fits slots n and n + 1, and the last item only fits slot 0, so every other has to shift.
test "a long chain of shifts is found, ahead of a long overflow" {
  layout = phone_layout(List<Slot>.filled_by(301, n => :reserved(["{n - 1}", "{n}"])))
  var items = List.filled_by(300, n => phone("{n}", "1", "{n}"))
  items.push(phone("last", "1", "-1"))
  for n in 0..5000 { items.push(phone("extra{n}", "1", "{n % 300}")) }

  placement = place(layout, items, none)
  expect placement.slot_of("last") == 1 and placement.slot_of("299") == 301
  expect placement.overflow.size == 5000
}
