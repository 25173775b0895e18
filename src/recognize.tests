import ./layout { Column, numbered }
import ./placement { place }
import ./samples { detailed_layout, only, phone, phone_layout, with_field }

// Places the items, and returns the id that each row is taken for, or "-" if it has none.
fn recognized(
  layout: Layout,
  items: [Item],
  rows: [Item?],
  overwrite: Overwrite = :same_item,
) -> Text {
  sent = place(layout, items, none)
  ids: List<Text> = origins(items, sent, rows, overwrite).map(origin => match origin {
    some(:sent(from)) => "{sent.slots[from]?.id else "?"}"
    some(:unsent(at)) => "{items[at].id}"
    none => "-"
  })

  ids.join(" ")
}

// Sends the numbers 1, 2 and 3 as a, b and c, with 4 as d in the overflow.
fn from_numbers(numbers: Str, overwrite: Overwrite = :same_item) -> Text {
  items = [phone("a", "1"), phone("b", "2"), phone("c", "3"), phone("d", "4")]
  rows: List<Item?> =
    numbers.words().map(number => if number == "-" { none } else { phone("", number, "") })
  recognized(phone_layout([:open, :open, :open]), items, rows, overwrite)
}

test "items are followed when they're swapped or moved up" {
  expect from_numbers("3 1 2") == "c a b"
  expect from_numbers("2 3 -") == "b c -"
}

test "an unknown number is an edit, unless its slot's item turns up elsewhere" {
  expect from_numbers("9 2 3") == "a b c"
  expect from_numbers("9 1 2") == "- a b"
  expect from_numbers("9 2 3", :new_item) == "- b c"
}

test "a repeated number doesn't take the place of an item that stayed where it was" {
  expect from_numbers("2 2 3") == "a b c"
}

test "an overflow item is recognized, but only once" { expect from_numbers("1 4 4") == "a d c" }

test "an edit of ours only identifies a row that has all of its values, and its own slot's first" {
  sent =
    place(detailed_layout([:open, :open, only("fax")]), [phone("a", "1"), phone("b", "2")], none)
  items = [phone("a", "1"), phone("b", "9")]
  row = phone("", "9", "")
  expect origins(items, sent, [row, row, none], :same_item) == [:sent(0), :sent(1), none]
  expect origins(items, sent, [with_field(row, "ext", "7"), none, none], :same_item)[0] == :sent(0)
  expect origins(items, sent, [none, none, row], :same_item)[2] is none
}

test "an edit that both sides made is found in its own slot, even if our new kind doesn't fit" {
  sent = place(phone_layout([only("fax")]), [phone("a", "1", "fax")], none)
  items = [phone("a", "9", "home")]
  expect origins(items, sent, [phone("", "9", "")], :new_item) == [:sent(0)]
}

fn extension(id: Str, ext: Str) -> Item { with_field(phone(id, "100"), "ext", ext) }

test "items that share a number are told apart by their other fields" {
  layout = detailed_layout([:open, :open])
  items = [extension("a", "1"), extension("b", "2")]
  expect recognized(layout, items, [extension("", "2"), extension("", "9")]) == "b a"
  expect recognized(layout, items, [none, extension("", "9")]) == "- b"
}

test "a row that contradicts an overflow item is another item" {
  layout = detailed_layout([:open])
  items = [phone("a", "1"), extension("b", "2")]
  expect recognized(layout, items, [extension("", "")], :new_item) == "b"
  expect recognized(layout, items, [extension("", "3")], :new_item) == "-"
}

test "an overflow item that a row matches exactly comes before one that it gives a part of" {
  items = [phone("a", "1"), phone("b", "2"), extension("c", "7"), extension("d", "")]
  layout = detailed_layout([:open, :open])
  expect recognized(layout, items, [extension("", ""), none]) == "d -"
  expect recognized(layout, items[..3], [extension("", ""), extension("", "7")], :new_item) == "- c"
}

test "an exact match that leaves the kind blank comes before a row that differs in another column" {
  rows: List<Item?> = [extension("", "9"), Item { ..extension("", "1"), kind: "" }]
  expect recognized(detailed_layout([:open, :open]), [extension("a", "1")], rows) == "- a"
}

test "rows that exactly match several overflow items take them in the list's order" {
  items = [phone("a", "1"), phone("b", "2"), phone("c", "3"), phone("d", "3"), phone("e", "3")]
  row = phone("", "3", "")
  expect recognized(phone_layout([:open, :open]), items, [row, row]) == "c d"
}

test "a number in a reserved slot isn't an overflow item of another kind" {
  expect recognized(phone_layout([only("fax")]), [phone("a", "1")], [phone("", "1", "")]) == "-"
}

test "of two items that look the same, the one that a reserved slot accepts moved there" {
  items = [phone("a", "1"), phone("b", "1", "fax")]
  layout = phone_layout([:open, :open, only("fax")])
  sent = place(layout, items, place(phone_layout([:open, :open]), items, none))
  expect origins(items, sent, [none, none, phone("", "1", "")], :same_item)[2] == :sent(1)
}

fn contact(id: Str, name: Str, email: Str) -> Item {
  Item { id, fields: Map.of_pairs([("name", name), ("email", email), ("country", "NZ")]) }
}

test "only an identifying value follows an item that was both moved and edited" {
  layout = Layout(
    [:open, :open],
    [
      Column("name", numbered("name#", 2)),
      Column("email", numbered("email#", 2), :identifying),
      Column("country", numbered("country#", 2)),
    ],
  )

  expect recognized(layout, [contact("a", "Ann", "a@x")], [none, contact("", "Anne", "a@x")])
    == "- a"
  expect recognized(layout, [contact("a", "Ann", "")], [none, contact("", "Ann", "")]) == "- a"
  expect recognized(layout, [contact("a", "Ann", "")], [none, contact("", "Bob", "")]) == "- -"
}

test "a shared identifying value outweighs more equal columns" {
  layout = Layout(
    [:open, :open],
    [
      Column("phone", numbered("phone#", 2), :identifying),
      Column("email", numbered("email#", 2), :identifying),
      Column("name", numbered("name#", 2)),
      Column("country", numbered("country#", 2)),
    ],
  )

  ann = with_field(contact("a", "Ann", "a@x"), "phone", "100")
  bob = with_field(contact("b", "Bob", "b@x"), "phone", "100")

  // The row is in Bob's slot, and has three of his values but only two of Ann's.
  ann_abroad = with_field(ann, "country", "AU")
  row = with_field(bob, "email", "a@x")
  expect recognized(layout, [ann_abroad, bob], [none, row]) == "- a"
}
