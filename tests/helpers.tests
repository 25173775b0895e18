// People, and a partner that edits their record, for the tests in this folder. Phone numbers come
// from src/samples.tests, and the two models keep their own helpers.

import json
import slots {
  Column, Form, Item, Layout, MergeOptions, Merged, Overwrite, Placement, merge, numbered, place,
}

// No layout has a column for `pickup`, so it shows which item is which. A blank value is left out.
pub fn person(id: Str, name: Str, phone: Str = "", pickup: Str = "") -> Item {
  var item = Item { id }
  item.set(:named("name"), name)
  item.set(:named("phone"), phone)
  item.set(:named("pickup"), pickup)
  item
}

pub const ann = person("ann", "Ann", "1", "yes")
pub const bob = person("bob", "Bob", "2", "no")
pub const cy = person("cy", "Cy", "3", "ask")

// Has two open slots, each with an ordinary name and an identifying phone.
pub fn people_layout(name_form: Form? = none) -> Layout {
  name = Column("name", numbered("name#", 2), :ordinary, name_form)
  phone = Column("phone", numbered("phone#", 2), :identifying)
  Layout([:open, :open], [name, phone])
}

// The same, for a partner that keeps names in upper case and cut to 8 characters.
pub fn narrow_layout() -> Layout { people_layout(Form(:upper, width: 8)) }

pub fn send(items: [Item]) -> Placement { place(people_layout(), items, none) }

pub fn reloaded(placement: Placement) -> Placement {
  json.decode<Placement>(json.encode(placement))
}

// The edits that put these values in a slot. Its other keys are left as they were sent.
pub fn typed(
  slot: Int,
  name: Str? = none,
  kind: Str? = none,
  phone: Str? = none,
) -> List<(Text, Text)> {
  var edits = List<(Text, Text)>()
  if name is some(value) { edits.push(("name{slot}", value)) }
  if kind is some(value) { edits.push(("kind{slot}", value)) }
  if phone is some(value) { edits.push(("phone{slot}", value)) }
  edits
}

// What `edits` doesn't mention comes back as it was sent.
pub fn merge_edits(
  items: [Item],
  sent: Placement,
  edits: [(Text, Text)],
  options: MergeOptions = MergeOptions {},
) -> Merged {
  var record = sent.record()
  for (key, value) in edits { record[key] = value }
  merge(items, sent, record, () => "new", options)
}

// Ann and Bob were sent, and Cy overflowed. `items` is the list as it is now.
pub fn merge_people(
  items: [Item],
  edits: [(Text, Text)],
  overwrite: Overwrite = :same_item,
) -> Merged {
  merge_edits(items, send([ann, bob, cy]), edits, MergeOptions { overwrite })
}

pub fn changes_nothing(merged: Merged, items: [Item]) -> Bool {
  merged.items == items and merged.changes == [] and merged.conflicts == []
}
