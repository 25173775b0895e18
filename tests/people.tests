// Two open slots for people, each with a name, a number and a field that isn't sent.

import slots { Column, Item, Layout, MergeOptions, Merged, Placement, merge, numbered, place }

pub fn person(id: Str, name: Str, phone: Str, pickup: Str) -> Item {
  var item = Item { id }
  item.set(:named("name"), name)
  item.set(:named("phone"), phone)
  item.set(:named("pickup"), pickup)
  item
}

pub const ann = person("ann", "Ann", "1", "yes")
pub const bob = person("bob", "Bob", "2", "no")
pub const cy = person("cy", "Cy", "3", "ask")

pub fn send(items: [Item]) -> Placement {
  name = Column("name", numbered("name#", 2))
  phone = Column("phone", numbered("phone#", 2), :identifying)
  place(Layout([:open, :open], [name, phone]), items, none)
}

// The edits that put a name and a number in a slot.
pub fn typed(slot: Int, name: Text, phone: Text) -> List<(Text, Text)> {
  [("name{slot}", name), ("phone{slot}", phone)]
}

// What `edits` doesn't mention comes back as it was sent.
pub fn merge_edits(
  items: [Item],
  sent: Placement,
  edits: [(Text, Text)],
  options: MergeOptions = MergeOptions {},
) -> Merged {
  var record = sent.record()
  for (key, value) in edits { record[key] = value }
  merge(items, sent, record, () => "new", options)
}
