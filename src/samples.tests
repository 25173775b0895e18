// Phone numbers and their layouts, for the tests here and in tests/.

import ./item { Item }
import ./layout { Column, Layout, Slot, numbered }
import ./placement { Placement }

pub fn phone(id: Str, number: Str, kind: Str = "home", priority: Int = 0) -> Item {
  Item { id, kind, priority, fields: Map.of_pairs([("phone", number)]) }
}

pub fn only(kind: Str) -> Slot { :reserved([kind]) }

// Has just phone1, phone2 and so on.
pub fn phone_layout(slots: [Slot]) -> Layout {
  Layout(slots, [Column("phone", numbered("phone#", slots.size), :identifying)])
}

// Writes the slots and then the overflow, as in "a - c | b d".
pub fn picture(placement: Placement) -> Text {
  var words: List<Text> = placement.slots.map(slot => "{slot?.id else "-"}")
  if not placement.overflow.is_empty() { words.push("| {placement.overflow.join(" ")}") }
  words.join(" ")
}

// Has phone1, ext1 and type1, and so on.
pub fn detailed_layout(slots: [Slot]) -> Layout {
  Layout(slots, [
    Column("phone", numbered("phone#", slots.size), :identifying),
    Column("ext", numbered("ext#", slots.size), :incidental),
    Column.for_kind(numbered("type#", slots.size)),
  ])
}

pub fn with_field(take item: Item, name: Str, value: Str) -> Item {
  item.fields[name] = value
  item
}
