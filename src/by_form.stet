// Recognizes slots by their values' forms, so that alike values count as equal.

import ./item { Item }
import ./layout { Layout }
import ./placement { Placement }
import ./recognize { Origin, Overwrite, origins }

// Each value is put in its form just once, since `origins` may compare it with every slot.
pub fn origins_by_form(
  items: [Item],
  sent: Placement,
  rows: [Item?],
  overwrite: Overwrite,
) -> List<Origin?> {
  require rows.size == sent.slots.size

  layout = sent.layout
  if layout.columns.all(column => column.form is none) {
    return origins(items, sent, rows, overwrite)
  }

  origins(
    items.map(item => item_in_form(layout, item)),
    Placement.of_slots(layout, slots_in_form(layout, sent.slots), []),
    slots_in_form(layout, rows),
    overwrite,
  )
}

// Keeps just what a slot is recognized by: the id, the kind, and the form of each column's value.
pub fn item_in_form(layout: Layout, item: Item) -> Item {
  var formed = Item { id: item.id, kind: item.kind }
  for column in layout.columns {
    if column.field is :named(name) {
      formed.fields[name] = column.in_form(item.value(column.field))
    }
  }

  formed
}

fn slots_in_form(layout: Layout, slots: [Item?]) -> List<Item?> {
  slots.map(slot => slot.map(item => item_in_form(layout, item)))
}
