// Converts between slots and the partner's flat record.

import ./item { Item }
import ./layout { Column, Layout }

// The partner's keys, such as "phone1", and their values.
pub type Record = Map<Text, Text>

// What it means when a returned record lacks one of the layout's keys.
pub type MissingKey = unchanged | cleared

// Every key is written, even if it's empty, so that an item leaves nothing behind in its old slot.
pub fn flatten(layout: Layout, slots: [Item?]) -> Record {
  require slots.size == layout.slots.size
  claim every column in layout.columns { shows(result, column, slots, slots.size) }
  claim has_only_keys_of(result, layout)

  var record = Record()
  for at, slot in slots {
    for done, column in layout.columns {
      invariant every index, other in layout.columns {
        shows(record, other, slots, if index < done { at + 1 } else { at })
      }

      record[column.keys[at]] = if slot is some(item) { item.value(column.field) } else { "" }
    }
  }

  record
}

// For each of the first `count` slots, the column's key has the value of the item in that slot.
pub spec fn shows(record: Record, column: Column, slots: [Item?], count: Int) -> Bool {
  every at in 0..count {
    record.get(column.keys[at]) is some(value)
      and if slots[at] is some(item) { value == item.value(column.field) } else { value == "" }
  }
}

// Nothing is sent under a key that the layout doesn't have.
pub spec fn has_only_keys_of(record: Record, layout: Layout) -> Bool {
  every key: Text {
    if record.has(key) {
      any column in layout.columns { column.keys.has(key) }
    }
  }
}

// Returns what each slot of a returned record holds, as an item that has no id yet.
pub fn unflatten(
  layout: Layout,
  sent: [Item?],
  record: Record,
  missing_key: MissingKey,
) -> List<Item?> {
  require sent.size == layout.slots.size
  claim every slot in result {
    if slot is some(row) { layout.has_content(row) }
  }

  var rows = List<Item?>()
  for at, slot in sent {
    var row = Item { id: "" }
    for column in layout.columns {
      if record.get(column.keys[at]) is some(value) {
        row.set(column.field, value)
      } else if missing_key == :unchanged and slot is some(item) {
        row.set(column.field, item.value(column.field))
      }
    }

    rows.push(if layout.has_content(row) { row } else { none })
  }

  rows
}
