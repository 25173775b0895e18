// Converts between slots and the partner's flat record.

import ./item { Item }
import ./layout { Column, Layout }

// The partner's keys, such as "phone1", and their values.
pub type Record = Map<Text, Text>

// What it means when a returned record lacks one of the layout's keys.
pub type MissingKey = unchanged | cleared

// Every key is written, even if it's empty, so that an item leaves nothing behind in its old slot.
pub fn flatten(layout: Layout, slots: [Item?]) -> Record {
  require slots.size == layout.slots.size
  claim every column in layout.columns { shows(result, column, slots, slots.size) }
  claim every column in layout.columns { is_within_width(result, column, slots.size) }
  claim has_only_keys_of(result, layout)

  var record = Record()
  for at, slot in slots {
    for done, column in layout.columns {
      invariant every index, other in layout.columns {
        shows(record, other, slots, if index < done { at + 1 } else { at })
      }

      invariant every index, other in layout.columns {
        is_within_width(record, other, if index < done { at + 1 } else { at })
      }

      record[column.keys[at]] = if slot is some(item) {
        column.as_sent(item.value(column.field))
      } else {
        ""
      }
    }
  }

  record
}

// For each of the first `count` slots, the column's key has what's sent for that slot's item's
// value.
pub spec fn shows(record: Record, column: Column, slots: [Item?], count: Int) -> Bool {
  every at in 0..count {
    record.get(column.keys[at]) is some(value)
      and if slots[at] is some(item) {
        value == column.sent_value(item.value(column.field))
      } else {
        value == ""
      }
  }
}

// Each item whose kind is in the column's table is sent with that kind's code.
pub spec fn shows_codes(record: Record, column: Column, slots: [Item?]) -> Bool {
  every at, slot in slots {
    every entry in column.codes {
      if slot is some(item) and item.kind == entry.kind {
        record.get(column.keys[at]) == entry.code
      }
    }
  }
}

// In the first `count` slots, no value has more code points than the column's width.
pub spec fn is_within_width(record: Record, column: Column, count: Int) -> Bool {
  every at in 0..count {
    if column.form?.width is some(width) {
      record.get(column.keys[at]) is some(value) and value.char_count() <= width
    }
  }
}

// Nothing is sent under a key that the layout doesn't have.
pub spec fn has_only_keys_of(record: Record, layout: Layout) -> Bool {
  every key: Text {
    if record.has(key) {
      any column in layout.columns { column.keys.has(key) }
    }
  }
}

// Returns what each slot of a returned record holds, as an item that has no id yet. Its values are
// as they were returned, but one whose form is blank is left out.
pub fn unflatten(
  layout: Layout,
  sent: [Item?],
  record: Record,
  missing_key: MissingKey,
) -> List<Item?> {
  require sent.size == layout.slots.size
  claim result.size == sent.size
  claim every at, slot in result { is_row(slot, layout, sent[at], record, at, missing_key) }

  var rows = List<Item?>()
  for at, slot in sent {
    invariant rows.size == at

    var row = Item { id: "" }
    for done, column in layout.columns {
      invariant every index, other in layout.columns {
        row.value(other.field)
          == if index < done { returned_value(record, other, at, slot, missing_key) } else { "" }
      }

      invariant row.kind == "" or any other in layout.columns { other.field == :kind }

      if record.get(column.keys[at]) is some(value) {
        if not column.blanks(value) { row.set(column.field, value) }
      } else if missing_key == :unchanged and slot is some(item) {
        row.set(column.field, column.as_sent(item.value(column.field)))
      }
    }

    rows.push(if layout.has_content(row) { row } else { none })
  }

  rows
}

// What a returned record says of one column, in the slot at `at`, where `sent` went out.
pub spec fn returned_value(
  record: Record,
  column: Column,
  at: Int,
  sent: Item?,
  missing_key: MissingKey,
) -> Str {
  require 0 <= at < column.keys.size

  if record.get(column.keys[at]) is some(value) {
    if column.form_of(value) == "" { "" } else { value }
  } else if missing_key == :unchanged and sent is some(item) {
    column.sent_value(item.value(column.field))
  } else {
    ""
  }
}

// A returned slot is in use if it has a value that isn't incidental.
pub spec fn is_in_use(
  layout: Layout,
  sent: Item?,
  record: Record,
  at: Int,
  missing_key: MissingKey,
) -> Bool {
  require 0 <= at < layout.slots.size

  any column in layout.columns {
    column.role != :incidental and returned_value(record, column, at, sent, missing_key) != ""
  }
}

pub spec fn is_row(
  slot: Item?,
  layout: Layout,
  sent: Item?,
  record: Record,
  at: Int,
  missing_key: MissingKey,
) -> Bool {
  require 0 <= at < layout.slots.size

  (slot is not none) == is_in_use(layout, sent, record, at, missing_key)
    and every column in layout.columns {
      if slot is some(row) {
        row.value(column.field) == returned_value(record, column, at, sent, missing_key)
      }
    }
    and if slot is some(row) {
      row.kind == "" or any column in layout.columns { column.field == :kind }
    }
}
