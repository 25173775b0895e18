// An entry in the full list, such as a phone number or a contact.

import json { Json }

pub data Item {
  // Tells this item from the others in its list, from one update to the next. It isn't sent.
  id: Text,
  // The item's type, such as "mobile", which decides what reserved slots it may use.
  kind: Text = "",
  // A larger number is a higher priority.
  priority: Int = 0,
  // Only the fields that the layout has a column for are sent.
  fields: Map<Text, Text> = Map(),
}

pub Item is Json

// A part of an item that the partner can see or change.
pub type Field = kind | named(Text)

pub Field is Json

Field is Shown {
  fn text(self) -> Text {
    match self {
      :kind => "kind"
      :named(name) => name
    }
  }
}

// Returns "" for a field that's missing or only whitespace, since a flat record can't be trusted to
// keep those apart.
pub fn Item.value(self, field: Field) -> Str {
  claim match field {
    :kind => result == unless_blank(@kind)
    :named(name) => result == unless_blank(@fields.get(name) else "")
  }

  value: Str = match field {
    :kind => @kind
    :named(name) => @fields.get(name) else ""
  }

  if value.is_blank() { "" } else { value }
}

internal fn Item.lacks(self, field: Field) -> Bool { @value(field) == "" }

pub spec fn unless_blank(value: Str) -> Str {
  if value.is_blank() { "" } else { value }
}

// A blank value removes the field.
pub fn Item.set(edit self, field: Field, value: Str) {
  claim @id == old @id and @priority == old @priority
  claim @value(field) == if value.is_blank() { "" } else { value }
  claim every other: Field { other == field or @value(other) == (old self).value(other) }
  claim every other: Field { other == field or is_same_field(self, old self, other) }

  match field {
    :kind => @kind = value
    :named(name) => if value.is_blank() { @fields.swap_remove(name) } else { @fields[name] = value }
  }
}

pub fn differ(a: Item, b: Item, fields: [Field]) -> Bool {
  fields.any(field => a.value(field) != b.value(field))
}

// This is stricter than comparing values, since it tells a blank field from a missing one.
pub spec fn is_same_field(a: Item, b: Item, field: Field) -> Bool {
  match field {
    :kind => a.kind == b.kind
    :named(name) => a.fields.get(name) == b.fields.get(name)
  }
}

pub data DuplicateId { id: Text }

DuplicateId is Shown {
  fn text(self) -> Text { "more than one item has the id {@id}" }
}

pub fn distinct_ids(items: [Item]) -> Set<Text> fails DuplicateId {
  claim succeeds == items.all_distinct(item => item.id)
  claim if succeeds {
    every item in items { result.has(item.id) }
  }

  var ids = Set<Text>()
  for item in items {
    if not ids.add(item.id) { fail DuplicateId { id: item.id } }
  }

  ids
}
