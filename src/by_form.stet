// Recognizes slots by their values' forms, so that alike values count as equal.

import ./item { Item }
import ./layout { Layout }
import ./merge_rules { has_value, is_returned_as }
import ./placement { Placement }
import ./recognize {
  Origin, Overwrite, allows_kind, are_valid, is_match_as_listed, is_exact_match, is_echo,
  is_match_as_sent, origins, prefers_exact,
}

// Each value is put in its form just once, since `origins` may compare it with every slot.
pub fn origins_by_form(
  items: [Item],
  sent: Placement,
  rows: [Item?],
  overwrite: Overwrite,
) -> List<Origin?> {
  require rows.size == sent.slots.size
  claim are_origins_by_form(result, items, sent, rows)

  layout = sent.layout
  if layout.columns.all(column => column.form is none) {
    found = origins(items, items, sent, rows, overwrite)
    proof forms_decide(found, items, sent, rows, items, sent, rows)
    return found
  }

  item_forms = items.map(item => item_in_form(layout, item))
  slot_forms = slots_in_form(layout, sent.slots)
  prove every slot in slot_forms {
    if slot is some(item) { layout.shows_something(item) }
  }

  sent_forms = Placement.of_slots(layout, slot_forms, [])
  row_forms = slots_in_form(layout, rows)
  found = origins(item_forms, items, sent_forms, row_forms, overwrite)
  proof forms_decide(found, items, sent, rows, item_forms, sent_forms, row_forms)
  found
}

// Keeps just what a slot is recognized by: the id, the kind, and the form of each column's value.
pub fn item_in_form(layout: Layout, item: Item) -> Item {
  claim is_form_of(layout, result, item)

  var formed = Item { id: item.id, kind: item.kind }
  for column in layout.columns {
    if column.field is :named(name) {
      formed.fields[name] = column.in_form(item.value(column.field))
    }
  }

  formed
}

fn slots_in_form(layout: Layout, slots: [Item?]) -> List<Item?> {
  claim are_forms_of(layout, result, slots)

  slots.map(slot => slot.map(item => item_in_form(layout, item)))
}

// What `origins` claims of equal values, said of alike ones.
pub spec fn are_origins_by_form(
  found: [Origin?],
  items: [Item],
  sent: Placement,
  rows: [Item?],
) -> Bool {
  found.size == rows.size
    and are_valid(found, items, sent)
    and (every at, origin in found { origin is none or rows[at] is not none })
    and (every at, origin in found {
      if is_echo_by_form(sent, rows, at) { origin is some(:sent(from)) and from == at }
    })
    and prefers_exact_by_form(found, items, sent, rows)
}

// Each value of the row at `at` is alike to the one that was sent in that slot.
pub spec fn is_echo_by_form(sent: Placement, rows: [Item?], at: Int) -> Bool {
  0 <= at < rows.size
    and at < sent.slots.size
    and sent.slots[at] is some(item)
    and rows[at] is some(row)
    and every column in sent.layout.columns {
      is_returned_as(column, item.value(column.field), row.value(column.field))
    }
}

// A row is taken for an item that it matches, or else every such item has gone to another row.
pub spec fn prefers_exact_by_form(
  found: [Origin?],
  items: [Item],
  sent: Placement,
  rows: [Item?],
) -> Bool {
  every to, origin in found {
    is_origin_match_by_form(origin, items, sent, rows, to)
      or ((every from in 0..rows.size {
        if is_sent_match_by_form(items, sent, rows, from, to) { found.has(:sent(from)) }
      })
        and every at in 0..items.size {
          if is_unsent_match_by_form(items, sent, rows, at, to) { found.has(:unsent(at)) }
        })
  }
}

pub spec fn is_origin_match_by_form(
  origin: Origin?,
  items: [Item],
  sent: Placement,
  rows: [Item?],
  to: Int,
) -> Bool {
  match origin {
    some(:sent(from)) => is_sent_match_by_form(items, sent, rows, from, to)
    some(:unsent(at)) => is_unsent_match_by_form(items, sent, rows, at, to)
    none => false
  }
}

// The row at `to` matches the item that was sent at `from`, as it was then or as it is now.
pub spec fn is_sent_match_by_form(
  items: [Item],
  sent: Placement,
  rows: [Item?],
  from: Int,
  to: Int,
) -> Bool {
  0 <= from < sent.slots.size
    and 0 <= to < rows.size
    and to < sent.slots.size
    and sent.slots[from] is some(base)
    and rows[to] is some(row)
    and (is_exact_match_by_form(sent.layout, base, row)
      or (items.first_where(item => item.id == base.id) is some(ours)
        and is_exact_match_by_form(sent.layout, ours, row)
        and (from == to or allows_kind(sent.layout, to, ours, row))))
}

pub spec fn is_unsent_match_by_form(
  items: [Item],
  sent: Placement,
  rows: [Item?],
  at: Int,
  to: Int,
) -> Bool {
  0 <= at < items.size
    and 0 <= to < rows.size
    and to < sent.slots.size
    and not sent.holds(items[at].id)
    and rows[to] is some(row)
    and is_exact_match_by_form(sent.layout, items[at], row)
    and allows_kind(sent.layout, to, items[at], row)
}

pub spec fn is_exact_match_by_form(layout: Layout, item: Item, row: Item) -> Bool {
  opaque
  every column in layout.columns { has_value(item, column, row.value(column.field)) }
}

// With no forms, an item is its own form.
spec fn is_form_of(layout: Layout, formed: Item, item: Item) -> Bool {
  formed.id == item.id and formed.kind == item.kind and every column in layout.columns {
    formed.value(column.field) == column.form_of(item.value(column.field))
  }
}

spec fn are_forms_of(layout: Layout, forms: [Item?], slots: [Item?]) -> Bool {
  forms.size == slots.size and every at, slot in slots {
    if slot is some(item) {
      forms[at] is some(formed) and is_form_of(layout, formed, item)
    } else {
      forms[at] is none
    }
  }
}

proof fn forms_match_if_alike(
  layout: Layout,
  item: Item,
  row: Item,
  item_form: Item,
  row_form: Item,
) {
  require is_form_of(layout, item_form, item) and is_form_of(layout, row_form, row)
  claim is_exact_match(layout, item_form, row_form) == is_exact_match_by_form(layout, item, row)
}

// Restates what `origins` says of the forms in terms of the whole values.
proof fn forms_decide(
  found: [Origin?],
  items: [Item],
  sent: Placement,
  rows: [Item?],
  item_forms: [Item],
  sent_forms: Placement,
  row_forms: [Item?],
) {
  require identical(sent_forms.layout, sent.layout) and item_forms.size == items.size
  require every at, item in items { is_form_of(sent.layout, item_forms[at], item) }
  require are_forms_of(sent.layout, sent_forms.slots, sent.slots)
    and are_forms_of(sent.layout, row_forms, rows)
  require rows.size == sent.slots.size and found.size == rows.size
  require are_valid(found, item_forms, sent_forms)
    and prefers_exact(found, item_forms, sent_forms, row_forms)
  require every at, origin in found { origin is none or row_forms[at] is not none }
  require every at in 0..rows.size {
    if is_echo(sent_forms, row_forms, at) { found[at] is some(:sent(from)) and from == at }
  }

  claim are_origins_by_form(found, items, sent, rows)

  prove every item in items { sent_forms.holds(item.id) == sent.holds(item.id) }
  prove every at in 0..rows.size {
    if is_echo_by_form(sent, rows, at) { is_echo(sent_forms, row_forms, at) }
  }

  prove every from in 0..rows.size {
    every to in 0..rows.size {
      is_sent_match_by_form(items, sent, rows, from, to)
        == (is_match_as_sent(sent_forms, row_forms, from, to)
          or is_match_as_listed(item_forms, sent_forms, row_forms, from, to))
    }
  } by {
    if sent.slots[from] is some(base)
        and sent_forms.slots[from] is some(base_form)
        and rows[to] is some(row)
        and row_forms[to] is some(row_form) {
      forms_match_if_alike(sent.layout, base, row, base_form, row_form)
      prove items.find_where(item => item.id == base.id)
        == item_forms.find_where(item => item.id == base_form.id)
    }
  }

  prove prefers_exact_by_form(found, items, sent, rows)
}
