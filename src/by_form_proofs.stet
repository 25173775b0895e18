// Each term here whose name ends in _by_form says of alike values what the one without that ending
// says of equal ones. `forms_decide` connects them. None of this runs.

part of by_form

pub spec fn are_origins_by_form(
  found: [Origin?],
  items: [Item],
  sent: Placement,
  rows: [Item?],
) -> Bool {
  found.size == rows.size
    and are_valid(found, items, sent)
    and (every at, origin in found { origin is none or rows[at] is not none })
    and (every at, origin in found {
      if is_echo_by_form(sent, rows, at) { origin is some(:sent(from)) and from == at }
    })
    and prefers_exact_by_form(found, items, sent, rows)
}

// Each value of the row at `at` is alike to the one that was sent in that slot.
pub spec fn is_echo_by_form(sent: Placement, rows: [Item?], at: Int) -> Bool {
  0 <= at < rows.size
    and at < sent.slots.size
    and sent.slots[at] is some(item)
    and rows[at] is some(row)
    and every column in sent.layout.columns {
      is_returned_as(column, item.value(column.field), row.value(column.field))
    }
}

// A row is taken for an item that it matches exactly, or else every such item has gone elsewhere.
pub spec fn prefers_exact_by_form(
  found: [Origin?],
  items: [Item],
  sent: Placement,
  rows: [Item?],
) -> Bool {
  every to, origin in found {
    is_origin_match_by_form(origin, items, sent, rows, to)
      or ((every from in 0..rows.size {
        if is_sent_match_by_form(items, sent, rows, from, to) { found.has(:sent(from)) }
      })
        and every at in 0..items.size {
          if is_unsent_match_by_form(items, sent, rows, at, to) { found.has(:unsent(at)) }
        })
  }
}

pub spec fn is_origin_match_by_form(
  origin: Origin?,
  items: [Item],
  sent: Placement,
  rows: [Item?],
  to: Int,
) -> Bool {
  match origin {
    some(:sent(from)) => is_sent_match_by_form(items, sent, rows, from, to)
    some(:unsent(at)) => is_unsent_match_by_form(items, sent, rows, at, to)
    none => false
  }
}

// The row at `to` matches the item that was sent at `from`, as it was then or as it is now. So
// this stands for both `is_match_as_sent` and `is_match_as_listed`.
pub spec fn is_sent_match_by_form(
  items: [Item],
  sent: Placement,
  rows: [Item?],
  from: Int,
  to: Int,
) -> Bool {
  0 <= from < sent.slots.size
    and 0 <= to < rows.size
    and to < sent.slots.size
    and sent.slots[from] is some(base)
    and rows[to] is some(row)
    and (is_exact_match_by_form(sent.layout, base, row)
      or (items.first_where(item => item.id == base.id) is some(ours)
        and is_exact_match_by_form(sent.layout, ours, row)
        and (from == to or not slot_rules_out_kind(sent.layout, to, ours, row))))
}

pub spec fn is_unsent_match_by_form(
  items: [Item],
  sent: Placement,
  rows: [Item?],
  at: Int,
  to: Int,
) -> Bool {
  0 <= at < items.size
    and 0 <= to < rows.size
    and to < sent.slots.size
    and not sent.holds(items[at].id)
    and rows[to] is some(row)
    and is_exact_match_by_form(sent.layout, items[at], row)
    and not slot_rules_out_kind(sent.layout, to, items[at], row)
}

pub spec fn is_exact_match_by_form(layout: Layout, item: Item, row: Item) -> Bool {
  opaque
  every column in layout.columns { has_value(item, column, row.value(column.field)) }
}

pub spec fn are_in_form(compared: Compared, items: [Item], sent: Placement, rows: [Item?]) -> Bool {
  identical(compared.sent.layout, sent.layout)
    and compared.items.size == items.size
    and (every at, item in items { is_form_of(sent.layout, compared.items[at], item) })
    and are_forms_of(sent.layout, compared.sent.slots, sent.slots)
    and are_forms_of(sent.layout, compared.rows, rows)
}

// With no forms, an item is its own form.
spec fn is_form_of(layout: Layout, formed: Item, item: Item) -> Bool {
  formed.id == item.id and formed.kind == item.kind and every column in layout.columns {
    formed.value(column.field) == column.form_of(item.value(column.field))
  }
}

spec fn are_forms_of(layout: Layout, forms: [Item?], slots: [Item?]) -> Bool {
  forms.size == slots.size and every at, slot in slots {
    if slot is some(item) {
      forms[at] is some(formed) and is_form_of(layout, formed, item)
    } else {
      forms[at] is none
    }
  }
}

proof fn forms_match_if_alike(
  layout: Layout,
  item: Item,
  row: Item,
  item_form: Item,
  row_form: Item,
) {
  require is_form_of(layout, item_form, item) and is_form_of(layout, row_form, row)
  claim is_exact_match(layout, item_form, row_form) == is_exact_match_by_form(layout, item, row)
}

// Restates what the steps say of the forms in terms of the whole values.
pub proof fn forms_decide(
  found: [Origin?],
  items: [Item],
  sent: Placement,
  rows: [Item?],
  compared: Compared,
) {
  require are_in_form(compared, items, sent, rows) and are_origins(found, compared)
  claim are_origins_by_form(found, items, sent, rows)

  unfold are_origins(found, compared)
  prove every item in items { compared.sent.holds(item.id) == sent.holds(item.id) }
  prove every at in 0..rows.size {
    if is_echo_by_form(sent, rows, at) { is_echo(compared, at) }
  }

  prove every from in 0..rows.size {
    every to in 0..rows.size {
      is_sent_match_by_form(items, sent, rows, from, to)
        == (is_match_as_sent(compared, from, to) or is_match_as_listed(compared, from, to))
    }
  } by {
    if sent.slots[from] is some(base)
        and compared.sent.slots[from] is some(base_form)
        and rows[to] is some(row)
        and compared.rows[to] is some(row_form) {
      forms_match_if_alike(sent.layout, base, row, base_form, row_form)
      prove items.find_where(item => item.id == base.id)
        == compared.items.find_where(item => item.id == base_form.id)
    }
  }

  prove prefers_exact_by_form(found, items, sent, rows)
}
