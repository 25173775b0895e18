// Puts values in their columns' forms, so that matching can take alike values as equal.

import ./compare { is_exact_match, slot_rules_out_kind }
import ./item { Item }
import ./layout { Layout }
import ./merge_rules { has_value, is_returned_as }
import ./placement { Placement }
import ./recognize { Origin, are_origins, are_valid, is_echo, is_match_as_listed, is_match_as_sent }

part by_form_proofs

// What the steps of matching compare: the list, the slots that were sent and the rows that came
// back, with every value in its column's form.
pub data Compared { items: [Item], sent: read Placement, rows: [Item?] }
  where rows.size == sent.slots.size

// Owns the values that a `Compared` borrows, if they aren't the caller's own.
pub type Forms { items: List<Item>, sent: Placement, rows: List<Item?> }
  where rows.size == sent.slots.size

pub fn Forms.compared(self) -> Compared { Compared { items: @items, sent: @sent, rows: @rows } }

// Puts each value in its form just once, since it may be compared with every slot. Returns none if
// no column has a form, since the values can then be compared as they are.
pub fn put_in_form(items: [Item], sent: Placement, rows: [Item?]) -> Forms? {
  require rows.size == sent.slots.size
  claim if result is some(forms) { are_in_form(forms.compared(), items, sent, rows) }
  claim if result is none {
    are_in_form(Compared { items, sent, rows }, items, sent, rows)
  }

  layout = sent.layout
  if layout.columns.all(column => column.form is none) { return none }

  slots = slots_in_form(layout, sent.slots)
  prove every slot in slots {
    if slot is some(item) { layout.shows_something(item) }
  }

  Forms {
    items: items.map(item => item_in_form(layout, item)),
    sent: Placement.of_slots(layout, slots, []),
    rows: slots_in_form(layout, rows),
  }
}

// Keeps just what a slot is recognized by: the id, the kind, and the form of each column's value.
pub fn item_in_form(layout: Layout, item: Item) -> Item {
  claim is_form_of(layout, result, item)

  var formed = Item { id: item.id, kind: item.kind }
  for column in layout.columns {
    if column.field is :named(name) {
      formed.fields[name] = column.in_form(item.value(column.field))
    }
  }

  formed
}

fn slots_in_form(layout: Layout, slots: [Item?]) -> List<Item?> {
  claim are_forms_of(layout, result, slots)

  slots.map(slot => slot.map(item => item_in_form(layout, item)))
}
