// A partner that keeps names in upper case and cut to 8 characters, and only a number's digits.

import json
import slots { Column, Form, Item, Layout, Placement, numbered, place }

fn contact(id: Str, name: Str, phone: Str) -> Item {
  Item { id, fields: Map.of_pairs([("name", name), ("phone", phone)]) }
}

const a = contact("a", "Alexandria Ng", "555-0101")
const b = contact("b", " José ", "555 0102")
const c = contact("c", "Cy", "555.0103")
const d = contact("d", "Dorothy Day", "555-0104")

fn layout() -> Layout {
  Layout(
    [:open, :open, :open],
    [
      Column("name", numbered("name#", 3), form: Form(:upper, trims: true, width: 8)),
      Column("phone", numbered("phone#", 3), :identifying, Form(allowed: "0123456789")),
    ],
  )
}

fn sent() -> Placement { place(layout(), [a, b, c, d], none) }

test "the record has each value in its column's form, and the placement has the whole values" {
  expect sent().record().values() == ["ALEXANDR", "5550101", "JOSÉ", "5550102", "CY", "5550103"]
  expect sent().slots == [a, b, c]
}

test "forms are saved with the placement" {
  loaded = json.decode<Placement>(json.encode(sent()))
  expect loaded == sent() and loaded.record() == sent().record()
}

const e = contact("e", "Ed", "ask at desk")
const f = Item { id: "f", fields: Map.of_pairs([("phone", "unknown")]) }

test "a value whose form is blank is sent empty, and isn't something to show" {
  placement = place(layout(), [e, f], none)
  expect placement.record().values() == ["ED", "", "", "", "", ""] and placement.overflow == ["f"]
}

test "a saved placement is refused if its forms leave an item with nothing to show" {
  saved = json.encode(place(layout(), [e], none))
  expect json.try_decode<Placement>(saved.replace(`"name":"Ed",`, "")) is none
}

// The package wrote this before it had forms, apart from the line breaks.
const saved_without_forms = """
  \{"layout":\{"slots":["open","open","open"],"columns":[
  \{"field":\{"named":"name"},"keys":["name1","name2","name3"],"role":"ordinary"},
  \{"field":\{"named":"phone"},"keys":["phone1","phone2","phone3"],"role":"identifying"}]},
  "slots":[
  \{"id":"a","kind":"","priority":0,"fields":\{"name":"Alexandria Ng","phone":"555-0101"}},
  \{"id":"b","kind":"","priority":0,"fields":\{"name":" José ","phone":"555 0102"}},
  \{"id":"c","kind":"","priority":0,"fields":\{"name":"Cy","phone":"555.0103"}}],
  "overflow":["d"]}
  """

test "a placement from before there were forms loads with none, and its items keep their slots" {
  older = json.decode<Placement>(saved_without_forms)
  expect older.layout.columns.all(column => column.form is none)
  expect json.encode(older) == saved_without_forms.replace("\n", "")
  expect place(layout(), [d, c, b, a], older) == sent()
}
