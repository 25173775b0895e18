// A partner that has its own codes for our kinds, and only one for both mobile and cell.

import json
import slots { Column, Item, Layout, Placement, numbered, place }

fn phone(id: Str, kind: Str, number: Str) -> Item {
  Item { id, kind, fields: Map.of_pairs([("phone", number)]) }
}

const a = phone("a", "mobile", "101")
const b = phone("b", "home", "102")
const c = phone("c", "fax", "103")

const codes: List<(Text, Text)> = [("mobile", "M"), ("cell", "M"), ("home", "H"), ("fax", "F")]

fn layout(third_slot: [Text] = ["fax"]) -> Layout {
  Layout(
    [:open, :open, :reserved(third_slot)],
    [
      Column.for_kind(numbered("kind#", 3), codes),
      Column("phone", numbered("phone#", 3), :identifying),
    ],
  )
}

fn sent() -> Placement { place(layout(), [a, b, c], none) }

test "the table is saved with the placement" {
  expect json.decode<Placement>(json.encode(sent())) == sent()
}

// The package wrote this before it had tables, apart from the line breaks.
const saved_without_table = """
  \{"layout":\{"slots":["open","open",\{"reserved":["fax"]}],"columns":[
  \{"field":"kind","keys":["kind1","kind2","kind3"],"role":"incidental"},
  \{"field":\{"named":"phone"},"keys":["phone1","phone2","phone3"],"role":"identifying"}]},
  "slots":[
  \{"id":"a","kind":"mobile","priority":0,"fields":\{"phone":"101"}},
  \{"id":"b","kind":"home","priority":0,"fields":\{"phone":"102"}},
  \{"id":"c","kind":"fax","priority":0,"fields":\{"phone":"103"}}],
  "overflow":[]}
  """

test "a placement from before there were tables loads with none, and its items keep their slots" {
  older = json.decode<Placement>(saved_without_table)
  expect older.layout.columns.all(column => column.codes == [])
  expect json.encode(older) == saved_without_table.replace("\n", "")
  expect place(layout(), [c, b, a], older) == sent()
}
