// A partner that has its own codes for our kinds, and only one for both mobile and cell.

import json
import slots {
  Column, Item, Layout, MergeOptions, Merged, Placement, Record, merge, numbered, place,
}

fn phone(id: Str, kind: Str, number: Str) -> Item {
  Item { id, kind, fields: Map.of_pairs([("phone", number)]) }
}

const a = phone("a", "mobile", "101")
const b = phone("b", "home", "102")
const c = phone("c", "fax", "103")
const d = phone("d", "cell", "104")
const e = phone("e", "work", "105")

const codes: List<(Text, Text)> = [("mobile", "M"), ("cell", "M"), ("home", "H"), ("fax", "F")]

fn layout(third_slot: [Text] = ["fax"]) -> Layout {
  Layout(
    [:open, :open, :reserved(third_slot)],
    [
      Column.for_kind(numbered("kind#", 3), codes),
      Column("phone", numbered("phone#", 3), :identifying),
    ],
  )
}

fn sent() -> Placement { place(layout(), [a, b, c], none) }

test "the table is saved with the placement" {
  expect json.decode<Placement>(json.encode(sent())) == sent()
}

// The package wrote this before it had tables, apart from the line breaks.
const saved_without_table = """
  \{"layout":\{"slots":["open","open",\{"reserved":["fax"]}],"columns":[
  \{"field":"kind","keys":["kind1","kind2","kind3"],"role":"incidental"},
  \{"field":\{"named":"phone"},"keys":["phone1","phone2","phone3"],"role":"identifying"}]},
  "slots":[
  \{"id":"a","kind":"mobile","priority":0,"fields":\{"phone":"101"}},
  \{"id":"b","kind":"home","priority":0,"fields":\{"phone":"102"}},
  \{"id":"c","kind":"fax","priority":0,"fields":\{"phone":"103"}}],
  "overflow":[]}
  """

test "a placement from before there were tables loads with none, and its items keep their slots" {
  older = json.decode<Placement>(saved_without_table)
  expect older.layout.columns.all(column => column.codes == [])
  expect json.encode(older) == saved_without_table.replace("\n", "")
  expect place(layout(), [c, b, a], older) == sent()
}

test "the record has each kind's code, and a kind that isn't in the table as it is" {
  expect sent().record().values() == ["M", "101", "H", "102", "F", "103"]
  expect place(layout(), [d, e], none).record().values() == ["M", "104", "work", "105", "", ""]
  expect sent().slots == [a, b, c]
}

// What `edits` doesn't mention comes back as it was sent.
fn merge_edits(
  items: [Item],
  placement: Placement,
  edits: [(Text, Text)],
  options: MergeOptions = MergeOptions {},
) -> Merged {
  var record = placement.record()
  for (key, value) in edits { record[key] = value }
  merge(items, placement, record, () => "new", options)
}

// The edits that put a kind and a number in a slot.
fn typed(slot: Int, kind: Text, number: Text) -> List<(Text, Text)> {
  [("kind{slot}", kind), ("phone{slot}", number)]
}

fn changes_nothing(merged: Merged, items: [Item]) -> Bool {
  merged.items == items and merged.changes == [] and merged.conflicts == []
}

test "a code that comes back as it was sent changes nothing, whichever kind it was sent for" {
  items = [phone("x", each("mobile", "cell", "M"), "104")]
  placement = place(layout(), items, none)
  merged = merge(items, placement, each(placement.record(), Record()), () => "new")
  expect changes_nothing(merged, items) and merged.placement == placement
}

test "an unedited slot keeps its cell, though a mobile with the same number overflowed" {
  items = [d, b, phone("x", "mobile", "104")]
  expect changes_nothing(merge_edits(items, place(layout(), items, none), []), items)
}

test "a cell stays a cell when its number is edited" {
  merged = merge_edits([d], place(layout(), [d], none), [("phone1", "199")])
  expect merged.changes == [:changed("d", :named("phone"), "104", "199")]
}

test "a code that comes back as it was sent doesn't undo our change of kind, or our deletion" {
  items: List<Item> = each([phone("d", "work", "104")], [phone("d", "mobile", "104")], [])
  expect changes_nothing(merge_edits(items, place(layout(), [d], none), []), items)
}

test "items that swap slots keep their kinds" {
  expect merge_edits([a, b, c], sent(), typed(1, "H", "102") + typed(2, "M", "101")).changes
    == [:moved("a", 1, 2), :moved("b", 2, 1)]

  swap = typed(1, "M", "101") + typed(2, "M", "104")
  expect merge_edits([d, a], place(layout(), [d, a], none), swap).changes
    == [:moved("d", 1, 2), :moved("a", 2, 1)]
}

test "items with one number are told apart by their codes" {
  items = [d, phone("x", "home", "104")]
  merged = merge_edits(items, place(layout(), items, none), typed(1, "H", "104") + typed(2, "", ""))
  expect merged.changes == [:cleared("d", 1), :moved("x", 2, 1)]
}

test "an overflow cell that's typed in with its code is promoted, and stays a cell" {
  items = [a, b, c, d]
  merged = merge_edits(items, sent(), typed(2, "M", "104"))
  expect merged.changes == [:cleared("b", 2), :promoted("d", 2)]
  expect merged.items == [a, c, d] and merged.placement.slots == [a, d, c]
}

test "text that isn't a code is taken as a kind, and a blank gives none" {
  kind = each("pager", "m", " M")
  merged = merge_edits([a, b, c], sent(), [("kind2", kind)])
  expect merged.changes == [:changed("b", :kind, "home", kind)]
  expect place(layout(), merged.items, merged.placement).record().get("kind2") == kind
  expect changes_nothing(merge_edits([a, b, c], sent(), [("kind2", each("", " "))]), [a, b, c])
}

test "a kind that's spelled out is that very kind, and not another with its code" {
  expect changes_nothing(merge_edits([a, b, c], sent(), [("kind1", "mobile")]), [a, b, c])
  expect merge_edits([a, b, c], sent(), [("kind1", "cell")]).changes
    == [:changed("a", :kind, "mobile", "cell")]
}

test "a merge uses the table of the placement that it's given" {
  older = json.decode<Placement>(saved_without_table)
  expect merge_edits([a, b, c], older, [("kind1", "M")]).changes
    == [:changed("a", :kind, "mobile", "M")]
}
