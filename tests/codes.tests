// A partner that has its own codes for our kinds, and only one for both mobile and cell.

import json
import random
import slots {
  Column, Conflicted, Item, Layout, MergeOptions, Placement, Record, merge, numbered, place,
}
import /src/samples { phone }
import ./helpers { changes_nothing, merge_edits, reloaded, typed }

const a = phone("a", "101", "mobile")
const b = phone("b", "102", "home")
const c = phone("c", "103", "fax")
const d = phone("d", "104", "cell")
const e = phone("e", "105", "work")

const codes: List<(Text, Text)> = [("mobile", "M"), ("cell", "M"), ("home", "H"), ("fax", "F")]

fn layout(third_slot: [Text] = ["fax"]) -> Layout {
  Layout(
    [:open, :open, :reserved(third_slot)],
    [
      Column.for_kind(numbered("kind#", 3), codes),
      Column("phone", numbered("phone#", 3), :identifying),
    ],
  )
}

fn sent() -> Placement { place(layout(), [a, b, c], none) }

test "the table is saved with the placement" { expect reloaded(sent()) == sent() }

// The package wrote this before it had tables, apart from the line breaks.
const saved_without_table = """
  \{"layout":\{"slots":["open","open",\{"reserved":["fax"]}],"columns":[
  \{"field":"kind","keys":["kind1","kind2","kind3"],"role":"incidental"},
  \{"field":\{"named":"phone"},"keys":["phone1","phone2","phone3"],"role":"identifying"}]},
  "slots":[
  \{"id":"a","kind":"mobile","priority":0,"fields":\{"phone":"101"}},
  \{"id":"b","kind":"home","priority":0,"fields":\{"phone":"102"}},
  \{"id":"c","kind":"fax","priority":0,"fields":\{"phone":"103"}}],
  "overflow":[]}
  """

test "a placement from before there were tables loads with none, and its items keep their slots" {
  older = json.decode<Placement>(saved_without_table)
  expect older.layout.columns.all(column => column.codes == [])
  expect json.encode(older) == saved_without_table.replace("\n", "")
  expect place(layout(), [c, b, a], older) == sent()
}

test "the record has each kind's code, and a kind that isn't in the table as it is" {
  expect sent().record().values() == ["M", "101", "H", "102", "F", "103"]
  expect place(layout(), [d, e], none).record().values() == ["M", "104", "work", "105", "", ""]
  expect sent().slots == [a, b, c]
}

test "a code that comes back as it was sent changes nothing, whichever kind it was sent for" {
  items = [phone("x", "104", each("mobile", "cell", "M"))]
  placement = place(layout(), items, none)
  merged = merge(items, placement, each(placement.record(), Record()), () => "new")
  expect changes_nothing(merged, items) and merged.placement == placement
}

test "an unedited slot keeps its cell, though a mobile with the same number overflowed" {
  items = [d, b, phone("x", "104", "mobile")]
  expect changes_nothing(merge_edits(items, place(layout(), items, none), []), items)
}

test "a cell stays a cell when its number is edited" {
  merged = merge_edits([d], place(layout(), [d], none), [("phone1", "199")])
  expect merged.changes == [:changed("d", :named("phone"), "104", "199")]
}

test "a code that comes back as it was sent doesn't undo our change of kind, or our deletion" {
  items: List<Item> = each([phone("d", "104", "work")], [phone("d", "104", "mobile")], [])
  expect changes_nothing(merge_edits(items, place(layout(), [d], none), []), items)
}

test "items that swap slots keep their kinds" {
  edits = typed(1, kind: "H", phone: "102") + typed(2, kind: "M", phone: "101")
  expect merge_edits([a, b, c], sent(), edits).changes == [:moved("a", 1, 2), :moved("b", 2, 1)]

  swap = typed(1, kind: "M", phone: "101") + typed(2, kind: "M", phone: "104")
  expect merge_edits([d, a], place(layout(), [d, a], none), swap).changes
    == [:moved("d", 1, 2), :moved("a", 2, 1)]
}

test "items with one number are told apart by their codes" {
  items = [d, phone("x", "104", "home")]
  edits = typed(1, kind: "H", phone: "104") + typed(2, kind: "", phone: "")
  merged = merge_edits(items, place(layout(), items, none), edits)
  expect merged.changes == [:cleared("d", 1), :moved("x", 2, 1)]
}

test "an overflow cell that's typed in with its code is promoted, and stays a cell" {
  items = [a, b, c, d]
  merged = merge_edits(items, sent(), typed(2, kind: "M", phone: "104"))
  expect merged.changes == [:cleared("b", 2), :promoted("d", 2)]
  expect merged.items == [a, c, d] and merged.placement.slots == [a, d, c]
}

test "text that isn't a code is taken as a kind, and a blank gives none" {
  kind = each("pager", "m", " M")
  merged = merge_edits([a, b, c], sent(), [("kind2", kind)])
  expect merged.changes == [:changed("b", :kind, "home", kind)]
  expect place(layout(), merged.items, merged.placement).record().get("kind2") == kind
  expect changes_nothing(merge_edits([a, b, c], sent(), [("kind2", each("", " "))]), [a, b, c])
}

test "a kind that's spelled out is that very kind, and not another with its code" {
  expect changes_nothing(merge_edits([a, b, c], sent(), [("kind1", "mobile")]), [a, b, c])
  expect merge_edits([a, b, c], sent(), [("kind1", "cell")]).changes
    == [:changed("a", :kind, "mobile", "cell")]
}

test "a merge uses the table of the placement that it's given" {
  older = json.decode<Placement>(saved_without_table)
  expect merge_edits([a, b, c], older, [("kind1", "M")]).changes
    == [:changed("a", :kind, "mobile", "M")]
}

test "another code gives an item the first kind that has it" {
  placement = each(sent(), reloaded(sent()))
  merged = merge_edits([a, b, c], placement, [("kind2", "M")])
  expect merged.changes == [:changed("b", :kind, "home", "mobile")]
  expect merged.items == [a, phone("b", "102", "mobile"), c]
}

test "an added item gets the first kind with its code that the slot accepts, or else the first" {
  (slot, code, kind, next_slot) =
    each((2, "M", "mobile", 2), (3, "M", "cell", 3), (3, "H", "home", 2))
  placement = place(layout(["cell"]), [a], none)
  merged = merge_edits([a], placement, typed(slot, kind: code, phone: "106"), MergeOptions {
    new_kind: each("", "cell", "M"),
  })

  expect merged.items == [a, phone("new", "106", kind)] and merged.changes == [:added("new", slot)]
  expect place(placement.layout, merged.items, merged.placement).slot_of("new") == next_slot
}

test "it's the table's order that counts, and not the slot's" {
  placement = place(layout(["fax", "cell", "mobile"]), [c], none)
  expect merge_edits([c], placement, [("kind3", "M")]).changes
    == [:changed("c", :kind, "fax", "mobile")]
}

test "a conflict over a code gives our kinds" {
  expect merge_edits([a, phone("b", "102", "work"), c], sent(), [("kind2", "M")]) fails Conflicted {
    conflicts: [:both_changed("b", :kind, "work", "mobile")],
  }
}

test "a code for the kind that we've given the item too changes nothing" {
  items = [a, phone("b", "102", each("mobile", "cell", "M")), c]
  expect changes_nothing(merge_edits(items, sent(), [("kind2", "M")]), items)
}

test "an item that's moved to a reserved slot with its code only takes a kind that has that code" {
  move = typed(1, kind: "", phone: "") + typed(3, kind: "M", phone: "101")
  expect merge_edits([a], place(layout(["fax", "cell"]), [a], none), move).changes
    == [:moved("a", 1, 3), :changed("a", :kind, "mobile", "cell")]

  cell = phone("a", "101", "cell")
  expect merge_edits([cell], place(layout(), [cell], none), move).changes == [:moved("a", 1, 3)]
}

test "such a move doesn't undo our deletion, or our change to a kind that fits there" {
  items: List<Item> = each([], [phone("a", "101", "fax")])
  placement = place(layout(["fax", "cell"]), [a], none)
  move = typed(1, kind: "", phone: "") + typed(3, kind: "M", phone: "101")
  merged = merge_edits(items, placement, move)
  expect merged.items == items and merged.conflicts == []
}

test "of two overflow items with one number and code, a reserved slot promotes the one it accepts" {
  items = [a, b, phone("x", "104", "mobile"), d]
  placement = place(layout(["cell"]), [a, b], none)
  expect merge_edits(items, placement, typed(3, kind: "M", phone: "104")).changes
    == [:promoted("d", 3)]
}

const home = phone("a", "101", "home")
const mobile = phone("d", "104", "mobile")

// Slot 1 has the home, slot 2 is for a cell, and the mobile overflows.
fn sent_without_mobile() -> Placement {
  columns = [
    Column.for_kind(numbered("kind#", 2), codes[..3]),
    Column("phone", numbered("phone#", 2), :identifying),
  ]

  place(Layout([:open, :reserved(["cell"])], columns), [home, mobile], none)
}

test "an overflow mobile that's typed into a slot for cell is promoted, and becomes a cell" {
  merged = merge_edits([home, mobile], sent_without_mobile(), typed(2, kind: "M", phone: "104"))
  expect merged.changes == [:promoted("d", 2), :changed("d", :kind, "mobile", "cell")]
  expect merged.items == [home, d] and merged.placement.slots == [home, d]
}

test "with no code, that number is added as a cell, and the mobile is left alone" {
  expect merge_edits([home, mobile], sent_without_mobile(), typed(2, kind: "", phone: "104")).items
    == [home, mobile, phone("new", "104", "cell")]
}

test "the code of the kind that we've since given an item leaves that kind, whoever wins" {
  options = MergeOptions { winner: each(none, :ours, :theirs) }
  items = [Item { ..home, kind: "cell" }, mobile]
  merged = merge_edits(items, sent_without_mobile(), [("kind1", "M")], options)
  expect changes_nothing(merged, items) and merged.placement.slots == [items[0], none]
}

test "so it does in a slot for another kind with that code, but another kind is a conflict" {
  items = [Item { ..home, kind: "mobile" }]
  edits = typed(1, kind: "", phone: "") + typed(2, kind: "M", phone: "101")
  merged = merge_edits(items, sent_without_mobile(), edits)
  expect merged.items == items and merged.changes == [:moved("a", 1, 2)]

  work = [Item { ..home, kind: "work" }, mobile]
  expect merge_edits(work, sent_without_mobile(), [("kind1", "M")]) fails Conflicted {
    conflicts: [:both_changed("a", :kind, "work", "mobile")],
  }
}

test "text that's both a code and a kind is read as the code" {
  crossed = Layout(
    [:open],
    [Column.for_kind(["kind1"], [("1", "2"), ("2", "1")]), Column("phone", ["phone1"])],
  )
  items = [phone("x", "101", "1")]
  placement = place(crossed, items, none)
  expect placement.record().get("kind1") == "2"
  expect changes_nothing(merge_edits(items, placement, []), items)
  expect merge_edits(items, placement, [("kind1", "1")]).changes == [:changed("x", :kind, "1", "2")]
}

// This knows which item is which, and so doesn't share a mistake in the rules, as the model would.
test "a partner that only drops and reorders items never changes a kind" (seed: u64) {
  var rng = random.new(seed)
  open = Layout([:open, :open, :open], layout().columns)
  for _ in 0..50 {
    items = List.filled_by(3 + rng.below(4), n => {
      phone("item{n}", "10{n}", ["mobile", "cell", "home", "work", "M", ""][rng.below(6)])
    })

    placement = place(open, items, none)
    var held = copy items
    rng.shuffle(edit held)
    held.truncate(rng.below(4))

    merged = merge(items, placement, place(open, held, none).record(), () => "new")
    expect merged.items == items.filter(item => held.has(item) or placement.overflow.has(item.id))
    expect merged.placement.slots.filter_map(slot => slot) == held
  }
}

test "an item that's put in any slot with its code ends the same, sent or not" (seed: u64) {
  var rng = random.new(seed)
  kinds: List<Text> = ["mobile", "cell", "home", "fax", "work", "M"]
  for _ in 0..50 {
    reserved = layout(kinds.filter(_ => rng.below(3) == 0))
    items = [phone("x", "101", kinds[rng.below(kinds.size)])]
    in_slot_1 = place(reserved, items, place(layout([]), items, none))
    code = in_slot_1.record().get("kind1") else panic("the record has every key")
    edits = typed(1, kind: "", phone: "") + typed(2 + rng.below(2), kind: code, phone: "101")

    promoted = merge_edits(items, place(reserved, [], none), edits)
    expect promoted.items == merge_edits(items, in_slot_1, edits).items
    expect place(layout([]), promoted.items, none).record() == in_slot_1.record()
  }
}
