// A partner that keeps names in upper case and cut to 8 characters, and only a number's digits.

import json
import random
import slots {
  Column, Conflict, Conflicted, Form, Item, Layout, MergeOptions, Merged, Placement, Record, Side,
  merge, numbered, place,
}
import ./helpers { changes_nothing, merge_edits, person, reloaded }

const a = person("a", "Alexandria Ng", "555-0101")
const b = person("b", " José ", "555 0102")
const c = person("c", "Cy", "555.0103")
const d = person("d", "Dorothy Day", "555-0104")

fn layout() -> Layout {
  Layout(
    [:open, :open, :open],
    [
      Column("name", numbered("name#", 3), form: Form(:upper, trims: true, width: 8)),
      Column("phone", numbered("phone#", 3), :identifying, Form(allowed: "0123456789")),
    ],
  )
}

fn sent() -> Placement { place(layout(), [a, b, c, d], none) }

test "the record has each value in its column's form, and the placement has the whole values" {
  expect sent().record().values() == ["ALEXANDR", "5550101", "JOSÉ", "5550102", "CY", "5550103"]
  expect sent().slots == [a, b, c]
}

test "forms are saved with the placement" {
  loaded = reloaded(sent())
  expect loaded == sent() and loaded.record() == sent().record()
}

const e = person("e", "Ed", "ask at desk")
const f = Item { id: "f", fields: Map.of_pairs([("phone", "unknown")]) }

test "a value whose form is blank is sent empty, and isn't something to show" {
  placement = place(layout(), [e, f], none)
  expect placement.record().values() == ["ED", "", "", "", "", ""] and placement.overflow == ["f"]
}

test "a saved placement is refused if its forms leave an item with nothing to show" {
  saved = json.encode(place(layout(), [e], none))
  expect json.try_decode<Placement>(saved.replace(`"name":"Ed",`, "")) is none
}

// The package wrote this before it had forms, apart from the line breaks.
const saved_without_forms = """
  \{"layout":\{"slots":["open","open","open"],"columns":[
  \{"field":\{"named":"name"},"keys":["name1","name2","name3"],"role":"ordinary"},
  \{"field":\{"named":"phone"},"keys":["phone1","phone2","phone3"],"role":"identifying"}]},
  "slots":[
  \{"id":"a","kind":"","priority":0,"fields":\{"name":"Alexandria Ng","phone":"555-0101"}},
  \{"id":"b","kind":"","priority":0,"fields":\{"name":" José ","phone":"555 0102"}},
  \{"id":"c","kind":"","priority":0,"fields":\{"name":"Cy","phone":"555.0103"}}],
  "overflow":["d"]}
  """

test "a placement from before there were forms loads with none, and its items keep their slots" {
  older = json.decode<Placement>(saved_without_forms)
  expect older.layout.columns.all(column => column.form is none)
  expect json.encode(older) == saved_without_forms.replace("\n", "")
  expect place(layout(), [d, c, b, a], older) == sent()
}

test "values that come back alike to those sent change nothing" {
  placement = each(sent(), reloaded(sent()))
  edits = each<List<(Text, Text)>>([], [("name2", "josé"), ("phone2", "555-0102")])
  merged = merge_edits([a, b, c, d], placement, edits)
  expect changes_nothing(merged, [a, b, c, d]) and merged.placement == sent()
}

test "an unedited slot keeps its item, though an overflow item has the same forms" {
  items = [person("x", "Alexandria Wu", "555 0101"), a, b, c, d]
  merged = merge_edits(items, sent(), [])
  expect changes_nothing(merged, items) and merged.placement.overflow == ["x", "d"]
}

test "an edit of the partner's that the form hides isn't seen" {
  merged = merge_edits([a, b, c, d], sent(), [("name1", "Alexandria Wu")])
  expect changes_nothing(merged, [a, b, c, d])
}

fn gap_closed() -> Merged {
  merge_edits([a, b, c, d], sent(), [
    ("name1", "JOSÉ"),
    ("phone1", "5550102"),
    ("name2", "CY"),
    ("phone2", "5550103"),
    ("name3", "DOROTHY"),
    ("phone3", "5550104"),
  ])
}

test "items are followed by their forms when the partner closes a gap" {
  merged = gap_closed()
  expect merged.changes
    == [:cleared("a", 1), :moved("b", 2, 1), :moved("c", 3, 2), :promoted("d", 3)]
  expect merged.items == [b, c, d] and merged.placement.slots == [b, c, d]
  expect merge_edits(merged.items, merged.placement, [("name3", ""), ("phone3", "")]).changes
    == [:cleared("d", 3)]
}

test "an edited value is taken as it was returned, and the item's others stay whole" {
  merged = merge_edits([a, b, c, d], sent(), [("phone2", "555-0199")])
  expect merged.changes == [:changed("b", :named("phone"), "555 0102", "555-0199")]
  expect merged.items == [a, person("b", " José ", "555-0199"), c, d]
  expect place(layout(), merged.items, merged.placement).record().get("phone2") == "5550199"
}

test "an added item's values are taken as they were returned" {
  merged = merge_edits([a], place(layout(), [a], none), [
    ("name2", " Bartholomew"),
    ("phone2", "555-0199"),
  ])
  expect merged.items == [a, person("new", " Bartholomew", "555-0199")]
}

test "a value that's alike to the list's is an edit that both sides agree on" {
  items = [a, person("b", " José ", "555 0199"), c, d]
  merged = merge_edits(items, sent(), [("phone2", "555-0199")])
  expect changes_nothing(merged, items)
  expect merge_edits(items, merged.placement, [("name2", ""), ("phone2", "")]).changes
    == [:cleared("b", 2)]
}

test "an edit of ours that the form hides is kept, and can conflict like any other" {
  items = [person("a", "Alexandria Wu", "555-0101"), b, c, d]
  echo = merge_edits(items, sent(), [])
  expect changes_nothing(echo, items) and echo.placement == sent()
  expect merge_edits(items, sent(), [("name1", ""), ("phone1", "")]) fails Conflicted {
    conflicts: [:we_changed_they_cleared("a")],
  }

  expect merge_edits(items, sent(), [("name1", "ALEX")]) fails Conflicted {
    conflicts: [:both_changed("a", :named("name"), "Alexandria Wu", "ALEX")],
  }
}

test "an item that we deleted only comes back if it's edited, and then with its whole values" {
  options = MergeOptions { winner: each(none, :theirs) }
  expect changes_nothing(merge_edits([b, c, d], sent(), [], options), [b, c, d])

  merged = merge_edits([b, c, d], sent(), [("phone1", "5550111")], MergeOptions { winner: :theirs })
  expect merged.conflicts == [:we_deleted_they_changed("a")]
  expect merged.items == [b, c, d, person("a", "Alexandria Ng", "5550111")]
}

test "an item that we deleted stays deleted if it's only moved to a reserved slot" {
  reserved = Layout([:open, :reserved(["fax"]), :reserved([])], layout().columns)
  edits: List<(Text, Text)> = [
    ("name1", ""),
    ("phone1", ""),
    ("name2", "alexandr"),
    ("phone2", "5550101"),
  ]
  merged = merge_edits([], place(reserved, [a], none), edits, MergeOptions { winner: :theirs })
  expect changes_nothing(merged, [])
}

test "a returned value whose form is blank counts as blank" {
  expect merge_edits([a, b, c, d], sent(), [("name3", ""), ("phone3", "n/a")]).changes
    == [:cleared("c", 3)]
  expect merge_edits([a, b, c, d], sent(), [("phone3", "n/a")]).changes
    == [:changed("c", :named("phone"), "555.0103", "")]
}

test "a value that was sent empty because of its form isn't taken for a blanked one" {
  merged = merge_edits([e, f], place(layout(), [e, f], none), [])
  expect changes_nothing(merged, [e, f]) and merged.placement.slots == [e, none, none]
}

test "a missing key has the form that was sent, so a new item doesn't get what was cut" {
  record: Record =
    Map.of_pairs([("phone1", "5550111"), ("name2", "ALEXANDR"), ("phone2", "5550101")])
  merged = merge([a, b, c], sent(), record, () => "new", MergeOptions { overwrite: :new_item })
  expect merged.items == [a, c, person("new", "ALEXANDR", "5550111")]
}

test "a number that's corrected beside a cut name leaves the name whole" {
  record: Record = Map.of_pairs([("phone1", "5550111")])
  merged = merge([a, b, c], sent(), record, () => "new", MergeOptions { overwrite: :new_item })
  expect merged.items == [person("a", "Alexandria Ng", "5550111"), b, c]
}

test "a merge uses the forms of the placement that it's given" {
  older = json.decode<Placement>(saved_without_forms)
  expect merge_edits([a, b, c, d], older, [("phone1", "5550101")]).changes
    == [:changed("a", :named("phone"), "555-0101", "5550101")]
}

test "changing a value that was sent cut is a conflict for that field alone" {
  edits: List<(Text, Text)> = [("name1", "ALEX"), ("phone1", "5550111")]
  conflicts: List<Conflict> = [:we_cut_they_changed("a", :named("name"), "Alexandria Ng", "ALEX")]
  expect merge_edits([a, b, c, d], sent(), edits) fails Conflicted { conflicts }

  (winner, name) = each((Side.ours, "Alexandria Ng"), (Side.theirs, "ALEX"))
  merged = merge_edits([a, b, c, d], sent(), edits, MergeOptions { winner })
  expect merged.items == [person("a", name, "5550111"), b, c, d] and merged.conflicts == conflicts
  expect changes_nothing(merge_edits(merged.items, merged.placement, edits), merged.items)
}

test "a promoted item's value counts as cut in the next merge" {
  merged = gap_closed()
  expect merge_edits(merged.items, merged.placement, [("name3", "DOT")]) fails Conflicted {
    conflicts: [:we_cut_they_changed("d", :named("name"), "Dorothy Day", "DOT")],
  }
}

test "blanking a value that was cut, or changing one that fitted, is no conflict" {
  merged = merge_edits([a, b, c, d], sent(), [("name1", ""), ("name2", "Josephine")])
  expect merged.items[0].fields == Map.of_pairs([("phone", "555-0101")])
  expect merged.items[1..] == [person("b", "Josephine", "555 0102"), c, d]
}

test "changing a value that was cut isn't a second conflict if we've deleted the item" {
  expect merge_edits([b, c, d], sent(), [("name1", "ALEX")]) fails Conflicted {
    conflicts: [:we_deleted_they_changed("a")],
  }
}

test "a value that was cut to a blank is protected too" {
  narrow =
    Layout([:open], [Column("name", ["name"], form: Form(width: 1)), Column("phone", ["phone"])])
  expect merge_edits([b], place(narrow, [b], none), [("name", "J")]) fails Conflicted {
    conflicts: [:we_cut_they_changed("b", :named("name"), " José ", "J")],
  }
}

// Names often share a form, and each number is written in one of several ways.
fn random_person(edit rng: random.Rng, n: Size) -> Item {
  var item = Item { id: "item{n}" }
  item.fields["name"] = ["Alexandria Ng", "Alexandria Wu", " José ", "josé", ""][rng.below(5)]
  item.fields["phone"] = "555{["-", " ", "."][rng.below(3)]}010{n}"
  item.fields["may_text"] = ["yes", "no"][rng.below(2)]
  item
}

// This knows which item is which, and so doesn't share a mistake in the rules, as the model would.
test "a partner that drops and reorders items never gives one another's values" (seed: u64) {
  var rng = random.new(seed)
  for _ in 0..50 {
    items = List.filled_by(3 + rng.below(4), n => random_person(edit rng, n))
    placement = place(layout(), items, none)
    var held = copy items
    rng.shuffle(edit held)
    held.truncate(rng.below(4))

    merged = merge(items, placement, place(layout(), held, none).record(), () => "new")
    expect merged.items == items.filter(item => held.has(item) or placement.overflow.has(item.id))
    for at, item in held {
      kept = merged.placement.slots[at] else panic("the slot came back in use")
      expect kept.id == item.id
        and layout().columns.all(column => kept.value(column.field) == item.value(column.field))
    }
  }
}
