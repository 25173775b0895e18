// Sends four phone numbers to a partner that has three slots, and merges the partner's edits back.

import json
import slots { Column, Item, Layout, Placement, numbered }
import uuid

fn phone(id: Str, number: Str, kind: Str, priority: Int = 0) -> Item {
  Item { id, kind, priority, fields: Map.of_pairs([("number", number)]) }
}

fn print_placement(placement: Placement) {
  Console.print("send {json.encode(placement.record())}")
  Console.print("overflow {placement.overflow}")
}

fn main() {
  columns = [Column("number", numbered("phone#", 3), :identifying)]
  layout = Layout([:open, :open, :reserved(["fax"])], columns)
  items = [
    phone("home", "555-0101", "voice"),
    phone("mobile", "555-0102", "voice", priority: 1),
    phone("cabin", "555-0103", "voice"),
    phone("fax", "555-0104", "fax"),
  ]

  placement = slots.place(layout, items, none)
  print_placement(placement)
  saved = json.encode(placement)  // Keep this beside the list.

  // The partner clears the mobile number, moves the home number up, and corrects the fax number.
  var record = placement.record()
  record["phone1"] = "555-0101"
  record["phone2"] = ""
  record["phone3"] = "555-0199"

  sent = json.decode<Placement>(saved)
  merged = slots.merge(items, sent, record, () => "{uuid.v4(Random.bytes(16))}")
  for change in merged.changes { Console.print("{change}") }

  // The partner never saw the cabin's number. It's still in the list, and now there's room for it.
  print_placement(slots.place(layout, merged.items, merged.placement))
}
